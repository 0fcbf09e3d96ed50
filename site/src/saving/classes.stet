// Which class this tab is in. Any tab may start a new one, and nothing of the old may reach it.
import storage
import ./old_list
import ./shelf

// New classes are counted, since another tab can't tell an erased board from one that was emptied.
live count = storage.slot("classes", 0)
pub live number = @count.value

live other_tabs = storage.watch("", on.outside_change: catch_up())

// Reads the storage again, which may have results or a new class that this tab hasn't heard of.
pub fn catch_up() {
  @count.read_again()
  old_list.read_again()
  shelf.read_again()
}

// Catches up, and says whether there's been a new class since this one.
pub fn has_ended(class_number: Int) -> Bool {
  claim result == (class_number != @number)

  catch_up()
  class_number != @number
}

pub fn start_next() { @count.change(it => it += 1) }
