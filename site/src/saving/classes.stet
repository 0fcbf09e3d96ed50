// Which class this tab is in. Any tab may start a new one, and nothing of the old may reach it:
// - Keep whatever belongs to one class, such as an open dialog's result, in a `class_var`, and read
//   that again after any `await`.
// - Save through saved_board or saved_tubes, which drop a change if its class has ended.
import storage
import ./old_list
import ./shelf

// New classes are counted, since another tab can't tell an erased board from one that was emptied.
live count = storage.slot("classes", 0)
pub live number = @count.value

live other_tabs = storage.watch("", on.outside_change: catch_up())

// The class that the tab was in when this click, key or frame began. A task only restarts once
// that's over.
var number_at_event = @number

task follow_class {
  restart on @number

  @number_at_event = @number
}

// Reads the storage again, which may have results or a new class that this tab hasn't heard of.
pub fn catch_up() {
  @count.read_again()
  old_list.read_again()
  shelf.read_again()
}

// Whether a new class has been found during this click, key or frame, which was meant for the old.
pub fn has_ended() -> Bool {
  claim result == (@number_at_event != @number)

  @number_at_event != @number
}

pub fn start_next() { @count.change(it => it += 1) }

// A var that goes back to `empty` at each new class, as in `live shown = class_var<Entry?>(none)`.
pub helper class_var<T: Copy + Owned>(empty: T) {
  pub var value = empty

  // Handing in may find a new class, and then set its report, which has to stay.
  var set_in = @number

  task forget_old_value {
    restart on @number

    if @set_in != @number { set(empty) }
  }

  pub fn set(value: T) { (@value, @set_in) = (value, @number) }
}
