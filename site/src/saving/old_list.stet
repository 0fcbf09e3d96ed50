// Earlier versions saved all of a class's results in one list. It's still read, but only "New
// class" writes it.
import storage
import ../rules/board { Board, Entry }

live entries = storage.slot("results", List<Entry>())

// What's on the shelf overrules this.
pub live as_board = Board(@entries.value)

pub fn read_again() { @entries.read_again() }

pub fn erase() { @entries.set([]) }
