// Takes in the codes that a class has handed in, and reports on each.
import unicode
import ./bed { Design }
import ./board { Board, Entry }
import ./codes

pub const most_codes = 40

pub type Outcome = unreadable | already_here(name: Text) | added(name: Text)
pub data Report { key line: Int, outcome: Outcome }
pub data TooMany { count: Int }

pub table describe(outcome: Outcome) -> Text {
  :unreadable         => "Can't be read"
  :already_here(name) => "Already here as {name}"
  :added(name)        => "Added as {name}"
}

// `pasted` has a code on each line that isn't blank.
pub fn hand_in(edit board: Board, pasted: Str) -> List<Report> {
  spec given = pasted.lines().filter(line => not unicode.trim(line).is_empty())
  claim fails == (given.size > 40)
  claim if fails { identical(board, old board) } else { result.size == given.size }

  // It changes no result that was there, and adds only designs that were pasted, with no score.
  claim (old board.entries).is_prefix_of(board.entries)
  claim every index in old board.entries.size..board.entries.size {
    board.entries[index].is_waiting()
      and any line in pasted.lines() { design_in(line) == board.entries[index].design }
  }

  // Every design that can be read ends up on the board.
  claim if succeeds {
    every line in pasted.lines() {
      if design_in(line) is some(design) { board.find(design) is not none }
    }
  }

  lines = pasted.lines()
  count = lines.count(line => not unicode.trim(line).is_empty())
  if count > most_codes { fail TooMany { count } }

  var reports = List<Report>()
  for index, line in lines {
    code = unicode.trim(line)
    if code.is_empty() { continue }
    reports.push(Report { line: index + 1, outcome: take_in(edit board, code) })
  }

  reports
}

spec fn design_in(line: Str) -> Design? { codes.read(unicode.trim(line))?.design }

fn take_in(edit board: Board, code: Str) -> Outcome {
  claim match result {
    :unreadable => codes.read(code) is none and identical(board, old board)
    :already_here(name) => identical(board, old board) and any entry in board.entries {
      entry.name == name and codes.read(code)?.design == entry.design
    }
    :added(name) => codes.read(code) is some(named)
      and board.entries == old board.entries + [Entry { name, design: named.design }]
  }

  named = codes.read(code) else return :unreadable
  if board.find(named.design) is some(index) { return :already_here(board.entries[index].name) }
  :added(board.add(named.design, named.name))
}
