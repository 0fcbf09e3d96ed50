// Takes in the codes that a class has handed in, and reports on each.
import unicode
import ./board { Board }
import ./codes

pub const most_codes = 40

pub type Outcome = unreadable | already_here(name: Text) | added(name: Text)
pub data Report { key line: Int, outcome: Outcome }
pub data TooMany { count: Int }

pub table describe(outcome: Outcome) -> Text {
  :unreadable         => "Can't be read"
  :already_here(name) => "Already here as {name}"
  :added(name)        => "Added as {name}"
}

// `pasted` has a code on each line that isn't blank.
pub fn hand_in(edit board: Board, pasted: Str) -> List<Report> {
  lines = pasted.lines()
  count = lines.count(line => not unicode.trim(line).is_empty())
  if count > most_codes { fail TooMany { count } }

  var reports = List<Report>()
  for index, line in lines {
    code = unicode.trim(line)
    if code.is_empty() { continue }
    reports.push(Report { line: index + 1, outcome: take_in(edit board, code) })
  }

  reports
}

fn take_in(edit board: Board, code: Str) -> Outcome {
  named = codes.read(code) else return :unreadable
  if board.find(named.design) is some(index) { return :already_here(board.entries[index].name) }
  :added(board.add(named.design, named.name))
}
