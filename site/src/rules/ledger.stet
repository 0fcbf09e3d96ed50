// The board as it's saved. A browser has no lock on its storage, so each result has a key to
// itself, and a change writes no other result's. The keys are:
// - "DESIGN", for a result's record. DESIGN has a digit for each cell, which is its material's
//   place in their table.
// - "DESIGN/NAMED", for the name that it got because another window had just taken the one in its
//   record. Any window may write that, and it only counts until the result is next named.
// Earlier versions saved one list of all the results. That's still read, and keys overrule it.
import json { Json }
import ./bed { Design }
import ./board { Board, Entry }
import ./names { Name }
import ./pores { Material, material_count }

// `reached` and `named` say when it reached the board and got its name, in milliseconds.
data Record {
  name: Text,
  clear_ml: Int? = none,
  percent_used: Int? = none,
  reached: Int,
  named: Int,
} where (clear_ml is none) == (percent_used is none)

Record is Json { is_saved = true }

// A key has this in place of a record to hide a result that's in the list.
const removed = "removed"

// With no text, it deletes the key.
pub data Write { key: Text, text: Text? }

data Line { key: Text, entry: Entry, reached: Int, named: Int, has_given_way: Bool = false }

// `listed` has the designs that are in an earlier version's list.
pub type Ledger { pub readonly board: Board, lines: List<Line>, listed: List<Design> }
  claim every line in @lines { @board.find(line.entry.design) is not none }

pub fn Ledger.new(list: Board, texts: Map<Text, Text>) -> Ledger {
  var lines = texts.keys().filter_map(key => read_line(key, texts))
  for place, entry in list.entries {
    key = key_of(entry.design)
    if not texts.has(key) { lines.push(Line { key, entry, reached: place, named: 0 }) }
  }

  // The keys break ties, so that every window agrees.
  lines.sort_by(line => (line.named, line.key[..]))
  settle_names(edit lines)
  lines.sort_by(line => (line.reached, line.key[..]))
  Ledger {
    board: Board(lines.map(line => line.entry)),
    lines,
    listed: list.entries.map(entry => entry.design),
  }
}

fn read_line(key: Str, texts: Map<Text, Text>) -> Line? {
  design = try design_in(key)
  Record { name, clear_ml, percent_used, reached, named } =
    try json.try_decode<Record>(try texts.get(key))
  settled = texts.get(key_of_name(key, named)) else name
  Line { key, entry: Entry { name: settled, design, clear_ml, percent_used }, reached, named }
}

// If two windows have taken one name, the later line gives way.
fn settle_names(edit lines: List<Line>) {
  var taken = List<Text>()
  for edit line in lines {
    wanted = Name.of(line.entry.name) else continue
    if taken.any(other => names.are_same(other, wanted)) {
      (line.entry.name, line.has_given_way) = (names.settle(wanted, taken), true)
    }

    taken.push(line.entry.name)
  }
}

spec fn result_for(design: Design, board: Board) -> Entry? {
  board.entries.first_where(entry => entry.design == design)
}

// What has to be written to make `after` the board that's saved.
pub fn Ledger.writes_for(self, after: Board, now: Int) -> List<Write> {
  // A result's record is only written if that result has changed, so no change undoes another's.
  claim every write in result {
    if design_in(write.key) is some(design) {
      result_for(design, @board) != result_for(design, after)
    }
  }

  var writes = List<Write>()
  for line in @lines {
    design = line.entry.design
    if after.find(design) is none {
      writes.push(Write {
        key: key_of(design),
        text: if @listed.has(design) { removed } else { none },
      })
    } else if line.has_given_way {
      // Otherwise it would get the name back when the other result let go of it.
      writes.push(Write { key: key_of_name(line.key, line.named), text: line.entry.name })
    }
  }

  // The clock may have been put back.
  var time = max(now, @lines.map(line => max(line.reached, line.named)).max() else 0)
  for entry in after.entries {
    if @board.entries.has(entry) { continue }
    time += 1
    writes.push(Write { key: key_of(entry.design), text: json.encode(@record_for(entry, time)) })
  }

  writes
}

fn Ledger.record_for(self, entry: Entry, time: Int) -> Record {
  Entry { name, design, clear_ml, percent_used } = entry
  record = Record { name, clear_ml, percent_used, reached: time, named: time }
  line = @lines.first_where(it => it.entry.design == design) else return record
  Record {
    ..record,
    reached: line.reached,
    named: if name == line.entry.name { line.named } else { time },
  }
}

fn key_of(design: Design) -> Text {
  claim design_in(result) == design

  design.map(material => u8('0') + u8(Int(material))).utf8() else panic("digits are ASCII")
}

fn key_of_name(key: Str, named: Int) -> Text {
  claim design_in(result) is none

  "{key}/{named}"
}

fn design_in(key: Str) -> Design? {
  if not key.bytes.all(digit => '0' <= digit < '0' + material_count) { return none }
  Design.of(key.bytes.map(digit => Material.all[digit - '0']))
}
