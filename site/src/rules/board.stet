// The class's results, with one for each design that has had a fair trial or is waiting for one.
import json { Json }
import ./bed { Design }
import ./designs { preset_of }
import ./names { Name, Refusal }
import ./trial { Score }

// One result. It has no figures while it's waiting for a trial.
pub data Entry { name: Text, design: Design, clear_ml: Int? = none, percent_used: Int? = none }
  where (clear_ml is none) == (percent_used is none)

pub Entry is Json

pub fn Entry.is_waiting(self) -> Bool { @clear_ml is none }

pub type Board { pub readonly entries: List<Entry> = [] }
  claim are_in_order(@entries)

// No two results share a name or a design, and a ready-made design's name is its alone.
spec fn are_in_order(entries: [Entry]) -> Bool {
  (every entry in entries { is_well_named(entry) }) and every later in 0..entries.size {
    every earlier in 0..later {
      entries[earlier].design != entries[later].design
        and not names.are_same(entries[earlier].name, entries[later].name)
    }
  }
}

spec fn is_well_named(entry: Entry) -> Bool {
  1 <= entry.name.char_count() <= 24 and match preset_of(entry.design) {
    some(preset) => entry.name == preset.label
    none => not names.is_ready_made(entry.name)
  }
}

// What's saved may have been edited by hand, so it's settled like anything else that's added.
pub fn Board.new(saved: [Entry] = []) -> Board {
  claim if are_in_order(saved) { result.entries == saved }

  var board = Board {}
  for entry in saved {
    if board.find(entry.design) is not none { continue }
    board.entries.push(Entry { ..entry, name: board.name_for(entry.design, Name.of(entry.name)) })
  }

  board
}

pub fn Board.find(self, design: Design) -> Int? {
  @entries.find_where(entry => entry.design == design)
}

pub fn Board.has_score(self, design: Design) -> Bool {
  @find(design) is some(index) and not @entries[index].is_waiting()
}

// A ready-made design has its name before it has a result.
pub fn Board.name_of(self, design: Design) -> Text? {
  if @find(design) is some(index) { return @entries[index].name }
  (try preset_of(design)).label
}

// A design keeps its first score, and any name that it had while it was waiting.
pub fn Board.record(edit self, score: Score) {
  Score { design, clear_ml, percent_used } = score
  index = @find(design) else {
    @entries.push(Entry { name: @name_for(design, none), design, clear_ml, percent_used })
    return
  }

  edit entry = @entries[index]
  if entry.is_waiting() {
    (entry.clear_ml, entry.percent_used) = (clear_ml, percent_used)
  }
}

// Adds a design to wait for its trial, and returns the name that it gets.
pub fn Board.add(edit self, design: Design, wanted: Name) -> Name {
  require @find(design) is none

  name = @name_for(design, wanted)
  @entries.push(Entry { name, design })
  name
}

// The name that someone has typed for a result, unless it's refused.
pub fn Board.accept_name(self, design: Design, typed: Str) -> Name {
  if @find(design) is none or preset_of(design) is not none { fail Refusal.not_renamable }
  names.accept(typed, @names_besides(design))
}

// Another tab may have taken the name since it was accepted, or started a new class.
pub fn Board.rename(edit self, design: Design, name: Name) {
  index = @find(design) else return
  @entries[index].name = @name_for(design, name)
}

fn Board.name_for(self, design: Design, wanted: Name?) -> Name {
  if preset_of(design) is some(preset) { return preset.label }
  taken = @names_besides(design)
  if wanted is some(name) { names.settle(name, taken) } else { names.for_new_design(taken) }
}

fn Board.names_besides(self, design: Design) -> List<Text> {
  @entries.filter(entry => entry.design != design).map(entry => entry.name)
}
