// The class's results, with one for each design that has had a fair trial or is waiting for one.
import json { Json }
import unicode
import ./bed { Design }
import ./designs { preset_of }
import ./names { Name, Refusal }
import ./trial { Score }

// One result. It has no figures while it's waiting for a trial.
pub data Entry { name: Text, design: Design, clear_ml: Int? = none, percent_used: Int? = none }
  where (clear_ml is none) == (percent_used is none)

pub Entry is Json

pub fn Entry.is_waiting(self) -> Bool { @clear_ml is none }

// A result as it left the board. Only Board.remove makes one, so it can't bring in a made-up score.
pub type Removed { pub readonly entry: Entry }
  claim is_well_named(@entry)

pub type Board { pub readonly entries: List<Entry> = [] }
  claim are_sound(@entries)
  // No result is lost unless it's removed, and no score ever changes.
  claim every method except [remove] { keeps_scores(old @entries, @entries) }
  // A result only arrives by a trial, by being handed in, or by being put back.
  claim every method except [record, add, put_back] {
    every entry in @entries {
      any earlier in old @entries { earlier.design == entry.design }
    }
  }
  // Its figures only come from a trial, or return with it.
  claim every method except [record, record_if_waiting, put_back] {
    every entry in @entries {
      entry.is_waiting()
        or any earlier in old @entries { entry == Entry { ..earlier, name: entry.name } }
    }
  }

spec fn keeps_scores(before: [Entry], after: [Entry]) -> Bool {
  after.size >= before.size and every index, entry in before {
    after[index].design == entry.design
      and (entry.is_waiting() or after[index] == Entry { ..entry, name: after[index].name })
  }
}

// No two results share a name or a design, and a ready-made design's name is its alone.
spec fn are_sound(entries: [Entry]) -> Bool {
  (every entry in entries { is_well_named(entry) }) and every later in 0..entries.size {
    every earlier in 0..later {
      entries[earlier].design != entries[later].design
        and not names.are_same(entries[earlier].name, entries[later].name)
    }
  }
}

spec fn is_well_named(entry: Entry) -> Bool {
  1 <= entry.name.char_count() <= 24 and match preset_of(entry.design) {
    some(preset) => entry.name == preset.label
    none => not names.is_ready_made(entry.name)
  }
}

// What's saved may have been edited by hand, so it's settled like anything else that's added.
pub fn Board.new(saved: [Entry] = []) -> Board {
  claim if are_sound(saved) { result.entries == saved }
  claim every entry in saved {
    any kept in result.entries { kept.design == entry.design }
  }

  claim every kept in result.entries {
    any entry in saved { kept == Entry { ..entry, name: kept.name } }
  }

  var board = Board {}
  for entry in saved {
    if board.find(entry.design) is not none { continue }
    board.entries.push(Entry { ..entry, name: board.name_for(entry.design, Name.of(entry.name)) })
  }

  board
}

pub fn Board.find(self, design: Design) -> Int? {
  @entries.find_where(entry => entry.design == design)
}

pub fn Board.has_score(self, design: Design) -> Bool {
  @find(design) is some(index) and not @entries[index].is_waiting()
}

// A ready-made design has its name before it has a result.
pub fn Board.name_of(self, design: Design) -> Text? {
  if @find(design) is some(index) { return @entries[index].name }
  (try preset_of(design)).label
}

// Whether `after` is this board once it's been given a score. A design keeps its first score, and
// any name that it had while it was waiting.
pub spec fn Board.takes_score(self, after: [Entry], score: Score) -> Bool {
  spec scored = Entry {
    name: "",
    design: score.design,
    clear_ml: score.clear_ml,
    percent_used: score.percent_used,
  }

  match @find(score.design) {
    some(index) if @entries[index].is_waiting() =>
      after == @entries.with_item_at(index, Entry { ..scored, name: @entries[index].name })
    some(_) => after == @entries
    none => after == @entries + [Entry { ..scored, name: @name_for(score.design, none) }]
  }
}

pub fn Board.record(edit self, score: Score) {
  claim (old self).takes_score(@entries, score)
  claim @has_score(score.design)

  Score { design, clear_ml, percent_used } = score
  index = @find(design) else {
    @entries.push(Entry { name: @name_for(design, none), design, clear_ml, percent_used })
    return
  }

  edit entry = @entries[index]
  if entry.is_waiting() {
    (entry.clear_ml, entry.percent_used) = (clear_ml, percent_used)
  }
}

// A trial out of sight doesn't bring back a design that was removed or erased while it ran.
pub fn Board.record_if_waiting(edit self, score: Score) {
  claim if (old self).find(score.design) is none {
    @entries == old @entries
  } else {
    (old self).takes_score(@entries, score)
  }

  if @find(score.design) is not none { @record(score) }
}

// Adds a design to wait for its trial, and returns the name that it gets.
pub fn Board.add(edit self, design: Design, wanted: Name) -> Name {
  require @find(design) is none
  claim @entries == old @entries + [Entry { name: result, design }]
  claim result == (old self).name_for(design, wanted)

  name = @name_for(design, wanted)
  @entries.push(Entry { name, design })
  name
}

// Returns none if another tab has removed it first.
pub fn Board.remove(edit self, design: Design) -> Removed? {
  // Every other result stays as it was, and in its order.
  claim @entries == (old @entries).filter(entry => entry.design != design)
  claim match result {
    some(removed) => removed.entry.design == design and (old @entries).has(removed.entry)
    none => (old self).find(design) is none
  }

  Removed { entry: @entries.remove(try @find(design)) }
}

// Returns false if its design has come back meanwhile, and then leaves that result alone.
pub fn Board.put_back(edit self, removed: Removed) -> Bool {
  spec was = removed.entry
  claim result == ((old self).find(was.design) is none)
  claim if result {
    @entries
      == old @entries + [Entry { ..was, name: (old self).name_for(was.design, Name.of(was.name)) }]
  } else {
    @entries == old @entries
  }

  // It only loses its name to a result that has taken it.
  claim if result and every other in old @entries { not names.are_same(other.name, was.name) } {
    @entries == old @entries + [was]
  }

  entry = removed.entry
  if @find(entry.design) is not none { return false }
  @entries.push(Entry { ..entry, name: @name_for(entry.design, Name.of(entry.name)) })
  true
}

// The name that someone has typed for a result, unless it's refused.
pub fn Board.accept_name(self, design: Design, typed: Str) -> Name {
  spec trimmed = unicode.trim(typed)
  claim succeeds
    == (@find(design) is not none
      and preset_of(design) is none
      and 1 <= trimmed.char_count() <= 24
      and @is_free_for(design, trimmed))
  claim if succeeds { result == trimmed }

  if @find(design) is none or preset_of(design) is not none { fail Refusal.not_renamable }
  names.accept(typed, @names_besides(design))
}

// Since the name was accepted, another tab may have taken it, or removed the result.
pub fn Board.rename(edit self, design: Design, name: Name) {
  // Only that design's name changes, and to the one that's given if it's free.
  claim @entries.size == old @entries.size
  claim every index, before in old @entries {
    spec after = @entries[index]
    if before.design != design {
      after == before
    } else {
      after == Entry { ..before, name: (old self).name_for(design, name) }
    }
  }

  index = @find(design) else return
  @entries[index].name = @name_for(design, name)
}

// Whether no ready-made design has this name, and no result but this design's.
spec fn Board.is_free_for(self, design: Design, name: Str) -> Bool {
  not names.is_ready_made(name) and every entry in @entries {
    entry.design == design or not names.are_same(entry.name, name)
  }
}

fn Board.name_for(self, design: Design, wanted: Name?) -> Name {
  claim match preset_of(design) {
    some(preset) => result == preset.label
    none => not names.is_ready_made(result)
  }

  claim every entry in @entries {
    entry.design == design or not names.are_same(entry.name, result)
  }

  claim if preset_of(design) is none and wanted is some(name) and @is_free_for(design, name) {
    result == name
  }

  if preset_of(design) is some(preset) { return preset.label }
  taken = @names_besides(design)
  if wanted is some(name) { names.settle(name, taken) } else { names.for_new_design(taken) }
}

fn Board.names_besides(self, design: Design) -> List<Text> {
  @entries.filter(entry => entry.design != design).map(entry => entry.name)
}
