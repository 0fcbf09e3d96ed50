// The class's three filters, which run side by side.
import ./bed { Design }
import ./demo { Demo, keeps_own_design }
import ./designs { Preset }
import ./drift { ticks_per_second }
import ./filter { Filter, is_painted }
import ./flow { Valve }
import ./grid { CellId }
import ./history { History }
import ./pores { Material }
import ./trial { Score, Trial }

pub table Stand | letter: Str | first_design: Preset {
  a             | "A"         | :upside_down
  b             | "B"         | :graded
  c             | "C"         | :pleated
}

// Everything that a person can do to the lab.
pub type Command =
  | toggle_demo
  | start_over
  | set_valve(Valve)
  | load(Stand, Design)
  | begin_stroke
  | paint(Stand, List<CellId>, Material)
  | undo
  | redo

// `stroke` is the tube that the paint is going on, once it has made a step in the history.
pub type Lab {
  trials: List<Trial>,
  pub readonly demo: Demo? = Demo {},
  pub readonly history: History = History(),
  stroke: Stand? = none,
  ticks: Size = 0,
} where trials.size == 3

pub fn first_designs() -> List<Design> { Stand.all.map(stand => stand.first_design.design()) }

pub fn Lab.new(designs: List<Design> = first_designs()) -> Lab {
  Lab { trials: designs.map(design => Trial(design)) }
}

pub fn Lab.trial(self, stand: Stand) -> read Trial { @trials[Int(stand)] }

pub fn Lab.filter(self, stand: Stand) -> read Filter { @trial(stand).filter }

pub fn Lab.designs(self) -> List<Design> { @trials.map(trial => trial.filter.bed.design()) }

pub fn Lab.obey(edit self, command: Command) {
  // Paint goes in the chosen cells of the chosen tube, and nowhere else.
  claim if command is :paint(chosen, cells, material) {
    every stand: Stand {
      if stand == chosen {
        is_painted((old self).filter(stand).bed, @filter(stand).bed, cells, material)
      } else {
        identical(@trial(stand), (old self).trial(stand))
      }
    }
  }

  // Only a new trial is fair, until it's painted after its first tick or its valve is turned.
  claim every stand: Stand {
    spec before = (old self).trial(stand)
    spec after = @trial(stand)
    match command {
      :start_over => identical(after, Trial(before.filter.bed.design()))
      :load(chosen, design) if chosen == stand => identical(after, Trial(design))
      :set_valve(valve) => after.is_fair == (before.is_fair and valve == :forward)
        and after.has_started == before.has_started
      :paint(_, _, _) => after.is_fair
          == (before.is_fair
            and (not before.has_started or after.filter.bed.cells == before.filter.bed.cells))
        and after.has_started == before.has_started
      :undo | :redo => identical(after, before) or (after.is_fair and not after.has_started)
      else => identical(after, before)
    }
  }

  // Undo and Redo change one tube at most.
  claim if command is :undo | :redo {
    every one: Stand {
      every other: Stand {
        one == other
          or identical(@trial(one), (old self).trial(one))
          or identical(@trial(other), (old self).trial(other))
      }
    }
  }

  // No command uses up a trial's score, or lets it give a second.
  claim every stand: Stand {
    spec after = @trial(stand)
    after.is_scored == (old self).trial(stand).is_scored
      or not (after.has_started or after.is_scored)
  }

  claim command is :toggle_demo or @demo is none

  // Any other command means that a person has taken over.
  @demo = if command is :toggle_demo and @demo is none { Demo {} } else { none }
  if command is not :paint(_, _, _) { @stroke = none }
  designs = @designs()
  match command {
    :toggle_demo | :begin_stroke => {}
    :start_over => for edit trial in @trials { trial = Trial(trial.filter.bed.design()) }
    :set_valve(valve) => for edit trial in @trials { trial.set_valve(valve) }
    :load(stand, design) => {
      if design != designs[Int(stand)] { @history.record(stand, designs) }
      @trials[Int(stand)] = Trial(design)
    }
    :paint(stand, cells, material) => {
      @trials[Int(stand)].paint(cells, material)
      if @stroke != stand and @filter(stand).bed.design() != designs[Int(stand)] {
        @history.record(stand, designs)
        @stroke = stand
      }
    }
    :undo | :redo => {
      step = if command is :undo { @history.undo(designs) } else { @history.redo(designs) }
      if step is some((stand, design)) { @trials[Int(stand)] = Trial(design) }
    }
  }
}

// Returns the scores of the fair trials that have just finished.
pub fn Lab.tick(edit self) -> ignorable List<Score> {
  // Each trial runs by itself, whichever tube it's in and whatever the others hold. The demo only
  // steps in when none is still pouring.
  claim (@demo is none) == (old @demo is none)
  claim if old @demo is none or any trial in old @trials { trial.ticked().is_pouring() } {
    every stand: Stand { identical(@trial(stand), (old self).trial(stand).ticked()) }
  }

  // It never replaces a design that someone has painted.
  claim every index, trial in old @trials { keeps_own_design(trial.ticked(), @trials[index]) }

  // Every fair trial is scored as it finishes, and no other is.
  claim every trial in old @trials {
    if trial.is_due() {
      any score in result { score.is_of(trial.ticked()) }
    }
  }

  claim every score in result {
    any trial in old @trials { trial.is_due() and score.is_of(trial.ticked()) }
  }

  var scores = List<Score>()
  for edit trial in @trials {
    if trial.tick() is some(score) { scores.push(score) }
  }

  @ticks += 1
  if @ticks % ticks_per_second == 0 and edit @demo is some(running) {
    running.advance(edit @trials)
  }

  scores
}
