// The class's three filters, which run side by side.
import ./bed { Design }
import ./demo { Demo }
import ./designs { Preset }
import ./drift { ticks_per_second }
import ./filter { Filter, is_painted }
import ./flow { Valve }
import ./grid { CellId }
import ./pores { Material }
import ./scores { Score }
import ./trial { Trial }

pub table Stand | letter: Str | first_design: Preset {
  a             | "A"         | :upside_down
  b             | "B"         | :graded
  c             | "C"         | :pleated
}

// Everything that a person can do to the lab.
pub type Command =
  | toggle_demo
  | start_over
  | set_valve(Valve)
  | load(Stand, Design)
  | paint(Stand, List<CellId>, Material)

pub type Lab {
  trials: List<Trial>,
  pub readonly scores: List<Score> = [],
  pub readonly demo: Demo? = Demo {},
  ticks: Size = 0,
} where trials.size == 3

pub fn Lab.new() -> Lab {
  Lab { trials: Stand.all.map(stand => Trial(stand.first_design.design())) }
}

pub fn Lab.trial(self, stand: Stand) -> read Trial { @trials[Int(stand)] }

pub fn Lab.filter(self, stand: Stand) -> read Filter { @trial(stand).filter }

pub fn Lab.obey(edit self, command: Command) {
  // Paint goes in the chosen cells of the chosen tube, and nowhere else.
  claim if command is :paint(chosen, cells, material) {
    every stand: Stand {
      if stand == chosen {
        is_painted((old self).filter(stand).bed, @filter(stand).bed, cells, material)
      } else {
        identical(@trial(stand), (old self).trial(stand))
      }
    }
  }

  // Any other command means that a person has taken over.
  @demo = if command is :toggle_demo and @demo is none { Demo {} } else { none }
  match command {
    :toggle_demo => {}
    :start_over => for edit trial in @trials { trial = Trial(trial.filter.bed.design()) }
    :set_valve(valve) => for edit trial in @trials { trial.set_valve(valve) }
    :load(stand, design) => @trials[Int(stand)] = Trial(design)
    :paint(stand, cells, material) => @trials[Int(stand)].paint(cells, material)
  }
}

pub fn Lab.tick(edit self) {
  for edit trial in @trials { trial.tick() }
  for trial in @trials { scores.record(edit @scores, trial) }

  @ticks += 1
  if @ticks % ticks_per_second != 0 { return }
  if edit @demo is some(running) { running.advance(edit @trials) }
}
