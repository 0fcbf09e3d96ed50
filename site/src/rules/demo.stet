// Left alone, the lab runs itself: it pours until every filter has finished, backwashes them, and
// goes on to other designs.
import ./bed { Design }
import ./designs { Preset, preset_of }
import ./trial { Trial }

const seconds_to_compare = 4
const seconds_to_backwash = 26

pub data Demo { seconds_waited: Size = 0 }

// Whether a design that someone has painted is still there.
pub spec fn keeps_own_design(before: Trial, after: Trial) -> Bool {
  preset_of(before.filter.bed.design()) is not none
    or after.filter.bed.has_layers_as_in(before.filter.bed)
}

// Call this once a second.
pub fn Demo.advance(edit self, edit trials: [Trial]) {
  // It never cuts a trial short.
  claim if any trial in old trials { trial.is_pouring() } { identical(trials, old trials) }
  claim every index, trial in old trials { keeps_own_design(trial, trials[index]) }

  is_backwashing = trials.all(trial => trial.status() == :backwashing)
  is_waiting = trials.all(trial => trial.status().is_finished or trial.status() == :backwashing)
  @seconds_waited = if is_waiting { @seconds_waited + 1 } else { 0 }
  if @seconds_waited < (if is_backwashing { seconds_to_backwash } else { seconds_to_compare }) {
    return
  }

  @seconds_waited = 0
  for edit trial in trials {
    if is_backwashing {
      trial = Trial(design_after(trial.filter.bed.design()))
    } else {
      trial.set_valve(:reversed)
    }
  }
}

fn design_after(design: Design) -> Design {
  preset = preset_of(design) else return design
  preset_after(preset).design()
}

table preset_after(preset: Preset) -> Preset {
  :upside_down        => :all_gravel
  :all_gravel         => :graded
  :graded             => :zigzag
  :zigzag             => :pleated
  :pleated            => :all_sand
  :all_sand or :empty => :upside_down
}
