// The class's results, with one for each design that has had a fair trial.
import json { Json }
import ./bed { Design }
import ./designs { preset_of }
import ./trial { Trial }

pub data Score { name: Text, design: Design, clear_ml: Int, percent_used: Int }
pub Score is Json

pub spec fn is_due(trial: Trial) -> Bool { trial.is_fair and trial.status().is_finished }

pub spec fn has_design(scores: [Score], trial: Trial) -> Bool {
  any score in scores { score.design == trial.filter.bed.design() }
}

pub spec fn Score.is_of(self, trial: Trial) -> Bool {
  @design == trial.filter.bed.design()
    and @clear_ml == trial.clear_ml()
    and @percent_used == trial.percent_used()
}

// Specks go on settling after a filter clogs, so only the first figures are kept. Call this after
// every tick, and a score won't depend on when anyone looked.
pub fn record(edit scores: List<Score>, trial: Trial) {
  claim trial.is_fair or identical(scores, old scores)
  claim if is_due(trial) and not has_design(old scores, trial) {
    scores.size == old scores.size + 1
      and scores[..scores.size - 1] == old scores
      and scores[scores.size - 1].is_of(trial)
  } else {
    scores == old scores
  }

  if not trial.is_fair or not trial.status().is_finished { return }
  design = trial.filter.bed.design()
  if scores.any(score => score.design == design) { return }
  (clear_ml, percent_used) = (trial.clear_ml(), trial.percent_used())
  scores.push(Score { name: name_for(design, scores), design, clear_ml, percent_used })
}

pub spec fn has_each_design_once(scores: [Score]) -> Bool {
  every later in 0..scores.size {
    every earlier in 0..later { scores[earlier].design != scores[later].design }
  }
}

// Adds the scores of the designs that have none yet. They're named afresh, since two lists may have
// given one name to different designs.
pub fn merge(edit scores: List<Score>, others: [Score]) {
  claim if has_each_design_once(old scores) { has_each_design_once(scores) }
  claim scores.size >= old scores.size and scores[..old scores.size] == old scores
  claim every other in others { scores.any(score => score.design == other.design) }

  for other in others {
    if scores.any(score => score.design == other.design) { continue }
    scores.push(Score { ..other, name: name_for(other.design, scores) })
  }
}

fn name_for(design: Design, scores: [Score]) -> Text {
  if preset_of(design) is some(preset) { return preset.label }
  "Your design {scores.count(score => preset_of(score.design) is none) + 1}"
}
