// The figures that the page shows of one filter.
import fields { Fields }
import ../rules/bed { Bed, Design }
import ../rules/lab { Stand }
import ../rules/specks { Grade, Tally }
import ../rules/trial { Status, Trial }

pub data Reading {
  key stand: Stand,
  design: Design,
  status: Status,
  is_fair: Bool,
  clear_ml: Int,
  waste_ml: Int,
  ml_per_second: F64,
  percent_used: Int,
  history: List<Int>,
  counts: List<Count>,
}

// Where the specks of one size are.
pub data Count {
  grade: Grade,
  poured: Int,
  suspended: Int,
  trapped: Int,
  through: Int,
  washed_out: Int,
}

pub Count is Fields

pub fn Reading.of(stand: Stand, trial: Trial) -> Reading {
  Reading {
    stand,
    design: trial.filter.bed.design(),
    status: trial.status(),
    is_fair: trial.is_fair,
    clear_ml: trial.clear_ml(),
    waste_ml: trial.filter.beakers.cloudy.ml(),
    ml_per_second: trial.filter.ml_per_second(),
    percent_used: trial.percent_used(),
    history: trial.history,
    counts: Grade.all.map(grade => Count.of(trial.filter.bed, grade)),
  }
}

fn Count.of(bed: Bed, grade: Grade) -> Count {
  claim result.poured == result.suspended + result.trapped + result.through + result.washed_out
  claim result.suspended == bed.suspended.count(speck => speck.grade == grade)
  claim result.trapped == bed.trapped.count(speck => speck.grade == grade)
  claim result.through == bed.through.get(grade) and result.washed_out == bed.washed_out.get(grade)

  Count {
    grade,
    poured: bed.poured.get(grade),
    suspended: Tally.of(bed.suspended).get(grade),
    trapped: Tally.of(bed.trapped).get(grade),
    through: bed.through.get(grade),
    washed_out: bed.washed_out.get(grade),
  }
}
