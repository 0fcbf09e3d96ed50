// A test of one design: a clean bed and a full tank, which pours until it's empty or the water
// stops.
import ./bed { Bed, Design }
import ./drift { ticks_per_second }
import ./filter { Filter }
import ./flow { Flow, Valve }
import ./grid { CellId }
import ./pores { Material }
import ./seal
import ./water { drops_per_ml }

const stopped_ml_per_second = 0.2

pub table Status | label: Str       | is_finished: Bool {
  rinsing        | "Rinsing"        | false
  clear          | "Running clear"  | false
  cloudy         | "Running cloudy" | false
  sealed         | "Sealed by clay" | true
  too_slow       | "Too slow"       | true
  clogged        | "Clogged"        | true
  emptied        | "Tank empty"     | true
  backwashing    | "Backwashing"    | false
}

// Other modules can't make or change one, so every score is one that Trial.tick gave.
pub type Score {
  pub readonly design: Design,
  pub readonly clear_ml: Int,
  pub readonly percent_used: Int,
}

// A trial is fair until someone interferes with it. `history` has the milliliters of clear water
// after each second of pouring. `status_if_stopped` is kept, since it's too slow to work out at
// every tick.
pub type Trial {
  pub readonly filter: Filter,
  pub readonly is_fair: Bool = true,
  pub readonly has_started: Bool = false,
  pub readonly is_scored: Bool = false,
  pub readonly history: List<Int> = [0],
  ticks_poured: Size = 0,
  status_if_stopped: Status,
}
  claim @status_if_stopped == first_reason(@filter.bed.design())

spec fn first_reason(design: Design) -> Status {
  spec clean = Bed(design).cells
  if flow.is_sealed(clean) {
    :sealed
  } else if Flow.through(clean, :forward).rate * ticks_per_second * 5 < drops_per_ml {
    :too_slow
  } else {
    :clogged
  }
}

// What's to blame if the water stops in a bed of this design.
fn why_it_stops(design: Design) -> Status {
  claim result == first_reason(design)

  clean = Bed(design).cells
  if seal.is_found_in(clean) { return :sealed }
  if is_stopped(Flow.through(clean, :forward)) { :too_slow } else { :clogged }
}

fn is_stopped(current: Flow) -> Bool {
  claim result == (current.rate * ticks_per_second * 5 < drops_per_ml)

  water.ml_per_second(current.rate) < stopped_ml_per_second
}

pub fn Trial.new(design: Design) -> Trial {
  claim result.is_fair and not result.has_started and not result.is_scored
  claim result.filter.bed.design() == design

  var filter = Filter(design)
  filter.set_valve(:forward)
  Trial { filter, status_if_stopped: why_it_stops(design) }
}

pub fn Trial.status(self) -> Status {
  // A trial has finished once its tank is empty, or it passes less than 0.2 mL a second.
  spec is_trickling = @filter.flow.rate * ticks_per_second * 5 < drops_per_ml
  claim result.is_finished
    == (@filter.flow.valve != :reversed and (@filter.tank_drops == 0 or is_trickling))
  claim (result == :backwashing) == (@filter.flow.valve == :reversed)
  claim (result == :emptied) == (@filter.flow.valve != :reversed and @filter.tank_drops == 0)

  // If the water has stopped, it gives the first reason that's true of the design as it is now.
  claim if result.is_finished and result != :emptied {
    result == first_reason(@filter.bed.design())
  }

  if @filter.flow.valve == :reversed { return :backwashing }
  if @filter.tank_drops == 0 { return :emptied }
  if is_stopped(@filter.flow) { return @status_if_stopped }
  match @filter.beakers.last_verdict {
    :rinse => :rinsing
    :clear => :clear
    :cloudy => :cloudy
  }
}

// Dirt is never blamed unless the same design, clean, would run.
pub proof fn only_dirt_clogs(trial: Trial) {
  claim if trial.status() returns :clogged and Trial(trial.filter.bed.design()) returns fresh {
    fresh.filter.flow.rate * ticks_per_second * 5 >= drops_per_ml
  }
}

pub fn Trial.is_pouring(self) -> Bool {
  claim result == (@filter.flow.valve != :reversed and not @status().is_finished)

  not @status().is_finished and @status() != :backwashing
}

pub fn Trial.clear_ml(self) -> Int {
  claim 0 <= @filter.beakers.clear.drops - result * drops_per_ml < drops_per_ml

  @filter.beakers.clear.ml()
}

// How much of the room in the layers is filled with dirt. A crust on top doesn't count.
pub fn Trial.percent_used(self) -> Int {
  porous = @filter.bed.cells.filter(cell => cell.material != :water and cell.material != :clay)
  if porous.is_empty() { return 0 }
  porous.sum(cell => pores.capacity - cell.room()) * 100 / (porous.size * pores.capacity)
}

pub fn Trial.set_valve(edit self, valve: Valve) {
  if valve != :forward { @is_fair = false }
  @filter.set_valve(valve)
}

// A design may be changed until its trial's first tick.
pub fn Trial.paint(edit self, cells: [CellId], material: Material) {
  if not @filter.paint(cells, material) { return }
  if @has_started { @is_fair = false }
  @status_if_stopped = why_it_stops(@filter.bed.design())
}

// Whether a trial is to be scored at its next tick, since it's fair and first finishes then.
pub spec fn Trial.is_due(self) -> Bool {
  @is_fair and not @is_scored and @ticked().status().is_finished
}

pub spec fn Score.is_of(self, trial: Trial) -> Bool {
  @design == trial.filter.bed.design()
    and @clear_ml == trial.clear_ml()
    and @percent_used == trial.percent_used()
}

// Specks go on settling after a filter clogs, so a trial only gives its score on the tick that it
// finishes. Then that doesn't depend on when anyone looked.
pub fn Trial.tick(edit self) -> ignorable Score? {
  claim @has_started and @is_fair == old @is_fair
  claim @filter.bed.has_layers_as_in(old @filter.bed)
  claim (result is not none) == (@is_fair and not old @is_scored and @status().is_finished)
  claim @is_scored == (old @is_scored or result is not none)
  claim if result is some(score) { score.is_of(self) }

  is_pouring = @is_pouring()
  @has_started = true
  @filter.tick()
  if is_pouring {
    if @ticks_poured % ticks_per_second == 0 { @history.push(0) }
    @ticks_poured += 1
  }

  @history[@history.size - 1] = @clear_ml()
  if @is_scored or not @is_fair or not @status().is_finished { return none }
  @is_scored = true
  Score { design: @filter.bed.design(), clear_ml: @clear_ml(), percent_used: @percent_used() }
}

// The score of a whole fair trial that nobody watches. It ends, since a trial either drains its
// tank by 0.2 mL a second or has finished.
pub fn score_of(design: Design) -> Score {
  claim result.design == design
  claim Trial.tick returned some(result)

  var trial = Trial(design)
  loop {
    invariant trial.filter.bed.design() == design

    if trial.tick() is some(score) { return score }
  }
}

// The trial one tick later, for claims to speak of.
pub fn Trial.ticked(self) -> Trial {
  var later = copy self
  later.tick()
  later
}
