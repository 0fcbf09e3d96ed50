// What comes out of a filter gathers in its funnel. Each funnelful is judged, and goes to either
// the clear beaker or the cloudy one.
import ./specks { Grade, Tally }
import ./water { Water, drops_per_ml }

pub const sample_ml = 20

// Water is clear if it has lost at least nine tenths of its specks.
pub const most_specks_per_clear_ml = 1

// A tube starts with up to 144 mL of clean water in it, for which the filter deserves no credit.
pub const rinse_samples = 8

pub type Verdict = rinse | clear | cloudy

pub type Beakers {
  pub readonly clear: Water = Water {},
  pub readonly cloudy: Water = Water {},
  pub readonly funnel: Water = Water {},
  pub readonly last_sample: Water = Water {},
  pub readonly last_verdict: Verdict = :rinse,
  rinses_left: Size = rinse_samples,
}
  claim @funnel.drops < sample_ml * drops_per_ml
  // The clear beaker never has more than one speck for each milliliter.
  claim specks_in(@clear) * drops_per_ml <= @clear.drops

spec fn specks_in(water: Water) -> Int {
  water.specks.coarse + water.specks.medium + water.specks.fine
}

pub fn Beakers.new() -> Beakers { Beakers {} }

pub fn Beakers.drops(self) -> Int { @clear.drops + @cloudy.drops + @funnel.drops }

pub spec fn Beakers.specks(self, grade: Grade) -> Int {
  @clear.specks.get(grade) + @cloudy.specks.get(grade) + @funnel.specks.get(grade)
}

pub spec fn Beakers.has_specks_as_in(self, earlier: Beakers) -> Bool {
  every grade: Grade { @specks(grade) == earlier.specks(grade) }
}

// Backwashing fills the tube with clean water again.
pub fn Beakers.rinse_again(edit self) {
  (@rinses_left, @last_verdict) = (rinse_samples + 1, :rinse)
}

pub fn Beakers.collect(edit self, water: Water) {
  require water.drops <= sample_ml * drops_per_ml
  claim @drops() == old @drops() + water.drops
  claim every grade: Grade {
    @specks(grade) == old @specks(grade) + water.specks.get(grade)
  }

  // Once the tube is rinsed, each 20 mL that has 20 specks or fewer is clear, and no other is.
  spec is_full = old @funnel.drops + water.drops >= 20 * drops_per_ml
  spec is_clear = old @rinses_left == 0 and specks_in(old @funnel) + specks_in(water) <= 20
  claim @clear.drops
    == old @clear.drops + (if is_full and is_clear { 20 * drops_per_ml } else { 0 })
  claim @rinses_left == max(old @rinses_left - (if is_full { 1 } else { 0 }), 0)

  gathered = @funnel.plus(water)
  if gathered.drops < sample_ml * drops_per_ml {
    @funnel = gathered
    return
  }

  @last_sample = Water { drops: sample_ml * drops_per_ml, specks: gathered.specks }
  @funnel = Water { drops: gathered.drops - @last_sample.drops }
  @last_verdict = judge(@last_sample.specks.total(), @rinses_left)
  @rinses_left = max(@rinses_left - 1, 0)
  if @last_verdict == :clear {
    @clear = @clear.plus(@last_sample)
  } else {
    @cloudy = @cloudy.plus(@last_sample)
  }
}

fn judge(specks_in_sample: Int, rinses_left: Int) -> Verdict {
  if rinses_left > 0 { return :rinse }
  if specks_in_sample <= sample_ml * most_specks_per_clear_ml { :clear } else { :cloudy }
}
