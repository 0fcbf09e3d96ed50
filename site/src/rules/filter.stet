// One filter: a tank of muddy water, the bed that it drains through, and the beakers underneath.
import ./backwash { Vent }
import ./beakers { Beakers }
import ./bed { Bed, Design }
import ./dice { Dice }
import ./drift { ticks_per_second }
import ./enclosure
import ./flow { Flow, Valve }
import ./grid { CellId }
import ./pores { Cell, Material }
import ./specks { Grade, units_per_cell }
import ./swirl { Billow, Swirl }
import ./trapping
import ./water { Water, drops_per_ml }

pub const specks_per_ml = 10
pub const tank_ml = 1500

// Pores change slowly, so specks are only trapped this often, and the flow is then worked out
// again.
const ticks_per_settling = 6

pub type Filter {
  pub readonly bed: Bed,
  pub readonly flow: Flow,
  pub readonly tank_drops: Size = tank_ml * drops_per_ml,
  pub readonly beakers: Beakers = Beakers(),
  pub readonly swirl: Swirl = Swirl(),
  vents: List<Vent> = [],
  dice: Dice = Dice(1),
  ticks: Size = 0,
}
  // A completely blocked cell carries no water, either in the flow or in an eddy.
  claim flow.avoids_blocked_cells(@flow, @bed.cells)
  claim @swirl.keeps_to_open_water(@bed.cells)
  // Nothing flows in a cell that blocked ones have cut off from the inlet.
  claim flow.stops_at_seals(@flow, @bed.cells)
  // The rate that the page shows is what crosses the outlet's sides.
  claim @flow.rate == @flow.out_of_end(@flow.valve.outlet)
  // The beakers get all the water that the tank loses, and all the specks that pass the bed.
  claim @tank_drops + @beakers.drops() == tank_ml * drops_per_ml
  claim every grade: Grade { @beakers.specks(grade) == @bed.through.get(grade) }

pub fn Filter.new(design: Design) -> Filter {
  bed = Bed(design)
  Filter { flow: Flow.through(bed.cells, :shut), bed }
}

pub fn Filter.set_valve(edit self, valve: Valve) {
  claim identical(@bed, old @bed) and @tank_drops == old @tank_drops
  claim @flow.valve == valve or (valve == :forward and @tank_drops == 0 and @flow.valve == :shut)

  if valve == :reversed { @beakers.rinse_again() }
  is_dry = valve == :forward and @tank_drops == 0
  @flow = Flow.through(@bed.cells, if is_dry { :shut } else { valve })
}

// Only water can be painted above the bed, where it breaks up a crust.
pub fn can_paint(cell: CellId, material: Material) -> Bool {
  material == :water or grid.row_of(cell) >= grid.first_bed_row
}

// Whether just the chosen cells have changed, each to this material with no dirt trapped in it.
pub spec fn is_painted(before: Bed, after: Bed, chosen: [CellId], material: Material) -> Bool {
  every cell in 0..grid.cell_count {
    spec is_allowed = material == :water or grid.row_of(cell) >= grid.first_bed_row
    after.cells[cell]
      == if chosen.has(cell) and is_allowed {
        Cell { material, load: 0 }
      } else {
        before.cells[cell]
      }
  }
}

// Painting stirs up the dirt in those cells. Returns false if it made no difference.
pub fn Filter.paint(edit self, cells: [CellId], material: Material) -> Bool {
  claim is_painted(old @bed, @bed, cells, material)
  claim if result { @bed.cells != old @bed.cells } else { identical(self, old self) }
  claim @bed.has_specks_as_in(old @bed)
  claim @beakers == old @beakers
    and @tank_drops == old @tank_drops
    and @flow.valve == old @flow.valve

  changed = Set.of(
    cells.filter(
      cell => can_paint(cell, material)
        and (@bed.cells[cell].material != material or @bed.cells[cell].load > 0)
    )
  )
  if changed.size == 0 { return false }

  trapping.free_specks_in(edit @bed, changed)
  for cell in changed {
    invariant every other in 0..grid.cell_count {
      spec before = (old @bed).cells[other]
      @bed.cells[other]
        == if changed.has(other) {
          Cell { material: if _rest.has(other) { before.material } else { material }, load: 0 }
        } else {
          before
        }
    }

    @bed.paint(cell, material)
  }

  @flow = Flow.through(@bed.cells, @flow.valve)
  @swirl.fit(@bed.cells)
  true
}

pub fn Filter.ml_per_second(self) -> F64 { water.ml_per_second(@flow.rate) }

pub fn Filter.tick(edit self) {
  // No speck gets past pores that were too narrow for it when the tick began.
  claim enclosure.are_kept(old @bed.cells, old @bed, @bed)

  claim @bed.has_layers_as_in(old @bed)

  // Only a backwash frees a layer's dirt, so a blocked cell there stays blocked until it's cleared.
  claim old @flow.valve == :reversed or @bed.has_kept_dirt_of(old @bed)

  // The beakers get just the water that flows out of the bottom row, while the tank lasts.
  spec flowing_out = max((old @flow).out_of_end(:down), 0)
  claim @beakers.drops() - old @beakers.drops()
    == if old @flow.valve == :forward { min(flowing_out, old @tank_drops) } else { 0 }

  // A sealed filter delivers nothing.
  claim if flow.is_sealed(old @bed.cells) {
    @beakers.drops() == old @beakers.drops() and @beakers.has_specks_as_in(old @beakers)
  }

  // Only a backwash washes specks out, and none reaches the beakers during one.
  claim if old @flow.valve == :reversed {
    @beakers.has_specks_as_in(old @beakers)
  } else {
    @bed.washed_out == old @bed.washed_out
  }

  prove if flow.is_sealed(@bed.cells) and @flow.valve != :reversed {
    @flow.is_dry_at_bottom() and @flow.rate == 0
  }

  through_before = @bed.through
  drift.carry_specks(edit @bed, @flow, @swirl, edit @dice)
  @beakers.collect(Water { specks: @bed.through.minus(through_before) })
  if @flow.valve == :forward { @pour() }

  @ticks += 1
  if @ticks % ticks_per_settling == 0 { @settle() }
}

// The tube stays full, so as much muddy water comes in at the top as the bed lets out below.
fn Filter.pour(edit self) {
  claim enclosure.are_kept(old @bed.cells, old @bed, @bed)
  claim identical(@bed.cells, old @bed.cells)

  drops = @flow.rate.clamp(0, @tank_drops)
  for _ in specks_in(@tank_drops - drops)..specks_in(@tank_drops) {
    x = @dice.below(grid.columns * units_per_cell)
    @bed.pour(grade_in_mud(@bed.poured.total() % 10), x, shape: u8(@dice.below(256)))
  }

  @tank_drops -= drops
  @beakers.collect(Water { drops })
  if @tank_drops == 0 { @set_valve(:shut) }
}

fn specks_in(drops: Int) -> Int { drops * specks_per_ml / drops_per_ml }

// Every filter gets the same mud, ten specks at a time.
table grade_in_mud(place: Int) -> Grade {
  0           => :coarse
  2 or 5 or 8 => :medium
  else        => :fine
}

fn Filter.settle(edit self) {
  claim @bed.has_specks_as_in(old @bed) and @bed.has_layers_as_in(old @bed)
  claim @flow.valve == :reversed or @bed.has_kept_dirt_of(old @bed)
  claim @beakers == old @beakers
    and @tank_drops == old @tank_drops
    and @flow.valve == old @flow.valve

  seconds = F64(ticks_per_settling) / ticks_per_second
  if @flow.valve == :reversed {
    backwash.renew_vents(edit @vents, @bed, seconds, edit @dice)
    backwash.lift_specks(edit @bed, @flow, @vents, seconds, edit @dice)
  } else {
    trapping.trap_specks(edit @bed, @flow, seconds, edit @dice)
  }

  trapping.crumble_loose_crust(edit @bed)
  @flow = Flow.through(@bed.cells, @flow.valve)
  stir(edit @swirl, @bed, @flow, @vents, seconds, edit @dice)
}

// Mud billows down from the surface, and each vent billows up from the top of the bed.
fn stir(edit swirl: Swirl, bed: Bed, flow: Flow, vents: [Vent], seconds: F64, edit dice: Dice) {
  speed = flow.downward_speed().abs()
  if flow.valve == :reversed {
    for vent in vents {
      if not dice.chance(speed * 0.4 * seconds) { continue }
      x = vent.x + dice.between(-0.8, 0.8)
      swirl.add(Billow { x, y: depth_of_open_water(bed, vent.x), speed: -9.0 })
    }
  } else if dice.chance(speed.sqrt() * 0.7 * seconds) {
    swirl.add(Billow { x: dice.between(0.0, F64(grid.columns)), y: 0.0, speed: 1.5 + speed * 0.6 })
  }

  swirl.advance(bed.cells, flow.downward_speed(), seconds)
}

fn depth_of_open_water(bed: Bed, x: F64) -> F64 {
  column = x.to_int_clamped(0, grid.columns - 1)
  for row in 0..grid.rows {
    if not bed.cells[grid.cell_at(column, row)].is_empty() { return F64(row) }
  }

  F64(grid.rows)
}
