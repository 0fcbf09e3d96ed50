// What a filter is made of, and how trapped dirt narrows its pores.
import json { Json }
import ./specks { Grade }

pub type Micrometers = Int where 0 <= it <= 1200

// `grip` is how readily a passing speck sticks to it. Open water has a pore size too, which is that
// of the loosest crust that can build up in it.
//
// Saved classes (ledger.stet) and codes (codes.stet) give each material by its place in this table,
// so don't reorder it. Codes also go by how many there are, so a new one needs a new code format.
pub table Material | label: Str | clean_pore: Micrometers | grip: F64 {
  gravel           | "Gravel"   | 900                     | 0.45
  grit             | "Grit"     | 500                     | 0.6
  sand             | "Sand"     | 250                     | 0.8
  charcoal         | "Charcoal" | 140                     | 2.0
  cloth            | "Cloth"    | 80                      | 1.4
  clay             | "Clay"     | 0                       | 0.0
  water            | "Water"    | 1200                    | 0.2
}

pub Material is Json

pub const material_count = Material.all.size

// The bulk of specks that would fill a cell.
pub const capacity = 100

// `load` is the bulk of the specks that are trapped in the cell.
pub data Cell { material: Material, load: Int = 0 }

pub type Room = Int where 0 <= it <= capacity

pub fn Cell.room(self) -> Room { capacity - @load.clamp(0, capacity) }

// Pores narrow in step with the dirt. Once they're too narrow for the finest speck, they're
// plugged.
pub fn Cell.pore(self) -> Micrometers {
  claim result <= @material.clean_pore
  claim if @load == 0 { result == @material.clean_pore }
  claim if @load > 0 and @material != :clay { result < @material.clean_pore }
  claim if @load >= capacity { result == 0 }

  narrowed = @material.clean_pore * @room() / capacity
  if narrowed < Grade.fine.diameter { 0 } else { narrowed }
}

pub fn Cell.is_blocked(self) -> Bool { @pore() == 0 }

pub fn Cell.admits(self, grade: Grade) -> Bool { grade.diameter <= @pore() }

// Whether there's nothing here but water, with no grains and no crust.
pub fn Cell.is_empty(self) -> Bool { @material == :water and @load == 0 }

pub proof fn dirt_never_widens_a_pore(material: Material, less: Size, more: Size) {
  require less <= more
  claim Cell { material, load: more }.pore() <= Cell { material, load: less }.pore()
}
