// A code carries a design and its name to another computer. It's "F1-LAYERS-NAME-CHECK":
// - LAYERS has a letter or a digit for each two cells of the bed.
// - NAME is the name's UTF-8, in hex.
// - CHECK is the CRC-32 of all that's before it, in hex, which any one wrong character changes.
// Codes outlast the page that made them, so any other format needs another start than "F1".
import codec
import crc
import unicode
import ./bed { Design }
import ./grid
import ./names { Name }
import ./pores { Material, material_count }

pub data NamedDesign { name: Name, design: Design }

const start = "F1-"
const first_bed_cell = grid.first_bed_row * grid.columns
const pair_count = (grid.cell_count - first_bed_cell) / 2
const name_at = start.size + pair_count + 1
const check_size = 8

// One for each pair of materials, in their table's order. It leaves out those that look alike, such
// as O and 0.
const symbols = "ABCDEFGHJKLMNPQRSTUVWXYZabcdefghijkmnpqrstuvwxyz2"

// Paint can't put a layer above the bed, so a code has no room for one.
pub fn fits_the_bed(design: Design) -> Bool {
  design[..first_bed_cell].all(material => material == :water)
}

pub fn write(named: NamedDesign) -> Text {
  require fits_the_bed(named.design)
  claim result.size <= 600
  claim every byte in result.bytes { byte is 'A'..='Z' | 'a'..='z' | '0'..='9' | '-' }

  layers = write_layers(named.design)
  body = "{start}{layers.utf8() else panic("symbols are ASCII")}-{codec.hex(named.name)}-"
  body + check_of(body)
}

// Returns none unless it's a whole code.
pub fn read(code: Str) -> NamedDesign? {
  bytes = code.bytes
  check_at = bytes.size - check_size
  if check_at <= name_at or bytes[check_at..] != check_of(bytes[..check_at]).bytes { return none }
  if not code.starts_with(start) or bytes[name_at - 1] != '-' or bytes[check_at - 1] != '-' {
    return none
  }

  spelled = try codec.from_hex(bytes[name_at..check_at - 1])
  name = try Name.of(try spelled.utf8())
  if unicode.trim(name) != name { return none }
  NamedDesign { name, design: try read_layers(bytes[start.size..name_at - 1]) }
}

fn write_layers(design: Design) -> List<u8> {
  claim result.size == pair_count
  claim every pair in 0..pair_count {
    materials_of(result[pair])
      == some((design[first_bed_cell + 2 * pair], design[first_bed_cell + 2 * pair + 1]))
  }

  claim every byte in result { byte is 'A'..='Z' | 'a'..='z' | '0'..='9' }

  List.filled_by(
    pair_count,
    pair => symbol_for(design[first_bed_cell + 2 * pair], design[first_bed_cell + 2 * pair + 1]),
  )
}

fn read_layers(layers: [u8]) -> Design? {
  require layers.size == pair_count
  claim (result is not none) == every symbol in layers { materials_of(symbol) is not none }
  claim if result is some(design) {
    fits_the_bed(design) and every pair in 0..pair_count {
      materials_of(layers[pair])
        == some((design[first_bed_cell + 2 * pair], design[first_bed_cell + 2 * pair + 1]))
    }
  }

  var design = List.filled(grid.cell_count, Material.water)
  for pair, symbol in layers {
    (left, right) = try materials_of(symbol)
    design[first_bed_cell + 2 * pair] = left
    design[first_bed_cell + 2 * pair + 1] = right
  }

  design
}

fn symbol_for(left: Material, right: Material) -> u8 {
  claim materials_of(result) == some((left, right))
  claim result is 'A'..='Z' | 'a'..='z' | '0'..='9'

  symbols[Int(left) * material_count + Int(right)]
}

fn materials_of(symbol: u8) -> (Material, Material)? {
  both = try symbols.bytes.find(symbol)
  (Material.all[both / material_count], Material.all[both % material_count])
}

fn check_of(body: [u8]) -> Text { codec.hex(crc.crc32(0, body).be_bytes()) }

pub proof fn a_code_brings_its_design(named: NamedDesign) {
  require fits_the_bed(named.design) and unicode.trim(named.name) == named.name
  claim read(write(named)) == named

  // The bed comes back cell for cell, and above it both designs have only water.
  spec layers = write_layers(named.design)
  prove read_layers(layers) is some(design)
    and every cell in 0..grid.cell_count { design[cell] == named.design[cell] }
}

pub proof fn a_code_that_is_cut_short_is_refused(code: Str, part: Str) {
  require read(code) is not none and part.size < code.size and code.starts_with(part)
  claim read(part) is none
}

pub proof fn a_code_with_a_wrong_character_is_refused(code: Str, other: Str, at: Int, wrong: u8) {
  require read(code) is not none and 0 <= at < code.size and wrong != code.bytes[at]
  require other.bytes == code.bytes.with_item_at(at, wrong)
  claim read(other) is none

  // Either the check has changed, or the rest has and no longer matches it.
  spec check_at = code.size - check_size
  if at < check_at { crc.crc32_shows_change(0, code.bytes[..check_at], at, wrong) }
}
