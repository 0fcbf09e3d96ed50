// A code carries a design and its name to another computer. It's "F1-LAYERS-NAME-CHECK":
// - LAYERS has a letter or a digit for each two cells of the bed.
// - NAME is the name's UTF-8, in hex.
// - CHECK is the CRC-32 of all that's before it, in hex, which any one wrong character changes.
// Codes outlast the page that made them, so any other format needs another start than "F1".
import codec
import crc
import unicode
import ./bed { Design }
import ./grid
import ./names { Name }
import ./pores { Material }

pub data NamedDesign { name: Name, design: Design }

const start = "F1-"
const first_bed_cell = grid.first_bed_row * grid.columns
const pair_count = (grid.cell_count - first_bed_cell) / 2
const name_at = start.size + pair_count + 1
const check_size = 8

// One for each pair of materials. It leaves out those that look alike, such as O and 0.
const symbols = "ABCDEFGHJKLMNPQRSTUVWXYZabcdefghijkmnpqrstuvwxyz2"

// Paint can't put a layer above the bed, so a code has no room for one.
pub fn fits_the_bed(design: Design) -> Bool {
  design[..first_bed_cell].all(material => material == :water)
}

pub fn write(named: NamedDesign) -> Text {
  require fits_the_bed(named.design)

  layers = List.filled_by(pair_count, pair => {
    cell = first_bed_cell + 2 * pair
    symbols[Int(named.design[cell]) * 7 + Int(named.design[cell + 1])]
  })

  body = "{start}{layers.utf8() else panic("symbols are ASCII")}-{codec.hex(named.name)}-"
  body + check_of(body)
}

// Returns none unless it's a whole code.
pub fn read(code: Str) -> NamedDesign? {
  bytes = code.bytes
  check_at = bytes.size - check_size
  if check_at <= name_at or bytes[check_at..] != check_of(bytes[..check_at]).bytes { return none }
  if not code.starts_with(start) or bytes[name_at - 1] != '-' or bytes[check_at - 1] != '-' {
    return none
  }

  spelled = try codec.from_hex(bytes[name_at..check_at - 1])
  name = try Name.of(try spelled.utf8())
  if unicode.trim(name) != name { return none }
  NamedDesign { name, design: try read_layers(bytes[start.size..name_at - 1]) }
}

fn read_layers(layers: [u8]) -> Design? {
  var design = List.filled(first_bed_cell, Material.water)
  for symbol in layers {
    both = try symbols.bytes.find(symbol)
    design.extend([Material.all[both / 7], Material.all[both % 7]])
  }

  Design.of(design)
}

fn check_of(body: [u8]) -> Text { codec.hex(crc.crc32(0, body).be_bytes()) }
