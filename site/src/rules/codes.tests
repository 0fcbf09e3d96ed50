import random
import ../test_helpers/samples { all_of, bed_of, three_layers }

const alphabet = "ABCDEFGHIJKLMNOPQRSTUVWXYZabcdefghijklmnopqrstuvwxyz0123456789-"

fn otters() -> NamedDesign { NamedDesign { name: "Otters", design: three_layers() } }

test "a code that a class has written down stays the same" {
  code = "F1-{"A".repeat(96)}{"S".repeat(96)}{"i".repeat(96)}-4f7474657273-35481fb2"
  expect write(otters()) == code and read(code) == otters()
}

test "a code brings its design and its name, in 600 letters, digits and hyphens at most" (
  seed: u64,
  typed: Text,
) {
  var rng = random.new(seed)
  design = bed_of((_, _) => Material.all[rng.below(7)])
  for name in ["🦦".repeat(24), "<b>Équipe 水</b>", "-", Text(typed.first_chars(24))] {
    named = NamedDesign { name: names.accept(name, []) catch _ { continue }, design }
    code = write(named)
    expect read(code) == named
    expect code.size <= 600 and code.bytes.all(it => alphabet.has(it))
  }
}

test "a code can't be read with any one character changed, or if it's cut short or runs on" {
  set_time_limit(2m)
  code = write(otters())
  for at in 0..code.size {
    expect read(code[..at]) is none and read(code[at + 1..]) is none
    expect read(code[..at] + code[at + 1..]) is none
    for other in alphabet.chars {
      changed = "{code[..at]}{other}{code[at + 1..]}"
      expect changed == code or read(changed) is none
    }
  }

  expect read(code + code) is none and read(code + "0") is none
}

test "a code that's made by hand needs a whole bed and a name that someone could have given" {
  (layers, name) = ("A".repeat(288), codec.hex("Otters"))
  expect read(with_check("F1-{layers}-{name}-"))?.design == all_of(:gravel)
  for body in [
    "F2-{layers}-{name}-",
    "F1-{layers}A-{name}-",
    "F1-{layers[1..]}-{name}-",
    "F1-{layers[1..]}O-{name}-",
    "F1-{layers[2..]}É-{name}-",
    "F1-{layers}--",
    "F1-{layers}-ff-",
    "F1-{layers}-20{name}-",
    "F1-{layers}-{"41".repeat(25)}-",
  ] {
    expect read(with_check(body)) is none
  }
}

fn with_check(body: Str) -> Text { body + check_of(body) }
