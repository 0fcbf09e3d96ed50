// What a design may be called, and the names that it's given when its own is missing or taken.
import unicode
import ./designs { Preset }

pub const most_characters = 24

pub type Name = Text where 1 <= it.char_count() <= most_characters

pub table Refusal | reason: Str {
  blank           | "A name needs at least one character that isn't a space."
  too_long        | "A name can have 24 characters at most."
  ready_made      | "A ready-made design has that name."
  taken           | "Another result has that name."
  not_renamable   | "Only a painted design that's on the board can be renamed."
}

pub fn are_same(one: Str, other: Str) -> Bool {
  claim result == (one.lower_ascii() == other.lower_ascii())

  one.equals_no_case_ascii(other)
}

pub fn is_ready_made(name: Str) -> Bool { Preset.all.any(preset => are_same(preset.label, name)) }

// `others` has the names of the other results.
pub fn is_free(name: Str, others: [Text]) -> Bool {
  not is_ready_made(name) and not others.any(other => are_same(other, name))
}

// The name that someone means by what they've typed.
pub fn accept(typed: Str, others: [Text]) -> Name {
  spec trimmed = unicode.trim(typed)
  claim succeeds == (1 <= trimmed.char_count() <= 24 and is_free(trimmed, others))
  claim if succeeds { result == trimmed }

  name = unicode.trim(typed)
  if name.is_empty() { fail Refusal.blank }
  if name.char_count() > most_characters { fail Refusal.too_long }
  if is_ready_made(name) { fail Refusal.ready_made }
  if not is_free(name, others) { fail Refusal.taken }
  name
}

pub fn for_new_design(others: [Text]) -> Name {
  claim is_free(result, others)
  claim any lowest: Int {
    lowest >= 1
      and result == "Your design {lowest}"
      and every lower in 1..lowest { not is_free("Your design {lower}", others) }
  }

  var number = 1
  while not is_free("Your design {number}", others) { number += 1 }
  "Your design {number}"
}

// The name that's wanted if it's free, or else that name with the lowest number that makes it so.
pub fn settle(wanted: Name, others: [Text]) -> Name {
  claim is_free(result, others)
  claim if is_free(wanted, others) {
    result == wanted
  } else {
    any lowest: Int {
      lowest >= 2
        and result == numbered(wanted, lowest)
        and every lower in 2..lowest { not is_free(numbered(wanted, lower), others) }
    }
  }

  if is_free(wanted, others) { return wanted }
  var number = 2
  while not is_free(numbered(wanted, number), others) { number += 1 }
  numbered(wanted, number)
}

fn numbered(name: Name, number: Int) -> Name {
  ending = " ({number})"
  "{name.first_chars(most_characters - ending.size)}{ending}"
}

// A ready-made design's name is one that no painted design may have, and no other ready-made one.
pub proof fn labels_are_reserved(preset: Preset) {
  claim 1 <= preset.label.char_count() <= 24 and is_ready_made(preset.label)
  claim every other: Preset { other == preset or not are_same(other.label, preset.label) }
}
