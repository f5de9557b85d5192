// The rules on typed text: when two names count as the same, and what a name, a reason or a place
// has to have in it. Whether a name is free is in checks.stet for a wall type or a design, and in
// state.stet for a person.
import calls
import json { Json }
import unicode
import ../share/readings { Place }
import ./entry { Name, Reason }

// ## Comparing names

// Names have the same key if they differ only in case, in spacing, or in characters that aren't
// drawn. Letters of different alphabets count as different, even if they look alike.
pub fn key_of(name: Str) -> Text {
  drawn = unicode.split_where(name, is_invisible).join("").replace(blank_braille, " ")
  unicode.name_key(unicode.words(drawn).join(" "))
}

const blank_braille = "\u{2800}"

fn is_invisible(c: Char) -> Bool {
  unicode.is_default_ignorable(c) or (unicode.category(c) is :control and not c.is_space())
}

// These change the order in which letters are drawn, so that "aneL" can be drawn as "Lena".
pub fn has_direction_control(name: Str) -> Bool {
  name.chars.any(c => c is '\u{202a}'..='\u{202e}' | '\u{2066}'..='\u{2069}')
}

// ## Required text
// The types can't ask this much, since they have to go on reading the text that's saved.

// Text that can't be seen is refused in the words that its type has for an empty field.
const ask_for_name = message_if_empty<Name>()
const ask_for_place = message_if_empty<Place>()
const ask_for_reason = message_if_empty<Reason>()

fn message_if_empty<T: Json + Owned>() -> Text {
  _ = json.decode<T>(`""`) catch e { return "{e.reason}" }
  panic("This type can be empty.")
}

fn check_visible(text: Str, message: Str, field: Str) {
  claim succeeds == not key_of(text).is_empty()

  if key_of(text).is_empty() { fail calls.invalid(message, field: field) }
}

// This is for a name that has to be told from others: a person's, a wall type's or a design's.
pub fn check_name(name: Str) {
  claim succeeds == (not key_of(name).is_empty() and not has_direction_control(name))

  check_visible(name, "Enter a name.", "name")
  if has_direction_control(name) {
    fail calls.invalid(
      "This has hidden characters that change its direction. Type the name afresh.",
      field: "name",
    )
  }
}

pub fn check_building_name(name: Str) {
  claim succeeds == not key_of(name).is_empty()

  check_visible(name, ask_for_name, "name")
}

pub fn check_place(place: Str) {
  claim succeeds == not key_of(place).is_empty()

  check_visible(place, ask_for_place, "place")
}

pub fn check_reason(reason: Str) {
  claim succeeds == not key_of(reason).is_empty()

  check_visible(reason, ask_for_reason, "reason")
}
