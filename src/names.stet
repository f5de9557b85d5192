// Comparing the names that people type, and refusing text that can't be seen.
import calls
import unicode

// Names have the same key if they differ only in case, in spacing, or in characters that aren't
// drawn. Letters of different alphabets count as different, even if they look alike.
pub fn key_of(name: Str) -> Text {
  drawn = unicode.split_where(name, is_invisible).join("").replace(blank_braille, " ")
  unicode.name_key(unicode.words(drawn).join(" "))
}

const blank_braille = "\u{2800}"

fn is_invisible(c: Char) -> Bool {
  unicode.is_default_ignorable(c) or (unicode.category(c) is :control and not c.is_space())
}

// These change the order in which letters are drawn, so that "aneL" can be drawn as "Lena".
pub fn has_direction_control(name: Str) -> Bool {
  name.chars.any(c => c is '\u{202a}'..='\u{202e}' | '\u{2066}'..='\u{2069}')
}

// ## Required text
// The types can't ask this much, since they have to go on reading the text that's saved.

pub fn check_visible(text: Str, message: Str, field: Str = "name") {
  claim succeeds == not key_of(text).is_empty()

  if key_of(text).is_empty() { fail calls.invalid(message, field: field) }
}

// This is for a name that has to be told from others: a person's, a wall type's or a design's.
pub fn check_plain(name: Str) {
  claim succeeds == (not key_of(name).is_empty() and not has_direction_control(name))

  check_visible(name, "Enter a name.")
  if has_direction_control(name) {
    fail calls.invalid(
      "This has hidden characters that change its direction. Type the name afresh.",
      field: "name",
    )
  }
}

pub fn check_reason(reason: Str) {
  claim succeeds == not key_of(reason).is_empty()

  check_visible(reason, "Give a reason, in up to 500 characters.", field: "reason")
}
