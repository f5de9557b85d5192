// Comparing the names that people type, and refusing text that can't be seen.
import calls
import unicode

// Names have the same key if they differ only in case, in spacing, or in characters that aren't
// drawn. Letters of different alphabets count as different, even if they look alike.
pub fn key_of(name: Str) -> Text {
  drawn = unicode.split_where(name, unicode.is_default_ignorable).join("")
  unicode.name_key(unicode.words(drawn).join(" "))
}

// These change the order in which letters are drawn, so that "aneL" can be drawn as "Lena".
pub fn has_direction_control(name: Str) -> Bool {
  name.chars.any(c => c is '\u{202a}'..='\u{202e}' | '\u{2066}'..='\u{2069}')
}

// ## Required text
// The types can't ask this much, since they have to go on reading the text that's saved.

pub fn check_visible(text: Str, message: Str = "Enter a name.", field: Str = "name") {
  claim succeeds == not key_of(text).is_empty()

  if key_of(text).is_empty() { fail calls.invalid(message, field: field) }
}

// A name may be made of control characters or blank braille, but they give a client nothing to
// read.
pub fn check_reason(reason: Str) {
  claim if succeeds { not key_of(reason).is_empty() }

  if key_of(reason).chars.all(c => c is ' ' | '\u{2800}' or unicode.category(c) is :control) {
    fail calls.invalid("Give a reason, in up to 500 characters.", field: "reason")
  }
}
