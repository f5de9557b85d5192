// Comparing the names that people type.
import calls
import unicode

// Names have the same key if they differ only in case, in spacing, or in characters that aren't
// drawn. Letters of different alphabets count as different, even if they look alike.
pub fn key_of(name: Str) -> Text {
  drawn = unicode.split_where(name, unicode.is_default_ignorable).join("")
  unicode.name_key(unicode.words(drawn).join(" "))
}

// A name's type can't ask this much, since it has to go on reading the names that are saved.
pub fn check_visible(name: Str) {
  if key_of(name).is_empty() { fail calls.invalid("Enter a name.", field: "name") }
}
