// The history knows people by name alone, so no two accounts may have one that reads the same.
import unicode

// Names that differ only in case, spacing or invisible characters have the same key.
pub fn key_of(name: Str) -> Text {
  var visible = ""
  for letter in name.chars {
    if not unicode.is_default_ignorable(letter) { visible.push_char(letter) }
  }

  unicode.name_key(unicode.words(visible).join(" "))
}
