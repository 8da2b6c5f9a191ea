// The check for words that a type can't make.
import calls
import ../share/texts { has_words, Title }

// A Title's type has to accept what's already saved, since an edit brings the old one with it.
pub fn check_title(title: Title, field: Str) {
  claim succeeds == has_words(title)

  if not has_words(title) {
    fail calls.invalid("Enter a name of up to 80 characters.", field: field)
  }
}
