// What people type. A form shows the message that follows each `where`.
import unicode

// Spaces of any kind don't count, such as the no-break space that comes with pasted text.
fn has_words(text: Str) -> Bool { not unicode.trim(text).is_empty() }

pub type UserName = Text
  where has_words(it) and it.char_count() <= 100, "Enter a name of up to 100 characters."

pub type Title = Text
  where has_words(it) and it.char_count() <= 80, "Enter a name of up to 80 characters."

pub type Detail = Text where it.char_count() <= 160, "Keep this to 160 characters."

pub type Note = Text
  where has_words(it) and it.char_count() <= 1_000, "Write a note of up to 1,000 characters."

// What a grid is said to carry.
pub data Label { specimen: Title, preparation: Detail = "" }

pub fn Label.in_full(self) -> Text {
  if @preparation.is_blank() { @specimen } else { "{@specimen} ({@preparation})" }
}

expect Note.of(each("", " \n", "\u{a0}")) is none
