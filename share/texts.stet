// What people type. A form shows the message that follows each `where`.

pub type UserName = Text
  where not it.is_blank() and it.char_count() <= 100, "Enter a name of up to 100 characters."

pub type Title = Text
  where not it.is_blank() and it.char_count() <= 80, "Enter a name of up to 80 characters."

pub type Detail = Text where it.char_count() <= 160, "Keep this to 160 characters."

pub type Note = Text
  where not it.is_blank() and it.char_count() <= 1_000, "Write a note of up to 1,000 characters."

// What a grid is said to carry.
pub data Label { specimen: Title, preparation: Detail = "" }

pub fn Label.in_full(self) -> Text {
  if @preparation.is_blank() { @specimen } else { "{@specimen} ({@preparation})" }
}
