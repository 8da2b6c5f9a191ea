// What people type. A form shows the message that follows each `where`.
import unicode

const blank_braille = '\u{2800}'

pub fn is_invisible(letter: Char) -> Bool {
  letter.is_space()
    or unicode.category(letter) is :control
    or unicode.is_default_ignorable(letter)
    or letter == blank_braille
}

pub fn has_words(text: Str) -> Bool { not unicode.trim_where(text, is_invisible).is_empty() }

pub type UserName = SavedName where has_words(it), "Enter a name of up to 100 characters."
pub type Note = SavedNote where has_words(it), "Write a note of up to 1,000 characters."
pub type Detail = Text where it.char_count() <= 160, "Keep this to 160 characters."

// Earlier releases saved any text that passed this, so the saved types can't ask for more.
fn is_filled(text: Str) -> Bool { not unicode.trim(text).is_empty() }

pub type SavedName = Text
  where is_filled(it) and it.char_count() <= 100, "Enter a name of up to 100 characters."

pub type SavedNote = Text
  where is_filled(it) and it.char_count() <= 1_000, "Write a note of up to 1,000 characters."

// A new one also has to pass `words.check_title`.
pub type Title = Text
  where is_filled(it) and it.char_count() <= 80, "Enter a name of up to 80 characters."

// What a grid is said to carry.
pub data Label { specimen: Title, preparation: Detail = "" }

pub fn Label.in_full(self) -> Text {
  if @preparation.is_blank() { @specimen } else { "{@specimen} ({@preparation})" }
}

expect Note.of(each("", " \n", "\u{a0}", "\u{200b}")) is none

test "invisible text that's already saved can still be read" {
  blank: Text = each("\u{200b}", "\u{2800}", "\u{0}")
  expect SavedName.of(blank) == blank and SavedNote.of(blank) == blank and Title.of(blank) == blank
}
