// What people type. A form shows the message that follows each `where`.
import unicode

const blank_braille = '\u{2800}'

fn is_invisible(letter: Char) -> Bool {
  letter.is_space()
    or unicode.category(letter) is :control
    or unicode.is_default_ignorable(letter)
    or letter == blank_braille
}

pub fn has_words(text: Str) -> Bool { not unicode.trim_where(text, is_invisible).is_empty() }

fn is_filled(text: Str) -> Bool { not unicode.trim(text).is_empty() }

pub type UserName = Text
  where is_filled(it) and it.char_count() <= 100, "Enter a name of up to 100 characters."

pub type Title = Text
  where is_filled(it) and it.char_count() <= 80, "Enter a name of up to 80 characters."

pub type Detail = Text where it.char_count() <= 160, "Keep this to 160 characters."

pub type Note = Text
  where is_filled(it) and it.char_count() <= 1_000, "Write a note of up to 1,000 characters."

// What a grid is said to carry.
pub data Label { specimen: Title, preparation: Detail = "" }

pub fn Label.in_full(self) -> Text {
  if @preparation.is_blank() { @specimen } else { "{@specimen} ({@preparation})" }
}

expect Note.of(each("", " \n", "\u{a0}")) is none
