import random
import ./helpers { blanks }

// Scatters blanks through a name, and changes the case of some of its letters.
fn disguised(edit rng: random.Rng, name: Str) -> Text {
  var choices = List<Char>(), text = ""
  for blank in blanks.chars { choices.push(blank) }
  for letter in name.chars {
    while rng.below(3) == 0 { text.push_char(choices[rng.below(choices.size)]) }
    text.push_char(if rng.below(2) == 0 { unicode.upper_char(letter) } else { letter })
  }

  while rng.below(3) == 0 { text.push_char(choices[rng.below(choices.size)]) }
  text
}

test "two names are the same just if their visible letters are, in either case" (seed: u32) {
  visible: List<Text> = ["ann", "anna", "annb", "zoe", "zoe\u{308}", "李明", "ann⠁", "ann(2)"]
  var rng = random.new(seed), db = State {}
  first = visible[rng.below(visible.size)]
  give_or_refuse(edit db, "first", disguised(edit rng, first))
  for second in visible {
    expect is_free_for(db, "second", disguised(edit rng, second)) == (second != first)
  }
}

test "no character that counts as blank makes a name different, wherever it comes" {
  set_time_limit(2m)
  for code in 0..=0x10ffff {
    blank = Char.of(code) else continue
    if has_words("{blank}") { continue }
    for twin in ["{blank}Ann B", "A{blank}nn B", "Ann{blank}B", "Ann B{blank}"] {
      expect key_of(twin) == key_of("Ann B")
    }
  }
}

test "someone whose name was given out twice can be invited again, but not under the other's" {
  var db = State {}
  db.names.put("ann", "Ann")
  db.names.put("twin", "Ann\u{2800}")
  give_or_refuse(edit db, "ann", "Ann")
  give_or_refuse(edit db, "twin", "Ann\u{2800}")
  expect give_or_refuse(edit db, "twin", "Ann") fails _
}
