// The history knows people by name alone, so no two accounts may have one that reads the same.
import calls
import unicode
import ../share/texts { has_words, is_invisible, UserName }
import ./state { State }

// Names that differ only in case, spacing or invisible characters have the same key. Spaces are
// left out too, since a tab or U+2800 may stand either for a space or for nothing.
pub fn key_of(name: Str) -> Text {
  var visible = ""
  for letter in name.chars {
    if not is_invisible(letter) { visible.push_char(letter) }
  }

  unicode.name_key(visible)
}

fn is_free_for(db: State, id: Str, name: Str) -> Bool {
  db.names.all().to_list().all(((owner, theirs)) => owner == id or key_of(theirs) != key_of(name))
}

// Someone who is invited again keeps their name, even if an earlier release gave it out twice.
pub fn give_or_refuse(edit db: State, id: Str, name: UserName) {
  if db.names.get(id) != name and not is_free_for(db, id, name) {
    fail calls.invalid(
      "Someone already has that name. Add something to tell them apart.",
      field: "name",
    )
  }

  db.names.put(id, name)
}

// If the name is in use, they get one such as "Maren (2)".
pub fn give_or_number(edit db: State, id: Str, name: UserName) {
  claim db.names.row(id) is some(given) and has_words(given)
  claim db.names.differs_only_at((old db).names, id)

  var choice = name, count = 1
  while not is_free_for(db, id, choice) {
    count += 1
    choice = UserName.of("{name.first_bytes(90)} ({count})") else panic("the number has room")
  }

  db.names.put(id, choice)
}
