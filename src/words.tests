// Wherever words are required, text that can't be seen is refused just as empty text is.
import json
import test_tabs { css }
import server/scenarios { TestClient }
import ../share/texts { Label }
import ./helpers { blanks, with_marens_grids }
import ./main { play }
import ./moves

with scenarios

// Each call that requires words, with TEXT where they go.
const requests: List<(Text, Text)> = [
  ("doubts/raise", `{"grid": 1, "reason": TEXT}`),
  ("doubts/clear", `{"seen": {"number": 1, "findings": []}, "note": TEXT}`),
  ("grids/add_note", `{"number": 1, "note": TEXT}`),
  ("moves/throw_away", `{"seen": {"number": 6, "last_line": 11}, "reason": TEXT}`),
  ("moves/register", `{"slot": null, "label": {"specimen": TEXT, "preparation": ""}}`),
  (
    "grids/relabel",
    `{"number": 1, "change": {"was": {"specimen": "Liver", "preparation": ""},`
      + ` "now": {"specimen": TEXT, "preparation": ""}}}`,
  ),
  ("boxes/add", `{"code": "B", "kind": "cryo_4", "lid": {"name": TEXT, "location": ""}}`),
  (
    "boxes/describe",
    `{"code": "A", "change": {"was": {"name": "Tray A", "location": "Cabinet"},`
      + ` "now": {"name": TEXT, "location": ""}}}`,
  ),
  ("people/invite", `{"name": TEXT, "email": "ann@example.com", "role": "member"}`),
]

// The manager has G-006, which line 11 registered.
fn with_one_in_hand() -> TestClient {
  maren = with_marens_grids()
  _ = maren.send(Server.moves.register(none, Label { specimen: "Skin" }))
  maren
}

// The status, and the message of a refusal.
fn answer(who: TestClient, path: Str, body: Str, text: Text) -> (Int, Text) {
  reply = who.post("/_calls/{path}", body.replace("TEXT", json.encode(text)))
  (reply.status(), if reply.status() == 200 { "" } else { reply.text_at("message") })
}

test "no call that requires words takes blanks for them, alone or mixed" {
  set_time_limit(2m)
  play(() => {
    maren = with_one_in_hand()
    for (path, body) in requests {
      refusal = answer(maren, path, body, "")
      expect refusal.0 == 400
      for blank in blanks.chars { expect answer(maren, path, body, "{blank}") == refusal }
      expect answer(maren, path, body, blanks) == refusal
    }
  })
}

test "words in any script are accepted, even among blanks" {
  play(() => {
    (maren, words) =
      (with_one_in_hand(), each("正常", "می\u{200c}شود", "⠁", "✔\u{fe0f}", "\u{200b}? "))
    for (path, body) in requests { expect answer(maren, path, body, words) == (200, "") }
  })
}

test "a blank specimen is refused at its field, in a new label or a corrected one" with test_tabs {
  play(() => {
    (address, opener, sender) =
      each(("/grids", "Register a grid", "Register"), ("/grids/1", "Correct the label", "Save"))
    tab = with_marens_grids().open_tab(address)
    tab.click(opener)
    tab.type("Specimen", "\u{200b}")
    tab.click(sender)
    expect tab.has_text(css("dialog"), "Enter a name of up to 80 characters.")
    expect tab.attribute("Specimen", "aria-invalid") == "true"
  })
}

// Only an earlier release could save such a name, so here the edit gets as far as comparing it.
test "an edit isn't refused because the name that it replaces is blank" {
  play(() => {
    maren = with_marens_grids()
    for (path, body) in requests.filter(it => it.1.contains("was")) {
      from_blank = body.replace("Liver", "\u{200b}").replace("Tray A", "\u{200b}")
      expect answer(maren, path, from_blank, "Lung").1.contains("changed")
    }
  })
}
