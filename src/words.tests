// Wherever words are required, text that can't be seen is refused just as empty text is.
import json
import server/scenarios { TestClient }
import ./main { play }
import ./moves { stocked }

with scenarios

// Each call that requires words, with TEXT where they go.
const requests: List<(Text, Text)> = [
  ("doubts/raise", `{"grid": 1, "reason": TEXT}`),
  ("doubts/clear", `{"seen": {"number": 1, "findings": []}, "note": TEXT}`),
  ("grids/add_note", `{"number": 1, "note": TEXT}`),
  ("moves/register", `{"slot": null, "label": {"specimen": TEXT, "preparation": ""}}`),
  (
    "grids/relabel",
    `{"number": 1, "change": {"was": {"specimen": "Liver", "preparation": ""},`
      + ` "now": {"specimen": TEXT, "preparation": ""}}}`,
  ),
  ("boxes/add", `{"code": "B", "kind": "cryo_4", "lid": {"name": TEXT, "location": ""}}`),
  (
    "boxes/describe",
    `{"code": "A", "change": {"was": {"name": "Tray A", "location": "Cabinet"},`
      + ` "now": {"name": TEXT, "location": ""}}}`,
  ),
  ("people/invite", `{"name": TEXT, "email": "ann@example.com", "role": "member"}`),
]

const spaces = " \t\n\u{85}\u{a0}\u{1680}\u{2003}\u{2028}\u{2029}\u{202f}\u{3000}"
const controls = "\u{0}\u{7}\u{1f}\u{7f}\u{9f}"

const ignorables = "\u{ad}\u{34f}\u{61c}\u{115f}\u{17b4}\u{180e}\u{200b}\u{200d}\u{202e}\u{2060}"
  + "\u{2065}\u{3164}\u{fe0f}\u{feff}\u{ffa0}\u{1bca0}\u{1d173}\u{e0020}\u{e0fff}"

const blanks = spaces + controls + ignorables + "\u{2800}"

// The status, and the message of a refusal.
fn answer(who: TestClient, path: Str, body: Str, text: Text) -> (Int, Text) {
  reply = who.post("/_calls/{path}", body.replace("TEXT", json.encode(text)))
  (reply.status(), if reply.status() == 200 { "" } else { reply.text_at("message") })
}

test "no call that requires words takes blanks for them, alone or mixed" {
  set_time_limit(2m)
  play(() => {
    maren = stocked()
    for (path, body) in requests {
      refusal = answer(maren, path, body, "")
      expect refusal.0 == 400
      for blank in blanks.chars { expect answer(maren, path, body, "{blank}") == refusal }
      expect answer(maren, path, body, blanks) == refusal
    }
  })
}

test "words in any script are accepted, even among blanks" {
  play(() => {
    (maren, words) = (stocked(), each("正常", "می\u{200c}شود", "⠁", "✔\u{fe0f}", "\u{200b}? "))
    for (path, body) in requests { expect answer(maren, path, body, words) == (200, "") }
  })
}
