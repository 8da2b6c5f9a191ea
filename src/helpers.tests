// What scenes share. A helper that only one file needs stays in that file.
//
// `Server.FILE.NAME(…)` makes the call that the page would. A client's `send` sends it and returns
// the result, or fails as it would on the page. `post_call` returns the whole reply.
//
// A verb such as `takes` or `inspects` acts from a screen that has just been drawn. A noun such as
// `taking` or `inspection` returns that call unsent, for a scene to send late or in a race.
import calls { Edit, ExportCall, Seen }
import tasks
import test_tabs { BrowserTab, css }
import server/scenarios {
  anonymous, as_user, becomes_true, Call, Checkpoint, checkpoint, last_as_reply, Reply, TestClient,
  wait,
}
import ../share/findings { Finding }
import ../share/joining { anyone_may_join }
import ../share/layouts { BoxCode, BoxKind, Slot }
import ../share/texts { Label }
import ./account
import ./boxes { Lid }
import ./cards { GridCard, Sighting }
import ./doubts
import ./grids
import ./history { Happening }
import ./moves
import ./people
import ./reset
import ./rings { Offer }
import ./roles { Role }
import ./sample
import ./standings { Standing }
import ./summaries { DoubtSummary }

// ## People

pub fn joined(name: Str) -> TestClient {
  if not anyone_may_join { return invited(name).0 }
  since = checkpoint()
  _ = post_join(name, none)
  as_user(name).with_login(post_join(name, mailed_code(name, since)))
}

pub fn post_join(name: Str, code: Text?) -> Reply {
  anonymous().post_call(Server.account.join(name, "{name}@example.com", "a-password", code))
}

// Returns the code in the newest mail to them, which starts with that or with a link that ends in
// it.
pub fn mailed_code(name: Str, since: Checkpoint) -> Text {
  to_them: Text = "MAIL {name.lower_ascii()}@example.com"
  expect becomes_true(20s, () => not since.outgoing_calls(to_them).is_empty())
  line = copy last_as_reply(since.outgoing_calls(to_them)).body.lines()[0]
  Text(line.cut('#').1 else line)
}

// The settings in `play` add a manager, whose name is Maren.
pub fn manager() -> TestClient { signed_in("Maren") }

pub fn signed_in(name: Str) -> TestClient {
  signing_in = Server.account.sign_in("{name}@example.com", "a-password")
  as_user(name).with_login(anonymous().post_call(signing_in))
}

// Returns someone whom the manager has invited, and their account's id.
pub fn invited(name: Str, role: Role = :member) -> (TestClient, Text) {
  (maren, since) = (manager(), checkpoint())
  maren.send(Server.people.invite(name, "{name.lower_ascii()}@example.com", role))
  anonymous().send(Server.reset.set_password(mailed_code(name, since), "a-password"))
  (signed_in(name), id_of(maren, name))
}

pub fn id_of(staff: TestClient, name: Str) -> Text {
  everyone = staff.send(Server.people.list())
  copy (everyone.first_where(it => it.name == name) else panic("not listed")).id
}

pub fn sign_in_by_form(tab: BrowserTab, name: Str, password: Str) {
  tab.type("Email", "{name}@example.com")
  tab.type("Password", password)
  tab.click("Sign in")
}

// ## Registers to start from

pub fn add_box(maren: TestClient, code: BoxCode, kind: BoxKind = :tray_12) {
  maren.send(Server.boxes.add(code, kind, Lid { name: "Tray {code}", location: "Cabinet" }))
}

// Adds box A, and has someone register G-001 into A1, G-002 into A2, and so on.
fn stock(maren: TestClient, registrar: TestClient, count: Int) {
  add_box(maren, "A")
  specimens: List<Text> = ["Liver", "Lung", "Kidney", "Heart", "Spleen"]
  for i, specimen in specimens[..count] {
    _ = registrar.send(Server.moves.register(slot(i + 1), Label { specimen }))
  }
}

// The manager has registered five grids, and nobody else has joined. Returns her.
pub fn with_marens_grids() -> TestClient {
  maren = manager()
  stock(maren, maren, 5)
  maren
}

// Ann has registered four grids, so she may correct their labels. Returns the manager and Ann.
pub fn with_anns_grids() -> (TestClient, TestClient) {
  (maren, ann) = (manager(), joined("Ann"))
  stock(maren, ann, 4)
  (maren, ann)
}

// Returns the manager.
pub fn with_sample() -> TestClient {
  maren = manager()
  maren.send(Server.sample.load())
  maren
}

// Ann has Liver (1) out from 10:00 to 12:00, and Lung (2) from 11:00, and puts each in the other's
// slot. Bo takes Kidney (3) at 9:00 and keeps it. Heart (4) is back before Liver comes out. At
// 13:00 Bo raises doubt 1, about Liver. Returns the manager, Ann and Bo.
pub fn tangled() -> (TestClient, TestClient, TestClient) {
  (maren, ann, bo) = (with_marens_grids(), joined("Ann"), joined("Bo"))
  takes(bo, 3)
  takes(bo, 4)
  wait(1h)
  puts(bo, 4, 4)
  takes(ann, 1)
  wait(1h)
  takes(ann, 2)
  wait(1h)
  puts(ann, 2, 1)
  puts(ann, 1, 2)
  wait(1h)
  expect bo.send(Server.doubts.raise(1, "This isn't liver.")) == 1
  (maren, ann, bo)
}

// Ann has Liver (1) and Lung (2) out for ten minutes, and then Kidney (3) by itself. She takes
// Liver and Heart (4), and after five minutes raises doubt 1, about Liver. Returns the manager and
// Ann.
pub fn under_the_beam() -> (TestClient, TestClient) {
  (maren, ann) = (with_marens_grids(), joined("Ann"))
  for grid in [1, 2] { takes(ann, grid) }
  wait(10m)
  for grid in [1, 2] { puts(ann, grid, grid) }
  takes_together(ann, [3])
  for grid in [1, 4] { takes(ann, grid) }
  wait(5m)
  expect ann.send(Server.doubts.raise(1, "Cilia.")) == 1
  (maren, ann)
}

// In doubt 1, about G-001, that and G-002 each have the other's specimen. If `is_listed`, the two
// had been out together, so G-002 is on the short list. Returns the manager and Ann.
pub fn after_the_swap(is_listed: Bool = true) -> (TestClient, TestClient) {
  (maren, ann) = with_anns_grids()
  if is_listed { takes_together(ann, [1, 2]) }
  reports(ann, 1)
  finds_swap(maren, 1)
  (maren, ann)
}

// ## Moves and labels

pub fn slot(number: Int, box: Str = "A") -> Slot { Slot { box, number } }

// A grid as it is now, if there is one.
pub fn sighting(who: TestClient, number: Int) -> Seen<Sighting> {
  card = who.send(Server.grids.list()).first_where(it => it.number == number)
  Seen.of(card?.sighting else Sighting { number, last_line: 0 })
}

// The call that takes a grid from where it is now.
pub fn taking(who: TestClient, number: Int) -> ExportCall<()> {
  Server.moves.take_out(sighting(who, number))
}

pub fn takes(who: TestClient, number: Int) { who.send(taking(who, number)) }

pub fn puts(who: TestClient, number: Int, to: Int) {
  who.send(Server.moves.put_back(sighting(who, number), slot(to)))
}

// Takes them all out, and then puts each back in the slot that has its number.
pub fn takes_together(who: TestClient, grids: [Int]) {
  for grid in grids { takes(who, grid) }
  for grid in grids { puts(who, grid, grid) }
}

// The call that throws a grid away, from a screen that has just been drawn.
pub fn throwing(who: TestClient, number: Int) -> ExportCall<()> {
  Server.moves.throw_away(sighting(who, number), "Torn film.")
}

pub fn throws(who: TestClient, number: Int) { who.send(throwing(who, number)) }

pub fn relabels(who: TestClient, number: Int, from: Label, to: Label) {
  _ = who.send(Server.grids.relabel(number, Edit.of(from, to)))
}

// Gives a grid's specimen a name that it hasn't had before.
pub fn corrects(who: TestClient, number: Int) {
  label = copy who.send(Server.grids.one(number)).card.label
  relabels(who, number, label, Label { ..label, specimen: "{label.specimen}+" })
}

pub fn corrects_preparation(who: TestClient, number: Int) {
  label = copy who.send(Server.grids.one(number)).card.label
  relabels(who, number, label, Label { ..label, preparation: "{label.preparation}+" })
}

// ## Doubts

pub fn reports(who: TestClient, grid: Int) { _ = who.send(Server.doubts.raise(grid, "Odd.")) }

pub fn inspection(who: TestClient, doubt: Int, grid: Int, finding: Finding) -> ExportCall<()> {
  shown = on_screen(who, doubt)
  lead = (shown?.inspected else []).first_where(it => it.card.number == grid)
  put_right = lines_of(who, grid).first_where(it => it.deed.contains("right, recording"))?.line
  seen = lead?.standing else Standing { doubt, grid, put_right }
  Server.doubts.inspect(Seen.of(seen), finding)
}

// Records a finding from a screen that has just been drawn.
pub fn inspects(who: TestClient, doubt: Int, grid: Int, finding: Finding) {
  who.send(inspection(who, doubt, grid, finding))
}

pub fn finds_swap(who: TestClient, doubt: Int, one: Int = 1, other: Int = 2) {
  inspects(who, doubt, one, :specimen_of(other))
  inspects(who, doubt, other, :specimen_of(one))
}

// The call that withdraws a grid's latest finding, whether or not the grid is on a list.
pub fn withdrawal(who: TestClient, doubt: Int, grid: Int) -> ExportCall<()> {
  lines = lines_of(who, grid)
  latest = lines.first_where(it => it.deed.starts_with("found") and it.deed.ends_with(" {doubt}"))
  Server.doubts.withdraw(doubt, grid, Seen.of(latest?.line))
}

// The call that clears the newest doubt.
pub fn clearing(who: TestClient) -> ExportCall<()> {
  Server.doubts.clear(Seen.of(newest(who).progress), "Swapped back.")
}

// ## Races

// Sends these calls at once, and returns their replies' statuses. The whole test is run again for
// each order that's tried.
pub fn race(rivals: [Call]) -> List<Int> {
  simulate(only: [], () => tasks.map_index(rivals.size, i => rivals[i].send().status()))
}

// Races calls of which just one may succeed, and returns that one's position.
pub fn sole_winner(rivals: [Call]) -> Int {
  statuses = race(rivals)
  expect statuses.count(status => status == 200) == 1
  statuses.find(200) else panic("one succeeded")
}

// ## Reading the register

// Each grid's slot or holder, in order of their numbers.
pub fn places(who: TestClient) -> List<Text> {
  all_cards(who).sorted_by(card => card.number).map(card => match card.whereabouts {
    :in_slot(at) => at.name()
    :out(loan) => loan.holder
    :thrown_away(_) => panic("a grid that's been thrown away is in no box, and isn't out")
  })
}

// Every grid in box A or with a person.
fn all_cards(who: TestClient) -> List<GridCard> {
  (who.send(Server.boxes.open("A"))?.contents else []) + who.send(Server.moves.grids_out())
}

pub fn marks(who: TestClient) -> List<Text> {
  who.send(Server.grids.list()).map(card => Text(card.mark.words))
}

pub fn line_count(who: TestClient) -> Int {
  who.send(Server.grids.list()).sum(card => who.send(Server.grids.one(card.number)).happenings.size)
}

fn lines_of(who: TestClient, grid: Int) -> List<Happening> {
  exists = who.send(Server.grids.list()).any(it => it.number == grid)
  if exists { who.send(Server.grids.one(grid)).happenings } else { [] }
}

// A doubt as it is now, if there is one.
pub fn on_screen(who: TestClient, number: Int) -> DoubtSummary? {
  who.send(Server.doubts.one(number)) catch e {
    expect e.kind is :not_found
    return none
  }
}

// The doubt that was raised last.
pub fn newest(who: TestClient) -> DoubtSummary {
  count = who.send(Server.doubts.open()).doubts.size + who.send(Server.doubts.cleared()).size
  who.send(Server.doubts.one(count))
}

pub fn offers(who: TestClient, doubt: Int) -> List<Offer> { who.send(Server.rings.of_doubt(doubt)) }

// ## Through the page

pub fn names_on_page(tab: BrowserTab, grid: Str, search: Str) {
  tab.click("Say whose specimen is on {grid}")
  tab.type("It belongs to", search)
  tab.click(css("[role=option]"))
  tab.click("Record the finding")
}

// What the form for throwing away warns of, once the page has had time to hear of any change.
pub fn concerns(tab: BrowserTab) -> List<Text> {
  wait(5s)
  expect tab.has_text(css("dialog"), "This can't be undone.")
  tab.texts(css("dialog .alert.danger p"))
}

// ## Characters that can't be seen

const spaces = " \t\n\u{85}\u{a0}\u{1680}\u{2003}\u{2028}\u{2029}\u{202f}\u{3000}"
const controls = "\u{0}\u{7}\u{1f}\u{7f}\u{9f}"

const ignorables = "\u{ad}\u{34f}\u{61c}\u{115f}\u{17b4}\u{180e}\u{200b}\u{200d}\u{202e}\u{2060}"
  + "\u{2065}\u{3164}\u{fe0f}\u{feff}\u{ffa0}\u{1bca0}\u{1d173}\u{e0020}\u{e0fff}"

pub const blanks = spaces + controls + ignorables + "\u{2800}"
