// A chart of who had which grid, round one outing of a suspect.
import locale
import ../../share/layouts { grid_name }
import ../../src/cards { GridCard }
import ../../src/evidence { Chart, Companion, Spell }

// The outing takes up the middle of the chart, with this percentage on either side.
const margin = 15

// How far across the chart a moment is, as a percentage. What's beyond an edge is put on it.
fn across(at: Moment, began: Moment, ended: Moment) -> Int {
  length = max((ended - began).ms(), 1)
  (margin + (at - began).ms() * (100 - 2 * margin) / length).clamp(0, 100)
}

test "an outing fills the middle of the chart, even if it took no time" {
  nine = Moment.epoch() + 9h
  expect [nine - 1h, nine, nine + 1h, nine + 2h, nine + 9h].map(at => across(at, nine, nine + 2h))
    == [0, 15, 50, 85, 100]
  expect across(nine, nine, nine) == 15
}

pub view Timeline(suspect: GridCard, chart: Chart, companions: List<Companion>) {
  <figure class="timeline framed">
    <Row card={suspect} spells={chart.spells} chart={chart} is_suspect={true}/>
    for companion in companions key companion.card.number {
      lane = companion.lanes.first_where(it => it.back == chart.back) else continue
      <Row card={companion.card} spells={lane.spells} chart={chart} is_suspect={false}/>
    }
    <figcaption>
      <span>"Came out" <b>{locale.date_time(chart.began)}</b></span>
      <span>
        match chart.ending {
          :put_back => "Put back"
          :thrown_away => "Thrown away"
          :reported => "Reported"
        }
        <b>{locale.date_time(chart.ended)}</b>
      </span>
    </figcaption>
  </figure>
}

view Row(card: GridCard, spells: List<Spell>, chart: Chart, is_suspect: Bool) {
  <div class="lane" class.suspect={is_suspect}>
    <div class="name">
      <code>{grid_name(card.number)}</code>" " <span>{card.label.specimen}</span>
    </div>
    <div class="track" style.--margin="{margin}%">
      for i, spell in spells key i {
        <Bar spell={spell} began={chart.began} ended={chart.ended}/>
      }
    </div>
  </div>
}

view Bar(spell: Spell, began: Moment, ended: Moment) {
  live left = across(spell.from, began, ended)
  live right = if spell.until is some(until) { across(until, began, ended) } else { 100 }
  live end = if spell.until is some(until) { locale.date_time(until) } else { "now" }

  if @right == 0 or @left == 100 { return }
  <span
    class="bar"
    class.from-before={@left == 0}
    class.goes-on={@right == 100}
    style.left="{@left}%"
    style.width="{@right - @left}%"
    data-tip="{spell.holder}, {locale.date_time(spell.from)} to {@end}"
  >
    {spell.holder}
  </span>
}
