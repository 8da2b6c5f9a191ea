// The grids to inspect for a doubt, with what points to each and what the manager has found.
import calls
import locale
import ../../share/findings { Finding }
import ../../share/layouts { grid_name }
import ../../src/doubts { Recorded, Standing }
import ../../src/evidence { Clue, Companion, Lane }
import ./grid_parts { GridLink, PlaceLink }

pub view ShortList(
  doubt: Int,
  companions: List<Companion>,
  names_outings: Bool,
  may_inspect: Bool,
) {
  <ol class="list short-list">
    for companion in companions key companion.card.number {
      card = companion.card
      <li>
        <div>
          <p>
            <GridLink number={card.number} specimen={card.label.specimen}/>
            ", now "
            <PlaceLink whereabouts={card.whereabouts}/>
          </p>
          <small>
            "Out together for {time_in_words(companion.together)}"
            if names_outings { ", on {outings_in_words(companion.lanes)}" }
          </small>
          for i, clue in companion.clues key i { <p class="clue">{clue_in_words(clue)}</p> }
        </div>
        if may_inspect {
          <div class="verdict">
            <FindingButtons doubt={doubt} grid={card.number} current={companion.finding}/>
            if companion.finding is not none { <WithdrawButton recorded={companion.recorded}/> }
          </div>
        } else {
          <FindingBadge finding={companion.finding}/>
        }
      </li>
    }
  </ol>
}

view FindingButtons(doubt: Int, grid: Int, current: Finding?) {
  live decision = calls.deciding_on(Standing { doubt, grid, finding: current })

  <div class="segmented" role="group" aria-label="What's on {grid_name(grid)}">
    for finding in Finding.all {
      <button
        class="finding-{finding.name}"
        aria-label="{grid_name(grid)} has the {finding.name} specimen"
        aria-pressed={current == finding}
        on.click={await Server.doubts.inspect(@decision.seen, finding)}
      >
        if finding is :right { "Right specimen" } else { "Wrong specimen" }
      </button>
    }
  </div>
}

view WithdrawButton(recorded: Recorded) {
  live decision = calls.deciding_on(recorded)

  <button
    class="ghost small"
    aria-label="Withdraw the finding on {grid_name(recorded.grid)}"
    on.click={await Server.doubts.withdraw(@decision.seen)}
  >
    "Withdraw the finding"
  </button>
}

view FindingBadge(finding: Finding?) {
  match finding {
    some(:right) => <span class="badge success">"found right"</span>
    some(:wrong) => <span class="badge danger">"found wrong"</span>
    none => <span class="badge">"not inspected"</span>
  }
}

// One of the two that a short list covers.
pub fn outing_name(back: Int) -> Text {
  if back == 0 { "outing under way" } else { "outing before" }
}

fn outings_in_words(lanes: [Lane]) -> Text {
  if lanes is [only] { "the {outing_name(only.back)}" } else { "both outings" }
}

fn time_in_words(time: Duration) -> Text {
  minutes = time.ms() / 60_000
  if minutes == 0 { "under a minute" } else { locale.duration(1m * minutes) }
}

fn clue_in_words(clue: Clue) -> Text {
  match clue {
    :same_hands(name) => "{name} handled both."
    :took_suspects_slot(slot) => "It went into {slot.name()}, which the suspect came out of."
    :lost_slot_to_suspect(slot) => "It came out of {slot.name()}, which the suspect went into."
  }
}
