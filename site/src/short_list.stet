// The grids to inspect for a doubt, with what points to each and what the manager has found.
import locale
import ../../src/evidence { Clue, Companion, Lane }
import ../../src/summaries { Reason }
import ./doubt_rows { DoubtRow }

pub view ShortList(
  companions: List<Companion>,
  reasons: Map<Int, List<Reason>>,
  names_outings: Bool,
  may_inspect: Bool,
) {
  <ol class="list short-list">
    for companion in companions key companion.card.number {
      <DoubtRow
        card={companion.card}
        standing={companion.standing}
        reasons={reasons.get(companion.card.number) else []}
        may_inspect={may_inspect}
      >
        <small>
          "Out together for {time_in_words(companion.together)}"
          if names_outings { ", on {outings_in_words(companion.lanes)}" }
        </small>
        for i, clue in companion.clues key i { <p class="clue">{clue_in_words(clue)}</p> }
      </DoubtRow>
    }
  </ol>
}

// One of the two that a short list covers.
pub fn outing_name(back: Int) -> Text {
  if back == 0 { "outing under way" } else { "outing before" }
}

fn outings_in_words(lanes: [Lane]) -> Text {
  if lanes is [only] { "the {outing_name(only.back)}" } else { "both outings" }
}

fn time_in_words(time: Duration) -> Text {
  minutes = time.ms() / 60_000
  if minutes == 0 { "under a minute" } else { locale.duration(1m * minutes) }
}

fn clue_in_words(clue: Clue) -> Text {
  match clue {
    :same_hands(name) => "{name} handled both."
    :took_suspects_slot(slot) => "It went into {slot.name()}, which the suspect came out of."
    :lost_slot_to_suspect(slot) => "It came out of {slot.name()}, which the suspect went into."
  }
}
