// The notice that an open doubt puts on the other screens, and its chips.
import widgets/relative_time { RelativeTime }
import ../../share/findings { Outcome }
import ../../share/layouts { grid_name }
import ../../src/cards { GridCard }
import ../../src/notices { Notice }
import ./grid_parts { GridLink, PlaceLink }
import ./verdict { outcome_in_words }

pub view DoubtNotice(doubt: Notice, cards: Map<Int, GridCard>) {
  live suspect = cards[doubt.suspect]
  live listed = doubt.short_list.map(grid => cards[grid])
  live added = doubt.added.map(grid => cards[grid])
  live placed = Set.of(doubt.short_list + doubt.added)
  live unlisted = doubt.findings.filter(it => not @placed.has(it.0)).map(it => cards[it.0])
  live outcomes = Map.of_pairs(doubt.findings)

  <article class="notice" aria-label="Doubt {doubt.number}">
    <p>
      <strong>"Doubt {doubt.number}: "</strong>
      <GridLink number={@suspect.number} specimen={@suspect.label.specimen}/>
      ", "
      <PlaceLink whereabouts={@suspect.whereabouts}/>
      ", is suspect. "
      <span class="hint">
        "Reported by {doubt.report.by} · "
        <RelativeTime at={doubt.report.at} is_past={true}/>
      </span>
    </p>
    if doubt.short_list.is_empty() {
      outings = if doubt.covers_two_outings { "two outings" } else { "outing" }
      <p class="hint">
        "No other grid was out during its last {outings}, but an earlier one may show more."
      </p>
    } else {
      <Chips
        aria-label="Short list"
        heading="Out at the same time:"
        cards={@listed}
        outcomes={@outcomes}
      />
    }
    <Chips aria-label="Added" heading="Added:" cards={@added} outcomes={@outcomes}/>
    <Chips
      aria-label="Also inspected"
      heading="Also inspected:"
      cards={@unlisted}
      outcomes={@outcomes}
    />
    <a class="button small" href="/doubts/{doubt.number}">"Look into doubt {doubt.number}"</a>
  </article>
}

// A chip for each of these grids. One that isn't in `outcomes` hasn't been inspected.
pub view Chips(heading: Str, cards: List<GridCard>, outcomes: Map<Int, Outcome>, ...ul) {
  if cards.is_empty() { return }
  <ul class="leads" ...>
    <li class="hint">{heading}</li>
    for card in cards {
      <Chip card={card} outcome={outcomes.get(card.number) else :uninspected}/>
    }
  </ul>
}

view Chip(card: GridCard, outcome: Outcome) {
  live tone: Literal = match outcome {
    :uninspected => "unseen"
    :found(:wrong | :specimen_of(_)) => "wrong"
    else => if card.mark is :to_inspect { "unseen" } else { "done" }
  }

  <li class="lead lead-{@tone}" data-tip={card.label.specimen}>
    <code>{grid_name(card.number)}</code>
    " "
    <PlaceLink whereabouts={card.whereabouts}/>
    if outcome is not :uninspected { " · {outcome_in_words(outcome)}" }
  </li>
}
