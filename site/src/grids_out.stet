// The grids that are out of their boxes, and who has them.
import widgets/relative_time { RelativeTime }
import ../../src/cards { GridCard }
import ./grid_parts { GridLink, LoanButton, MarkBadge }
import ./report { ReportButton }
import ./throw_away { ThrowAwayButton }

pub view GridsOut(mine: List<GridCard>, theirs: List<GridCard>) {
  <section class="loans" aria-label="With you" tabindex="-1">
    <h2>"With you"</h2>
    if mine.is_empty() {
      <p class="hint">"Nothing. Choose a slot on the plate to take its grid out."</p>
    } else {
      <Loans cards={mine}/>
      <p class="hint">
        if mine.size > 1 {
          "You have {mine.size} grids out, so take care to keep them apart. "
        }
        "Choose any empty slot on the plate to put one there."
      </p>
    }
  </section>
  if not theirs.is_empty() {
    <section class="loans" aria-label="With others" tabindex="-1">
      <h2>"With others"</h2>
      <Loans cards={theirs}/>
    </section>
  }
}

view Loans(cards: List<GridCard>) {
  <ul class="list">
    for card in cards {
      :out(loan) = card.whereabouts else continue
      <li>
        <div>
          <GridLink number={card.number} specimen={card.label.specimen}/>
          " "
          <MarkBadge mark={card.mark}/>
          <small>
            if not loan.is_mine { "{loan.holder} · " }
            if loan.from is some(slot) { "out of {slot.name()} · " } else { "registered · " }
            <RelativeTime at={loan.since} is_past={true}/>
          </small>
        </div>
        <div class="row">
          <LoanButton card={card}/>
          if loan.is_mine {
            <ReportButton card={card} class="small">"Report"</ReportButton>
            <ThrowAwayButton card={card} class="small"/>
          }
        </div>
      </li>
    }
  </ul>
}
