// A grid's row on a doubt's page, and the sections of those rows above and below the short list.
import ../../share/findings { outing_in_words }
import ../../share/layouts { grid_name }
import ../../src/cards { GridCard }
import ../../src/standings { Standing }
import ../../src/summaries { DoubtSummary, Lead, Reason }
import ./grid_parts { GridAndPlace }
import ./verdict { Verdict }

// `children` is any evidence to show for the grid.
pub view DoubtRow(
  card: GridCard,
  standing: Standing,
  reasons: List<Reason>,
  may_inspect: Bool,
  children: view(),
) {
  <li>
    <div>
      <GridAndPlace card={card}/>
      children()
      for i, reason in reasons key i { <p class="reason">{reason_in_words(reason)}</p> }
    </div>
    <Verdict standing={standing} may_inspect={may_inspect}/>
  </li>
}

fn reason_in_words(reason: Reason) -> Text {
  match reason {
    :shared_outing(back) =>
      "Added by widening, since it was out with the suspect on {outing_in_words(back)}."
    :specimen_on(grid) => "Its specimen was found on {grid_name(grid)}."
  }
}

pub view SuspectRow(doubt: DoubtSummary, may_inspect: Bool) {
  <Section
    heading="The suspect"
    leads={[doubt.suspect]}
    reasons={doubt.reasons}
    may_inspect={may_inspect}
  />
}

// Each grid has just one row on the page, so these leave out the suspect and those in `shown`.
pub view OtherGrids(doubt: DoubtSummary, shown: Set<Int>, may_inspect: Bool) {
  live added = doubt.added.filter(lead => not shown.has(lead.card.number))
  live placed = shown.union(Set.of((@added + [doubt.suspect]).map(lead => lead.card.number)))
  live sections: List<(Text, List<Lead>)> = [
    (if @added.size < doubt.added.size { "Also added" } else { "Added" }, @added),
    ("Also inspected", doubt.inspected.filter(lead => not @placed.has(lead.card.number))),
  ]

  for i, (heading, leads) in @sections key i {
    <Section heading={heading} leads={leads} reasons={doubt.reasons} may_inspect={may_inspect}/>
  }
}

view Section(heading: Str, leads: List<Lead>, reasons: Map<Int, List<Reason>>, may_inspect: Bool) {
  if leads.is_empty() { return }
  <h2>{heading}</h2>
  <ul class="list other-grids" aria-label={heading}>
    for lead in leads key lead.card.number {
      <DoubtRow
        card={lead.card}
        standing={lead.standing}
        reasons={reasons.get(lead.card.number) else []}
        may_inspect={may_inspect}
      />
    }
  </ul>
}
