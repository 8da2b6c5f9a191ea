// The grids in a doubt that aren't on the list of the outing that's shown.
import ../../share/findings { outing_in_words }
import ../../share/layouts { grid_name }
import ../../src/summaries { DoubtSummary, Lead, Reason }
import ./grid_parts { GridAndPlace }
import ./verdict { Verdict }

pub view SuspectRow(doubt: DoubtSummary, may_inspect: Bool) {
  <Rows
    heading="The suspect"
    leads={[doubt.suspect]}
    reasons={doubt.reasons}
    may_inspect={may_inspect}
  />
}

// Each grid has just one row on the page, so these leave out the suspect and those in `shown`.
pub view OtherGrids(doubt: DoubtSummary, shown: Set<Int>, may_inspect: Bool) {
  live added = doubt.added.filter(lead => not shown.has(lead.card.number))
  live placed = shown.union(Set.of((@added + [doubt.suspect]).map(lead => lead.card.number)))
  live sections: List<(Text, List<Lead>)> = [
    (if @added.size < doubt.added.size { "Also added" } else { "Added" }, @added),
    ("Also inspected", doubt.inspected.filter(lead => not @placed.has(lead.card.number))),
  ]

  for i, (heading, leads) in @sections key i {
    <Rows heading={heading} leads={leads} reasons={doubt.reasons} may_inspect={may_inspect}/>
  }
}

view Rows(heading: Str, leads: List<Lead>, reasons: Map<Int, List<Reason>>, may_inspect: Bool) {
  if leads.is_empty() { return }
  <h2>{heading}</h2>
  <ul class="list other-grids" aria-label={heading}>
    for lead in leads key lead.card.number {
      <li>
        <div>
          <GridAndPlace card={lead.card}/>
          <Reasons reasons={reasons.get(lead.card.number) else []}/>
        </div>
        <Verdict standing={lead.standing} may_inspect={may_inspect}/>
      </li>
    }
  </ul>
}

pub view Reasons(reasons: List<Reason>) {
  for i, reason in reasons key i { <p class="reason">{reason_in_words(reason)}</p> }
}

fn reason_in_words(reason: Reason) -> Text {
  match reason {
    :shared_outing(back) =>
      "Added by widening, since it was out with the suspect on {outing_in_words(back)}."
    :specimen_on(grid) => "Its specimen was found on {grid_name(grid)}."
  }
}
