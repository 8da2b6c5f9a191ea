// The grids in a doubt that aren't on the list of the outing that's shown.
import ../../src/doubts { DoubtSummary, Lead }
import ./grid_parts { GridAndPlace }
import ./verdict { Verdict }

// Each grid has just one row on the page, so these leave out those in `shown`.
pub view OtherGrids(doubt: DoubtSummary, shown: Set<Int>, may_inspect: Bool) {
  live inspected = doubt.inspected.filter(lead => {
    lead.card.number != doubt.suspect.card.number and not shown.has(lead.card.number)
  })

  <Rows heading="The suspect" leads={[doubt.suspect]} may_inspect={may_inspect}/>
  <Rows heading="Also inspected" leads={@inspected} may_inspect={may_inspect}/>
}

view Rows(heading: Str, leads: List<Lead>, may_inspect: Bool) {
  if leads.is_empty() { return }
  <h2>{heading}</h2>
  <ul class="list other-grids" aria-label={heading}>
    for lead in leads key lead.card.number {
      <li>
        <div><GridAndPlace card={lead.card}/></div>
        <Verdict standing={lead.standing} may_inspect={may_inspect}/>
      </li>
    }
  </ul>
}
