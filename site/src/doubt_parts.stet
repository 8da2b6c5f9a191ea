// Reporting a grid, and the notice that an open doubt puts on the other screens.
import icons { Icon }
import widgets/dialog
import widgets/relative_time { RelativeTime }
import widgets/toasts
import ../../share/layouts { grid_name }
import ../../src/cards { GridCard }
import ../../src/doubts
import ../../src/notices { Notice }
import ../../src/standings { Standing }
import ../../src/summaries { Lead }
import ./grid_parts { GridLink, PlaceLink }
import ./layout { FormButtons, NoteField }
import ./slots { full_name }
import ./verdict { finding_in_words }

// The dialog keeps the grid that it was opened for, even if another then takes its slot.
var reporting: GridCard? = none

pub view ReportButton(card: GridCard, children: view(), ...button) {
  <button aria-label="Report {grid_name(card.number)} as suspect" on.click={@reporting = card} ...>
    <Icon name={icons.flag}/>
    children()
  </button>
}

// The shell draws this once.
pub view ReportDialog() {
  card = @reporting else return

  <dialog.Dialog aria-label="Report a suspect grid" on.close={@reporting = none}>
    <form
      key={card.number}
      on.submit={
        number = await Server.doubts.raise(card.number, form)
        toasts.show("Doubt {number} is open, and its grids are marked for everyone.")
        @reporting = none
      }
    >
      <h2>"Report {full_name(card)}"</h2>
      <p class="muted">
        "The other grids that were out during its last outing will be highlighted, until the facility manager has looked into it. "
        "If it's out now, so will those from the outing before."
      </p>
      <NoteField label="What did you see?" name="reason" autofocus/>
      <FormButtons accept="Report as suspect" on.cancel={@reporting = none}/>
    </form>
  </dialog.Dialog>
}

fn leads_of(grids: [Int], doubt: Notice, cards: Map<Int, GridCard>) -> List<Lead> {
  (findings, settled) = (Map.of_pairs(doubt.findings), Set.of(doubt.settled))
  grids.map(grid => {
    (finding, is_settled) = (findings.get(grid), settled.has(grid))
    Lead {
      card: cards[grid],
      standing: Standing { doubt: doubt.number, grid, finding, is_settled },
    }
  })
}

pub view DoubtNotice(doubt: Notice, cards: Map<Int, GridCard>) {
  live suspect = cards[doubt.suspect]
  live listed = leads_of(doubt.short_list, doubt, cards)
  live added = leads_of(doubt.added, doubt, cards)
  live placed = Set.of(doubt.short_list + doubt.added)
  live others = doubt.findings.map(found => found.0).filter(grid => not @placed.has(grid))
  live unlisted = leads_of(@others, doubt, cards)

  <article class="notice" aria-label="Doubt {doubt.number}">
    <p>
      <strong>"Doubt {doubt.number}: "</strong>
      <GridLink number={@suspect.number} specimen={@suspect.label.specimen}/>
      ", "
      <PlaceLink whereabouts={@suspect.whereabouts}/>
      ", is suspect. "
      <span class="hint">
        "Reported by {doubt.report.by} · "
        <RelativeTime at={doubt.report.at} is_past={true}/>
      </span>
    </p>
    if doubt.short_list.is_empty() {
      outings = if doubt.covers_two_outings { "two outings" } else { "outing" }
      <p class="hint">
        "No other grid was out during its last {outings}, but an earlier one may show more."
      </p>
    } else {
      <Leads aria-label="Short list" heading="Out at the same time:" leads={@listed}/>
    }
    <Leads aria-label="Added" heading="Added:" leads={@added}/>
    <Leads aria-label="Also inspected" heading="Also inspected:" leads={@unlisted}/>
    <a class="button small" href="/doubts/{doubt.number}">"Look into doubt {doubt.number}"</a>
  </article>
}

pub view Leads(heading: Str, leads: List<Lead>, ...ul) {
  if leads.is_empty() { return }
  <ul class="leads" ...>
    <li class="hint">{heading}</li>
    for lead in leads key lead.card.number { <LeadChip lead={lead}/> }
  </ul>
}

view LeadChip(lead: Lead) {
  live tone: Literal = match lead.standing.finding {
    none => "unseen"
    some(:wrong | :specimen_of(_)) if not lead.standing.is_settled => "wrong"
    else => if lead.card.mark is :to_inspect { "unseen" } else { "done" }
  }

  <li class="lead lead-{@tone}" data-tip={lead.card.label.specimen}>
    <code>{grid_name(lead.card.number)}</code>
    " "
    <PlaceLink whereabouts={lead.card.whereabouts}/>
    if lead.standing.finding is some(finding) {
      " · {finding_in_words(finding, lead.standing.is_settled)}"
    }
  </li>
}
