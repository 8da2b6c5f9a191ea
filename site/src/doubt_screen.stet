// One doubt: what was reported, how far it spreads, and the manager's note that clears it.
import calls
import icons { Icon }
import locale
import widgets/dialog
import widgets/toasts
import ../../share/findings { outing_in_words }
import ../../share/layouts { grid_name }
import ../../src/account
import ../../src/doubts
import ../../src/evidence { Evidence }
import ../../src/rings
import ../../src/summaries { DoubtSummary, Lead, Statement }
import ./doubt_notice { Chips }
import ./doubt_rows { OtherGrids, SuspectRow }
import ./grid_parts { GridLink, PlaceLink }
import ./layout { NoteField, Shell }
import ./ring_offer { RingOffer }
import ./short_list { outing_name, ShortList }
import ./timeline { Timeline }

// `back` counts outings back from the last one.
view DoubtScreen(number: Int, edit back: Int = 0) at "/doubts/{number}" in Shell {
  live me = await Server.account.me()
  live doubt = await Server.doubts.one(number)
  live evidence = await Server.evidence.of_doubt(number, @back)
  live offers = await Server.rings.of_doubt(number)
  live suspect = @doubt.suspect.card
  live may_decide = @me.is_manager and @doubt.clearance is none

  <title>"Doubt {number} · Grid Box Register"</title>
  <header>
    <hgroup>
      <h1>"Doubt {number}"</h1>
      <p>
        "About "
        <GridLink number={@suspect.number} specimen={@suspect.label.specimen}/>
        ", now "
        <PlaceLink whereabouts={@suspect.whereabouts}/>
      </p>
    </hgroup>
  </header>
  <div class="with-aside inquiry">
    <Quotation verb="Reported" statement={@doubt.report}/>
    <Inquiry doubt={@doubt} evidence={@evidence} may_inspect={@may_decide} on.step={@back = value}/>
    <aside class="stack" tabindex="-1">
      <Chips
        aria-label="Findings"
        heading="Inspected, from any outing:"
        cards={@doubt.inspected.map(lead => lead.card)}
        outcomes={Map.of(@doubt.inspected, lead => (lead.card.number, lead.standing.outcome))}
      />
      if @doubt.clearance is some(clearance) {
        <Quotation verb="Cleared" statement={clearance} class="cleared"/>
      } else if @may_decide {
        for offer in @offers { <RingOffer offer={offer}/> }
        <ClearForm doubt={@doubt}/>
      } else {
        <p class="hint">"This doubt is open. Only the facility manager can clear it."</p>
      }
    </aside>
  </div>
}

// This isn't told which outing was asked for, since that one's evidence may not have come yet.
view Inquiry(doubt: DoubtSummary, evidence: Evidence, may_inspect: Bool, on.step: Int) {
  live was_out = evidence.charts.any(chart => chart.ending is :reported)
  live shown = Set.of(evidence.companions.map(it => it.card.number))

  <div class="stack">
    <OutingHeader evidence={evidence} on.step={on.step(value)}/>
    if shows_two(evidence) {
      <p class="alert warning">
        "It was still out when it was reported. "
        "It may have been swapped the time before, so the short list covers both outings."
      </p>
    } else if evidence.back == 0 and evidence.outing_count > 1 {
      <p class={if @was_out { "alert warning" } else { "hint" }}>
        if @was_out { "It was still out when it was reported. " }
        "If it was already wrong when it left its slot, look at the earlier outing too."
      </p>
    }
    if evidence.back > doubt.reach and doubt.clearance is none {
      <WidenOffer doubt={doubt.number} back={evidence.back}/>
    }
    for chart in evidence.charts {
      if shows_two(evidence) { <h3>"The {outing_name(chart.back)}"</h3> }
      <Timeline suspect={doubt.suspect.card} chart={chart} companions={evidence.companions}/>
    }
    <SuspectRow doubt={doubt} may_inspect={may_inspect}/>
    <Companions doubt={doubt} evidence={evidence} may_inspect={may_inspect}/>
    <OtherGrids doubt={doubt} shown={@shown} may_inspect={may_inspect}/>
  </div>
}

fn shows_two(evidence: Evidence) -> Bool { evidence.charts.size == 2 }

view OutingHeader(evidence: Evidence, on.step: Int) {
  live back = evidence.back

  <div class="row">
    <h2>
      match @back {
        0 if shows_two(evidence) => "Its last two outings"
        0 => "Its last outing"
        1 => "The outing before last"
        else => "{@back} outings before the last"
      }
    </h2>
    <div class="row end steps">
      <button
        class="ghost small"
        disabled={@back + 1 >= evidence.outing_count}
        on.click={on.step(@back + 1)}
      >
        <Icon name={icons.chevron_left}/>
        "Earlier outing"
      </button>
      <button class="ghost small" disabled={@back == 0} on.click={on.step(@back - 1)}>
        "Later outing"
        <Icon name={icons.chevron_right}/>
      </button>
    </div>
  </div>
}

view WidenOffer(doubt: Int, back: Int) {
  fn widen() {
    outing = back  // The page may step to another while she's being asked.
    question = "Widen doubt {doubt} to {outing_in_words(outing)}?"
    detail =
      "Every other grid from that outing and the later ones will be marked. This can't be undone."
    if await dialog.confirm(question, detail, accept: "Widen the doubt") {
      await Server.doubts.widen(doubt, outing)
      toasts.show("The doubt is widened, and its grids are marked for everyone.")
    }
  }

  <div class="row">
    <button on.click={await widen()}>"Widen to this outing"</button>
    <p class="hint">"The doubt doesn't go this far back yet."</p>
  </div>
}

view Companions(doubt: DoubtSummary, evidence: Evidence, may_inspect: Bool) {
  live is_last = evidence.back == 0
  live count = evidence.companions.size.with_noun("grid", "grids")

  if evidence.companions.is_empty() {
    which = if shows_two(evidence) { "either" } else { "this" }
    <p class="empty">"No other grid was out during {which} outing."</p>
  } else {
    <hgroup>
      <h2>
        if @is_last { "Short list: {@count}" } else { "Also out then: {@count}" }
      </h2>
      <p class="hint">
        "Those with the most to link them to the suspect come first. "
        if evidence.back == 1 and doubt.covers_two_outings {
          "They're all on the short list."
        } else if evidence.back > doubt.reach {
          "Being out this far back doesn't highlight a grid on the plates."
        } else if not @is_last {
          "The doubt has been widened to cover this outing."
        }
      </p>
    </hgroup>
    <ShortList
      companions={evidence.companions}
      reasons={doubt.reasons}
      names_outings={shows_two(evidence)}
      may_inspect={may_inspect}
    />
  }
}

view Quotation(verb: Str, statement: Statement, ...blockquote) {
  <blockquote ...>
    <p class="remark">{statement.text}</p>
    <p class="hint">"{verb} by {statement.by}, {locale.date_time(statement.at)}"</p>
  </blockquote>
}

view ClearForm(doubt: DoubtSummary) {
  live decision = calls.deciding_on(doubt.progress)

  <form
    class="card"
    on.submit={
      await Server.doubts.clear(@decision.seen, form)
      toasts.show("The doubt is cleared.", kind: :success)
    }
  >
    <h2>"Clear this doubt"</h2>
    <Uninspected leads={doubt.short_list} which="on the short list"/>
    <Uninspected leads={doubt.added} which="added"/>
    if not doubt.still_wrong.is_empty() {
      <ul class="still-wrong">
        for grid in doubt.still_wrong {
          <li>
            <a href="/grids/{grid}">{grid_name(grid)}</a>
            " will stay marked wrong until its finding is settled."
          </li>
        }
      </ul>
    }
    <NoteField
      label="Your note"
      name="note"
      placeholder="What you found, and what you did about it"
    />
    <button class="primary">"Clear the doubt"</button>
  </form>
}

view Uninspected(leads: List<Lead>, which: Str) {
  live unseen = leads.count(lead => lead.standing.outcome is :uninspected)

  if @unseen > 0 {
    <p class="hint">"Not yet inspected: {@unseen} of {leads.size} {which}."</p>
  }
}
