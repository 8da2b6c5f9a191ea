// One grid's record: what it carries, where it is, and all that has happened to it.
import icons { Icon }
import ../../share/findings { Finding }
import ../../share/layouts { grid_name }
import ../../src/cards { GridCard }
import ../../src/doubts
import ../../src/grids
import ../../src/notices { Notice }
import ./doubt_notice { DoubtNotice }
import ./drawings { Disc, Flag }
import ./grid_forms { RelabelDialog }
import ./grid_parts { LoanButton, PlaceLink, TakeButton }
import ./happenings { Happenings }
import ./layout { NoteField, Shell }
import ./report { ReportButton }
import ./throw_away { ThrowAwayButton }

view GridScreen(number: Int) at "/grids/{number}" in Shell {
  live record = await Server.grids.one(number)
  live notices = await Server.doubts.open()
  live card = @record.card
  var is_relabeling = false

  <title>"{grid_name(number)} · Grid Box Register"</title>
  <header>
    <svg class="portrait" viewBox="-24 -24 48 48" aria-hidden="true">
      <Disc/><Flag mark={@card.mark}/>
    </svg>
    <hgroup>
      <h1><code>{grid_name(number)}</code>" {@card.label.specimen}"</h1>
      <p>{@card.label.preparation}</p>
    </hgroup>
    if @record.may_relabel {
      <button class="ghost" on.click={@is_relabeling = true}>
        <Icon name={icons.pencil}/>
        "Correct the label"
      </button>
    }
  </header>
  for (doubt, finding) in @record.found_wrong_in key doubt {
    <StillWrong doubt={doubt} finding={finding} is_gone={@card.whereabouts is :thrown_away(_)}/>
  }
  for doubt in @notices.doubts if involves(doubt, number) {
    <DoubtNotice doubt={doubt} cards={@notices.cards}/>
  }
  <div class="with-aside">
    <section class="stack">
      <h2>"History"</h2>
      <Happenings happenings={@record.happenings}/>
    </section>
    <div class="stack leading">
      <Position card={@card}/>
      <NoteForm number={number}/>
    </div>
  </div>
  if @is_relabeling {
    <RelabelDialog card={@card} renaming={@record.renaming} on.close={@is_relabeling = false}/>
  }
}

fn involves(doubt: Notice, number: Int) -> Bool {
  doubt.suspect == number
    or doubt.short_list.has(number)
    or doubt.added.has(number)
    or doubt.findings.any(it => it.0 == number)
}

view StillWrong(doubt: Int, finding: Finding, is_gone: Bool) {
  <div class="alert danger">
    <p>
      <a href="/doubts/{doubt}">"Doubt {doubt}"</a>
      " found {finding.in_words()} on this grid. "
      if is_gone {
        "To end the mark, "
      } else {
        "To end the mark, report it again, so that the manager can find it right or put it right. Or "
      }
      "a manager can change its specimen's name."
    </p>
  </div>
}

view Position(card: GridCard) {
  <div class="card stack position" tabindex="-1">
    <h2>
      if card.whereabouts is :thrown_away(_) { "It was " } else { "It's " }
      <PlaceLink whereabouts={card.whereabouts}/>
    </h2>
    match card.whereabouts {
      :in_slot(_) => <TakeButton card={card}/>
      :out(loan) => {
        <LoanButton card={card}/>
        if loan.is_mine { <a href="/">"Choose a slot for it on the plate"</a> }
      }
      :thrown_away(_) => <p class="hint">"If the disc turns up, register it as a new grid."</p>
    }
    <ReportButton card={card}>"Report as suspect"</ReportButton>
    if card.whereabouts is :out(loan) and loan.is_mine { <ThrowAwayButton card={card}/> }
  </div>
}

view NoteForm(number: Int) {
  <form
    class="card"
    on.submit={
      await Server.grids.add_note(number, form)
      form.reset()
    }
  >
    <NoteField
      label="Note"
      name="note"
      placeholder="What you saw, or a correction to an earlier line"
    />
    <button>"Add note"</button>
  </form>
}
