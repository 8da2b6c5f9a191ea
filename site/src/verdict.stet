// What has been found on one grid, and the buttons with which the manager changes that.
import calls
import ../../share/findings { Finding, Outcome }
import ../../share/layouts { grid_name }
import ../../src/doubts
import ../../src/standings { Standing }
import ./naming_dialog { NamingDialog }

pub view Verdict(standing: Standing, may_inspect: Bool) {
  <div class="verdict">
    if not may_inspect or standing.outcome is (:settled(_) | :found(:specimen_of(_))) {
      <FindingBadge outcome={standing.outcome}/>
    }
    if may_inspect {
      <FindingButtons standing={standing}/>
      if standing.outcome is not :uninspected { <WithdrawButton standing={standing}/> }
    }
  </div>
}

// A settled finding leaves its button up, since pressing that records a fresh one.
view FindingButtons(standing: Standing) {
  var is_naming = false
  live decision = calls.deciding_on(standing)
  live name = grid_name(standing.grid)

  // Pressing "Wrong specimen" again doesn't forget whose it was.
  live wrong: Finding = if standing.outcome is :found(:specimen_of(named)) {
    :specimen_of(named)
  } else {
    :wrong
  }

  fn record(finding: Finding) { await Server.doubts.inspect(@decision.seen, finding) }

  <div class="segmented" role="group" aria-label="What's on {@name}">
    <button
      class="finding-right"
      aria-label="{@name} has the right specimen"
      aria-pressed={standing.outcome is :found(:right)}
      on.click={await record(:right)}
    >
      "Right specimen"
    </button>
    <button
      class="finding-wrong"
      aria-label="{@name} has the wrong specimen"
      aria-pressed={standing.outcome is :found(:wrong | :specimen_of(_))}
      on.click={await record(@wrong)}
    >
      "Wrong specimen"
    </button>
  </div>
  <button class="small" aria-label="Say whose specimen is on {@name}" on.click={@is_naming = true}>
    "Say whose specimen it has"
  </button>
  if @is_naming {
    <NamingDialog
      grid={standing.grid}
      on.name={
        await record(if value is some(named) { :specimen_of(named) } else { :wrong })
        @is_naming = false
      }
      on.close={@is_naming = false}
    />
  }
}

view WithdrawButton(standing: Standing) {
  live decision = calls.deciding_on(standing.line)

  <button
    class="small"
    aria-label="Withdraw the finding on {grid_name(standing.grid)}"
    on.click={await Server.doubts.withdraw(standing.doubt, standing.grid, @decision.seen)}
  >
    "Withdraw the finding"
  </button>
}

view FindingBadge(outcome: Outcome) {
  <span
    class="badge"
    class.success={outcome is :found(:right)}
    class.danger={outcome is :found(:wrong | :specimen_of(_))}
  >
    {outcome_in_words(outcome)}
  </span>
}

pub fn outcome_in_words(outcome: Outcome) -> Text {
  finding = outcome.finding() else return "not inspected"
  found = match finding {
    :right => "found right"
    :wrong => "found wrong"
    :specimen_of(_) => "found with {finding.in_words()}"
  }

  if outcome is :settled(_) { "{found}, settled" } else { found }
}
