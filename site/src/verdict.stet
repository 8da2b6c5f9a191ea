// What has been found on one grid, and the buttons with which the manager changes that.
import calls
import ../../share/findings { Finding }
import ../../share/layouts { grid_name }
import ../../src/doubts
import ../../src/standings { Standing }
import ./naming_dialog { NamingDialog }

pub view Verdict(standing: Standing, may_inspect: Bool) {
  <div class="verdict">
    if not may_inspect or standing.is_settled or standing.finding is some(:specimen_of(_)) {
      <FindingBadge standing={standing}/>
    }
    if may_inspect {
      <FindingButtons standing={standing}/>
      if standing.finding is not none { <WithdrawButton standing={standing}/> }
    }
  </div>
}

// A settled finding leaves its button up, since pressing that records a fresh one.
view FindingButtons(standing: Standing) {
  var is_naming = false
  live decision = calls.deciding_on(standing)
  live name = grid_name(standing.grid)
  live current: Finding? = if standing.is_settled { none } else { standing.finding }

  // Pressing "Wrong specimen" again doesn't forget whose it was.
  live wrong: Finding = if @current is some(:specimen_of(named)) {
    :specimen_of(named)
  } else {
    :wrong
  }

  fn record(finding: Finding) { await Server.doubts.inspect(@decision.seen, finding) }

  // These use `is`, since on a page Stet 56 finds an empty `current` equal to `some(:right)`.
  <div class="segmented" role="group" aria-label="What's on {@name}">
    <button
      class="finding-right"
      aria-label="{@name} has the right specimen"
      aria-pressed={@current is some(:right)}
      on.click={await record(:right)}
    >
      "Right specimen"
    </button>
    <button
      class="finding-wrong"
      aria-label="{@name} has the wrong specimen"
      aria-pressed={@current is some(:wrong | :specimen_of(_))}
      on.click={await record(@wrong)}
    >
      "Wrong specimen"
    </button>
  </div>
  <button class="small" aria-label="Say whose specimen is on {@name}" on.click={@is_naming = true}>
    "Say whose specimen it has"
  </button>
  if @is_naming {
    <NamingDialog
      grid={standing.grid}
      on.name={
        await record(if value is some(named) { :specimen_of(named) } else { :wrong })
        @is_naming = false
      }
      on.close={@is_naming = false}
    />
  }
}

view WithdrawButton(standing: Standing) {
  live decision = calls.deciding_on(standing.line)

  <button
    class="small"
    aria-label="Withdraw the finding on {grid_name(standing.grid)}"
    on.click={await Server.doubts.withdraw(standing.doubt, standing.grid, @decision.seen)}
  >
    "Withdraw the finding"
  </button>
}

view FindingBadge(standing: Standing) {
  if standing.finding is some(finding) {
    <span
      class="badge"
      class.success={finding is :right}
      class.danger={finding is not :right and not standing.is_settled}
    >
      {finding_in_words(finding, standing.is_settled)}
    </span>
  } else {
    <span class="badge">"not inspected"</span>
  }
}

pub fn finding_in_words(finding: Finding, is_settled: Bool) -> Text {
  found = match finding {
    :right => "found right"
    :wrong => "found wrong"
    :specimen_of(_) => "found with {finding.in_words()}"
  }

  if is_settled { "{found}, settled" } else { found }
}
