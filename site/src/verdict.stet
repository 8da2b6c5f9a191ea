// What has been found on one grid, and the buttons with which the manager changes that.
import calls
import ../../share/findings { Finding }
import ../../share/layouts { grid_name }
import ../../src/doubts { Recorded, Standing }

pub view Verdict(standing: Standing, may_inspect: Bool) {
  <div class="verdict">
    if standing.is_settled or not may_inspect { <FindingBadge standing={standing}/> }
    if may_inspect {
      <FindingButtons standing={standing}/>
      if standing.finding is not none { <WithdrawButton standing={standing}/> }
    }
  </div>
}

// A settled finding leaves its button up, since pressing that records a fresh one.
view FindingButtons(standing: Standing) {
  live decision = calls.deciding_on(standing)
  live name = grid_name(standing.grid)

  <div class="segmented" role="group" aria-label="What's on {@name}">
    for finding in Finding.all {
      <button
        class="finding-{finding.name}"
        aria-label="{@name} has the {finding.name} specimen"
        aria-pressed={standing.finding == finding and not standing.is_settled}
        on.click={await Server.doubts.inspect(@decision.seen, finding)}
      >
        if finding is :right { "Right specimen" } else { "Wrong specimen" }
      </button>
    }
  </div>
}

view WithdrawButton(standing: Standing) {
  live decision =
    calls.deciding_on(Recorded { doubt: standing.doubt, grid: standing.grid, line: standing.line })

  <button
    class="ghost small"
    aria-label="Withdraw the finding on {grid_name(standing.grid)}"
    on.click={await Server.doubts.withdraw(@decision.seen)}
  >
    "Withdraw the finding"
  </button>
}

view FindingBadge(standing: Standing) {
  if standing.finding is some(finding) {
    <span
      class="badge"
      class.success={finding is :right}
      class.danger={finding is not :right and not standing.is_settled}
    >
      {finding_in_words(finding, standing.is_settled)}
    </span>
  } else {
    <span class="badge">"not inspected"</span>
  }
}

pub fn finding_in_words(finding: Finding, is_settled: Bool) -> Text {
  found = "found {finding.name}"
  if is_settled { "{found}, settled" } else { found }
}
