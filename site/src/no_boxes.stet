// What the first screen shows in a new register.
import widgets/dialog
import ../../src/sample
import ./drawings { BoxOutline }
import ./plate_layout { middle }

pub view NoBoxes(is_manager: Bool, on.add) {
  <div class="empty no-boxes">
    <svg viewBox="{middle - 160} 0 320 320" aria-hidden="true">
      <BoxOutline kind={:cryo_4} code=""/>
    </svg>
    <h2>"There are no boxes yet"</h2>
    if is_manager {
      <p>
        "Add the facility's first box, or try the register on a sample with a mix-up to unpick."
      </p>
      <div class="row">
        <button class="primary" on.click={on.add()}>"Add a box"</button>
        <button on.click={await load_sample()}>"Load the sample"</button>
      </div>
    } else {
      <p>"They'll appear here once the facility manager has set them up."</p>
    }
  </div>
}

fn load_sample() {
  detail = "Its boxes, grids and made-up history stay for good, so load it only on a trial server."
  if await dialog.confirm("Load the sample?", detail, accept: "Load it") {
    await Server.sample.load()
  }
}
