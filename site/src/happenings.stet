// Lines of history, as a list that runs down from the newest.
import locale
import ../../src/history { Happening }

pub view Happenings(happenings: List<Happening>) {
  <ol class="happenings">
    for happening in happenings {
      <li>
        <Sentence happening={happening}/>
        <small>{locale.date_time(happening.at)}</small>
      </li>
    }
  </ol>
}

pub view Sentence(happening: Happening) {
  <p class="sentence"><b>{happening.by}</b>" {happening.deed}"</p>
  if not happening.remark.is_empty() { <p class="remark">{happening.remark}</p> }
}
