// Shows how far the scoring has got.
import ../../src/progress { Tally }
import ../../src/proposals { Listed }

pub view TallyBar(label: Str, tally: Tally) {
  <span class="tally">
    <progress aria-label={label} value={tally.given} max={max(tally.wanted, 1)}></progress>
    <span class="tally-count">"{tally.given} of {tally.wanted}"</span>
  </span>
}

pub view OwnStatus(row: Listed) {
  <span class="own-status">
    if row.own_score is some(first) {
      <strong>
        "{first}"
        if row.own_second_score is some(second) { ", then {second}" }
      </strong>
    }
    match row.own_status {
      _ if row.due == :second_score => <span class="badge primary">"To score again"</span>
      :waiting if row.due is none => <span class="muted">"Not scored"</span>
      :waiting => <span class="badge primary">"To score"</span>
      :outdated => <span class="badge warning">"Edited since"</span>
      :tied => <span class="badge">"You have a tie"</span>
      :scored => {}
    }
  </span>
}
