// Shows how far the scoring has got.
import ../../src/progress { Status, Tally }

pub view TallyBar(label: Str, tally: Tally) {
  <span class="tally">
    <progress aria-label={label} value={tally.given} max={max(tally.wanted, 1)}></progress>
    <span class="tally-count">"{tally.given} of {tally.wanted}"</span>
  </span>
}

pub view OwnStatus(status: Status, score: Int?, is_open: Bool) {
  <span class="own-status">
    if score is some(given) { <strong>"{given}"</strong> }
    match status {
      :waiting if not is_open => <span class="muted">"Not scored"</span>
      :waiting => <span class="badge primary">"To score"</span>
      :outdated => <span class="badge warning">"Edited since"</span>
      :tied => <span class="badge">"You have a tie"</span>
      :scored => {}
    }
  </span>
}
