// Shows how each reviewer scored, once the round is locked.
import ../../src/figures { PanelFigures }
import ../../src/panel { Reviewer }

pub view FiguresOf(panel: PanelFigures, reviewer: Reviewer, viewer_has_tie: Bool) {
  live figures = panel.reviewers.first_where(row => row.reviewer_id == reviewer.id)?.figures

  if @figures is some(figures) {
    <dl class="figures">
      <div><dt>"Mean"</dt><dd>"{figures.mean}"</dd></div>
      <div><dt>"Lowest on"</dt><dd>"{figures.lowest_on}"</dd></div>
      <div><dt>"Highest on"</dt><dd>"{figures.highest_on}"</dd></div>
    </dl>
  } else {
    <p class="figures muted">
      if viewer_has_tie { "No scores that you can see" } else { "No scores" }
    </p>
  }
}

pub view FiguresKey() {
  <p class="muted figures-key">
    "The mean is of the scores that counted. “Lowest on” and “Highest on” count the proposals on which a reviewer's score was below, or above, every other. A shared lowest or highest counts for nobody, and nor does a proposal's only score."
  </p>
}
