// Shows which stage a round has reached.
import icons { Icon }
import ../../src/state { Stage }

pub view StageBadge(stage: Stage) {
  match stage {
    :scoring => <span class="badge primary">"Scoring"</span>
    :awaiting_draw => <span class="badge warning">"Awaiting the draw"</span>
    :decided => <span class="badge success">"Decided"</span>
  }
}

table step_name(stage: Stage) -> Str {
  :scoring       => "Scoring"
  :awaiting_draw => "Locked"
  :decided       => "Decided"
}

pub view StageSteps(stage: Stage) {
  <ol class="steps" aria-label="Stage">
    for i, step in Stage.all key step {
      is_done = i < Int(stage) or stage is :decided
      <li class.done={is_done} aria-current={if step == stage { "step" }}>
        <span class="mark" aria-hidden="true">
          if is_done { <Icon name={icons.check}/> } else { "{i + 1}" }
        </span>
        {step_name(step)}
      </li>
    }
  </ol>
}
