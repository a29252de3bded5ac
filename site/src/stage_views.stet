// Shows which stage a round has reached.
import icons { Icon }
import ../../share/stages { Stage }

pub view StageBadge(stage: Stage) {
  match stage {
    :scoring => <span class="badge primary">"Scoring"</span>
    :second_look => <span class="badge primary">"Second look"</span>
    :awaiting_draw => <span class="badge warning">"Awaiting the draw"</span>
    :decided => <span class="badge success">"Decided"</span>
    :set_aside => <span class="badge danger">"Set aside"</span>
  }
}

// In the order that a round takes them.
const steps: [(Stage, Str)] = [
  (:scoring, "Scoring"), (:second_look, "Second look"), (:awaiting_draw, "Locked"),
  (:decided, "Decided"),
]

pub view StageSteps(stage: Stage, has_second_look: Bool) {
  if stage is :set_aside {
    <StageBadge stage={stage}/>
    return
  }
  <ol class="steps" aria-label="Stage">
    taken = steps.filter(((step, _)) => has_second_look or step is not :second_look)
    for i, (step, name) in taken key step {
      is_done = stage is :decided or taken[i + 1..].any(((later, _)) => later == stage)
      <li class.done={is_done} aria-current={if step == stage { "step" }}>
        <span class="mark" aria-hidden="true">
          if is_done { <Icon name={icons.check}/> } else { "{i + 1}" }
        </span>
        {name}
      </li>
    }
  </ol>
}
