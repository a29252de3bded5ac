// How far a round has got. If the scores settle everything, it's decided as soon as they're locked.

pub table Stage | is_locked: Bool {
  scoring       | false
  second_look   | false
  awaiting_draw | true
  decided       | true
  set_aside     | true
}
