// The round's grains, each with the number of the proposal that it goes to.
import ../../src/decision { Placing }

// More than this would be a heap, and the chart says it better.
const most_grains_drawn = 24

// No two neighbors have the same outline.
const outlines: [Literal] = [
  "14,6 32,3 45,16 43,35 28,45 9,40 3,21",
  "9,10 26,3 42,9 46,28 35,44 15,44 3,29",
  "19,3 38,7 46,23 39,41 20,46 5,35 4,15",
]

pub view GrainTray(grains: Int, placings: List<Placing>, is_set_aside: Bool) {
  live winners = placings.filter(placing => placing.outcome.gets_grain)
  live is_pending = placings.any(placing => placing.outcome is :in_lottery)

  if grains <= most_grains_drawn {
    <ol
      class="tray"
      class.set-aside={is_set_aside}
      aria-label={if is_set_aside { "Grains, set aside" } else { "Grains" }}
    >
      for i in 0..grains {
        winner = @winners.get(i)
        <li
          class.clear={winner?.outcome == :accepted}
          class.drawn={winner?.outcome == :won}
          style.animation-delay="{(winner?.lot?.place else 0) * 350}ms"
        >
          <svg viewBox="0 0 48 48" aria-hidden="true">
            <polygon points={outlines[i % outlines.size]}/>
          </svg>
          if winner is some(placing) {
            <span>"#{placing.entry.number}"</span>
          } else {
            <span>
              if @is_pending { "?" } else { "Spare" }
            </span>
          }
        </li>
      }
    </ol>
  }
}
