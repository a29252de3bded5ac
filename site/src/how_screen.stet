// Explains the rule, with an example to play with. It's decided by the same code as a real round.
import widgets/range_slider { Range }
import ../../share/cutoff { Contest, Entry, Grains, Score, highest_score, lowest_score }
import ../../share/outcomes { Outcome }
import ../../src/decision { Placing }
import ./layout { Shell }
import ./range_chart { RangeChart }
import ./wording

const rivals: [(Str, Score, Score)] = [
  ("Amino acids", 9, 10),
  ("Noble gases", 6, 8),
  ("Trapped water", 5, 7),
  ("Magnetism", 2, 4),
]

view HowScreen() at "/how-it-works" in Shell {
  <title>"How it works · Too Close to Call"</title>
  <header>
    <hgroup>
      <h1>"How it works"</h1>
      <p>"The scores decide all that they can, and luck decides the rest."</p>
    </hgroup>
  </header>
  <div class="columns">
    <Step title="Score in private">
      "Reviewers give 1 to 10 to each proposal that they have no tie to. A proposal's range runs from its lowest score to its highest."
    </Step>
    <Step title="Lock, and compare">
      "A proposal is accepted if it wins even at its worst, with every other at its best. It's declined if it loses even at its best, with every other at its worst."
    </Step>
    <Step title="Draw once">
      "The rest are too close to call, as is any that could be level for the last grain. They have an equal chance at the grains that are left."
    </Step>
  </div>
  <Example/>
  <section class="stack second-look">
    <hgroup>
      <h2>"A second look"</h2>
      <p>"One misreading can stretch a range, so the panel may compare notes before the lock."</p>
    </hgroup>
    <div class="columns">
      <Step title="Find the disputes">
        "Once every proposal has a score, the curator may open a second look, for good. The scores so far are the first scores, and can't be changed. A proposal is disputed if its highest and lowest are 2 or more apart."
      </Step>
      <Step title="Compare notes">
        "Those who scored a disputed proposal see its first scores and notes, without names. Each may give it a private second score, from its lowest first score to its highest. If a first score is deleted, as by a tie, that proposal's second scores go too."
      </Step>
      <Step title="Ranges only narrow">
        "At the lock, a reviewer's second score counts in place of their first. If they gave none, their first counts. The same rule decides the round, and the panel then sees both scores."
      </Step>
    </div>
  </section>
}

view Step(title: Str, children: view()) {
  <div class="card stack"><hgroup><h2>{title}</h2><p>children()</p></hgroup></div>
}

view Example() {
  var grains: Grains = 2
  var range = Range { low: 6, high: 7 }
  live contest = example_contest(@grains, @range)

  <section class="stack">
    <div class="sky dark example">
      <hgroup>
        <p>"Try it, with a made-up round"</p>
        <h2 aria-live="polite">{wording.headline(@contest, false)}</h2>
      </hgroup>
      <label>
        "Grains to lend: {@grains}"
        <input type="range" aria-label="Grains to lend" min="1" max="5" value={edit @grains}/>
      </label>
      <div class="slider">
        <span>"Your proposal's range: {wording.span(@range.low, @range.high)}"</span>
        <range_slider.Slider
          aria-label="Your proposal's range"
          low_label="Lowest score"
          high_label="Highest score"
          min={lowest_score}
          max={highest_score}
          value={edit @range}
        />
      </div>
    </div>
    <RangeChart
      contest={@contest}
      placings={@contest.entries.map(entry => placing(@contest, entry))}
    />
  </section>
}

fn example_contest(grains: Grains, own: Range) -> Contest {
  var entries: List<Entry> = [Entry { number: 1, low: Score(own.low), high: Score(own.high) }]
  for i, (_, low, high) in rivals { entries.push(Entry { number: i + 2, low, high }) }
  Contest { grains, entries }
}

fn placing(contest: Contest, entry: Entry) -> Placing {
  outcome: Outcome = match contest.verdict(entry) {
    :accepted => :accepted
    :lottery => :in_lottery
    :declined => :declined
  }

  title = if entry.number == 1 { "Your proposal" } else { rivals[entry.number - 2].0 }
  Placing { entry, title, laboratory: "", outcome, lot: none }
}
