// The reviewers' figures. helpers.tests has the scores of `split_round`.
import calls { Seen }
import test_tabs { BrowserTab, css }
import server/scenarios { TestClient, kill, start }
import ./decision
import ./helpers {
  WithDi, another_round, content, decision_of, first_score, locking_call, narrowed_round,
  opening_call, score_all, split_round,
}
import ./main { play }
import ./panel
import ./people { invited }
import ./proposals
import ./rounds
import ./ties

// Each reviewer's mean, lowest on and highest on, in the panel's order.
fn sent_to(viewer: TestClient, round_id: Str) -> List<Text> {
  sent = viewer.send(Server.figures.of_panel(round_id)) else panic("the round isn't locked")
  sent.reviewers.map(reviewer => match reviewer.figures {
    some(figures) => "{figures.mean}, {figures.lowest_on}, {figures.highest_on}"
    none => "none"
  })
}

const of_split_round: List<Text> = ["5.8, 2, 0", "7.3, 0, 3", "5.7, 1, 0"]

// A half goes up whether the digit before it is odd or even, and anything less goes down.
expect mean_of([9, 7, 5, 2]) == 5.8 and mean_of([9, 8, 7, 5]) == 7.3 and mean_of([1, 1, 2]) == 1.3
expect mean_of(List.filled(19, Score(10)) + [Score(9)]) == 10.0

test "the panel and the curators get the figures, and a shared end counts for nobody"
    with scenarios {
  play(() => {
    WithDi { cast, di, .. } = split_round()
    cast.curator.send(locking_call(cast))
    for viewer in [cast.curator, di] { expect sent_to(viewer, cast.id) == of_split_round }
  })
}

test "in the figures, a second score stands in place of its first" with scenarios {
  play(() => {
    cast = narrowed_round().cast
    cast.curator.send(locking_call(cast))
    expect sent_to(cast.curator, cast.id) == ["5.8, 2, 0", "6.5, 0, 2", "7.0, 1, 0"]
  })
}

test "nobody is sent any figures before the lock, even in a second look" with scenarios {
  play(() => {
    cast = split_round().cast
    if each(false, true) { cast.curator.send(opening_call(cast)) }
    for viewer in [cast.curator, cast.ann] {
      expect viewer.send(Server.figures.of_panel(cast.id)) is none
    }
  })
}

test "a proposal's only score counts toward the mean alone, and no scores give no figures"
    with scenarios {
  play(() => {
    WithDi { cast, di, .. } = split_round()
    (_, ed_id) = invited("ed")
    cast.curator.send(Server.panel.seat(cast.id, [ed_id]))
    number = cast.curator.send(Server.proposals.add(cast.id, content("Metal")))
    _ = di.send(first_score(cast.id, number, 10))
    cast.curator.send(locking_call(cast))
    expect sent_to(cast.curator, cast.id) == ["5.8, 2, 0", "7.3, 0, 3", "6.8, 1, 0", "none"]
  })
}

test "a reviewer who was taken off has no figures, and nobody is compared with them"
    with scenarios {
  play(() => {
    cast = split_round().cast
    cast.curator.send(Server.panel.unseat(cast.id, cast.bo_id, Seen.of(4)))
    cast.curator.send(locking_call(cast))
    expect sent_to(cast.curator, cast.id) == ["5.8, 1, 1", "5.7, 1, 1"]
  })
}

test "the figures outlast the draw, setting aside, another round and a restart" with scenarios {
  play(() => {
    cast = split_round().cast
    cast.curator.send(locking_call(cast))
    cast.curator.send(Server.decision.draw(cast.id))
    cast.curator.send(Server.rounds.set_aside(cast.id, "A late tie"))
    decision = decision_of(cast.ann, cast.id)
    other = another_round(cast, 1, 1)
    score_all(cast.ann, other.id, [10])
    cast.curator.send(locking_call(other))
    if each(false, true) {
      kill()
      start([])
    }

    expect sent_to(cast.curator, cast.id) == of_split_round
    expect sent_to(cast.curator, other.id) == ["10.0, 0, 0", "none"]
    expect decision_of(cast.ann, cast.id) == decision
  })
}

// With proposal 4 in them, Di could tell that it was Ann who gave it the 2.
test "someone with a tie gets the figures without that proposal, on the panel or off it"
    with scenarios {
  play(() => {
    WithDi { cast, di, di_id } = split_round()
    di.send(Server.ties.declare(cast.id, 4, "My own lab"))
    is_seated = each(true, false)
    if not is_seated {
      cast.curator.send(Server.people.set_role(di_id, :admin))
      cast.curator.send(Server.panel.unseat(cast.id, di_id, Seen.of(3)))
    }

    cast.curator.send(locking_call(cast))
    expect di.send(Server.figures.of_panel(cast.id))?.left_out == [4]
    if is_seated {
      expect sent_to(di, cast.id) == ["7.0, 1, 0", "8.0, 0, 2", "5.7, 1, 0"]
      expect sent_to(cast.ann, cast.id) == of_split_round
    } else {
      expect sent_to(di, cast.id) == ["7.0, 2, 0", "8.0, 0, 2"]
      expect sent_to(cast.ann, cast.id) == ["5.8, 3, 0", "7.3, 0, 3"]
    }
  })
}

// ## On the Panel screen

fn numbers_in(tab: BrowserTab) -> Text { tab.texts(css(".figures dd")).join(" ") }

test "the figures appear at the lock, for the curators and the panel" with scenarios, test_tabs {
  play(() => {
    WithDi { cast, di, .. } = split_round()
    tabs = [cast.curator, cast.ann, di].map(viewer => viewer.open_tab("/rounds/{cast.id}/panel"))
    if each(false, true) { cast.curator.send(opening_call(cast)) }
    test_tabs.wait(15s)
    for tab in tabs {
      expect tab.count(css(".name")) == 3 and tab.count(css(".figures, .figures-key")) == 0
    }

    cast.curator.send(locking_call(cast))
    test_tabs.wait(15s)
    expect tabs[2].texts(css(".name")) == ["ann", "bo", "di"]
    for tab in tabs {
      expect numbers_in(tab) == "5.8 2 0 7.3 0 3 5.7 1 0"
      expect tab.texts(css("li:first-child .figures dt")) == ["Mean", "Lowest on", "Highest on"]
      expect tab.has_text(css(".figures-key"), "below, or above, every other")
      expect tab.count(css(".left-out")) == 0
    }
  })
}

test "a whole mean keeps its decimal place" with scenarios, test_tabs {
  play(() => {
    cast = narrowed_round().cast
    cast.curator.send(locking_call(cast))
    expect numbers_in(cast.ann.open_tab("/rounds/{cast.id}/panel")) == "5.8 2 0 6.5 0 2 7.0 1 0"
  })
}

test "the Panel screen says who gave no scores, and tells someone with a tie what's left out"
    with scenarios, test_tabs {
  play(() => {
    cast = split_round().cast
    ((_, ed_id), (flo, flo_id)) = (invited("ed"), invited("flo"))
    cast.curator.send(Server.panel.seat(cast.id, [ed_id, flo_id]))
    number = cast.curator.send(Server.proposals.add(cast.id, content("Metal")))
    _ = flo.send(first_score(cast.id, number, 10))
    cast.bo.send(Server.ties.declare(cast.id, number, "Kin"))
    cast.curator.send(locking_call(cast))

    office = cast.curator.open_tab("/rounds/{cast.id}/panel")
    expect numbers_in(office) == "5.8 2 0 7.3 0 3 5.7 1 0 10.0 0 0"
    expect office.texts(css("li:nth-child(4) .figures")) == ["No scores"]

    // Ed gave no score and Flo only scored Bo's proposal, and Bo mustn't tell them apart.
    tied = cast.bo.open_tab("/rounds/{cast.id}/panel")
    expect numbers_in(tied) == "5.8 2 0 7.3 0 3 5.7 1 0"
    expect tied.texts(css("p.figures")) == List.filled(2, Text("No scores that you can see"))
    expect tied.has_text(css(".left-out"), "You have a tie to proposal 5. The counts and figures")
  })
}

test "the figures fit a phone, even with a long name" with scenarios, test_tabs {
  play(() => {
    cast = split_round().cast
    (long, long_id) = invited("m".repeat(50))
    cast.curator.send(Server.panel.seat(cast.id, [long_id]))
    _ = long.send(first_score(cast.id, 1, 10))
    cast.curator.send(locking_call(cast))
    tab = cast.curator.open_tab("/rounds/{cast.id}/panel")
    tab.resize(320, 700)
    boxes = tab.bounding_boxes(css(".name, .tally, .figures dt, .figures dd"))
    expect boxes.size == 32 and boxes.all(box => box.x >= 0.0 and box.x + box.width <= 320.0)
  })
}
