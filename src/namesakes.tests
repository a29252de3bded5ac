// Anyone can choose any name, so a panel can have two people with the same one.
import test_tabs { css }
import server/scenarios
import ./helpers { Cast, open_round, score_all }
import ./main { play }
import ./panel
import ./people { id_of }
import ./proposals
import ./ties

// Seats a second Ann, who is ann2@example.com, and returns her id.
fn seat_namesake(cast: Cast) -> Text {
  cast.curator.send(Server.people.invite("ann", "ann2@example.com", :reviewer))
  id = id_of(cast.curator, "ann2")
  cast.curator.send(Server.panel.seat(cast.id, [id]))
  id
}

test "a curator can record a tie for the right one of two namesakes" with scenarios, test_tabs {
  play(() => {
    cast = open_round(1, 1)
    namesake_id = seat_namesake(cast)
    score_all(cast.ann, cast.id, [8])
    tab = cast.curator.open_tab("/rounds/{cast.id}/proposals/1")
    tab.click("Record a tie")
    choices = tab.texts(css("option")).filter(choice => choice.contains("ann2@example.com"))
    expect choices.size == 1
    tab.type("Reviewer", choices[0])
    tab.type("Reason", "Her own lab")
    tab.click("Save tie")
    expect cast.bo.send(Server.ties.list(cast.id, 1)).map(tie => tie.reviewer_id) == [namesake_id]
    expect cast.ann.send(Server.proposals.one(cast.id, 1)).own_first?.score == 8
  })
}

test "whatever a curator can do to one of two namesakes says which it is"
    with scenarios, test_tabs {
  play(() => {
    cast = open_round(1, 1)
    for id in [copy cast.ann_id, seat_namesake(cast)] {
      cast.curator.send(Server.ties.record(cast.id, 1, id, "Co-author"))
    }

    // Each case has a screen, and what shows its rows or choices.
    (address, rows) = each(
      ("/people", "tbody tr"),
      ("/rounds/{cast.id}/panel", ".list li"),
      ("/rounds/{cast.id}/proposals/1", ".list li"),
      ("/rounds/{cast.id}/proposals/1", "option"),
    )

    tab = cast.curator.open_tab(address)
    if rows == "option" { tab.click("Record a tie") }
    for email in ["ann@example.com", "ann2@example.com"] {
      expect tab.texts(css(rows)).count(row => row.contains(email)) == 1
    }

    // The screen has each control's spoken label in brackets.
    labels = tab.screen().split('[').list().map(piece => Text(piece.cut(']').0))
    expect labels
      .filter(label => label.contains("ann"))
      .all(label => label.contains("@example.com"))
  })
}
