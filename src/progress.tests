import test_tabs { css }
import server/scenarios { wait }
import ./helpers/accounts { invited }
import ./helpers/circle { Circle, seesaw }
import ./helpers/screens { column }
import ./helpers/steps { resign }
import ./main { play }
import ./matches

with scenarios

// In the first match Ann keeps 1 of 3 chances, and Bo keeps 1 of 2 and wins. In each of the others
// Ann keeps her only chance, and Bo has none.
fn play_three_matches(club: Circle) {
  _ = club.match_after(seesaw)
  wait(1m)
  club.bo.client.send(Server.matches.resign(club.match_after(seesaw[..2])))
  wait(1m)
  club.leader.send(Server.matches.call_off(club.match_after(seesaw[..1])))
}

test "a student's history has their own results and mistakes, newest first" with test_tabs {
  play(() => {
    club = Circle()
    play_three_matches(club)
    tab = club.ann.client.open_tab("/matches")
    expect tab.texts(css(".stats dd"))
      == ["3", "1", "2", "60%", "in 3 of 5 winning positions", "0", "0"]
    expect column(tab, 2) == ["bo", "bo", "bo"]
    expect column(tab, 3) == ["Called off", "Won", "Lost"]
    expect column(tab, 5) == ["1", "1", "3"] and column(tab, 6) == ["0", "0", "2"]
    tab.click(css("tbody tr:nth-child(3) a"))
    expect tab.is_visible("The win slipped for good on move 5.")
  })
}

test "a leader sees the totals of everyone who has played, and can open their matches"
    with test_tabs {
  play(() => {
    club = Circle()
    play_three_matches(club)
    _ = club.match_after([], between: (club.bo, invited("cy")))
    resign(club.bo)

    // The mistake in this match mustn't be counted while it's on.
    _ = club.match_after(seesaw[..3])
    tab = club.leader.open_tab("/progress")
    expect column(tab, 1) == ["ann", "bo", "cy"]
    expect column(tab, 2) == ["3", "4", "1"] and column(tab, 3) == ["1", "1", "1"]
    expect column(tab, 4) == ["5", "2", "0"] and column(tab, 5) == ["2", "1", "0"]
    expect column(tab, 6) == ["60%", "50%", "No chances yet"]
    tab.click("cy")
    expect tab.is_visible("cy's matches") and column(tab, 3) == ["Won"]
  })
}

test "a student can't see another's history, or their own while they're playing" with test_tabs {
  play(() => {
    club = Circle()
    _ = club.match_after(seesaw)
    expect club.bo.client.send(Server.progress.history(club.ann.id)) fails e
      and e.kind is :forbidden
    expect club.bo.client.send(Server.progress.everyone()) fails e and e.kind is :forbidden
    _ = club.match_after([])
    expect club.bo.client.send(Server.progress.history(none)) fails e and e.kind is :forbidden
    tab = club.bo.client.open_tab("/matches")
    tab.click("Back to your match")
    expect tab.is_visible("ann to move")
  })
}
