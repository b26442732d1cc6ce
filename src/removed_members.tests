// Someone is taken out of the circle while others still have plans with them.
import test_tabs { css }
import server/scenarios { wait }
import ./challenges
import ./helpers/accounts { invited, signed_in }
import ./helpers/circle { Circle }
import ./helpers/screens { totals_on }
import ./helpers/steps { send_challenge }
import ./main { play }
import ./matches
import ./people
import ./rounds

with scenarios

test "a round starts without a student who was here, and has been disabled" with test_tabs {
  play(() => {
    (club, cy, _, _) = (Circle(), invited("cy"), invited("di"), invited("ed"))
    tab = club.leader.open_tab("/room/round")
    tab.press_in("Who is here?", "backspace")  // Ed has gone home.
    club.leader.send(Server.people.set_disabled(cy.id, true))
    wait(4s)
    tab.click(css("button.primary"))
    expect club.leader.send(Server.rounds.in_play()).size == 1
  })
}

test "no screen offers a match with someone who has left, and other plans stay" with test_tabs {
  set_time_limit(2m)
  play(() => {
    (club, cyrus, di, _) = (Circle(), invited("cyrus"), invited("di"), invited("ed"))
    _ = (send_challenge(club.listed, cyrus, club.ann), send_challenge(club.listed, club.bo, cyrus))
    _ = send_challenge(club.listed, di, club.ann)
    tabs = [
      club.leader.open_tab("/room/round"),
      club.ann.client.open_tab("/"),
      club.bo.client.open_tab("/"),
      di.client.open_tab("/"),
    ]

    tabs[0].press_in("Who is here?", "backspace")
    tabs[3].click("Challenge someone to Towers")
    tabs[3].type("Opponent", "c")
    expect tabs.all(tab => tab.screen().contains("cyrus"))

    club.leader.send(
      each(Server.people.set_disabled(cyrus.id, true), Server.people.set_role(cyrus.id, :waiting))
    )
    wait(4s)
    expect tabs.map(tab => tab.screen().contains("cyrus")) == [false, false, false, false]
    expect tabs[0].texts(css(".pairs li div")) == ["bo vs. di"]  // Ann sits out.
    expect tabs[1].is_visible("Accept di's challenge")
  })
}

test "a leader who is made a student keeps the challenges from them and to them" {
  play(() => {
    (club, lee) = (Circle(), invited("lee", :leader))
    _ = (send_challenge(club.listed, lee, club.ann), send_challenge(club.listed, club.bo, lee))
    offers = lee.client.send(Server.challenges.mine())
    expect offers.sent is not none and offers.received.size == 1
    club.leader.send(Server.people.set_role(lee.id, :student))
    expect signed_in("lee").send(Server.challenges.mine()) == offers
  })
}

test "a disabled player's match goes on until it's called off, and can't be played again"
    with test_tabs {
  play(() => {
    (club, cy) = (Circle(), invited("cy"))
    id = club.match_after([(0, 1)])
    tab = club.ann.client.open_tab("/matches/{id}")
    club.leader.send(Server.people.set_disabled(club.bo.id, true))
    wait(4s)
    expect tab.is_visible("bo to move")
    expect send_challenge(club.listed, club.ann, cy) fails e
      and e.message == "Finish the match that you're in first."

    club.leader.send(Server.matches.call_off(id))
    wait(4s)
    expect tab.is_visible("Called off")
    tab.click("Rematch")
    expect tab.has_text(test_tabs.role(:alert), "That person isn't in the circle.")
    tab.click("Matches")
    expect totals_on(tab).starts_with("Matches 1 Won 0 Mistakes 1 Kept the win 0% ")
  })
}
