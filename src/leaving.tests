// Someone is taken out of the circle while others still have plans with them.
import test_tabs { css }
import server/scenarios { wait }
import ./circle { Circle, student }
import ./main { play }
import ./people
import ./rounds

with scenarios

test "a round starts without a student who was here, and has been disabled" with test_tabs {
  play(() => {
    (club, cy, _, _) = (Circle(), student("cy"), student("di"), student("ed"))
    tab = club.leader.open_tab("/room/round")
    tab.press_in("Who is here?", "backspace")  // Ed has gone home.
    club.leader.send(Server.people.set_disabled(cy.id, true))
    wait(4s)
    tab.click(css("button.primary"))
    expect club.leader.send(Server.rounds.in_play()).size == 1
  })
}
