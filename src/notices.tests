// Matches, challenges and questions reach a member wherever they are.
import calls { Seen }
import test_tabs { BrowserTab }
import server/scenarios { wait }
import ./challenges
import ./main { play }
import ./pebbles { Pebbles, resign, start_round }

with scenarios, test_tabs

test "a student on the account screen hears of challenges, matches and questions" {
  play(() => {
    room = Pebbles()
    eve = room.eve.client.open_tab("/account")
    _ = room.cal.client.send(Server.challenges.send(Seen.of(room.listed), room.eve.id, :first))
    wait(4s)
    expect eve.is_visible("cal challenges you to Pebbles.")
    eve.click("Decline cal's challenge")
    expect room.cal.client.send(Server.challenges.mine()).sent?.is_declined == true

    room.challenge(room.eve, room.ben)
    wait(4s)
    expect eve.address() == "/matches/{room.eve.match_id()}"
    eve.click("Your account")
    expect eve.is_visible("Back to your match")

    eve.type("Current password", "half-typ")
    _ = room.ask([2, 3])
    resign(room.ben)
    wait(4s)
    expect eve.address() == "/account" and eve.value("Current password") == "half-typ"
    expect eve.is_visible("Go to the question") and not eve.is_visible("Back to your match")

    dee = room.dee.client.open_tab("/account")
    _ = start_round(room.leader, room.listed, [(room.ann, room.dee)])
    wait(4s)
    expect dee.address() == "/matches/{room.dee.match_id()}"
  })
}
