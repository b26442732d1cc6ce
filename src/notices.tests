// Matches, challenges and questions reach a member wherever they are.
import test_tabs { BrowserTab }
import server/scenarios { wait }
import ./challenges
import ./helpers/accounts { id_of, invited, joined }
import ./helpers/circle { Circle, seesaw }
import ./helpers/pebbles { Pebbles }
import ./helpers/screens { open_every_screen }
import ./helpers/steps { resign, send_challenge, start_by_challenge, start_round }
import ./main { play }
import ./people
import ./questions
import ./roles { Role }
import ./rounds

with scenarios, test_tabs

test "a student on the account screen hears of challenges, matches and questions" {
  play(() => {
    room = Pebbles()
    eve = room.eve.client.open_tab("/account")
    _ = send_challenge(room.listed, room.cal, room.eve)
    wait(4s)
    expect eve.is_visible("cal challenges you to Pebbles.")
    eve.click("Decline cal's challenge")
    expect room.cal.client.send(Server.challenges.mine()).sent?.is_declined == true

    start_by_challenge(room.listed, room.eve, room.ben)
    wait(4s)
    expect eve.address() == "/matches/{room.eve.match_id()}"
    eve.click("Your account")
    expect eve.is_visible("Back to your match")

    eve.type("Current password", "half-typ")
    _ = room.ask([2, 3])
    resign(room.ben)
    wait(4s)
    expect eve.address() == "/account" and eve.value("Current password") == "half-typ"
    expect eve.is_visible("Go to the question") and not eve.is_visible("Back to your match")

    dee = room.dee.client.open_tab("/account")
    _ = start_round(room.leader, room.listed, [(room.ann, room.dee)])
    wait(4s)
    expect dee.address() == "/matches/{room.dee.match_id()}"
  })
}

test "Back to the account screen stays there, and a challenge can be accepted from it" {
  play(() => {
    room = Pebbles()
    tab = room.eve.client.open_tab("/account")
    _ = room.ask([2, 3])
    _ = send_challenge(room.listed, room.cal, room.eve)
    wait(4s)
    expect tab.address() == "/question"
    tab.back()
    wait(4s)
    expect tab.address() == "/account"
    tab.click("Accept cal's challenge")
    expect tab.address() == "/matches/{room.eve.match_id()}"
  })
}

test "a screen's notices come with it, and don't push it down afterward" {
  play(() => {
    club = Circle()
    _ = send_challenge(club.listed, club.ann, club.bo)
    tab = club.bo.client.open_tab("/no-such-screen")
    always(
      () => not tab.is_visible("Towers") or tab.is_visible("Accept ann's challenge"),
      () => tab.click("Go to the games"),
    )
    expect tab.is_visible("Towers")
  })
}

fn screens_without(tabs: [BrowserTab], text: Str) -> List<Text> {
  tabs.filter(tab => not tab.is_visible(text)).map(tab => tab.address())
}

test "every screen that links lead to tells a member of a challenge, a match and a question" {
  set_time_limit(5m)
  play(() => {
    role = each(Role.student, Role.leader)
    (club, lee) = (Circle(), invited("lee", role))
    _ = club.match_after(seesaw, between: (club.ann, lee))
    round_id = club.leader.send(Server.rounds.list())[0].id
    talk = club.leader.send(Server.rounds.get(round_id)).talk else panic("the round is over")
    tabs = open_every_screen(lee.client)
    addresses = tabs.map(tab => tab.address())
    expect addresses.has("/account")

    offer_id = send_challenge(club.listed, club.ann, lee)
    wait(4s)
    expect screens_without(tabs, "Accept ann's challenge") == []

    lee.client.send(Server.challenges.accept(club.ann.id, offer_id))
    wait(4s)
    expect screens_without(tabs, "Resign") == []
    for tab in tabs { tab.back() }
    wait(4s)
    expect screens_without(tabs, "Back to your match") == []

    // Someone whose match has just ended only gets the notice.
    _ = club.leader.send(Server.questions.ask(round_id, talk.slips[0].heaps))
    wait(4s)
    expect screens_without(tabs, "Go to the question") == addresses
    resign(club.ann)
    wait(4s)
    expect screens_without(tabs, "Go to the question") == []
    expect tabs.map(tab => tab.address()) == addresses
  })
}

test "someone who is waiting uses the account screen, and hears nothing until they're let in" {
  play(() => {
    (room, newcomer) = (Pebbles(), joined("gus"))
    tab = newcomer.open_tab("/account")
    shown = tab.screen()
    start_by_challenge(room.listed, room.ann, room.ben)
    _ = room.ask([2, 3])
    wait(4s)
    expect tab.screen() == shown and not tab.received_text().contains(`"heaps":`)
    tab.type("Current password", "a-password")
    tab.type("New password", "another-password")
    tab.click("Change password")
    expect tab.is_visible("Your password has been changed.")

    room.leader.send(Server.people.let_in(id_of(room.leader, "gus")))
    wait(4s)
    expect tab.is_visible("Go to the question") and tab.received_text().contains(`"heaps":`)
  })
}
