import calls { Seen }
import test_tabs { css }
import server/scenarios { becomes_true, kill, wait }
import ../share/game { Game }
import ./challenges
import ./helpers/accounts { invited }
import ./helpers/circle { Circle }
import ./helpers/pebbles { Pebbles }
import ./helpers/steps {
  edit_game, game_named, remove_game, resign, start_by_challenge, start_round,
}
import ./main { play }

with scenarios

test "a leader pairs off those who are here, follows their boards and calls one off"
    with test_tabs {
  play(() => {
    (club, cy, _, _) = (Circle(), invited("cy"), invited("di"), invited("ed"))
    club.leader.send(Server.games.add_classics())
    club.leader.send(Server.matches.call_off(club.match_after([])))
    tab = club.leader.open_tab("/room")
    expect tab.is_visible("Nobody is playing right now.")
    tab.click("Start a round")
    expect tab.has_text(css(".alert"), "ann sits this round out")
    tab.press_in("Who is here?", "backspace")  // Ed has gone home.
    tab.type("Game", "Nim")

    // Ann and Bo have just met, and Ann moved first.
    expect tab.texts(css(".pairs li div")) == ["bo vs. cy", "di vs. ann"]
    expect tab.texts(css(".pairs .muted")) == ["bo starts", "di starts"]
    tab.click("Start 2 matches")
    expect tab.texts(css(".cards h2")) == ["bo vs. cy", "di vs. ann"]

    id = cy.client.send(Server.matches.current())?.id else panic("Cy has been paired")
    club.bo.client.send(Server.matches.move(id, 0, 2, 5))
    expect becomes_true(3s, () => tab.texts(css(".cards .rule")) == ["cy to move", "di to move"])
    expect tab.texts(css(".heap-size")) == ["3", "4", "0", "3", "4", "5"]
    wait(1s)
    tab.click("Call off bo vs. cy")
    tab.click("Call it off")
    expect tab.texts(css(".cards h2")) == ["di vs. ann"]

    tab.click("Start a round")
    expect tab.texts(css(".alert")) == ["Still in a match, and so left out: ann and di."]
    expect tab.texts(css(".pairs li div")) == ["cy vs. bo"]
  })
}

test "an earlier meeting's matches don't count toward who sits out" {
  play(() => {
    (club, cy) = (Circle(), invited("cy"))
    for _ in 0..2 {
      club.leader.send(Server.matches.call_off(club.match_after([], between: (club.ann, cy))))
    }

    wait(13h)
    todays_id = club.match_after([], between: (club.bo, invited("di")))
    club.leader.send(Server.matches.call_off(todays_id))
    expect club.leader.send(Server.rounds.suggest([club.ann.id, club.bo.id, cy.id])).sitting_out
      == "bo"
  })
}

// ## Kept rounds

test "a round's page follows its matches, and is only for leaders" with test_tabs {
  play(() => {
    room = Pebbles.nearly_over()
    tab = room.leader.open_tab("/room")
    tab.click("Pebbles")
    expect tab.address() == room.address()
    expect tab.texts(css(".round-matches small"))
      == ["ann won. ben had no move left.", "dee won. cal had no move left.", "Still on"]
    expect tab.texts(css(".round-matches a")) == ["Review", "Review", "Watch"]
    expect room.ann.client.send(Server.rounds.get(room.round_id)) fails e and e.kind is :forbidden

    resign(room.eve)
    expect becomes_true(3s, () => tab.is_visible("fay won. eve resigned."))
    expect room.ann.client.send(Server.rounds.get(room.round_id)) fails e and e.kind is :forbidden
    expect not room.ann.client.open_tab(room.address()).screen().contains("Pebbles")
    tab.click("Review eve vs. fay")
    expect tab.texts(css("h1")) == ["eve vs. fay"]
  })
}

test "the room lists rounds newest first, each with the game as it was" with test_tabs {
  play(() => {
    club = Circle()
    tab = club.leader.open_tab("/room")
    expect tab.is_visible("Each round that you start is kept here, to talk over afterward.")
    club.leader.send(Server.matches.call_off(club.match_after([])))
    spires = Game { name: "Spires", heaps: [9], takes: [3] }
    edit_game(club.leader, club.listed, spires)
    listed = game_named(club.leader, "Spires")
    _ = start_round(club.leader, listed, [(club.bo, club.ann), (invited("cy"), invited("di"))])
    remove_game(club.leader, listed)
    kill()
    scenarios.start([])

    tab.reload()
    expect tab.texts(css(".row-link")) == ["Spires", "Towers"]
    expect club.leader.send(Server.rounds.list()).map(round => round.match_count) == [2, 1]
    tab.click("Towers")
    expect tab.has_text(css("hgroup"), "Heaps of 4 and 5. Take 1 or 2.")
    expect tab.has_text(css(".round-matches li"), "Called off.")
  })
}

test "a challenge, a rematch, a refused start and an empty one make no round" {
  play(() => {
    (club, cy, di) = (Circle(), invited("cy"), invited("di"))
    start_by_challenge(club.listed, club.ann, club.bo)
    expect start_round(club.leader, club.listed, [(cy, di), (club.ann, club.bo)]) fails e
      and e.kind is :invalid
    club.leader.send(Server.rounds.start(Seen.of(club.listed), []))
    expect club.leader.send(Server.rounds.list()).is_empty()

    id = club.match_after([], between: (cy, di))
    resign(cy)
    cy.client.send(Server.challenges.rematch(id))
    di.client.send(
      Server.challenges.accept(cy.id, di.client.send(Server.challenges.mine()).received[0].id)
    )
    [only] = club.leader.send(Server.rounds.list()) else panic("there's one round")
    expect club.leader.send(Server.rounds.get(only.id)).matches.map(shown => shown.id) == [id]
  })
}
