import calls { Edit, Seen }
import test_tabs { css }
import server/scenarios { becomes_true, wait }
import ../share/game { Game }
import ../share/wording
import ./circle { Circle, student }
import ./main { play }

with scenarios

test "a leader pairs off those who are here, follows their boards and calls one off"
    with test_tabs {
  play(() => {
    (club, cy, _, _) = (Circle(), student("cy"), student("di"), student("ed"))
    club.leader.send(Server.games.add_classics())
    club.leader.send(Server.matches.call_off(club.match_after([])))
    tab = club.leader.open_tab("/room")
    expect tab.is_visible("Nobody is playing right now.")
    tab.click("Start a round")
    expect tab.has_text(css(".alert"), "ann sits this round out")
    tab.press_in("Who is here?", "backspace")  // Ed has gone home.
    tab.type("Game", "Nim")

    // Ann and Bo have just met, and Ann moved first.
    expect tab.texts(css(".pairs li div")) == ["bo vs. cy", "di vs. ann"]
    expect tab.texts(css(".pairs .muted")) == ["bo starts", "di starts"]
    tab.click("Start 2 matches")
    expect tab.texts(css(".cards h2")) == ["bo vs. cy", "di vs. ann"]

    id = cy.client.send(Server.matches.current())?.id else panic("Cy has been paired")
    club.bo.client.send(Server.matches.move(id, 0, 2, 5))
    expect becomes_true(3s, () => tab.texts(css(".cards .rule")) == ["cy to move", "di to move"])
    expect tab.texts(css(".heap-size")) == ["3", "4", "0", "3", "4", "5"]
    wait(1s)
    tab.click("Call off bo vs. cy")
    tab.click("Call it off")
    expect tab.texts(css(".cards h2")) == ["di vs. ann"]

    tab.click("Start a round")
    expect tab.texts(css(".alert")) == ["Still in a match, and so left out: ann and di."]
    expect tab.texts(css(".pairs li div")) == ["cy vs. bo"]
  })
}

test "an earlier meeting's matches don't count toward who sits out" {
  play(() => {
    (club, cy) = (Circle(), student("cy"))
    for _ in 0..2 {
      club.leader.send(Server.matches.call_off(club.pair(club.ann, cy)))
    }

    wait(13h)
    club.leader.send(Server.matches.call_off(club.pair(club.bo, student("di"))))
    expect club.leader.send(Server.rounds.suggest([club.ann.id, club.bo.id, cy.id])).sitting_out
      == "bo"
  })
}

test "if a round's game changes unasked, the leader is stopped once" with test_tabs {
  play(() => {
    club = Circle()
    club.leader.send(Server.games.add_classics())
    tab = club.leader.open_tab("/room/round")
    name = each("Towers", "Nim")  // The screen opens at Towers.
    if name != "Towers" { tab.type("Game", name) }
    listed = listed_as(club, name)
    if each("edited", "removed") == "edited" {
      change = Edit.of(listed.game, Game { ..listed.game, heaps: [9] })
      _ = club.leader.send(Server.games.update(listed.id, change))
    } else {
      club.leader.send(Server.games.remove(Seen.of(listed)))
    }

    wait(2s)
    tab.click("Start 1 match")
    expect club.leader.send(Server.rounds.in_play()).is_empty()

    wait(1s)
    shown = tab.screen()
    tab.click("Start 1 match")
    started = club.leader.send(Server.rounds.in_play())
    expect started.size == 1 and shown.contains(wording.setup(started[0].game))
  })
}

fn listed_as(club: Circle, name: Str) -> ListedGame {
  all_games = club.leader.send(Server.games.list())
  copy (all_games.first_where(listed => listed.game.name == name) else panic("it's listed"))
}
