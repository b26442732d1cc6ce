import calls { ExportCall }
import sim
import tasks
import test_tabs { css, role }
import server/scenarios { becomes_true, wait }
import ./account
import ./helpers/accounts { Account, invited, joined }
import ./helpers/circle { Circle, towers }
import ./helpers/steps { edit_game, game_named, remove_game, resign, send_challenge }
import ./main { play }
import ./pairing { Pair }
import ./rounds

with scenarios

// Returns the call that would accept the challenge. Its sender moves second.
fn challenged(club: Circle, from: Account, to: Account) -> ExportCall<()> {
  Server.challenges.accept(from.id, send_challenge(club.listed, from, to, seat: :second))
}

test "only the person who was challenged can accept" {
  play(() => {
    club = Circle()
    acceptance = challenged(club, club.ann, club.bo)
    for other in [club.ann.client, invited("cy").client, club.leader] {
      expect other.send(acceptance) fails e and e.kind is :not_found
    }

    club.bo.client.send(acceptance)
    expect club.bo.client.send(Server.matches.current())?.my_seat == :first
  })
}

test "a challenge can't be accepted once it's replaced, withdrawn, declined or an hour old" {
  play(() => {
    club = Circle()
    acceptance = challenged(club, club.ann, club.bo)
    wait(59m)
    id = club.bo.client.send(Server.challenges.mine()).received[0].id
    match each("replaced", "withdrawn", "declined", "old") {
      "replaced" => _ = send_challenge(club.listed, club.ann, club.bo)
      "withdrawn" => club.ann.client.send(Server.challenges.withdraw(id))
      "declined" => club.bo.client.send(Server.challenges.decline(club.ann.id, id))
      else => wait(1m)
    }

    expect club.bo.client.send(acceptance) fails e
      and e.message == "That challenge is no longer open."
    expect club.bo.client.send(Server.challenges.mine()).received.all(other => other.id != id)
  })
}

// A simulation of the whole server only tries about ten orders, so each seed adds others.
test "someone who accepts two challenges at once is in just one match" (_seed: sim.Seed) {
  play(() => {
    club = Circle()
    acceptances = [challenged(club, club.ann, club.bo), challenged(club, invited("cy"), club.bo)]
    simulate(only: [], () => {
      replies = tasks.map_index(2, i => club.bo.client.post_call(acceptances[i]))
      expect replies.count(reply => reply.status() == 200) == 1
      expect replies.count(reply => reply.contains("Finish the match that you're in")) == 1
      opponent = club.bo.client.send(Server.matches.current())?.second.name
      expect opponent == if replies[0].status() == 200 { "ann" } else { "cy" }
    })
  })
}

test "of two crossed challenges and a round, just one starts a match" (_seed: sim.Seed) {
  play(() => {
    (club, cy) = (Circle(), invited("cy"))
    (ann, bo) = (club.ann, club.bo)
    (by_ann, by_bo) = (send_challenge(club.listed, ann, bo), send_challenge(club.listed, bo, ann))
    round = Server.rounds.start(Seen.of(club.listed), [Pair { first: cy.id, second: ann.id }])
    calls = [
      bo.client.new_call(Server.challenges.accept(ann.id, by_ann)),
      ann.client.new_call(Server.challenges.accept(bo.id, by_bo)),
      club.leader.new_call(round),
    ]

    statuses = simulate(only: [], () => tasks.map_index(3, i => calls[i].send().status()))
    expect statuses.count(status => status == 200) == 1 and statuses.all(status => status < 500)
    winner = statuses.find(200) else panic("one has started")
    expect club.leader.send(Server.rounds.in_play()).map(shown => shown.first.name)
      == [["ann", "bo", "cy"][winner]]
  })
}

test "starting a match withdraws its players' challenges, and they can't be challenged" {
  play(() => {
    (club, cy) = (Circle(), invited("cy"))
    _ = (challenged(club, club.ann, cy), challenged(club, club.bo, cy))
    _ = club.match_after([])
    expect cy.client.send(Server.challenges.mine()).received.is_empty()
    expect challenged(club, cy, club.ann) fails e and e.message == "ann is already in a match."
    expect challenged(club, club.ann, cy) fails e and e.message.starts_with("Finish the match")
    expect challenged(club, cy, cy) fails e and e.message == "Choose someone other than yourself."
  })
}

test "a challenge is for the game as its sender saw it" {
  play(() => {
    club = Circle()
    acceptance = challenged(club, club.ann, club.bo)
    edit_game(club.leader, club.listed, Game { ..towers, heaps: [9] })
    expect challenged(club, club.bo, club.ann) fails e and e.code == "changed_elsewhere"
    club.bo.client.send(acceptance)
    expect club.bo.client.send(Server.matches.current())?.game == club.listed.game
  })
}

test "someone who is waiting to be let in can't challenge or be challenged" {
  play(() => {
    (club, client) = (Circle(), joined("gus"))
    newcomer = Account { client, id: client.send(Server.account.me()).id }
    expect challenged(club, newcomer, club.ann) fails e and e.kind is :forbidden
    expect challenged(club, club.ann, newcomer) fails e
      and e.message == "That person isn't in the circle."
    expect club.ann.client.send(Server.challenges.mine()).received.is_empty()
    expect club.ann.client.send(Server.challenges.opponents()).map(person => person.name)
      == ["Admin", "bo"]
  })
}

test "another student can't ask for a rematch, or tell from that whether a match exists" {
  play(() => {
    (club, cy) = (Circle(), invited("cy").client)
    id = club.match_after([])
    while_on = cy.post_call(Server.challenges.rematch(id))
    resign(club.bo)
    once_ended = cy.post_call(Server.challenges.rematch(id))
    for reply in [once_ended, cy.post_call(Server.challenges.rematch("no-such-match"))] {
      expect reply.status() == while_on.status() and reply.body == while_on.body
    }

    expect while_on.status() == 404
    expect while_on.contains("There's no such match, or it isn't one of yours.")
    for player in [club.ann, club.bo] {
      expect player.client.send(Server.challenges.mine()) == Offers { sent: none, received: [] }
    }
  })
}

// ## Through the page

test "a challenge shows its terms, and accepting takes both students to the board" with test_tabs {
  play(() => {
    club = Circle()
    (ann, bo) = (club.ann.client.open_tab("/"), club.bo.client.open_tab("/"))
    ann.click("Challenge someone to Towers")
    ann.type("Opponent", "b")
    ann.click(role(:option, "bo"))
    ann.click("They do")
    ann.click("Send the challenge")
    expect ann.is_visible("Waiting for bo to accept Towers. You'll move second.")
    wait(4s)
    expect bo.texts(css(".notice p"))
      == ["ann challenges you to Towers. Heaps of 4 and 5. Take 1 or 2. You move first."]
    bo.click("Accept ann's challenge")
    expect becomes_true(3s, () => bo.is_visible("Your turn") and ann.is_visible("bo to move"))
    expect ann.count(css(".notice")) == 0
  })
}

test "a double-click that a changed game stops sends no challenge" with test_tabs {
  play(() => {
    club = Circle()
    ann = club.ann.client.open_tab("/")
    ann.click("Challenge someone to Towers")
    ann.type("Opponent", "b")
    ann.click(role(:option, "bo"))
    edit_game(club.leader, club.listed, Game { ..towers, heaps: [9] })
    wait(4s)
    ann.double_click("Send the challenge")
    wait(1s)
    expect club.bo.client.send(Server.challenges.mine()).received.is_empty()
    expect ann.has_text(role(:alert), "changed")

    ann.click("Send the challenge")
    expect club.bo.client.send(Server.challenges.mine()).received.size == 1
  })
}

test "a rematch swaps the seats, and its sender is told if it's declined" with test_tabs {
  play(() => {
    club = Circle()
    id = club.match_after([])
    club.ann.client.send(Server.matches.resign(id))
    expect club.leader.send(Server.challenges.rematch(id)) fails e and e.kind is :forbidden
    (ann, bo) =
      (club.ann.client.open_tab("/matches/{id}"), club.bo.client.open_tab("/matches/{id}/review"))
    ann.click("Rematch")
    wait(4s)
    bo.click("Decline ann's challenge")
    wait(4s)
    expect ann.is_visible("bo has declined your challenge.")
    ann.click("Dismiss")
    expect ann.count(css(".notice")) == 0

    bo.click("Rematch")
    wait(4s)
    ann.click("Accept bo's challenge")
    expect becomes_true(3s, () => bo.is_visible("Your turn") and ann.is_visible("bo to move"))
  })
}

test "a rematch is of the old match's game, even once that's been changed and removed"
    with test_tabs {
  play(() => {
    club = Circle()
    id = club.match_after([(0, 1)])
    resign(club.bo)
    edit_game(club.leader, club.listed, Game { name: "Spires", heaps: [9], takes: [3] })
    remove_game(club.leader, game_named(club.leader, "Spires"))
    (ann, bo) = (club.ann.client.open_tab("/matches/{id}"), club.bo.client.open_tab("/"))
    ann.click("Rematch")
    wait(4s)
    expect bo.texts(css(".notice p"))
      == ["ann challenges you to Towers. Heaps of 4 and 5. Take 1 or 2. You move first."]
    bo.click("Accept ann's challenge")
    expect bo.is_visible("Your turn") and bo.texts(css(".heap-size")) == ["4", "5"]
    expect club.leader.send(Server.rounds.list()).size == 1
  })
}

test "someone who is playing isn't offered, and an earlier challenge waits for them"
    with test_tabs {
  play(() => {
    (club, cy) = (Circle(), invited("cy"))
    acceptance = challenged(club, cy, club.ann)
    id = club.match_after([])
    tab = cy.client.open_tab("/")
    expect tab.is_visible("ann is in another match, and will see your challenge afterward.")
    tab.click("Challenge someone to Towers")
    tab.type("Opponent", "a")
    expect tab.texts(role(:option)) == ["Admin"]
    club.ann.client.send(Server.matches.resign(id))
    club.ann.client.send(acceptance)
    expect becomes_true(3s, () => tab.is_visible("ann to move"))
  })
}
