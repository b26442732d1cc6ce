// These scenes call the server directly, as anyone could.
import calls { Seen }
import sim
import tasks
import server/scenarios { anonymous, kill }
import ./account
import ./helpers/accounts { invited, joined }
import ./helpers/circle { Circle, towers }
import ./helpers/steps { edit_game }
import ./main { play }
import ./pairing { Pair }
import ./people
import ./rounds

with scenarios

test "a move from an outdated board is refused, though it's the player's turn again" {
  play(() => {
    club = Circle()
    id = club.match_after([(0, 1), (0, 1)])
    expect club.ann.client.send(Server.matches.move(id, 0, 1, 2)) fails e
      and e.message.contains("The board has changed")
    expect club.heaps(id) == [2, 5]
  })
}

// A simulation of the whole server only tries about ten orders, so each seed adds others.
test "of several moves that are sent at once from one board, just one is made" (_seed: sim.Seed) {
  play(() => {
    club = Circle()
    id = club.match_after([])
    simulate(only: [], () => {
      replies = tasks.map_index(4, i => {
        sender = if i == 3 { club.bo } else { club.ann }
        sender.client.post_call(Server.matches.move(id, 0, i % 2, 1 + i / 2))
      })

      expect replies.count(reply => reply.status() == 200) == 1
      expect replies.count(reply => reply.contains("The board has changed")) >= 2
      winner = replies.find_where(reply => reply.status() == 200) else panic("one was made")
      expect winner < 3 and club.heaps(id) == [[3, 5], [4, 4], [2, 5]][winner]
    })
  })
}

test "a move is made once, even if the server crashes or its disk fails" {
  play(() => {
    club = Circle()
    id = club.match_after([])
    same_call = club.ann.client.with_header("idempotency-key", "first-move")
    _ = simulate(() => same_call.post_call(Server.matches.move(id, 0, 1, 2)))
    same_call.send(Server.matches.move(id, 0, 1, 2))
    expect club.heaps(id) == [4, 3]
  })
}

test "a match goes on as it began, after a restart and a change to its game" {
  play(() => {
    club = Circle()
    id = club.match_after([(0, 2)])
    edit_game(club.leader, club.listed, Game { ..towers, heaps: [9], takes: [3] })
    kill()
    scenarios.start([])
    expect club.bo.client.send(Server.matches.move(id, 1, 1, 3)) fails e and e.kind is :invalid
    club.bo.client.send(Server.matches.move(id, 1, 1, 1))
    expect club.heaps(id) == [2, 4]
  })
}

test "another student can't tell that a match exists, and a leader can't play in it" {
  play(() => {
    (club, cy) = (Circle(), invited("cy").client)
    id = club.match_after([])
    expect anonymous().send(Server.matches.get(id)) fails e and e.kind is :signed_out
    expect cy.send(Server.matches.get(id)) fails e and e.kind is :not_found
    for call in [Server.matches.move(id, 0, 0, 1), Server.matches.resign(id)] {
      expect cy.send(call) fails e and e.kind is :not_found
      expect club.leader.send(call) fails e and e.message == "You aren't playing in this match."
    }

    expect club.ann.client.send(Server.matches.call_off(id)) fails e and e.kind is :forbidden
  })
}

test "no match of a round starts if one of its players can't play" {
  play(() => {
    (club, cy, di, ed, flo) =
      (Circle(), invited("cy"), invited("di"), invited("ed"), invited("flo"))
    _ = club.match_after([])
    club.leader.send(Server.people.set_disabled(flo.id, true))
    newcomer_id = joined("gus").send(Server.account.me()).id
    for (opponent, refusal) in [
      (club.bo.id, "bo is already in a match."),
      (cy.id, "cy is already in a match."),
      (ed.id, "A match needs two different people."),
      (flo.id, "That person isn't in the circle."),
      (newcomer_id, "That person isn't in the circle."),
    ] {
      round = Server.rounds.start(Seen.of(club.listed), [
        Pair { first: cy.id, second: di.id },
        Pair { first: ed.id, second: opponent },
      ])
      expect club.leader.send(round) fails e and e.message == refusal
      expect cy.client.send(round) fails e and e.kind is :forbidden
    }

    expect cy.client.send(Server.matches.current()) is none
  })
}
