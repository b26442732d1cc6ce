import server/scenarios
import ./circle { Circle, student }
import ./main { play }

with scenarios

// The heaps go from 4 and 5 to:  4 4  3 4  3 2  1 2  1 0  0 0
// and so their values from 1 2:  1 1  0 1  0 2  1 2  1 0  0 0
// A player is winning when they face two different values. Bo makes the last move.
pub const seesaw: List<(Int, Int)> = [(1, 1), (0, 1), (1, 2), (0, 2), (1, 2), (0, 1)]

test "both players and a leader get the same verdicts, and another student gets none" {
  play(() => {
    club = Circle()
    review = Server.reviews.get(club.match_after(seesaw))
    for reader in [club.ann.client, club.bo.client, club.leader] {
      expect reader.send(review).steps.map(step => step.verdict)
        == [:kept_the_win, :already_losing, :mistake, :mistake, :mistake, :kept_the_win]
    }

    expect student("cy").client.send(review) fails e and e.kind is :not_found
  })
}

test "nobody gets a match's review until its last move" {
  play(() => {
    club = Circle()
    id = club.match_after(seesaw[..5])
    for reader in [club.ann.client, club.bo.client, club.leader] {
      expect reader.send(Server.reviews.get(id)) fails e
        and e.message == "The review opens when this match ends."
    }

    club.bo.client.send(Server.matches.move(id, 5, 0, 1))
    expect club.ann.client.send(Server.reviews.get(id)).steps.size == 6
  })
}

test "an old review is closed to a player for as long as they're in a new match" {
  play(() => {
    club = Circle()
    review = Server.reviews.get(club.match_after(seesaw))
    new_id = club.pair(student("cy"), club.ann)
    expect club.ann.client.send(review) fails e and e.message.contains("while you're playing")
    _ = club.bo.client.send(review)
    club.leader.send(Server.matches.call_off(new_id))
    _ = club.ann.client.send(review)
  })
}
