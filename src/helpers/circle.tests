// A small circle for scenes to play in.
import calls { Seen }
import server/scenarios { TestClient }
import /share/game { Game }
import /share/outcome { Seat }
import ../challenges
import ../games { ListedGame }
import ../matches
import ../pairing { Pair }
import ../rounds
import ./accounts { Account, invited, signed_in }
import ./steps { add_game }

// In this game a move takes 1 or 2, so a heap's value is its size modulo 3.
pub const towers = Game { name: "Towers", heaps: [4, 5], takes: [1, 2] }

pub data Circle { leader: TestClient, ann: Account, bo: Account, listed: ListedGame }

pub fn Circle.new() -> Circle {
  leader = signed_in("admin")
  Circle { leader, ann: invited("ann"), bo: invited("bo"), listed: add_game(leader, towers) }
}

// The heaps go from 4 and 5 to:  4 4  3 4  3 2  1 2  1 0  0 0
// and so their values from 1 2:  1 1  0 1  0 2  1 2  1 0  0 0
// A player is winning when they face two different values. Bo makes the last move.
pub const seesaw: List<(Int, Int)> = [(1, 1), (0, 1), (1, 2), (0, 2), (1, 2), (0, 1)]

// Has the leader start a match, and returns its id.
pub fn Circle.pair(self, first: Account, second: Account) -> Text {
  @leader.send(Server.rounds.start(Seen.of(@listed), [Pair { first: first.id, second: second.id }]))
  first.match_id()
}

// Sends a challenge, and returns its id. `seat` is the sender's.
pub fn Circle.challenge(self, from: Account, to: Account, seat: Seat) -> Text {
  from.client.send(Server.challenges.send(Seen.of(@listed), to.id, seat))
}

// Starts a match in which Ann moves first, and makes these moves. Each is a heap's index and a
// count.
pub fn Circle.match_after(self, moves: [(Int, Int)]) -> Text {
  id = @pair(@ann, @bo)
  for made, (heap, count) in moves {
    mover = if made % 2 == 0 { @ann } else { @bo }
    mover.client.send(Server.matches.move(id, made, heap, count))
  }

  id
}

pub fn Circle.heaps(self, id: Str) -> List<Int> {
  @leader.send(Server.matches.get(id)).heaps.map(size => Int(size))
}
