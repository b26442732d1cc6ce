// A small circle for scenes to play in: a leader, two students and one game.
import server/scenarios { TestClient }
import /share/game { Game }
import ../games { ListedGame }
import ../matches
import ./accounts { Account, invited, signed_in }
import ./steps { add_game, play_moves, start_round }

// In this game a move takes 1 or 2, so a heap's value is its size modulo 3.
pub const towers = Game { name: "Towers", heaps: [4, 5], takes: [1, 2] }

pub data Circle { leader: TestClient, ann: Account, bo: Account, listed: ListedGame }

pub fn Circle.new() -> Circle {
  leader = signed_in("admin")
  Circle { leader, ann: invited("ann"), bo: invited("bo"), listed: add_game(leader, towers) }
}

// The heaps go from 4 and 5 to:  4 4  3 4  3 2  1 2  1 0  0 0
// and so their values from 1 2:  1 1  0 1  0 2  1 2  1 0  0 0
// A player is winning when they face two different values. Bo makes the last move.
pub const seesaw: List<(Int, Int)> = [(1, 1), (0, 1), (1, 2), (0, 2), (1, 2), (0, 1)]

// Starts a round of one match, plays these moves in it, and returns the match's id. Unless it's
// between two others, Ann moves first against Bo.
pub fn Circle.match_after(self, moves: [(Int, Int)], between: (Account, Account)? = none) -> Text {
  (first, second) = between else (@ann, @bo)
  _ = start_round(@leader, @listed, [(first, second)])
  id = first.match_id()
  play_moves(first, second, moves)
  id
}

pub fn Circle.heaps(self, id: Str) -> List<Int> {
  @leader.send(Server.matches.get(id)).heaps.map(size => Int(size))
}
