// A match as a plain value, for tests that run no server.
import /share/game { Game }
import /share/position { Move }
import ../referee { Match }

// Ann moves first. A lone counter can't be taken.
pub fn new_match() -> Match {
  game = Game { name: "Pairs", heaps: [3, 4], takes: [2, 3] }
  Match { game, first: "ann", second: "bo", started_at: Moment.epoch() }
}

// Each move is a heap's index and a count.
pub fn played(start: Match, moves: [(Int, Int)]) -> Match {
  var current = copy start
  for (heap, count) in moves {
    current =
      current.with_move(current.player(current.turn()), current.moves.size, Move { heap, count })
  }

  current
}
