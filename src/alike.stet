// Which boards count as one position, and which moves as one move, when a round is talked over.
import ../share/game { Heap }
import ../share/position { Move }

// The heaps that aren't empty, smallest first.
pub fn position_of(board: [Heap]) -> List<Heap> {
  claim every heaps: List<Heap> { is_position_of(heaps, board) == (heaps == result) }

  board.filter(size => size > 0).sorted()
}

pub spec fn is_position_of(heaps: [Heap], board: [Heap]) -> Bool {
  is_permutation(heaps, board.filter(size => size > 0))
    and every i in 1..heaps.size { heaps[i - 1] <= heaps[i] }
}

// Taking the same number from equal heaps is one move.
pub fn is_same_move(heaps: [Heap], a: Move, b: Move) -> Bool {
  claim result == are_alike(heaps, a, b)

  a.count == b.count and heaps[a.heap] == heaps[b.heap]
}

// Keeps the first of each group of moves that are one.
pub fn distinct_moves(heaps: [Heap], moves: [Move]) -> List<Move> {
  claim every kept in result { moves.has(kept) }
  claim every move in moves {
    any kept in result { are_alike(heaps, move, kept) }
  }

  claim every i, kept in result {
    every j in 0..i { not are_alike(heaps, result[j], kept) }
  }

  var found = List<Move>()
  for move in moves {
    if not found.any(kept => is_same_move(heaps, kept, move)) { found.push(move) }
  }

  found
}

pub spec fn are_alike(heaps: [Heap], a: Move, b: Move) -> Bool {
  a.count == b.count and heaps.get(a.heap) == heaps.get(b.heap)
}

expect position_of([3, 0, 10, 2, 3]) == [2, 3, 3, 10]
