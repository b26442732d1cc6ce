// Which boards count as one position, and which moves as one move, when a round is talked over.
import ../share/game { Heap }
import ../share/position { Move }

// The heaps that aren't empty, smallest first.
pub fn position_of(board: [Heap]) -> List<Heap> { board.filter(size => size > 0).sorted() }

// Taking the same number from equal heaps is one move.
pub fn is_same_move(heaps: [Heap], a: Move, b: Move) -> Bool {
  a.count == b.count and heaps[a.heap] == heaps[b.heap]
}

// Of such moves, the one from the first of those heaps stands for them all.
pub fn is_first_of_its_kind(heaps: [Heap], move: Move) -> Bool {
  not heaps[..move.heap].has(heaps[move.heap])
}

expect position_of([3, 0, 10, 2, 3]) == [2, 3, 3, 10]
