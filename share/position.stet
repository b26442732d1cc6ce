// The rules of play. Nothing here knows who is winning, since the page can read this folder.
import json { Json }
import ./game { Heap, Take }

// Takes `count` counters from the heap at index `heap`.
pub data Move { heap: Int, count: Int }

pub Move is Json

// The heaps on the table, and how many counters a move may take.
pub data Position { heaps: List<Heap>, takes: List<Take> }

pub fn Position.allows(self, move: Move) -> Bool {
  claim result
    == (@heaps.get(move.heap) is some(size)
      and 1 <= move.count <= size
      and any count in @takes { count == move.count })

  0 <= move.heap < @heaps.size
    and @takes.any(count => count == move.count)
    and move.count <= @heaps[move.heap]
}

pub fn Position.after(self, move: Move) -> Position {
  require @allows(move)
  claim result.takes == @takes
  claim result.heaps == @heaps.with_item_at(move.heap, @heaps[move.heap] - move.count)

  var next = copy self
  next.heaps[move.heap] -= move.count
  next
}

// The player who faces such a position has lost, even if some counters are left.
pub fn Position.is_stuck(self) -> Bool {
  claim result == every move: Move { not @allows(move) }
  claim result == not @heaps.any(size => @takes.any(count => count <= size))

  @legal_moves().is_empty()
}

// They're in order of their heaps, and then of their counts.
pub fn Position.legal_moves(self) -> List<Move> {
  claim every move: Move { result.has(move) == @allows(move) }

  var moves = List<Move>()
  for heap, size in @heaps {
    for count in 1..=size {
      invariant every move: Move {
        moves.has(move) == (@allows(move) and (move.heap, move.count) < (heap, count))
      }

      candidate = Move { heap, count }
      if @allows(candidate) { moves.push(candidate) }
    }
  }

  moves
}

// Only claims use the rest of this file, which says the same of plain lists.

pub spec fn is_legal(takes: [Take], heaps: [Heap], move: Move) -> Bool {
  heaps.get(move.heap) is some(size)
    and any count in takes { count == move.count and count <= size }
}

// What's left of `start` once these moves have been made.
pub spec fn heaps_after(start: [Heap], moves: [Move]) -> [Heap] {
  last = moves.last() else return start
  reduced(heaps_after(start, moves[..moves.size - 1]), last)
}

pub spec fn reduced(heaps: [Heap], move: Move) -> [Heap] {
  size = heaps.get(move.heap) else return heaps
  if 0 <= move.count <= size { heaps.with_item_at(move.heap, size - move.count) } else { heaps }
}
