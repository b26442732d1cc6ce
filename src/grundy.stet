// Sprague-Grundy values, which say who wins a position without searching its game tree.
part proofs/grundy

import ../share/game { Heap, Take, max_counters }
import ../share/position { Move, Position }

// What it means for a position to be winning: the player to move can leave one that isn't. This
// says nothing of Grundy values, and everything that's proved about the analysis is in its terms.
pub spec fn is_winning(takes: [Take], heaps: [Heap]) -> Bool {
  decreases heaps.sum()

  any heap in 0..heaps.size {
    any count in takes {
      count <= heaps[heap] and not is_winning(takes, heaps.with_item_at(heap, heaps[heap] - count))
    }
  }
}

// The value of a heap of each size, in a game with these `takes`.
pub type Values { pub readonly takes: List<Take>, by_size: List<u8> }
  claim @by_size.size == max_counters + 1 and are_grundy_values(@takes, @by_size)

// A heap's value is the least number that isn't the value of a heap that one move can make of it.
pub fn Values.new(takes: [Take]) -> Values {
  claim result.takes == takes

  var by_size = List<u8>()
  for size in 0..=max_counters {
    invariant by_size.size == size and are_grundy_values(takes, by_size)

    var value: u8 = 0
    while can_reach(takes, by_size, size, value) { value += 1 }

    by_size.push(value)
  }

  Values { takes: takes.list(), by_size }
}

pub fn Values.list(self) -> List<Int> {
  claim are_the_values(@takes, result)

  @by_size.map(value => Int(value))
}

// The textbook's definition, for the values that people are shown. Only one list meets it.
pub spec fn are_the_values(takes: [Take], values: [Int]) -> Bool {
  values.size == max_counters + 1 and every size, value in values {
    value >= 0
      and (every count in takes { count > size or values[size - count] != value })
      and every smaller in 0..value {
        any count in takes { count <= size and values[size - count] == smaller }
      }
  }
}

// Whether one move can turn a heap of this size into a heap of this value.
fn can_reach(takes: [Take], by_size: [u8], size: Int, value: u8) -> Bool {
  require 0 <= size <= by_size.size

  takes.any(count => count <= size and by_size[size - count] == value)
}

pub fn Values.nim_sum(self, heaps: [Heap]) -> u8 {
  claim (result != 0) == is_winning(@takes, heaps)

  var sum: u8 = 0
  for done, size in heaps {
    invariant sum == xor_of(@by_size, heaps[..done])

    sum ^= @by_size[size]
  }

  proof sprague_grundy(@takes, @by_size, heaps)
  sum
}

// The legal moves that leave the other player in a losing position.
pub fn Values.winning_moves(self, current: Position) -> List<Move> {
  require current.takes == @takes
  claim every move: Move {
    result.has(move) == (current.allows(move) and not is_winning(@takes, current.after(move).heaps))
  }

  claim result.is_empty() == not is_winning(@takes, current.heaps)

  winning = current.legal_moves().filter(move => @nim_sum(current.after(move).heaps) == 0)
  prove every heap, size in current.heaps {
    every count in @takes {
      winning.has(Move { heap, count })
        == (count <= size
          and not is_winning(@takes, current.heaps.with_item_at(heap, size - count)))
    }
  }

  winning
}
