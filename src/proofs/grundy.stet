// The Sprague-Grundy theorem for take-away games. None of this is compiled.
part of grundy

// No move keeps a heap's value, and some move gives it any smaller one.
spec fn are_grundy_values(takes: [Take], by_size: [u8]) -> Bool {
  every size in 0..by_size.size {
    not can_reach(takes, by_size, size, by_size[size]) and every smaller: u8 {
      if smaller < by_size[size] { can_reach(takes, by_size, size, smaller) }
    }
  }
}

spec fn xor_of(by_size: [u8], heaps: [Heap]) -> u8 {
  require by_size.size > max_counters

  last = heaps.last() else return 0
  xor_of(by_size, heaps[..heaps.size - 1]) ^ by_size[last]
}

// A move swaps one heap's value in the nim-sum for another.
proof fn xor_after_move(by_size: [u8], heaps: [Heap], heap: Int, size: Heap) {
  require by_size.size > max_counters and 0 <= heap < heaps.size
  claim xor_of(by_size, heaps.with_item_at(heap, size))
    == xor_of(by_size, heaps) ^ by_size[heaps[heap]] ^ by_size[size]

  if heap < heaps.size - 1 { xor_after_move(by_size, heaps[..heaps.size - 1], heap, size) }
}

// If the nim-sum has the top bit of `mask`, so does some heap's value.
spec fn heap_with_top_bit(by_size: [u8], heaps: [Heap], mask: u8) -> Int {
  require by_size.size > max_counters and (xor_of(by_size, heaps) ^ mask) < xor_of(by_size, heaps)
  claim 0 <= result < heaps.size and (by_size[heaps[result]] ^ mask) < by_size[heaps[result]]

  rest = heaps[..heaps.size - 1]
  if (xor_of(by_size, rest) ^ mask) < xor_of(by_size, rest) {
    heap_with_top_bit(by_size, rest, mask)
  } else {
    rest.size
  }
}

proof fn sprague_grundy(takes: [Take], by_size: [u8], heaps: [Heap]) {
  require by_size.size > max_counters and are_grundy_values(takes, by_size)
  claim is_winning(takes, heaps) == (xor_of(by_size, heaps) != 0)
  decreases heaps.sum()

  sum = xor_of(by_size, heaps)

  // By induction, a move wins just if it makes the nim-sum 0. If that's 0 already, the move would
  // have to keep its heap's value, and none does.
  prove every heap, size in heaps {
    every count in takes {
      if count <= size {
        is_winning(takes, heaps.with_item_at(heap, size - count))
          == (by_size[size - count] != (by_size[size] ^ sum))
      }
    }
  } by {
    sprague_grundy(takes, by_size, heaps.with_item_at(heap, size - count))
    xor_after_move(by_size, heaps, heap, size - count)
  }

  // Otherwise some heap needs a smaller value, and a move can give it any of those.
  if sum != 0 {
    chosen = heaps[heap_with_top_bit(by_size, heaps, sum)]
    prove can_reach(takes, by_size, chosen, by_size[chosen] ^ sum)
  }
}

// It makes no difference which of two equal heaps a move is made in.
pub proof fn equal_heaps_are_alike(values: Values, heaps: [Heap], a: Int, b: Int, size: Heap) {
  require 0 <= a < heaps.size and 0 <= b < heaps.size and heaps[a] == heaps[b]
  claim is_winning(values.takes, heaps.with_item_at(a, size))
    == is_winning(values.takes, heaps.with_item_at(b, size))

  sprague_grundy(values.takes, values.by_size, heaps.with_item_at(a, size))
  sprague_grundy(values.takes, values.by_size, heaps.with_item_at(b, size))
  xor_after_move(values.by_size, heaps, a, size)
  xor_after_move(values.by_size, heaps, b, size)
}

// Who wins doesn't depend on the order of the heaps, or on those that are empty.
pub proof fn tidying_keeps_the_winner(values: Values, tidied: [Heap], board: [Heap]) {
  require is_permutation(tidied, board.filter(size => size > 0))
  claim is_winning(values.takes, tidied) == is_winning(values.takes, board)

  sprague_grundy(values.takes, values.by_size, tidied)
  sprague_grundy(values.takes, values.by_size, board)
  prove not can_reach(values.takes, values.by_size, 0, 0)
  xor_ignores_empty_heaps(values.by_size, board)
  xor_ignores_order(values.by_size, tidied, board.filter(size => size > 0))
}

proof fn xor_ignores_empty_heaps(by_size: [u8], heaps: [Heap]) {
  require by_size.size > max_counters and by_size[0] == 0
  claim xor_of(by_size, heaps.filter(size => size > 0)) == xor_of(by_size, heaps)

  if heaps.size > 0 { xor_ignores_empty_heaps(by_size, heaps[..heaps.size - 1]) }
}

// One swap gives both lists the same last heap.
proof fn xor_ignores_order(by_size: [u8], a: [Heap], b: [Heap]) {
  require by_size.size > max_counters and is_permutation(a, b)
  claim xor_of(by_size, a) == xor_of(by_size, b)
  decreases a.size

  permutation_size(a, b)
  last = a.size - 1
  if last >= 0 and b.find(a[last]) is some(at) {
    xor_after_move(by_size, b, at, b[last])
    xor_after_move(by_size, b.with_item_at(at, b[last]), last, b[at])
    permutation_swapped(b, at, last)
    prove b.swapped(at, last) == b.with_item_at(at, b[last]).with_item_at(last, b[at])
    prove xor_of(by_size, b.swapped(at, last)) == xor_of(by_size, b)
    xor_ignores_order(by_size, a[..last], b.swapped(at, last)[..last])
  }
}
