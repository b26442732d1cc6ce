import ../share/game { any_number }
import ./helpers/search { SmallHeap, SmallTake, can_force_a_win }

test "the values of well-known games are the published ones" {
  expect Values([1, 2, 3]).by_size[..9] == [0, 1, 2, 3, 0, 1, 2, 3, 0]
  expect Values([4, 1, 3]).by_size[..10] == [0, 1, 0, 1, 2, 3, 2, 0, 1, 0]
  expect Values(any_number).by_size[20] == 20

  // This is sequence A014586 in the OEIS.
  expect Values([1, 4, 9, 16]).by_size
    == [0, 1, 0, 1, 2, 0, 1, 0, 1, 2, 0, 1, 0, 1, 2, 0, 1, 0, 1, 2, 0]
}

test "a winning move may raise its heap's value" {
  current = Position { heaps: [3, 1], takes: [1, 2] }
  expect Values([1, 2]).winning_moves(current)
    == [Move { heap: 0, count: 2 }, Move { heap: 1, count: 1 }]
}

test "the nim-sum agrees with a search" (
  a: SmallHeap,
  b: SmallHeap,
  c: SmallHeap,
  takes: List<SmallTake>,
) {
  current = Position { heaps: [a, b, c], takes: takes.map(count => Take(count)) }
  expect (Values(current.takes).nim_sum(current.heaps) != 0) == can_force_a_win(current)
}
