fn primes(heaps: List<Heap>) -> Position { Position { heaps, takes: [3, 2, 5] } }

test "a move takes an allowed number from a heap that has that many" {
  position = primes([1, 4, 2])
  expect position.legal_moves().map(move => (move.heap, move.count)) == [(1, 2), (1, 3), (2, 2)]
  expect position.after(Move { heap: 1, count: 3 }) == primes([1, 1, 2])
}

test "any other move isn't allowed" {
  (heap, count) = each((1, 0), (1, -2), (1, 1), (1, 4), (1, 5), (-1, 2), (3, 2))
  expect not primes([1, 4, 2]).allows(Move { heap, count })
}

test "a player can be stuck while counters are left" {
  expect primes([1, 0, 1]).is_stuck()
  expect not primes([1, 0, 2]).is_stuck()
}
