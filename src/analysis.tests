import ./helpers/search { SmallHeap, SmallTake, can_force_a_win }

test "every verdict and alternative in a random match agrees with a search" (
  a: SmallHeap,
  b: SmallHeap,
  c: SmallHeap,
  takes: List<SmallTake>,
  choices: List<u8>,
) {
  start = Position { heaps: [a, b, c], takes: takes.map(count => Take(count)) }
  var current = copy start, expected = List<Step>()
  for choice in choices {
    legal = current.legal_moves()
    if legal.is_empty() { break }
    move = legal[Int(choice) % legal.size]
    winning_moves = legal.filter(other => not can_force_a_win(current.after(other)))
    verdict: Verdict = if winning_moves.is_empty() {
      :already_losing
    } else if winning_moves.has(move) {
      :kept_the_win
    } else {
      :mistake
    }

    expected.push(Step { heaps: current.heaps, move, verdict, winning_moves })
    current = current.after(move)
  }

  expect steps(Values(start.takes), start, expected.map(judged => judged.move)) == expected
}

// From 3 and 3, taking 1 leaves 2 wrong moves of 4, and taking 2 leaves 1 of 3.
test "a computer that can't win leaves the most ways to go wrong" {
  expect best_move(Values([1, 2]), Position { heaps: [3, 3], takes: [1, 2] })?.count == 1
}
