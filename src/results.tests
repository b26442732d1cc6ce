import ../share/game { Take }
import ./helpers/search { SmallHeap, SmallTake, can_force_a_win }

// The model goes through every heap size and every take, and judges each by a search.
test "the results of random answers agree with a tally by hand" (
  sizes: [SmallHeap; 3],
  takes: List<SmallTake>,
  choices: List<u8>,
) {
  faced = Position {
    heaps: sizes.map(size => Heap(size)).sorted(),
    takes: takes.map(count => Take(count)),
  }

  legal = faced.legal_moves()
  if legal.is_empty() { return }
  answers = choices.map(choice => legal[Int(choice) % legal.size])
  var every_line = List<Line>(), expected = List<Line>()
  for size in 1..=4 {
    for count in 1..=4 {
      moves = legal.filter(move => faced.heaps[move.heap] == size and move.count == count)
      if moves.is_empty() { continue }
      every_line.push(Line {
        move: moves[0],
        wins: not can_force_a_win(faced.after(moves[moves.size - 1])),
        chosen: answers.count(answer => moves.has(answer)),
      })
    }
  }

  for (should_win, fewest) in [(true, 0), (false, 1)] {
    for chosen in reverse fewest..=answers.size {
      expected.append(every_line.filter(line => line.wins == should_win and line.chosen == chosen))
    }
  }

  expect lines(Values(faced.takes), faced, answers) == expected
  expect expected.sum(line => line.chosen) == answers.size
}
