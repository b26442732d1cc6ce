// What a round's list has to be. None of this is compiled.
part of slips

// It has each position in which a mistake was made, once and in order, with its counts.
pub spec fn is_list_for(db: State, round: Round, listed: [Slip]) -> Bool {
  (every slip in listed {
    // A new field won't compile until it's listed here. Leaders project this, so it can't be a
    // name.
    Slip { heaps, mistakes, moves, winning_moves } = slip
    mistakes > 0
      and mistakes == made_in_round(db, round.match_ids, heaps, true)
      and moves == made_in_round(db, round.match_ids, heaps, false)
      and are_the_wins(round.game.takes, heaps, winning_moves)
  })
    and (every heaps: List<Heap> {
      if made_in_round(db, round.match_ids, heaps, true) > 0 {
        any slip in listed { slip.heaps == heaps }
      }
    })
    and is_in_order(listed)
}

pub spec fn made_in_round(db: State, match_ids: [Text], heaps: [Heap], only_mistakes: Bool) -> Int {
  match_ids.sum(id => if db.saved_match(id) is some(saved) {
    made_in_match(saved, heaps, only_mistakes)
  } else {
    0
  })
}

// A review's verdicts are proved to be these same `right_verdict`s.
spec fn made_in_match(saved: Match, heaps: [Heap], only_mistakes: Bool) -> Int {
  range_list(0, saved.moves.size).count(i => {
    board = heaps_after(saved.game.heaps, saved.moves[..i])
    alike.is_position_of(heaps, board)
      and (not only_mistakes
        or analysis.right_verdict(saved.game.takes, board, saved.moves[i]) is :mistake)
  })
}

spec fn made_in_steps(steps: [Step], heaps: [Heap], only_mistakes: Bool) -> Int {
  steps.count(
    step => alike.is_position_of(heaps, step.heaps)
      and (not only_mistakes or step.verdict is :mistake)
  )
}

spec fn is_slip_among(takes: [Take], steps: [Step], slip: Slip) -> Bool {
  slip.mistakes > 0
    and slip.mistakes == made_in_steps(steps, slip.heaps, true)
    and slip.moves == made_in_steps(steps, slip.heaps, false)
    and are_the_wins(takes, slip.heaps, slip.winning_moves)
}

spec fn are_tallies_of(steps: [Step], tallies: Map<List<Heap>, Tally>) -> Bool {
  every heaps: List<Heap> {
    (tallies.get(heaps)?.mistakes else 0) == made_in_steps(steps, heaps, true)
      and (tallies.get(heaps)?.moves else 0) == made_in_steps(steps, heaps, false)
  }
}

spec fn are_the_wins(takes: [Take], heaps: [Heap], listed: [Move]) -> Bool {
  (every move in listed { analysis.is_winning_move(takes, heaps, move) }) and every move: Move {
    if analysis.is_winning_move(takes, heaps, move) {
      any kept in listed { alike.are_alike(heaps, move, kept) }
    }
  }
}

spec fn is_in_order(listed: [Slip]) -> Bool {
  every i, slip in listed {
    every j in 0..i { comes_first(listed[j], slip) }
  }
}

spec fn comes_first(a: Slip, b: Slip) -> Bool {
  if a.mistakes != b.mistakes { return a.mistakes > b.mistakes }
  (in_a, in_b) = (a.heaps.sum(size => Int(size)), b.heaps.sum(size => Int(size)))
  if in_a != in_b { in_a < in_b } else { a.heaps < b.heaps }
}

// So the room is never asked for a winning move where there's none.
pub proof fn a_slip_can_be_won(values: Values, board: [Heap], move: Move, heaps: [Heap]) {
  require analysis.right_verdict(values.takes, board, move) is :mistake
  require alike.is_position_of(heaps, board)
  claim grundy.is_winning(values.takes, heaps)

  grundy.tidying_keeps_the_winner(values, heaps, board)
}
