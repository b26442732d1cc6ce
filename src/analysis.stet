// Judges each move of a match.
import ../share/game { Heap, Take }
import ../share/position { Move, Position, heaps_after, is_legal, reduced }
import ../share/review { Step, Verdict }
import ./grundy { Values, is_winning }

pub fn judge(values: Values, current: Position, move: Move) -> Verdict {
  require current.takes == values.takes and current.allows(move)
  spec was_winning = is_winning(current.takes, current.heaps)
  spec lets_opponent_win = is_winning(current.takes, current.after(move).heaps)
  claim (result is :mistake) == (was_winning and lets_opponent_win)
  claim (result is :already_losing) == not was_winning

  if values.nim_sum(current.heaps) == 0 { return :already_losing }
  if values.nim_sum(current.after(move).heaps) == 0 { :kept_the_win } else { :mistake }
}

pub fn step(values: Values, current: Position, move: Move) -> Step {
  require current.takes == values.takes and current.allows(move)
  claim result.heaps == current.heaps and result.move == move
  claim is_judged_rightly(values.takes, result)

  // Nobody is blamed for a move unless they're shown a better one, or praised for one that lost.
  claim if result.verdict is :mistake {
    not result.winning_moves.is_empty() and not result.winning_moves.has(move)
  }

  claim (result.verdict is :kept_the_win) == result.winning_moves.has(move)

  Step {
    heaps: current.heaps,
    move,
    verdict: judge(values, current, move),
    winning_moves: values.winning_moves(current),
  }
}

pub fn steps(values: Values, start: Position, moves: [Move]) -> List<Step> {
  require start.takes == values.takes
  claim is_exact(start.takes, start.heaps, moves, result)

  var current = copy start, so_far = List<Step>()
  for made, move in moves {
    invariant current.heaps == heaps_after(start.heaps, moves[..made])

    so_far.push(step(values, current, move))
    current = current.after(move)
  }

  so_far
}

// There's a step for each move, which is judged on the board that it was made on.
pub spec fn is_exact(takes: [Take], start: [Heap], moves: [Move], all_steps: [Step]) -> Bool {
  all_steps.size == moves.size and every i, judged in all_steps {
    judged.move == moves[i]
      and judged.heaps == heaps_after(start, moves[..i])
      and is_judged_rightly(takes, judged)
  }
}

spec fn is_judged_rightly(takes: [Take], judged: Step) -> Bool {
  is_legal(takes, judged.heaps, judged.move)
    and judged.verdict == right_verdict(takes, judged.heaps, judged.move)
    and are_the_winning_moves(takes, judged.heaps, judged.winning_moves)
    and (judged.verdict is not :mistake or not judged.winning_moves.is_empty())
}

pub spec fn right_verdict(takes: [Take], heaps: [Heap], move: Move) -> Verdict {
  if not is_winning(takes, heaps) { return :already_losing }
  if is_winning(takes, reduced(heaps, move)) { :mistake } else { :kept_the_win }
}

pub spec fn are_the_winning_moves(takes: [Take], heaps: [Heap], listed: [Move]) -> Bool {
  listed.is_empty() == not is_winning(takes, heaps)
    and every move: Move { listed.has(move) == is_winning_move(takes, heaps, move) }
}

pub spec fn is_winning_move(takes: [Take], heaps: [Heap], move: Move) -> Bool {
  is_legal(takes, heaps, move) and not is_winning(takes, reduced(heaps, move))
}

// The computer wins if it can. Otherwise it leaves as many ways to go wrong as possible.
pub fn best_move(values: Values, current: Position) -> Move? {
  require current.takes == values.takes
  claim (result is none) == current.is_stuck()
  claim if result is some(move) {
    current.allows(move) and judge(values, current, move) is not :mistake
  }

  if values.winning_moves(current).first() is some(move) { return move }
  current.legal_moves().max_by(move => {
    next = current.after(move)
    next.legal_moves().size - values.winning_moves(next).size
  })
}
