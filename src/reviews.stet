// The analysis that people see once a match has ended.
import calls
import server/backend { User }
import ../share/game { Heap, Take }
import ../share/position { Move, Position, heaps_after, is_legal, reduced }
import ../share/review { Review, Verdict }
import ./analysis
import ./grundy { is_winning }
import ./matches
import ./referee
import ./state { State, Viewer }

export query get(user: User, db: State, id: Text) -> Review {
  claim succeeds == db.may_review(user, id)
  claim if succeeds {
    matches.shows(result.shown, db, id, user) and is_right(result)
  }

  // Nobody is sent the review of a match that's still on, or any review while they're playing.
  claim if succeeds {
    result.shown.outcome is not none and not db.has_match_on(user.id)
  }

  viewer = Viewer(user)
  (saved, values) = db.match_to_review(viewer, id)
  Review {
    shown: matches.shown(db, viewer, id, saved),
    values: values.list(),
    steps: analysis.steps(values, saved.game.start(), saved.moves),
    wins_left: values.winning_moves(saved.position()),
  }
}

spec fn is_right(review: Review) -> Bool {
  game = review.shown.game
  review.shown.heaps == heaps_after(game.heaps, review.shown.moves)
    and analysis.is_exact(game.takes, game.heaps, review.shown.moves, review.steps)
    and grundy.are_the_values(game.takes, review.values)
    and analysis.are_the_winning_moves(game.takes, review.shown.heaps, review.wins_left)
}

// The page draws who held the win with `holder`. That's the player to move just when they can force
// a win, and it changes hands at the mistakes and nowhere else.
pub proof fn holder_is_right(review: Review, made: Int) {
  require is_right(review) and 0 <= made <= review.steps.size

  spec game = review.shown.game
  spec heaps = heaps_after(game.heaps, review.shown.moves[..made])
  claim (review.holder(made) is :first) == (is_winning(game.takes, heaps) == (made % 2 == 0))
  claim if made < review.steps.size {
    (review.holder(made + 1) != review.holder(made)) == (review.steps[made].verdict is :mistake)
  }
}

// `answer` is the computer's next move, or none if it has none left.
pub data Reply { verdict: Verdict, answer: Move? }

// Judges a move that someone tries while replaying a match, from any `heaps`.
export query reply(
  user: User,
  db: State,
  id: Text,
  heaps: List<Heap>,
  heap: Int,
  count: Int,
) -> Reply {
  spec tried = Move { heap, count }
  claim succeeds
    == (db.may_review(user, id)
      and db.saved_match(id) is some(played)
      and heaps.size == played.game.heaps.size
      and is_legal(played.game.takes, heaps, tried))
  claim if succeeds {
    db.saved_match(id) is some(played)
      and result.verdict == analysis.right_verdict(played.game.takes, heaps, tried)
      and is_best_answer(played.game.takes, reduced(heaps, tried), result.answer)
  }

  // Nobody can try out moves for a match that they're playing.
  claim if succeeds { not db.has_match_on(user.id) }

  (saved, values) = db.match_to_review(Viewer(user), id)
  if heaps.size != saved.game.heaps.size { fail calls.invalid("Those aren't this match's heaps.") }
  (current, move) = (Position { heaps, takes: saved.game.takes }, Move { heap, count })
  referee.check_allowed(current, move)
  Reply {
    verdict: analysis.judge(values, current, move),
    answer: analysis.best_move(values, current.after(move)),
  }
}

// The computer moves whenever it can, and wins whenever it can.
spec fn is_best_answer(takes: [Take], heaps: [Heap], answer: Move?) -> Bool {
  move = answer else return every other: Move { not is_legal(takes, heaps, other) }
  is_legal(takes, heaps, move) and analysis.right_verdict(takes, heaps, move) is not :mistake
}
