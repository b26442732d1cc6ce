// What the figures under Matches and Progress have to be. None of this is compiled.
part of progress

spec fn has_played(db: State, person: Str) -> Bool {
  any id: Text { db.has_ended_for(id, person) }
}

spec fn has_totals(db: State, person: Str) -> Bool {
  has_played(db, person) or answer_count(db, person) > 0
}

spec fn answer_count(db: State, person: Str) -> Int {
  db.saved_questions().count(((_, asked)) => asked.is_revealed and asked.answers.has(person))
}

spec fn winning_answer_count(db: State, person: Str) -> Int {
  db.saved_questions().count(((_, asked)) => is_revealed_win(asked, person))
}

spec fn is_revealed_win(asked: Question, person: Str) -> Bool {
  asked.is_revealed
    and asked.answers.get(person) is some(move)
    and analysis.is_winning_move(asked.position.takes, asked.position.heaps, move)
}

// It has one row for each match of theirs that has ended, and totals that add those up. Questions
// decide the two counts of answers, and no other number.
spec fn is_history_of(db: State, person: Str, sent: History) -> Bool {
  (every id: Text {
    sent.past.any(row => row.id == id) == db.has_ended_for(id, person)
  })
    and (every i, row in sent.past {
      every j in 0..i { sent.past[j].id != row.id }
    })
    and (every row in sent.past { is_row_for(db, person, row) })
    and sent.totals.id == person
    and adds_up(sent.totals, sent.past)
    and sent.totals.answers == answer_count(db, person)
    and sent.totals.winning_answers == winning_answer_count(db, person)
}

spec fn are_totals_of(db: State, person: Str, totals: Totals) -> Bool {
  any past: List<PastMatch> { is_history_of(db, person, History { totals, past }) }
}

spec fn is_row_for(db: State, person: Str, row: PastMatch) -> Bool {
  saved = db.saved_match(row.id) else return false
  seat: Seat = if person == saved.first { :first } else { :second }
  verdicts = right_verdicts(saved.game, saved.moves, seat)
  ending: Ending = match saved.outcome {
    some(:stuck(loser)) | some(:resigned(loser)) => if loser == seat { :lost } else { :won }
    else => :called_off
  }

  row.ending == ending
    and row.mistakes == verdicts.count(verdict => verdict is :mistake)
    and row.chances == verdicts.count(verdict => verdict is :mistake | :kept_the_win)
}

// The verdict on each move that was made from this seat.
spec fn right_verdicts(game: Game, moves: [Move], seat: Seat) -> [Verdict] {
  last = moves.last() else return []
  earlier = moves[..moves.size - 1]
  if (earlier.size % 2 == 0) != (seat is :first) { return right_verdicts(game, earlier, seat) }
  right_verdicts(game, earlier, seat)
    + [analysis.right_verdict(game.takes, heaps_after(game.heaps, earlier), last)]
}

spec fn adds_up(totals: Totals, past: [PastMatch]) -> Bool {
  kept = totals.chances - totals.mistakes
  totals.played == past.size
    and totals.won == past.count(row => row.ending is :won)
    and totals.chances == past.sum(row => row.chances)
    and totals.mistakes == past.sum(row => row.mistakes)
    and match totals.percent_kept {
      none => totals.chances == 0
      some(percent) => percent * totals.chances <= kept * 100 < (percent + 1) * totals.chances
    }
}

// Listing someone's answers neither loses nor repeats any.
proof fn answers_are_all_there(rows: [(Text, Question)], person: Str) {
  spec theirs = state.answers_among(rows, person)
  claim theirs.size == rows.count(((_, asked)) => asked.is_revealed and asked.answers.has(person))
  claim theirs.count(((faced, move)) => analysis.is_winning_move(faced.takes, faced.heaps, move))
    == rows.count(((_, asked)) => is_revealed_win(asked, person))

  if rows.size > 0 { answers_are_all_there(rows[..rows.size - 1], person) }
}

// A match's counts are those of its review, though they're worked out in a quicker way.
pub proof fn counts_agree_with_the_review(
  game: Game,
  moves: [Move],
  steps: [Step],
  seat: Seat,
  wanted: Verdict,
) {
  require analysis.is_exact(game.takes, game.heaps, moves, steps)
  claim right_verdicts(game, moves, seat).count(verdict => verdict == wanted)
    == range_list(0, steps.size).count(i => turn_after(i) == seat and steps[i].verdict == wanted)

  last = moves.size - 1
  if last >= 0 {
    counts_agree_with_the_review(game, moves[..last], steps[..last], seat, wanted)
  }
}
