// Each person's past matches, and how often they've held on to a winning position. That says more
// than their wins do, since a game's start may be lost however well it's played. Their answers to
// questions are counted beside that.
part proofs/progress

import fields
import server/backend { Staff, User }
import ../share/game { Game }
import ../share/outcome { Seat, turn_after }
import ../share/position { Move, heaps_after }
import ../share/review { Step, Verdict }
import ./account
import ./analysis
import ./grundy { Values }
import ./referee { Match }
import ./results
import ./roles { Role }
import ./state { Question, State, Viewer }

pub type Ending = won | lost | called_off

// `chances` counts the moves that this person made from a winning position.
pub data PastMatch {
  key id: Text,
  started_at: Moment,
  game: Text,
  opponent: Text,
  ending: Ending,
  chances: Int,
  mistakes: Int,
}

pub PastMatch is fields.Fields

// `percent_kept` is rounded down, so that 100 means no mistakes. It's none if they had no chances.
pub data Totals {
  key id: Text,
  name: Text,
  played: Int,
  won: Int,
  chances: Int,
  mistakes: Int,
  percent_kept: Int?,
  answers: Int,
  winning_answers: Int,
}

pub Totals is fields.Fields

pub data History { totals: Totals, past: List<PastMatch> }

// With no `person`, it's the caller's own.
export query history(user: User, db: State, person: Text?) -> History {
  spec whose = person else user.id
  spec may_ask =
    user.role >= Role.leader.rank() or (user.role >= Role.student.rank() and whose == user.id)

  // Someone who is playing is refused, unless there's no match or answer to tell them about.
  claim succeeds
    == (may_ask
      and db.names.row(whose) is not none
      and not (db.has_match_on(user.id) and has_totals(db, whose)))
  claim if succeeds { is_history_of(db, whose, result) }
  claim if succeeds and db.has_match_on(user.id) {
    result.past.is_empty() and result.totals.answers == 0 and result.totals.winning_answers == 0
  }

  // Nobody is credited with more than the room was shown, and a student gets only their own totals.
  spec revealed = db.saved_questions().count(((_, asked)) => asked.is_revealed)
  claim if succeeds {
    0 <= result.totals.winning_answers <= result.totals.answers <= revealed
  }

  claim if succeeds and user.role < Role.leader.rank() { result.totals.id == user.id }

  history_of(db, Viewer(user), person else user.id)
}

// Everyone who has finished a match, or answered a question that has been revealed.
export query everyone(leader: Staff, db: State) -> List<Totals> {
  claim if succeeds {
    every totals in result { are_totals_of(db, totals.id, totals) }
  }

  claim if succeeds {
    every person: Text {
      result.any(totals => totals.id == person)
        == (db.names.row(person) is not none and has_totals(db, person))
    }
  }

  claim if not db.has_match_on(leader.id) { succeeds }
  claim if succeeds and db.has_match_on(leader.id) { result.is_empty() }

  all_totals =
    db.names.all().keys().map(person => history_of(db, Viewer.of_leader(leader), person).totals)
  all_totals.filter(totals => totals.played > 0 or totals.answers > 0)
}

fn history_of(db: State, viewer: Viewer, person: Str) -> History {
  claim succeeds
    == ((viewer.is_leader or person == viewer.id)
      and db.names.row(person) is not none
      and not (db.has_match_on(viewer.id) and has_totals(db, person)))
  claim if succeeds { is_history_of(db, person, result) }
  claim if succeeds { (result.totals.played > 0) == has_played(db, person) }

  ids = db.ended_match_ids(viewer, person)
  var past = List<PastMatch>()
  for done, id in ids {
    invariant past.size == done and (done == 0 or not db.has_match_on(viewer.id))
    invariant every i, row in past { row.id == ids[i] and is_row_for(db, person, row) }

    past.push(past_match(db, viewer, person, id))
  }

  answers_won = judge_answers(db, viewer, person)
  History { totals: add_up(person, account.name_of(db, person), past, answers_won), past }
}

// Whether each of their answers wins. That's analysis, so it's refused to someone who is playing.
fn judge_answers(db: State, viewer: Viewer, person: Str) -> List<Bool> {
  proved require viewer.is_leader or person == viewer.id
  claim succeeds == not (db.has_match_on(viewer.id) and answer_count(db, person) > 0)
  claim if succeeds {
    result.size == answer_count(db, person)
      and result.count(wins => wins) == winning_answer_count(db, person)
  }

  answers = db.revealed_answers(viewer, person)
  proof answers_are_all_there(db.saved_questions(), person)
  (first_faced, _) = answers.first() else return []
  var values = db.values_for(viewer, first_faced.takes), answers_won = List<Bool>()
  for done, (faced, move) in answers {
    invariant answers_won
      == answers[..done].map(((at, chosen)) => analysis.is_winning_move(at.takes, at.heaps, chosen))

    // Working out the values is most of the cost, and a round's questions share their rule.
    if values.takes != faced.takes { values = db.values_for(viewer, faced.takes) }
    answers_won.push(results.wins(values, faced, move))
  }

  answers_won
}

fn past_match(db: State, viewer: Viewer, person: Str, id: Str) -> PastMatch {
  proved require db.has_ended_for(id, person) and (viewer.is_leader or person == viewer.id)
  claim succeeds == not db.has_match_on(viewer.id)
  claim if succeeds { result.id == id and is_row_for(db, person, result) }

  (saved, values) = db.match_to_review(viewer, id)
  seat = saved.seat_of(person) else panic("these are their own matches")
  verdicts = verdicts_for(seat, saved, values)
  PastMatch {
    id,
    started_at: saved.started_at,
    game: saved.game.name,
    opponent: account.name_of(db, saved.player(seat.other())),
    ending: ending_for(seat, saved),
    chances: verdicts.count(verdict => verdict is not :already_losing),
    mistakes: verdicts.count(verdict => verdict is :mistake),
  }
}

// This is quicker than `analysis.steps`, which also finds every alternative.
fn verdicts_for(seat: Seat, saved: Match, values: Values) -> List<Verdict> {
  require values.takes == saved.game.takes
  claim result == right_verdicts(saved.game, saved.moves, seat)

  var current = saved.game.start(), verdicts = List<Verdict>()
  for made, move in saved.moves {
    // This walk sees the same boards as a review's, and so comes to the same verdicts.
    invariant current.heaps == heaps_after(saved.game.heaps, saved.moves[..made])
    invariant verdicts == right_verdicts(saved.game, saved.moves[..made], seat)

    if turn_after(made) == seat { verdicts.push(analysis.judge(values, current, move)) }
    current = current.after(move)
  }

  verdicts
}

fn ending_for(seat: Seat, saved: Match) -> Ending {
  winner = saved.outcome?.winner() else return :called_off
  if winner == seat { :won } else { :lost }
}

fn add_up(id: Str, name: Str, past: [PastMatch], answers_won: [Bool]) -> Totals {
  proved require every row in past { 0 <= row.mistakes <= row.chances }
  claim result.id == id and adds_up(result, past)
  claim result.answers == answers_won.size
    and result.winning_answers == answers_won.count(wins => wins)

  (chances, mistakes) = (past.sum(row => row.chances), past.sum(row => row.mistakes))
  Totals {
    id,
    name,
    played: past.size,
    won: past.count(row => row.ending is :won),
    chances,
    mistakes,
    percent_kept: if chances == 0 { none } else { (chances - mistakes) * 100 / chances },
    answers: answers_won.size,
    winning_answers: answers_won.count(wins => wins),
  }
}
