// A leader puts one of a round's positions to the whole room.
import calls
import server/backend { Staff, Tx, User }
import ../share/game { Heap, Take }
import ../share/position { Move, Position, is_legal }
import ./analysis
import ./referee
import ./results { Line }
import ./roles { Role }
import ./slips
import ./state { Question, State, Viewer }

// What only a leader is sent of a question.
pub data ForLeaders { round_id: Text, answer_count: Int }

// `my_answer_wins` is none for someone who gave no answer.
pub data Results { lines: List<Line>, my_answer_wins: Bool? }

// It has nobody's name, since students get it and leaders project it. `results` is none until
// Reveal.
pub data ShownQuestion {
  key id: Text,
  heaps: List<Heap>,
  takes: List<Take>,
  my_answer: Move?,
  for_leaders: ForLeaders?,
  results: Results?,
}

// The question that's up. Someone who is playing isn't told that there is one.
export query current(user: User, db: State) -> ShownQuestion? {
  claim succeeds == (user.role >= Role.student.rank())
  claim if succeeds {
    (result is none) == (db.has_no_question_up() or db.has_match_on(user.id))
  }

  claim if succeeds and result is some(sent) { db.is_up(sent.id) and shows(sent, db, user) }

  viewer = Viewer(user)
  (id, asked) = try db.question_for(viewer)
  my_answer = if viewer.is_leader { none } else { asked.answers.get(viewer.id) }
  ShownQuestion {
    id,
    heaps: asked.position.heaps,
    takes: asked.position.takes,
    my_answer,
    for_leaders: if viewer.is_leader {
      ForLeaders { round_id: asked.round_id, answer_count: asked.answers.size }
    } else {
      none
    },
    results: if asked.is_revealed { results_for(db, viewer, asked, my_answer) } else { none },
  }
}

// This fixes every field, so until Reveal none can depend on what anyone else chose, or on what
// wins.
spec fn shows(sent: ShownQuestion, db: State, user: User) -> Bool {
  // A new field won't compile until it's listed here.
  ShownQuestion { id, heaps, takes, my_answer, for_leaders, results: revealed } = sent
  asked = db.saved_question(id) else return false
  is_leader = user.role >= Role.leader.rank()
  heaps == asked.position.heaps
    and takes == asked.position.takes
    and my_answer == (if is_leader { none } else { asked.answers.get(user.id) })
    and match for_leaders {
      none => not is_leader
      some(ForLeaders { round_id, answer_count }) =>
        is_leader and round_id == asked.round_id and answer_count == asked.answers.size
    }
    and match revealed {
      none => not asked.is_revealed
      some(Results { lines, my_answer_wins }) => asked.is_revealed
        and results.are_right(takes, heaps, asked.answers.values(), lines)
        and my_answer_wins == my_answer.map(move => analysis.is_winning_move(takes, heaps, move))
    }
}

fn results_for(db: State, viewer: Viewer, asked: Question, my_answer: Move?) -> Results {
  values = db.values_for(viewer, asked.position.takes)
  Results {
    lines: results.lines(values, asked.position, asked.answers.values()),
    my_answer_wins: my_answer.map(move => results.wins(values, asked.position, move)),
  }
}

// Returns the question's id. `heaps` is a position as the round's list has it.
export mutation ask(
  leader: Staff,
  edit db: State,
  edit tx: Tx,
  round_id: Text,
  heaps: List<Heap>,
) -> Text {
  spec listed_in = (old db).saved_round(round_id)

  // A leader who isn't playing can ask just the positions where a finished round had a mistake.
  claim succeeds
    == (listed_in is some(kept)
      and (old db).is_over(kept)
      and not (old db).has_match_on(leader.id)
      and slips.made_in_round(old db, kept.match_ids, heaps, true) > 0)
  claim if succeeds {
    db.is_up(result)
      and listed_in is some(kept)
      and db.saved_question(result) is some(asked)
      and asked.round_id == round_id
      and asked.position.heaps == heaps
      and asked.position.takes == kept.game.takes
      and asked.answers.is_empty()
      and not asked.is_revealed
  }

  round = db.round(leader, round_id)
  if not slips.in_round(db, Viewer.of_leader(leader), round).any(slip => slip.heaps == heaps) {
    fail calls.invalid("That position isn't on this round's list.")
  }

  id = tx.new_id()
  db.put_question_up(id, Question {
    round_id,
    position: Position { heaps, takes: round.game.takes },
  })

  id
}

export mutation answer(user: User, edit db: State, edit tx: Tx, id: Text, heap: Int, count: Int) {
  spec was = (old db).saved_question(id)

  // An answer is accepted just when it's a free student's first, legal, and for the open question.
  claim succeeds
    == (Role.student.rank() <= user.role < Role.leader.rank()
      and not (old db).has_match_on(tx.user_id)
      and (old db).is_up(id)
      and was is some(before)
      and not before.is_revealed
      and not before.answers.has(tx.user_id)
      and is_legal(before.position.takes, before.position.heaps, Move { heap, count }))

  // It's that move that is saved, and a refusal saves nothing.
  claim if succeeds {
    db.changed_only_question(old db, id)
      and db.saved_question(id) is some(after)
      and after.answers.get(tx.user_id) == Move { heap, count }
  } else {
    identical(db, old db)
  }

  var asked = db.question_to_answer(Viewer(user), tx, id)
  if asked.is_revealed {
    fail calls.invalid("The answers have been revealed, so it's too late.")
  }

  if asked.answers.has(tx.user_id) {
    fail calls.invalid("You've already answered, and your first answer stands.")
  }

  referee.check_allowed(asked.position, Move { heap, count })
  asked.answers[tx.user_id] = Move { heap, count }
  db.put_question(id, asked)
}

// In these two, the id keeps a screen that's behind from ending a newer question.
export mutation reveal_answers(leader: Staff, edit db: State, id: Text) {
  claim succeeds == (old db).is_up(id)
  claim if succeeds {
    db.changed_only_question(old db, id) and db.saved_question(id)?.is_revealed == true
  } else {
    identical(db, old db)
  }

  asked = db.question_to_lead(leader, id)
  if not asked.is_revealed { db.put_question(id, Question { ..asked, is_revealed: true }) }
}

export mutation take_down(leader: Staff, edit db: State, id: Text) {
  claim succeeds == (old db).is_up(id)
  claim if succeeds { db.has_no_question_up() } else { identical(db, old db) }

  _ = db.question_to_lead(leader, id)
  db.take_question_down()
}
