// Starting a match, following it and playing in it.
import calls
import server/backend { Staff, Tx, User }
import ../share/game { Game }
import ../share/outcome { Seat }
import ../share/position { Move, heaps_after, is_legal }
import ../share/shown_match { Player, ShownMatch }
import ./account
import ./referee { Match }
import ./roles { Role }
import ./state { State, Viewer, may_see }

pub fn player(db: State, id: Str) -> Player { Player { id, name: account.name_of(db, id) } }

pub fn shown(db: State, viewer: Viewer, id: Str, saved: Match) -> ShownMatch {
  ShownMatch {
    id,
    game: saved.game,
    first: player(db, saved.first),
    second: player(db, saved.second),
    started_at: saved.started_at,
    moves: saved.moves,
    heaps: saved.position().heaps,
    outcome: saved.outcome,
    my_seat: saved.seat_of(viewer.id),
  }
}

// Whether this is the match that's saved under `id`, with its board as it is now.
pub spec fn shows(sent: ShownMatch, db: State, id: Str, user: User) -> Bool {
  saved = db.saved_match(id) else return false
  seat: Seat? = if user.id == saved.first {
    :first
  } else if user.id == saved.second {
    :second
  } else {
    none
  }

  // A new field won't compile until it's listed here. Players get this, so it can't be analysis.
  ShownMatch { id: sent_id, game, first, second, started_at, moves, heaps, outcome, my_seat } = sent
  sent_id == id
    and game == saved.game
    and first.id == saved.first
    and second.id == saved.second
    and started_at == saved.started_at
    and moves == saved.moves
    and heaps == heaps_after(saved.game.heaps, saved.moves)
    and outcome == saved.outcome
    and my_seat == seat
}

export query get(user: User, db: State, id: Text) -> ShownMatch {
  claim succeeds == (db.saved_match(id) is some(saved) and may_see(user, saved))
  claim if succeeds { shows(result, db, id, user) }

  viewer = Viewer(user)
  shown(db, viewer, id, db.match_for(viewer, id))
}

// The match that the caller is playing now.
export query current(user: User, db: State) -> ShownMatch? {
  claim succeeds == (user.role >= Role.student.rank())
  claim if succeeds { (result is not none) == db.has_match_on(user.id) }
  claim if succeeds and result is some(sent) {
    shows(sent, db, sent.id, user) and sent.outcome is none and sent.my_seat is not none
  }

  viewer = Viewer(user)
  (id, saved) = try db.current_match(viewer)
  shown(db, viewer, id, saved)
}

export mutation move(
  user: User,
  edit db: State,
  edit tx: Tx,
  id: Text,
  moves_seen: Int,
  heap: Int,
  count: Int,
) {
  spec was = (old db).saved_match(id)

  // A move is accepted just when it's legal, in turn, and sent from the board as it is now.
  claim succeeds
    == (was is some(before)
      and may_see(user, before)
      and before.outcome is none
      and moves_seen == before.moves.size
      and tx.user_id == (if moves_seen % 2 == 0 { before.first } else { before.second })
      and is_legal(before.game.takes, heaps_after(before.game.heaps, before.moves), Move {
        heap,
        count,
      }))

  // It's that move that is saved, and a refusal saves nothing.
  claim if succeeds {
    db.changed_only_match(old db, id)
      and was is some(before)
      and db.saved_match(id) is some(after)
      and after.moves == before.moves + [Move { heap, count }]
  } else {
    identical(db, old db)
  }

  saved = db.match_for(Viewer(user), id)
  db.put_match(id, saved.with_move(tx.user_id, moves_seen, Move { heap, count }))
}

export mutation resign(user: User, edit db: State, edit tx: Tx, id: Text) {
  spec was = (old db).saved_match(id)
  claim succeeds
    == (was is some(before)
      and may_see(user, before)
      and before.outcome is none
      and (tx.user_id == before.first or tx.user_id == before.second))
  claim if succeeds {
    db.changed_only_match(old db, id)
      and was is some(before)
      and db.saved_match(id) is some(after)
      and after.moves == before.moves
      and after.outcome == :resigned(if tx.user_id == before.first { :first } else { :second })
  }

  db.put_match(id, db.match_for(Viewer(user), id).resigned_by(tx.user_id))
}

export mutation call_off(leader: Staff, edit db: State, id: Text) {
  spec was = (old db).saved_match(id)
  claim succeeds == (was is some(before) and before.outcome is none)
  claim if succeeds {
    db.changed_only_match(old db, id)
      and was is some(before)
      and db.saved_match(id) is some(after)
      and after.moves == before.moves
      and after.outcome == :called_off
  }

  db.put_match(id, db.match_for(Viewer.of_leader(leader), id).called_off())
}

// Returns the match's id.
pub fn start(edit db: State, edit tx: Tx, game: Game, first: Str, second: Str) -> Text {
  check_is_free(db, tx, first)
  check_is_free(db, tx, second)
  id = tx.new_id()
  db.add_match(id, Match(game, first, second, tx.now))
  db.remove_challenge(first)
  db.remove_challenge(second)
  id
}

// Whether this person has been let in, can sign in, and isn't playing.
pub spec fn is_free(db: State, tx: Tx, id: Str) -> Bool {
  tx.members.get(id) is some(member) and roles.may_play(member) and not db.has_match_on(id)
}

pub fn check_is_free(db: State, tx: Tx, id: Str) {
  claim succeeds == is_free(db, tx, id)

  if not (tx.members.get(id) is some(member) and roles.may_play(member)) {
    fail calls.invalid("That person isn't in the circle.")
  }

  if not db.is_playing(id) { return }
  if id == tx.user_id { fail calls.invalid("Finish the match that you're in first.") }
  fail calls.invalid("{account.name_of(db, id)} is already in a match.")
}
