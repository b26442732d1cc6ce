// Members pair off by challenging each other.
import calls { Seen }
import server/backend { Now, Tx, User }
import ../share/game { Game }
import ../share/outcome { Seat }
import ./account
import ./games { ListedGame }
import ./matches
import ./roles { Role }
import ./state { Challenge, State, Viewer, database }

pub data Opponent { key id: Text, name: Text, is_playing: Bool }

fn opponent(db: State, id: Str) -> Opponent {
  Opponent { id, name: account.name_of(db, id), is_playing: db.is_playing(id) }
}

// Everyone else in the circle.
export query opponents(user: User) -> List<Opponent> {
  viewer = Viewer(user)
  others = database.members()
    .list().items
    .filter(member => roles.may_play(member) and member.id != viewer.id)
  others.map(member => opponent(database.state(), member.id))
}

// A challenge, as one of its two sides sees it.
pub data Offer { key id: Text, opponent: Opponent, game: Game, my_seat: Seat, is_declined: Bool }

pub data Offers { sent: Offer?, received: List<Offer> }

export query mine(user: User, db: State, now: Now) -> Offers {
  claim succeeds == (user.role >= Role.student.rank())

  // Nobody is shown a challenge that isn't from them or for them.
  claim if succeeds and result.sent is some(mine) { db.saved_challenge(user.id)?.id == mine.id }
  claim if succeeds {
    every shown in result.received { db.is_open_to(user.id, shown.opponent.id, shown.id, now) }
  }

  viewer = Viewer(user)
  Offers {
    sent: db.challenge_by(viewer, now).map(sent => offer(db, sent, sent.to, sent.seat)),
    received: db.challenges_to(viewer, now)
      .map(((sender, sent)) => offer(db, sent, sender, sent.seat.other())),
  }
}

fn offer(db: State, saved: Challenge, other: Str, my_seat: Seat) -> Offer {
  Offer {
    id: saved.id,
    opponent: opponent(db, other),
    game: saved.game,
    my_seat,
    is_declined: saved.is_declined,
  }
}

// Returns the challenge's id. `seat` is the caller's own.
// allow(mass-assignment): the game that was seen is only compared.
export mutation send(
  user: User,
  edit db: State,
  edit tx: Tx,
  seen: Seen<ListedGame>,
  to: Text,
  seat: Seat,
) -> Text {
  viewer = Viewer(user)
  game = games.as_seen(db, viewer, seen)
  challenge(edit db, edit tx, viewer, game, to, seat)
}

// Offers the same game to the same opponent, with the seats swapped.
export mutation rematch(user: User, edit db: State, edit tx: Tx, id: Text) {
  viewer = Viewer(user)
  played = db.match_for(viewer, id)
  seat = played.seat_of(viewer.id) else fail calls.forbidden("You didn't play in this match.")
  _ = challenge(edit db, edit tx, viewer, played.game, played.player(seat.other()), seat.other())
}

fn challenge(edit db: State, edit tx: Tx, viewer: Viewer, game: Game, to: Str, seat: Seat) -> Text {
  claim succeeds
    == (to != viewer.id
      and matches.is_free(old db, old tx, viewer.id)
      and matches.is_free(old db, old tx, to))
  claim if succeeds {
    db.saved_challenge(tx.user_id) == Challenge { id: result, to, game, seat, sent_at: tx.now }
  }

  if to == viewer.id { fail calls.invalid("Choose someone other than yourself.") }
  matches.check_is_free(db, tx, viewer.id)
  matches.check_is_free(db, tx, to)
  id = tx.new_id()
  db.put_challenge(tx.user_id, Challenge { id, to, game, seat, sent_at: tx.now })
  id
}

export mutation accept(user: User, edit db: State, edit tx: Tx, sender: Text, id: Text) {
  claim succeeds
    == (user.role >= Role.student.rank()
      and (old db).is_open_to(tx.user_id, sender, id, tx.now)
      and sender != tx.user_id
      and matches.is_free(old db, old tx, sender)
      and matches.is_free(old db, old tx, tx.user_id))
  claim if succeeds {
    db.has_match_on(sender) and db.has_match_on(tx.user_id) and db.saved_challenge(sender) is none
  }

  accepted = db.challenge_to_answer(Viewer(user), tx, sender, id)
  (first, second) = if accepted.seat is :first {
    (sender, accepted.to)
  } else {
    (accepted.to, sender)
  }

  _ = matches.start(edit db, edit tx, accepted.game, first, second)
}

export mutation decline(user: User, edit db: State, edit tx: Tx, sender: Text, id: Text) {
  claim succeeds
    == (user.role >= Role.student.rank() and (old db).is_open_to(tx.user_id, sender, id, tx.now))
  claim if succeeds { db.saved_challenge(sender)?.is_declined == true }

  declined = db.challenge_to_answer(Viewer(user), tx, sender, id)
  db.put_challenge(sender, Challenge { ..declined, is_declined: true })
}

// The id keeps a screen that's behind from withdrawing a newer challenge.
export mutation withdraw(user: User, edit db: State, edit tx: Tx, id: Text) {
  if db.challenge_by(Viewer(user), tx.now)?.id == id { db.remove_challenge(tx.user_id) }
}
