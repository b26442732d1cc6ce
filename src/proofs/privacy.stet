// Proves that a student learns nothing of someone else's match by asking for it, even from a
// refusal. Nothing calls this code.
import server/backend { User }
import ../../share/game { Heap }
import ../matches
import ../referee { Match }
import ../reviews
import ../roles { Role }
import ../state { State }

type Answer<T, E> = replied(T) | refused(E)

fn answer<T, E>(ask: fn() -> T fails E) -> Answer<T, E> {
  :replied(ask() catch refusal { return :refused(refusal) })
}

// Starting or changing a match that isn't theirs makes no difference to the board, the review or
// the retry that they get for its id.
pub fn anothers_match_changes_no_reply(
  edit db: State,
  user: User,
  id: Text,
  changed: Match,
  heaps: List<Heap>,
  heap: Int,
  count: Int,
) -> ProofOnly<Bool> fails nothing {
  proved require if db.saved_match(id) is some(was) {
    user.id != was.first and user.id != was.second
  }

  proved require user.id != changed.first and user.id != changed.second
  proved require user.role < Role.leader.rank()
  claim result

  before = (
    answer(() => matches.get(user, db, id)),
    answer(() => reviews.get(user, db, id)),
    answer(() => reviews.reply(user, db, id, heaps, heap, count)),
  )

  db.put_match(id, changed)
  after = (
    answer(() => matches.get(user, db, id)),
    answer(() => reviews.get(user, db, id)),
    answer(() => reviews.reply(user, db, id, heaps, heap, count)),
  )

  proof_only(identical(before, after))
}
