// A round is a set of matches that a leader starts together.
import calls { Seen }
import server/backend { Staff, Tx }
import ./games { ListedGame }
import ./matches
import ./state { State, Viewer }

// Two people's ids.
pub data Pair { first: Text, second: Text }

// If any of the matches can't start, none does.
// allow(mass-assignment): the game that was seen is only compared.
export mutation start(
  leader: Staff,
  edit db: State,
  edit tx: Tx,
  seen: Seen<ListedGame>,
  pairs: List<Pair>,
) {
  game = games.as_seen(db, Viewer.of_leader(leader), seen)
  for pair in pairs {
    matches.start(edit db, edit tx, game, pair.first, pair.second)
  }
}
