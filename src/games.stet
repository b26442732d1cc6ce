// The circle's games, which its leaders define.
import calls { Edit, Seen }
import json { Json }
import server/backend { Staff, Tx, User }
import ../share/game { Game, StartingHeaps, Takes }
import ../share/position { Move, Position }
import ./analysis
import ./classics { classics }
import ./grundy
import ./state { State, Viewer }

pub data ListedGame { key id: Text, game: Game }

pub ListedGame is Json

export query list(user: User, db: State) -> List<ListedGame> {
  db.games_for(Viewer(user)).map(((id, game)) => ListedGame { id, game })
}

export query to_edit(leader: Staff, db: State, id: Text) -> ListedGame {
  ListedGame { id, game: db.game(Viewer.of_leader(leader), id) }
}

// `values` are the Grundy values, by heap size.
pub data Solution { values: List<Int>, winning_moves: List<Move> }

export query solve(leader: Staff, db: State, heaps: StartingHeaps, takes: Takes) -> Solution {
  claim succeeds == not db.has_match_on(leader.id)
  claim if succeeds {
    grundy.are_the_values(takes, result.values)
      and analysis.are_the_winning_moves(takes, heaps, result.winning_moves)
  }

  values = db.values_for(Viewer.of_leader(leader), takes)
  Solution { values: values.list(), winning_moves: values.winning_moves(Position { heaps, takes }) }
}

// Returns the game that someone chose, unless it has changed since their screen showed it.
pub fn as_seen(db: State, viewer: Viewer, seen: Seen<ListedGame>) -> Game {
  id = seen.value.id
  game = db.game(viewer, id)
  seen.check_unchanged(
    ListedGame { id, game },
    "That game has just been changed. Take another look.",
  )
  game
}

// allow(mass-assignment): a leader sets all of a game.
export mutation add(_: Staff, edit db: State, edit tx: Tx, game: Game) -> Text {
  id = tx.new_id()
  db.games.insert(id, game)
  id
}

// allow(mass-assignment): a leader sets all of a game.
export mutation update(leader: Staff, edit db: State, id: Text, change: Edit<Game>) -> Game {
  game = change.over(db.game(Viewer.of_leader(leader), id))
  db.games.put(id, game)
  game
}

// allow(mass-assignment): the game that was seen is only compared.
export mutation remove(leader: Staff, edit db: State, seen: Seen<ListedGame>) {
  _ = as_seen(db, Viewer.of_leader(leader), seen)
  db.games.remove(seen.value.id)
}

// Leaves out any whose name is taken, so two leaders who both ask get one set.
export mutation add_classics(_: Staff, edit db: State, edit tx: Tx) {
  taken = db.games.all().map(row => row.value().name)
  for game in classics() {
    if not taken.has(game.name) { db.games.insert(tx.new_id(), game) }
  }
}
