// The circle's games, which its leaders define.
import server/backend { Staff, Tx, User }
import ../share/game { Game }
import ./classics { classics }
import ./state { State, Viewer }

pub data ListedGame { key id: Text, game: Game }

export query list(user: User, db: State) -> List<ListedGame> {
  db.games_for(Viewer(user)).map(((id, game)) => ListedGame { id, game })
}

// Leaves out any whose name is taken, so two leaders who both ask get one set.
export mutation add_classics(_: Staff, edit db: State, edit tx: Tx) {
  taken = db.games.all().map(row => row.value().name)
  for game in classics {
    if not taken.has(game.name) { db.games.insert(tx.new_id(), game) }
  }
}
