// What people do in a scene, by calling the server as the page would. Each fails if it's refused.
import calls { Edit, Seen }
import server/scenarios { TestClient }
import /share/game { Game }
import ../games { ListedGame }

// ## Games

pub fn add_game(leader: TestClient, game: Game) -> ListedGame {
  ListedGame { id: leader.send(Server.games.add(game)), game }
}

pub fn game_named(member: TestClient, name: Str) -> ListedGame {
  all_games = member.send(Server.games.list())
  copy (all_games.first_where(listed => listed.game.name == name) else panic("it's listed"))
}

// In these two, `listed` is the game as the leader last saw it.
pub fn edit_game(leader: TestClient, listed: ListedGame, changed: Game) {
  _ = leader.send(Server.games.update(listed.id, Edit.of(listed.game, changed)))
}

pub fn remove_game(leader: TestClient, listed: ListedGame) {
  leader.send(Server.games.remove(Seen.of(listed)))
}
