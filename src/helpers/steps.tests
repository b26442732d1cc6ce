// What people do in a scene, by calling the server as the page would. Each fails if it's refused.
import calls { Edit, Seen }
import server/scenarios { TestClient }
import /share/game { Game }
import /share/outcome { Seat }
import ../challenges
import ../games { ListedGame }
import ../matches
import ../pairing { Pair }
import ../questions
import ../rounds
import ./accounts { Account }

// ## Games

pub fn add_game(leader: TestClient, game: Game) -> ListedGame {
  ListedGame { id: leader.send(Server.games.add(game)), game }
}

pub fn game_named(member: TestClient, name: Str) -> ListedGame {
  all_games = member.send(Server.games.list())
  copy (all_games.first_where(listed => listed.game.name == name) else panic("it's listed"))
}

// In these two, `listed` is the game as the leader last saw it.
pub fn edit_game(leader: TestClient, listed: ListedGame, changed: Game) {
  _ = leader.send(Server.games.update(listed.id, Edit.of(listed.game, changed)))
}

pub fn remove_game(leader: TestClient, listed: ListedGame) {
  leader.send(Server.games.remove(Seen.of(listed)))
}

// ## Matches

// Whoever is first in a pair moves first. Returns the round's id.
pub fn start_round(leader: TestClient, listed: ListedGame, pairs: [(Account, Account)]) -> Text {
  ids = pairs.map(((first, second)) => Pair { first: first.id, second: second.id })
  leader.send(Server.rounds.start(Seen.of(listed), ids))
  copy leader.send(Server.rounds.list())[0].id
}

// Returns the challenge's id. `seat` is the sender's.
pub fn send_challenge(listed: ListedGame, from: Account, to: Account, seat: Seat = :first) -> Text {
  from.client.send(Server.challenges.send(Seen.of(listed), to.id, seat))
}

// Starts a match that's in no round. The challenger moves first.
pub fn start_by_challenge(listed: ListedGame, from: Account, to: Account) {
  to.client.send(Server.challenges.accept(from.id, send_challenge(listed, from, to)))
}

// The two take turns from the start of their match. Each move is a heap's index and a count.
pub fn play_moves(first: Account, second: Account, moves: [(Int, Int)]) {
  id = first.match_id()
  for made, (heap, count) in moves {
    mover = if made % 2 == 0 { first } else { second }
    mover.client.send(Server.matches.move(id, made, heap, count))
  }
}

pub fn resign(player: Account) { player.client.send(Server.matches.resign(player.match_id())) }

// ## Questions

pub fn answer(by: Account, id: Str, heap: Int, count: Int) {
  by.client.send(Server.questions.answer(id, heap, count))
}
