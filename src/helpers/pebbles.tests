// A round for scenes to talk over.
import calls { Seen }
import server/scenarios { TestClient }
import /share/game { Game, Heap }
import ../challenges
import ../games { ListedGame }
import ../matches
import ../pairing { Pair }
import ../questions
import ../rounds
import ./accounts { Account, invited, signed_in }
import ./steps { add_game }

// Returns the round's id.
pub fn start_round(leader: TestClient, listed: ListedGame, pairs: [(Account, Account)]) -> Text {
  ids = pairs.map(((first, second)) => Pair { first: first.id, second: second.id })
  leader.send(Server.rounds.start(Seen.of(listed), ids))
  copy leader.send(Server.rounds.list())[0].id
}

// Makes the moves that leave each of these boards in turn.
pub fn play_through(first: Account, second: Account, boards: [List<Int>]) {
  id = first.match_id()
  for made, board in boards {
    mover = if made % 2 == 0 { first.client } else { second.client }
    heaps = mover.send(Server.matches.get(id)).heaps
    heap = List.filled_by(board.size, i => i).first_where(i => heaps[i] != board[i])
      else panic("each move changes a heap")
    mover.send(Server.matches.move(id, made, heap, heaps[heap] - board[heap]))
  }
}

pub fn resign(player: Account) { player.client.send(Server.matches.resign(player.match_id())) }

pub data Pebbles {
  leader: TestClient,
  listed: ListedGame,
  round_id: Text,
  ann: Account,
  ben: Account,
  cal: Account,
  dee: Account,
  eve: Account,
  fay: Account,
}

// Two of its three matches have ended, and Eve is about to resign.
pub fn Pebbles.nearly_over() -> Pebbles {
  leader = signed_in("admin")
  listed = add_game(leader, Game { name: "Pebbles", heaps: [3, 4], takes: [1, 2] })
  (ann, ben, cal) = (invited("ann"), invited("ben"), invited("cal"))
  (dee, eve, fay) = (invited("dee"), invited("eve"), invited("fay"))
  round_id = start_round(leader, listed, [(ann, ben), (cal, dee), (eve, fay)])
  play_through(ann, ben, [[2, 4], [2, 2], [0, 2], [0, 1], [0, 0]])
  play_through(cal, dee, [[3, 2], [1, 2], [0, 2], [0, 0]])
  play_through(eve, fay, [[3, 3], [2, 3], [2, 1], [1, 1]])
  Pebbles { leader, listed, round_id, ann, ben, cal, dee, eve, fay }
}

pub fn Pebbles.new() -> Pebbles {
  room = Pebbles.nearly_over()
  resign(room.eve)
  room
}

pub fn Pebbles.address(self) -> Text { "/room/rounds/{@round_id}" }

// Starts a match that's in no round. The challenger moves first.
pub fn Pebbles.challenge(self, from: Account, to: Account) {
  id = from.client.send(Server.challenges.send(Seen.of(@listed), to.id, :first))
  to.client.send(Server.challenges.accept(from.id, id))
}

// Returns the question's id.
pub fn Pebbles.ask(self, heaps: List<Heap>) -> Text {
  @leader.send(Server.questions.ask(@round_id, heaps))
}

// Only a leader is told this.
pub fn Pebbles.answer_count(self) -> Int? {
  @leader.send(Server.questions.current())?.for_leaders?.answer_count
}

pub fn answer(by: Account, id: Str, heap: Int, count: Int) {
  by.client.send(Server.questions.answer(id, heap, count))
}

pub fn Pebbles.reveal_answers(self, id: Str) { @leader.send(Server.questions.reveal_answers(id)) }
