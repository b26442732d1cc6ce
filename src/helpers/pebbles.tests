// A round for scenes to talk over.
import server/scenarios { TestClient }
import /share/game { Game, Heap }
import ../games { ListedGame }
import ../questions
import ./accounts { Account, invited, signed_in }
import ./steps { add_game, play_moves, resign, start_round }

pub data Pebbles {
  leader: TestClient,
  listed: ListedGame,
  round_id: Text,
  ann: Account,
  ben: Account,
  cal: Account,
  dee: Account,
  eve: Account,
  fay: Account,
}

// Two of its three matches have ended, and Eve is about to resign.
pub fn Pebbles.nearly_over() -> Pebbles {
  leader = signed_in("admin")
  listed = add_game(leader, Game { name: "Pebbles", heaps: [3, 4], takes: [1, 2] })
  (ann, ben, cal) = (invited("ann"), invited("ben"), invited("cal"))
  (dee, eve, fay) = (invited("dee"), invited("eve"), invited("fay"))
  round_id = start_round(leader, listed, [(ann, ben), (cal, dee), (eve, fay)])

  // Beside each match are the boards that its moves leave.
  play_moves(ann, ben, [(0, 1), (1, 2), (0, 2), (1, 1), (1, 1)])  // 2 4  2 2  0 2  0 1  0 0
  play_moves(cal, dee, [(1, 2), (0, 2), (0, 1), (1, 2)])          // 3 2  1 2  0 2  0 0
  play_moves(eve, fay, [(1, 1), (0, 1), (1, 2), (0, 1)])          // 3 3  2 3  2 1  1 1
  Pebbles { leader, listed, round_id, ann, ben, cal, dee, eve, fay }
}

pub fn Pebbles.new() -> Pebbles {
  room = Pebbles.nearly_over()
  resign(room.eve)
  room
}

pub fn Pebbles.address(self) -> Text { "/room/rounds/{@round_id}" }

// Returns the question's id.
pub fn Pebbles.ask(self, heaps: List<Heap>) -> Text {
  @leader.send(Server.questions.ask(@round_id, heaps))
}

// Only a leader is told this.
pub fn Pebbles.answer_count(self) -> Int? {
  @leader.send(Server.questions.current())?.for_leaders?.answer_count
}

pub fn Pebbles.reveal_answers(self, id: Str) { @leader.send(Server.questions.reveal_answers(id)) }
