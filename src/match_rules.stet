// What State.rules asks of each match that's saved. These only judge a change, and are kept apart
// from the referee, which makes it.
import ./referee { Match }
import ./state { Challenge }

pub fn keeps_its_setup(was: Match?, now: Match?) -> Bool {
  before = was else return true
  after = now else return false
  after.game == before.game and after.first == before.first and after.second == before.second
}

pub fn stays_ended(was: Match?, now: Match?) -> Bool {
  before = was else return true
  before.outcome is none or now == was
}

// A match starts with no moves, and only gains one at a time.
pub fn moves_fairly(was: Match?, now: Match?, caller: Str) -> Bool {
  after = now else return true
  before = was else return after.moves.is_empty()
  if after.moves == before.moves { return true }
  made = before.moves.size
  after.moves.size == made + 1
    and after.moves[..made] == before.moves[..]
    and caller == before.player(before.turn())
    and before.position().allows(after.moves[made])
}

pub fn ends_fairly(was: Match?, now: Match?, caller: Str, is_leader: Bool) -> Bool {
  after = now else return true

  // A move can't also resign or call the match off, which could rob its winner.
  is_same_board = was is some(before) and before.moves == after.moves
  match after.outcome {
    // Every game has a first move.
    none => after.moves.is_empty() or not after.position().is_stuck()
    some(:stuck(loser)) => after.position().is_stuck() and loser == after.turn()
    some(:resigned(loser)) => is_same_board and after.player(loser) == caller
    some(:called_off) => is_same_board and is_leader
  }
}

pub fn is_as_offered(started: Match, sender: Str, sent: Challenge) -> Bool {
  started.game == sent.game
    and started.player(sent.seat) == sender
    and started.player(sent.seat.other()) == sent.to
}
