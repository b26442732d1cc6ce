// A match as its players and leaders see it. There's no analysis in it.
import json { Json }
import ./game { Game, Heap }
import ./outcome { Outcome, Seat, turn_after }
import ./position { Move, Position }

pub data Player { id: Text, name: Text }

pub Player is Json

// `my_seat` is none for a leader who is only watching.
pub data ShownMatch {
  key id: Text,
  game: Game,
  first: Player,
  second: Player,
  started_at: Moment,
  moves: List<Move>,
  heaps: List<Heap>,
  outcome: Outcome?,
  my_seat: Seat?,
}

pub ShownMatch is Json

pub fn ShownMatch.player(self, seat: Seat) -> Player {
  if seat is :first { @first } else { @second }
}

pub fn ShownMatch.turn(self) -> Seat { turn_after(@moves.size) }

pub fn ShownMatch.is_my_turn(self) -> Bool { @outcome is none and @my_seat == @turn() }

pub fn ShownMatch.position(self) -> Position { Position { heaps: @heaps, takes: @game.takes } }

// What to call a player at the start of a sentence.
pub fn ShownMatch.subject(self, seat: Seat) -> Text {
  if @my_seat == seat { "You" } else { @player(seat).name }
}
