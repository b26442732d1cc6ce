// A match, and the ways in which it can go on or end.
import calls
import ../share/game { Game }
import ../share/outcome { Outcome, Seat, turn_after }
import ../share/position { Move, Position, heaps_after }
import ../share/wording

// A match has its own copy of its game. `first` and `second` are its players' ids, and `outcome` is
// none while it's on.
pub data Match {
  game: Game,
  first: Text,
  second: Text,
  started_at: Moment,
  moves: List<Move> = [],
  outcome: Outcome? = none,
} where first != second

pub fn Match.new(game: Game, first: Str, second: Str, now: Moment) -> Match {
  claim if succeeds and result.position() returns start { not start.is_stuck() }

  if first == second { fail calls.invalid("A match needs two different people.") }
  Match { game, first, second, started_at: now }
}

pub fn Match.player(self, seat: Seat) -> Text {
  claim (result == @first) == (seat is :first) and (result == @second) == (seat is :second)

  if seat is :first { @first } else { @second }
}

pub fn Match.seat_of(self, person: Str) -> Seat? {
  if person == @first { :first } else if person == @second { :second } else { none }
}

pub fn Match.turn(self) -> Seat { turn_after(@moves.size) }

// The board isn't saved, so it can't disagree with the moves.
pub fn Match.position(self) -> Position { replay(@game.start(), @moves) }

fn replay(start: Position, moves: [Move]) -> Position {
  claim result.takes == start.takes and result.heaps == heaps_after(start.heaps, moves)

  var current = copy start
  for move in moves { current = current.after(move) }

  current
}

// `moves_seen` is how many moves had been made on the board that the player was looking at. No move
// is ever taken back, so that number tells each of a match's boards from all the others.
pub fn Match.with_move(self, person: Str, moves_seen: Int, move: Move) -> Match {
  claim succeeds
    == (@outcome is none
      and moves_seen == @moves.size
      and person == @player(@turn())
      and @position().allows(move))
  claim if succeeds { result.moves == @moves + [move] }

  seat = @seat_to_act(person)
  if moves_seen != @moves.size {
    fail calls.invalid("The board has changed since you chose that move, so it wasn't made.")
  }

  if seat != @turn() { fail calls.invalid("It isn't your turn.") }
  check_allowed(@position(), move)

  var next = copy self
  next.moves.push(move)
  if next.position().is_stuck() { next.outcome = :stuck(next.turn()) }
  next
}

pub fn check_allowed(current: Position, move: Move) {
  if not current.allows(move) {
    fail calls.invalid("Take {wording.amounts(current.takes)} from one heap that has that many.")
  }
}

pub fn Match.resigned_by(self, person: Str) -> Match {
  Match { ..self, outcome: :resigned(@seat_to_act(person)) }
}

pub fn Match.called_off(self) -> Match {
  @check_is_on()
  Match { ..self, outcome: :called_off }
}

fn Match.seat_to_act(self, person: Str) -> Seat {
  seat = @seat_of(person) else fail calls.forbidden("You aren't playing in this match.")
  @check_is_on()
  seat
}

fn Match.check_is_on(self) {
  if @outcome is not none { fail calls.invalid("This match has already ended.") }
}
