// The two sides of a match, and how it can end.
import json { Json }

pub type Seat = first | second

pub Seat is Json

pub table Seat.other(self) -> Seat {
  :first  => :second
  :second => :first
}

pub fn turn_after(move_count: Int) -> Seat {
  if move_count % 2 == 0 { :first } else { :second }
}

pub proof fn turns_alternate(move_count: u32) {
  claim turn_after(0) == :first
  claim turn_after(Int(move_count) + 1) != turn_after(move_count)
}

pub type Outcome = stuck(loser: Seat) | resigned(loser: Seat) | called_off

pub Outcome is Json

pub fn Outcome.winner(self) -> Seat? {
  claim (result is none) == (self is :called_off)
  claim if self is :stuck(loser) | :resigned(loser) { result != some(loser) }

  match self {
    :stuck(loser) | :resigned(loser) => loser.other()
    :called_off => none
  }
}
