// A match's analysis, as the server sends it once the match has ended. Nothing here works it out.
import json { Json }
import ./game { Heap }
import ./outcome { Seat, turn_after }
import ./position { Move }
import ./shown_match { ShownMatch }

pub type Verdict = kept_the_win | mistake | already_losing

pub Verdict is Json

// One move. `heaps` is what its player faced, and `winning_moves` are all that would have won from
// there.
pub data Step { heaps: List<Heap>, move: Move, verdict: Verdict, winning_moves: List<Move> }

pub Step is Json

// `values` are the Grundy values, by heap size. `wins_left` are the winning moves from the last
// board, which a match can have if it was stopped early.
pub data Review { shown: ShownMatch, values: List<Int>, steps: List<Step>, wins_left: List<Move> }

pub Review is Json

// Who could force a win after this many moves.
pub fn Review.holder(self, made: Int) -> Seat {
  wins = @steps.get(made)?.winning_moves else @wins_left
  if wins.is_empty() { turn_after(made).other() } else { turn_after(made) }
}
