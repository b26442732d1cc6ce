// The positions in which a round's mistakes were made.
import ../share/game { Heap }
import ../share/position { Move, Position }
import ../share/review { Step }
import ./alike
import ./analysis
import ./grundy { Values }
import ./state { Round, State, Viewer }

// `moves` counts all that were made from this position, including the mistakes.
pub data Slip { heaps: List<Heap>, mistakes: Int, moves: Int, winning_moves: List<Move> }

// It's refused while one of the round's matches is on, and to anyone who is playing.
pub fn in_round(db: State, viewer: Viewer, round: Round) -> List<Slip> {
  values = db.values_for(viewer, round.game.takes)
  var steps = List<Step>()
  for id in round.match_ids {
    (saved, its_values) = db.match_to_review(viewer, id)
    steps.append(analysis.steps(its_values, saved.game.start(), saved.moves))
  }

  among(values, steps)
}

data Tally { mistakes: Int = 0, moves: Int = 0 }

fn among(values: Values, steps: [Step]) -> List<Slip> {
  var tallies = Map<List<Heap>, Tally>()
  for step in steps {
    edit tally = tallies.get_or_insert(alike.position_of(step.heaps), Tally {})
    tally.moves += 1
    if step.verdict is :mistake { tally.mistakes += 1 }
  }

  var slips = List<Slip>()
  for heaps, tally in tallies {
    if tally.mistakes == 0 { continue }
    faced = Position { heaps, takes: copy values.takes }
    winning_moves = alike.distinct_moves(heaps, values.winning_moves(faced))
    slips.push(Slip { heaps, mistakes: tally.mistakes, moves: tally.moves, winning_moves })
  }

  slips.sort_by(slip => (-slip.mistakes, slip.heaps.sum(size => Int(size)), slip.heaps[..]))
  slips
}
