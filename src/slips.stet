// The positions in which a round's mistakes were made.
part proofs/slips

import ../share/game { Heap, Take }
import ../share/position { Move, Position, heaps_after }
import ../share/review { Step }
import ./alike
import ./analysis
import ./grundy { Values }
import ./referee { Match }
import ./state { Round, State, Viewer }

// `moves` counts all that were made from this position, including the mistakes.
pub data Slip { heaps: List<Heap>, mistakes: Int, moves: Int, winning_moves: List<Move> }

// It's refused while one of the round's matches is on, and to anyone who is playing.
pub fn in_round(db: State, viewer: Viewer, round: Round) -> List<Slip> {
  proved require viewer.is_leader
  claim succeeds == (not db.has_match_on(viewer.id) and db.is_over(round))
  claim if succeeds { is_list_for(db, round, result) }

  values = db.values_for(viewer, round.game.takes)
  var steps = List<Step>()
  for done, id in round.match_ids {
    invariant every heaps: List<Heap> {
      every only_mistakes: Bool {
        made_in_steps(steps, heaps, only_mistakes)
          == made_in_round(db, round.match_ids[..done], heaps, only_mistakes)
      }
    }

    (saved, its_values) = db.match_to_review(viewer, id)
    steps.append(analysis.steps(its_values, saved.game.start(), saved.moves))
  }

  among(values, steps)
}

data Tally { mistakes: Int = 0, moves: Int = 0 }

fn tally_by_position(steps: [Step]) -> Map<List<Heap>, Tally> {
  claim are_tallies_of(steps, result)

  var tallies = Map<List<Heap>, Tally>()
  for done, step in steps {
    invariant are_tallies_of(steps[..done], tallies)

    edit tally = tallies.get_or_insert(alike.position_of(step.heaps), Tally {})
    tally.moves += 1
    if step.verdict is :mistake { tally.mistakes += 1 }
  }

  tallies
}

fn among(values: Values, steps: [Step]) -> List<Slip> {
  claim every slip in result { is_slip_among(values.takes, steps, slip) }
  claim every heaps: List<Heap> {
    if made_in_steps(steps, heaps, true) > 0 {
      any slip in result { slip.heaps == heaps }
    }
  }

  claim is_in_order(result)

  tallies = tally_by_position(steps)
  var slips = List<Slip>()
  for heaps, tally in tallies {
    invariant every slip in slips {
      is_slip_among(values.takes, steps, slip) and not _rest.has(slip.heaps)
    }

    invariant every i, slip in slips {
      every j in 0..i { slips[j].heaps != slip.heaps }
    }

    invariant every other, counted in tallies {
      if counted.mistakes > 0 and not _rest.has(other) {
        any slip in slips { slip.heaps == other }
      }
    }

    if tally.mistakes == 0 { continue }
    faced = Position { heaps, takes: copy values.takes }
    winning_moves = alike.distinct_moves(heaps, values.winning_moves(faced))
    slips.push(Slip { heaps, mistakes: tally.mistakes, moves: tally.moves, winning_moves })
  }

  in_order(slips)
}

fn in_order(take slips: List<Slip>) -> List<Slip> {
  proved require slips.all_distinct(slip => slip.heaps)
  claim is_permutation(result, old slips) and is_in_order(result)

  slips.sort_by(slip => (-slip.mistakes, slip.heaps.sum(size => Int(size)), slip.heaps[..]))
  slips
}
