// The analysis that people see once a match has ended.
import server/backend { User }
import ../share/position { Move }
import ../share/shown_match { ShownMatch }
import ./analysis { Step }
import ./matches
import ./state { State, Viewer }

// `values` are the Grundy values, by heap size. `wins_left` are the winning moves from the last
// board, which a match can have if it was stopped early.
pub data Review { shown: ShownMatch, values: List<Int>, steps: List<Step>, wins_left: List<Move> }

export query get(user: User, db: State, id: Text) -> Review {
  claim if succeeds {
    result.shown.outcome is not none and not db.is_playing(user.id)
  }

  viewer = Viewer(user)
  (saved, values) = db.match_to_review(viewer, id)
  Review {
    shown: matches.shown(db, viewer, id, saved),
    values: values.list(),
    steps: analysis.steps(values, saved.game.start(), saved.moves),
    wins_left: values.winning_moves(saved.position()),
  }
}
