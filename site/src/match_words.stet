// How the page speaks of a match.
import ../../share/outcome { Outcome }
import ../../share/shown_match { ShownMatch }

pub fn players(shown: ShownMatch) -> Text { "{shown.first.name} vs. {shown.second.name}" }

// Says whose turn it is, or who won.
pub fn standing(shown: ShownMatch) -> Text {
  ending = shown.outcome else {
    return if shown.is_my_turn() {
      "Your turn"
    } else {
      "{shown.player(shown.turn()).name} to move"
    }
  }

  if ending.winner() is some(seat) { "{shown.subject(seat)} won" } else { "Called off" }
}

pub fn how_it_ended(shown: ShownMatch, ending: Outcome) -> Text {
  match ending {
    :stuck(loser) => "{shown.subject(loser)} had no move left."
    :resigned(loser) => "{shown.subject(loser)} resigned."
    :called_off => "A leader stopped this match, so it has no winner."
  }
}
