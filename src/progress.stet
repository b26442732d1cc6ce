// Each person's past matches, and how often they've held on to a winning position. That says more
// than their wins do, since a game's start may be lost however well it's played.
import fields
import server/backend { Staff, User }
import ../share/outcome { Seat, turn_after }
import ../share/review { Verdict }
import ./account
import ./analysis
import ./grundy { Values }
import ./referee { Match }
import ./state { State, Viewer }

pub type Ending = won | lost | called_off

// `chances` counts the moves that this person made from a winning position.
pub data PastMatch {
  key id: Text,
  started_at: Moment,
  game: Text,
  opponent: Text,
  ending: Ending,
  chances: Int,
  mistakes: Int,
}

pub PastMatch is fields.Fields

// `percent_kept` is rounded down, so that 100 means no mistakes. It's none if they had no chances.
pub data Totals {
  key id: Text,
  name: Text,
  played: Int,
  won: Int,
  chances: Int,
  mistakes: Int,
  percent_kept: Int?,
}

pub Totals is fields.Fields

pub data History { totals: Totals, past: List<PastMatch> }

// With no `person`, it's the caller's own.
export query history(user: User, db: State, person: Text?) -> History {
  history_of(db, Viewer(user), person else user.id)
}

// Everyone who has finished a match.
export query everyone(leader: Staff, db: State) -> List<Totals> {
  all_totals =
    db.names.all().keys().map(person => history_of(db, Viewer.of_leader(leader), person).totals)
  all_totals.filter(totals => totals.played > 0)
}

fn history_of(db: State, viewer: Viewer, person: Str) -> History {
  var past = List<PastMatch>()
  for id in db.ended_match_ids(viewer, person) {
    (saved, values) = db.match_to_review(viewer, id)
    seat = saved.seat_of(person) else panic("these are their own matches")
    verdicts = verdicts_for(seat, saved, values)
    past.push(PastMatch {
      id,
      started_at: saved.started_at,
      game: saved.game.name,
      opponent: account.name_of(db, saved.player(seat.other())),
      ending: ending_for(seat, saved),
      chances: verdicts.count(verdict => verdict is not :already_losing),
      mistakes: verdicts.count(verdict => verdict is :mistake),
    })
  }

  History { totals: add_up(person, account.name_of(db, person), past), past }
}

// This is quicker than `analysis.steps`, which also finds every alternative.
fn verdicts_for(seat: Seat, saved: Match, values: Values) -> List<Verdict> {
  var current = saved.game.start(), verdicts = List<Verdict>()
  for made, move in saved.moves {
    if turn_after(made) == seat { verdicts.push(analysis.judge(values, current, move)) }
    current = current.after(move)
  }

  verdicts
}

fn ending_for(seat: Seat, saved: Match) -> Ending {
  winner = saved.outcome?.winner() else return :called_off
  if winner == seat { :won } else { :lost }
}

fn add_up(id: Str, name: Str, past: [PastMatch]) -> Totals {
  (chances, mistakes) = (past.sum(row => row.chances), past.sum(row => row.mistakes))
  Totals {
    id,
    name,
    played: past.size,
    won: past.count(row => row.ending is :won),
    chances,
    mistakes,
    percent_kept: if chances == 0 { none } else { (chances - mistakes) * 100 / chances },
  }
}
