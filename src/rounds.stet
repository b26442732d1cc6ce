// A round is a set of matches that a leader starts together.
import calls { Seen }
import fields
import server/backend { Now, Staff, Tx }
import ../share/game { Game }
import ../share/shown_match { Player, ShownMatch }
import ./account
import ./games { ListedGame }
import ./matches { player }
import ./pairing { Pair }
import ./referee { Match }
import ./results { PastQuestion }
import ./roles
import ./slips { Slip }
import ./state { Round, State, Viewer, database }

// Matches that began longer ago than this belong to an earlier meeting of the circle.
const longest_meeting = 12h

pub data Attendee { key id: Text, name: Text, is_student: Bool }

export query roster(_: Staff) -> List<Attendee> {
  database.members().list().items.filter(roles.may_play).map(member => Attendee {
    id: member.id,
    name: account.name_of(database.state(), member.id),
    is_student: roles.with_rank(member.role) is :student,
  })
}

// `sitting_out` and `still_playing` are the names of those who aren't in a pair.
pub data Suggestion { pairs: List<(Player, Player)>, sitting_out: Text?, still_playing: List<Text> }

export query suggest(leader: Staff, db: State, now: Now, present: List<Text>) -> Suggestion {
  history = db.all_matches(leader).map(((_, saved)) => saved)
  today = history.filter(saved => now < saved.started_at + longest_meeting)
  free = Set.of(present.filter(id => not db.is_playing(id)))
  found = pairing.suggest(free, history.map(pair_in), today.map(pair_in))
  Suggestion {
    pairs: found.pairs.map(pair => (player(db, pair.first), player(db, pair.second))),
    sitting_out: found.sitting_out.map(id => account.name_of(db, id)),
    still_playing: present.filter(id => db.is_playing(id)).map(id => account.name_of(db, id)),
  }
}

fn pair_in(saved: Match) -> Pair { Pair { first: saved.first, second: saved.second } }

export query in_play(leader: Staff, db: State) -> List<ShownMatch> {
  db.matches_in_play(leader)
    .map(((id, saved)) => matches.shown(db, Viewer.of_leader(leader), id, saved))
}

// If any of the matches can't start, none does.
// allow(mass-assignment): the game that was seen is only compared.
export mutation start(
  leader: Staff,
  edit db: State,
  edit tx: Tx,
  seen: Seen<ListedGame>,
  pairs: List<Pair>,
) {
  game = games.as_seen(db, Viewer.of_leader(leader), seen)
  if pairs.is_empty() { return }
  var match_ids = List<Text>()
  for pair in pairs {
    match_ids.push(matches.start(edit db, edit tx, game, pair.first, pair.second))
  }

  db.add_round(tx.new_id(), Round { game, started_at: tx.now, match_ids })
  db.take_question_down()
}

pub data ListedRound { key id: Text, game: Text, started_at: Moment, match_count: Int }

pub ListedRound is fields.Fields

// Newest first.
export query list(leader: Staff, db: State) -> List<ListedRound> {
  db.all_rounds(leader).map(((id, round)) => ListedRound {
    id,
    game: round.game.name,
    started_at: round.started_at,
    match_count: round.match_ids.size,
  })
}

// A round's analysis. Its questions are those that have been revealed, newest first.
pub data Talk { slips: List<Slip>, questions: List<PastQuestion> }

// `talk` is none until all the matches have ended, and for a leader who is playing.
pub data ShownRound { game: Game, started_at: Moment, matches: List<ShownMatch>, talk: Talk? }

export query get(leader: Staff, db: State, id: Text) -> ShownRound {
  claim if succeeds {
    db.saved_round(id) is some(kept)
      and result.game == kept.game
      and (result.talk is not none) == (db.is_over(kept) and not db.has_match_on(leader.id))
      and (if result.talk is some(talk) { slips.is_list_for(db, kept, talk.slips) })
  }

  claim succeeds
    == (db.saved_round(id) is some(kept)
      and every match_id in kept.match_ids { db.saved_match(match_id) is not none })

  (round, viewer) = (db.round(leader, id), Viewer.of_leader(leader))
  its_matches = round.match_ids.map(
    match_id => matches.shown(db, viewer, match_id, db.match_for(viewer, match_id))
  )
  may_talk = its_matches.all(shown => shown.outcome is not none) and not db.is_playing(viewer.id)
  ShownRound {
    game: round.game,
    started_at: round.started_at,
    matches: its_matches,
    talk: if may_talk { talk_about(db, leader, id, round) } else { none },
  }
}

fn talk_about(db: State, leader: Staff, id: Str, round: Round) -> Talk {
  viewer = Viewer.of_leader(leader)
  values = db.values_for(viewer, round.game.takes)
  Talk {
    slips: slips.in_round(db, viewer, round),
    questions: db.revealed_questions(leader, id)
      .map(((question_id, asked)) => results.with_names(db, values, question_id, asked)),
  }
}
