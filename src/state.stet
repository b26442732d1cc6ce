// What the server saves, and the rules that it follows. Rows are held in memory, and each change is
// synced to a log on disk before the reply is sent.
part access

import calls
import server/backend { Staff, User }
import server/members
import server/saved_state
import server/store
import ../share/game { Game, Take }
import ../share/outcome { Seat }
import ../share/position { Move, Position }
import ../share/wording
import ./grundy { Values }
import ./match_rules
import ./question_rules
import ./referee { Match }
import ./roles { Role }

// A form shows the message that follows each `where`.
pub type UserName = Text
  where not it.is_blank() and it.char_count() <= 100, "Enter a name of up to 100 characters."

pub data MatchIndexes {
  player: store.Index<Text>,
  playing: store.Index<Text>,
  in_play: store.Index<Moment>,
}

pub MatchIndexes is store.Indexes<Text, Match> {
  fn add_keys(edit self, _id: Text, saved: Match) {
    @player.add(saved.first)
    @player.add(saved.second)
    if saved.outcome is not none { return }
    @in_play.add(saved.started_at)

    // The store refuses any change that would put someone in two matches at once.
    @playing.add_unique(saved.first)
    @playing.add_unique(saved.second)
  }
}

// An offer to play, which is saved under its sender's id. `seat` is the sender's.
pub data Challenge {
  id: Text,
  to: Text,
  game: Game,
  seat: Seat,
  sent_at: Moment,
  is_declined: Bool = false,
}

// After an hour, its sender has probably gone home.
fn Challenge.has_lapsed(self, now: Moment) -> Bool { now >= @sent_at + 1h }

pub fn Challenge.is_open(self, now: Moment) -> Bool {
  claim result == (not @is_declined and now < @sent_at + 60m)

  not @is_declined and not @has_lapsed(now)
}

// Matches that a leader started together. Like them, it has its own copy of its game.
pub data Round { game: Game, started_at: Moment, match_ids: List<Text> }

// One of a round's positions, which has been put to the room. `answers` is by student id.
pub data Question {
  round_id: Text,
  position: Position,
  answers: Map<Text, Move> = Map(),
  is_revealed: Bool = false,
}

pub data QuestionIndexes { revealed_in: store.Index<Text> }

pub QuestionIndexes is store.Indexes<Text, Question> {
  fn add_keys(edit self, _id: Text, asked: Question) {
    if asked.is_revealed { @revealed_in.add(asked.round_id) }
  }
}

// A table that isn't `pub` can only be read through access.stet.
pub type State {
  // By user id. Show these to others, and not email addresses.
  pub names: store.Table<Text, UserName> = store.Table(),
  pub games: store.Table<Text, Game> = store.Table(),  // by id
  matches: store.Table<Text, Match, store.InMemory, MatchIndexes> = store.Table(),  // by id
  challenges: store.Table<Text, Challenge> = store.Table(),  // by sender
  rounds: store.Table<Text, Round> = store.Table(),  // by id
  questions: store.Table<Text, Question, store.InMemory, QuestionIndexes> = store.Table(),  // by id
  question_up: Text? = none,  // its id

  // The id of whoever last sent an invitation, by the id of the account that it's for. It may have
  // been used since.
  invited_by: store.Table<Text, Text> = store.Table(),
}

pub State is store.Tables

pub const database = saved_state.Database<State>.new()

// Users sign in with an email address that they've shown is theirs. Their session is in a cookie.
pub const store_options: saved_state.Options = saved_state.Options {
  members: members.Options {
    token_transport: :cookie,
    names: :confirmed_emails,
    // So that an admin who leaves can be removed by another. Any admin can then demote or disable
    // the rest, so say that in your README.
    top_role: Role.admin.rank(),
  },
}

pub State is saved_state.Stored {
  keeps_members = true
  keeps_jobs = true
  staff_role = Role.leader.rank()  // The lowest rank for an export that takes `Staff`.

  // This runs after every change, whichever mutation, job or sign-up made it. If a rule is broken,
  // nothing is saved. Those that say `keeps_rule` are also proved for every mutation.
  fn rules(before: State, after: State, edit tx: saved_state.Tx) {
    State { names, games, matches, challenges, rounds, questions, question_up, invited_by } = after
    is_leader = tx.role >= Role.leader.rank()

    only_own_first_name = names.all_changes(
      before.names,
      (member_id, was, _) => member_id == tx.user_id and was is none,
    )
    kept_names = tx.keeps_rule(
      "only a leader can change a name, or set someone else's",
      only_own_first_name or is_leader,
    )
    proved require kept_names

    nothing_is_played = matches.all_changes(before.matches, (_, _, _) => false)
      and challenges.all_changes(before.challenges, (_, _, _) => false)
    kept_out = tx.keeps_rule(
      "someone who is waiting can't play",
      nothing_is_played or tx.role >= Role.student.rank(),
    )
    proved require kept_out

    games_are_untouched = games.all_changes(before.games, (_, _, _) => false)
    kept_games = tx.keeps_rule(
      "only a leader can add, change or remove a game",
      games_are_untouched or is_leader,
    )
    proved require kept_games

    setups_stay =
      matches.all_changes(before.matches, (_, was, now) => match_rules.keeps_its_setup(was, now))
    kept_setups = tx.keeps_rule("a match keeps its game and its players", setups_stay)
    proved require kept_setups

    results_stay =
      matches.all_changes(before.matches, (_, was, now) => match_rules.stays_ended(was, now))
    kept_results = tx.keeps_rule("a match that has ended never changes", results_stay)
    proved require kept_results

    moves_are_fair = matches.all_changes(
      before.matches,
      (_, was, now) => match_rules.moves_fairly(was, now, tx.user_id),
    )
    kept_moves =
      tx.keeps_rule("players take turns making legal moves, and take none back", moves_are_fair)
    proved require kept_moves

    // An illegal move has been refused above, and leaves no board to judge.
    endings_are_fair = not moves_are_fair
      or matches.all_changes(
        before.matches,
        (_, was, now) => match_rules.ends_fairly(was, now, tx.user_id, is_leader),
      )
    kept_endings = tx.keeps_rule(
      "whoever can't move loses, and nobody else does unless they resign",
      endings_are_fair,
    )
    proved require kept_endings

    // Only a new match can break this, since the others keep their players and stay ended.
    one_match_each = matches.all_changes(before.matches, (_, was, now) => {
      started = now else return true
      was is not none
        or (matches.count_by(it => it.playing, started.first) <= 1
          and matches.count_by(it => it.playing, started.second) <= 1)
    })

    kept_one_each = tx.keeps_rule("nobody is in two matches at once", one_match_each)
    proved require kept_one_each

    all_were_agreed = matches.all_changes(before.matches, (_, was, now) => {
      started = now else return true
      sender = if started.first == tx.user_id { started.second } else { started.first }
      was is not none
        or (before.challenges.get(sender) is some(sent)
          and sent.to == tx.user_id
          and sent.is_open(tx.now)
          and match_rules.is_as_offered(started, sender, sent))
    })

    kept_agreed = tx.keeps_rule(
      "a match is started by a leader, or by accepting a challenge",
      is_leader or all_were_agreed,
    )
    proved require kept_agreed

    only_own_challenges = challenges.all_changes(before.challenges, (sender, was, now) => {
      saved = now else return true
      sender == tx.user_id
        or (was is some(sent)
          and sent.to == tx.user_id
          and saved == Challenge { ..sent, is_declined: true })
    })

    kept_challenges =
      tx.keeps_rule("nobody can send a challenge in someone else's name", only_own_challenges)
    proved require kept_challenges

    rounds_stay = rounds.all_changes(before.rounds, (_, was, _) => was is none and is_leader)
    kept_rounds = tx.keeps_rule("only a leader adds a round, and it never changes", rounds_stay)
    proved require kept_rounds

    only_answers_change = question_up == before.question_up
      and questions.all_changes(
        before.questions,
        (_, was, now) => was?.is_revealed == now?.is_revealed,
      )
    kept_leading = tx.keeps_rule(
      "only a leader asks, reveals or takes down a question",
      only_answers_change or is_leader,
    )
    proved require kept_leading

    positions_stay = questions.all_changes(
      before.questions,
      (_, was, now) => question_rules.keeps_its_position(was, now),
    )
    kept_positions = tx.keeps_rule("a question keeps its round and its position", positions_stay)
    proved require kept_positions

    is_free_student =
      tx.role >= Role.student.rank() and not is_leader and not before.is_playing(tx.user_id)
    answers_are_fair = questions.all_changes(before.questions, (id, was, now) => {
      may_answer = is_free_student and before.question_up == id
      question_rules.is_answered_fairly(was, now, tx.user_id, may_answer)
    })

    kept_answers = tx.keeps_rule(
      "a free student answers the question that's up, with one legal move that never changes",
      answers_are_fair,
    )
    proved require kept_answers

    reveals_stay = questions.all_old_rows(before.questions, was => not was.is_revealed)
    kept_reveals = tx.keeps_rule("a question that has been revealed never changes", reveals_stay)
    proved require kept_reveals

    none_is_left_open = questions.all_changes(
      before.questions,
      (id, _, now) => now is none or question_up == id,
    )
      and (before.question_up == question_up
        or not (before.question_up is some(last) and questions.get(last)?.is_revealed == false))
    kept_dropping = tx.keeps_rule(
      "a question that comes down is dropped, unless it was revealed",
      none_is_left_open,
    )
    proved require kept_dropping

    no_round_starts = rounds.all_changes(before.rounds, (_, _, _) => false)
    kept_quiet =
      tx.keeps_rule("a round starts with no question up", no_round_starts or question_up is none)
    proved require kept_quiet

    only_own_invitations = invited_by.all_changes(
      before.invited_by,
      (_, _, sender) => is_leader and (sender is none or sender == tx.user_id),
    )
    kept_invitations = tx.keeps_rule(
      "only a leader sends or withdraws an invitation, and none in someone else's name",
      only_own_invitations,
    )
    proved require kept_invitations
  }
}

pub fn State.put_match(edit self, id: Str, take saved: Match) { @matches.put(id, saved) }
pub fn State.add_match(edit self, id: Str, take saved: Match) { @matches.insert(id, saved) }
pub fn State.add_round(edit self, id: Str, take round: Round) { @rounds.insert(id, round) }

pub fn State.put_challenge(edit self, sender: Str, take sent: Challenge) {
  @challenges.put(sender, sent)
}

pub fn State.remove_challenge(edit self, sender: Str) { @challenges.remove(sender) }

// Removes the challenge that this person sent, and any that are for them.
pub fn State.remove_challenges_with(edit self, person: Str) {
  for (sender, sent) in @challenges.all().to_list() {
    if sender == person or sent.to == person { @challenges.remove(sender) }
  }
}

pub fn State.put_invitation(edit self, guest: Str, sender: Str) { @invited_by.put(guest, sender) }
pub fn State.remove_invitation(edit self, guest: Str) { @invited_by.remove(guest) }

pub fn State.put_question(edit self, id: Str, take asked: Question) { @questions.put(id, asked) }

// It takes the place of any question that was up.
pub fn State.put_question_up(edit self, id: Str, take asked: Question) {
  require not @questions.has(id)

  @take_question_down()
  @questions.insert(id, asked)
  @question_up = Text(id)
}

// Its answers are only kept if it was revealed.
pub fn State.take_question_down(edit self) {
  id = @question_up.take() else return
  if @questions.get(id)?.is_revealed == false { @questions.remove(id) }
}
