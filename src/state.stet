// What the server saves. Rows are held in memory, and each change is synced to a log on disk before
// the reply is sent.
part access
part state_rules

import calls
import server/backend { Staff, User }
import server/members
import server/saved_state
import server/store
import ../share/game { Game, Take }
import ../share/outcome { Seat }
import ../share/position { Move, Position }
import ../share/wording
import ./grundy { Values }
import ./match_rules
import ./question_rules
import ./referee { Match }
import ./roles { Role }

// A form shows the message that follows each `where`.
pub type UserName = Text
  where not it.is_blank() and it.char_count() <= 100, "Enter a name of up to 100 characters."

pub data MatchIndexes {
  player: store.Index<Text>,
  playing: store.Index<Text>,
  in_play: store.Index<Moment>,
}

pub MatchIndexes is store.Indexes<Text, Match> {
  fn add_keys(edit self, _id: Text, saved: Match) {
    @player.add(saved.first)
    @player.add(saved.second)
    if saved.outcome is not none { return }
    @in_play.add(saved.started_at)

    // The store refuses any change that would put someone in two matches at once.
    @playing.add_unique(saved.first)
    @playing.add_unique(saved.second)
  }
}

// An offer to play, which is saved under its sender's id. `seat` is the sender's.
pub data Challenge {
  id: Text,
  to: Text,
  game: Game,
  seat: Seat,
  sent_at: Moment,
  is_declined: Bool = false,
}

// After an hour, its sender has probably gone home.
fn Challenge.has_lapsed(self, now: Moment) -> Bool { now >= @sent_at + 1h }

pub fn Challenge.is_open(self, now: Moment) -> Bool {
  claim result == (not @is_declined and now < @sent_at + 60m)

  not @is_declined and not @has_lapsed(now)
}

// Matches that a leader started together. Like them, it has its own copy of its game.
pub data Round { game: Game, started_at: Moment, match_ids: List<Text> }

// One of a round's positions, which has been put to the room. `answers` is by student id.
pub data Question {
  round_id: Text,
  position: Position,
  answers: Map<Text, Move> = Map(),
  is_revealed: Bool = false,
}

pub data QuestionIndexes { revealed_in: store.Index<Text> }

pub QuestionIndexes is store.Indexes<Text, Question> {
  fn add_keys(edit self, _id: Text, asked: Question) {
    if asked.is_revealed { @revealed_in.add(asked.round_id) }
  }
}

// A table that isn't `pub` can only be read through access.stet.
pub type State {
  // By user id. Show these to others, and not email addresses.
  pub names: store.Table<Text, UserName> = store.Table(),
  pub games: store.Table<Text, Game> = store.Table(),  // by id
  matches: store.Table<Text, Match, store.InMemory, MatchIndexes> = store.Table(),  // by id
  challenges: store.Table<Text, Challenge> = store.Table(),  // by sender
  rounds: store.Table<Text, Round> = store.Table(),  // by id
  questions: store.Table<Text, Question, store.InMemory, QuestionIndexes> = store.Table(),  // by id
  question_up: Text? = none,  // its id

  // The id of whoever last sent an invitation, by the id of the account that it's for. It may have
  // been used since.
  invited_by: store.Table<Text, Text> = store.Table(),
}

pub State is store.Tables

pub const database = saved_state.Database<State>.new()

// Users sign in with an email address that they've shown is theirs. Their session is in a cookie.
pub const store_options: saved_state.Options = saved_state.Options {
  members: members.Options {
    token_transport: :cookie,
    names: :confirmed_emails,
    // So that an admin who leaves can be removed by another. Any admin can then demote or disable
    // the rest.
    top_role: Role.admin.rank(),
  },
}

pub fn State.put_match(edit self, id: Str, take saved: Match) { @matches.put(id, saved) }
pub fn State.add_match(edit self, id: Str, take saved: Match) { @matches.insert(id, saved) }
pub fn State.add_round(edit self, id: Str, take round: Round) { @rounds.insert(id, round) }

pub fn State.put_challenge(edit self, sender: Str, take sent: Challenge) {
  @challenges.put(sender, sent)
}

pub fn State.remove_challenge(edit self, sender: Str) { @challenges.remove(sender) }

// Removes the challenge that this person sent, and any that are for them.
pub fn State.remove_challenges_with(edit self, person: Str) {
  for (sender, sent) in @challenges.all().to_list() {
    if sender == person or sent.to == person { @challenges.remove(sender) }
  }
}

pub fn State.put_invitation(edit self, guest: Str, sender: Str) { @invited_by.put(guest, sender) }
pub fn State.remove_invitation(edit self, guest: Str) { @invited_by.remove(guest) }

pub fn State.put_question(edit self, id: Str, take asked: Question) { @questions.put(id, asked) }

// It takes the place of any question that was up.
pub fn State.put_question_up(edit self, id: Str, take asked: Question) {
  require not @questions.has(id)

  @take_question_down()
  @questions.insert(id, asked)
  @question_up = Text(id)
}

// Its answers are only kept if it was revealed.
pub fn State.take_question_down(edit self) {
  id = @question_up.take() else return
  if @questions.get(id)?.is_revealed == false { @questions.remove(id) }
}
