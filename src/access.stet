// Who may see what. Queries and mutations get their rows from these functions, and don't test the
// caller themselves.
part of state

// A caller who has been let in to the circle. Only this module can make one, so a query can't skip
// the check or ask as someone else.
pub check Viewer { pub readonly id: Text, pub readonly is_leader: Bool }

pub fn Viewer.new(user: User) -> Viewer {
  claim succeeds == (user.role >= Role.student.rank())
  claim if succeeds {
    result.id == user.id and result.is_leader == (user.role >= Role.leader.rank())
  }

  if user.role < Role.student.rank() {
    fail calls.forbidden("Your circle's leader hasn't let you in yet.").with_code("waiting")
  }

  Viewer { id: user.id, is_leader: user.role >= Role.leader.rank() }
}

pub fn Viewer.of_leader(leader: Staff) -> Viewer { Viewer { id: leader.id, is_leader: true } }

// Every member may see every game. They're by id, oldest first.
pub fn State.games_for(self, _viewer: Viewer) -> List<(Text, Game)> { @games.all().to_list() }

pub fn State.game(self, _viewer: Viewer, id: Str) -> Game {
  @games.get(id) else fail calls.not_found("That game has been removed.")
}

// The ids of those whose last invitation came from `sender`, whether or not they've used it.
pub fn State.guests_of(self, _leader: Staff, sender: Str) -> List<Text> {
  @invited_by.all().keys().filter(guest => @invited_by.get(guest) == sender)
}

// ## Matches
// A match is seen by its two players, and by leaders.

// Claims read a match with this, whoever may see it. Code can't call it.
pub spec fn State.saved_match(self, id: Str) -> Match? { @matches.row(id) }

pub spec fn State.changed_only_match(self, before: State, id: Str) -> Bool {
  @matches.differs_only_at(before.matches, id)
    and identical(self, State { ..before, matches: @matches })
}

// Whether this user has been let in, and is a leader or one of the match's players.
pub spec fn may_see(user: User, saved: Match) -> Bool {
  user.role >= Role.leader.rank()
    or (user.role >= Role.student.rank() and (user.id == saved.first or user.id == saved.second))
}

pub fn State.match_for(self, viewer: Viewer, id: Str) -> Match {
  claim succeeds
    == (@matches.row(id) is some(row)
      and (viewer.is_leader or viewer.id == row.first or viewer.id == row.second))
  claim if succeeds { @matches.row(id) is some(row) and identical(result, row) }

  refusal = calls.not_found("There's no such match, or it isn't one of yours.")
  saved = @matches.get(id) else fail refusal
  if not viewer.is_leader and saved.seat_of(viewer.id) is none { fail refusal }
  saved
}

// What it means to be playing. This looks at every saved match, where the code uses an index.
pub spec fn State.has_match_on(self, person: Str) -> Bool {
  any id: Text { @matches.row(id) is some(saved) and is_on_for(saved, person) }
}

pub spec fn is_on_for(saved: Match, person: Str) -> Bool {
  saved.outcome is none and (saved.first == person or saved.second == person)
}

pub fn State.current_match(self, viewer: Viewer) -> (Text, Match)? {
  claim (result is none) == not @has_match_on(viewer.id)
  claim if result is some((id, found)) {
    @matches.row(id) is some(saved) and identical(found, saved) and is_on_for(saved, viewer.id)
  }

  @matches.find(it => it.playing, viewer.id)
}

pub fn State.is_playing(self, person: Str) -> Bool {
  claim result == @has_match_on(person)

  @matches.count_by(it => it.playing, person) > 0
}

pub spec fn State.has_ended_for(self, id: Str, person: Str) -> Bool {
  @matches.row(id) is some(saved)
    and saved.outcome is not none
    and (saved.first == person or saved.second == person)
}

pub fn State.ended_match_ids(self, viewer: Viewer, person: Str) -> List<Text> {
  claim succeeds == ((viewer.is_leader or person == viewer.id) and @names.row(person) is not none)
  claim if succeeds {
    every id: Text { result.has(id) == @has_ended_for(id, person) }
  }

  claim if succeeds {
    every i in 0..result.size {
      every j in 0..i { result[j] != result[i] }
    }
  }

  if person != viewer.id and not viewer.is_leader {
    fail calls.forbidden("Only a leader can see someone else's matches.")
  }

  if not @names.has(person) { fail calls.not_found("There's no such person.") }
  theirs = @matches.all_with_key(it => it.player, person).to_list()
  theirs.filter(((_, saved)) => saved.outcome is not none).map(((id, _)) => id)
}

// These lists have each match with its id, oldest first.
pub fn State.all_matches(self, _leader: Staff) -> List<(Text, Match)> { @matches.all().to_list() }

pub fn State.matches_in_play(self, _leader: Staff) -> List<(Text, Match)> {
  @matches.all_by(it => it.in_play).to_list()
}

// ## Challenges
// A challenge is seen by its sender and by the person it's for.

pub spec fn State.saved_challenge(self, sender: Str) -> Challenge? { @challenges.row(sender) }

// Whether `sender` has an open challenge with this id, and it's for `person`.
pub spec fn State.is_open_to(self, person: Str, sender: Str, id: Str, now: Moment) -> Bool {
  @challenges.row(sender) is some(sent)
    and sent.id == id
    and sent.to == person
    and sent.is_open(now)
}

pub fn State.challenge_by(self, viewer: Viewer, now: Moment) -> Challenge? {
  sent = try @challenges.get(viewer.id)
  if sent.has_lapsed(now) { none } else { sent }
}

// Each comes with its sender's id.
pub fn State.challenges_to(self, viewer: Viewer, now: Moment) -> List<(Text, Challenge)> {
  @challenges.all().to_list().filter(((_, sent)) => sent.to == viewer.id and sent.is_open(now))
}

pub fn State.challenge_to_answer(
  self,
  _viewer: Viewer,
  tx: saved_state.Tx,
  sender: Str,
  id: Str,
) -> Challenge {
  if @challenges.get(sender) is some(sent)
      and sent.id == id
      and sent.to == tx.user_id
      and sent.is_open(tx.now) {
    return sent
  }

  fail calls.not_found("That challenge is no longer open.")
}

// ## Rounds
// Only leaders see a round.

pub spec fn State.saved_round(self, id: Str) -> Round? { @rounds.row(id) }

pub spec fn State.is_over(self, round: Round) -> Bool {
  every id in round.match_ids {
    @matches.row(id) is some(saved) and saved.outcome is not none
  }
}

// Each comes with its id, newest first.
pub fn State.all_rounds(self, _leader: Staff) -> List<(Text, Round)> {
  @rounds.all().reversed().to_list()
}

pub fn State.round(self, _leader: Staff, id: Str) -> Round {
  @rounds.get(id) else fail calls.not_found("There's no such round.")
}

// ## Questions
// A question is analysis, so it's seen by every member who isn't playing. These give all of its
// answers, so a route has to choose what it sends.

pub spec fn State.saved_question(self, id: Str) -> Question? { @questions.row(id) }

// Each comes with its id.
pub spec fn State.saved_questions(self) -> [(Text, Question)] { @questions.entries() }

pub spec fn State.is_up(self, id: Str) -> Bool {
  @question_up == id and @questions.row(id) is not none
}

pub spec fn State.has_no_question_up(self) -> Bool {
  every id: Text { not @is_up(id) }
}

pub spec fn State.changed_only_question(self, before: State, id: Str) -> Bool {
  @questions.differs_only_at(before.questions, id)
    and identical(self, State { ..before, questions: @questions })
}

pub fn State.question_for(self, viewer: Viewer) -> (Text, Question)? {
  if @is_playing(viewer.id) { return none }
  id = try @question_up
  (id, try @questions.get(id))
}

pub fn State.question_to_answer(self, viewer: Viewer, tx: saved_state.Tx, id: Str) -> Question {
  if viewer.is_leader { fail calls.forbidden("Leaders don't answer.") }
  @check_is_not_playing(tx.user_id)
  @question_if_up(id)
}

pub fn State.question_to_lead(self, _leader: Staff, id: Str) -> Question { @question_if_up(id) }

// Newest first.
pub fn State.revealed_questions(self, _leader: Staff, round_id: Str) -> List<(Text, Question)> {
  @questions.all_with_key(it => it.revealed_in, round_id).reversed().to_list()
}

// What this person faced and chose, in each question that has been revealed. An open one is left
// out, since counting it would tell whether their answer wins.
pub fn State.revealed_answers(self, viewer: Viewer, person: Str) -> List<(Position, Move)> {
  claim succeeds == (viewer.is_leader or person == viewer.id)
  claim if succeeds { result == answers_among(@questions.entries(), person) }

  if person != viewer.id and not viewer.is_leader {
    fail calls.forbidden("Only a leader can see someone else's answers.")
  }

  var theirs = List<(Position, Move)>()
  for done, id in @questions.all().keys() {
    invariant theirs == answers_among(@questions.entries()[..done], person)

    // `get` would copy everyone's answers, once for each person in Progress.
    if @questions.read(id, asked => asked.revealed_answer(person)) is some(some(given)) {
      theirs.push(given)
    }
  }

  theirs
}

pub spec fn answers_among(rows: [(Text, Question)], person: Str) -> [(Position, Move)] {
  rows.filter_map(((_, asked)) => asked.revealed_answer(person))
}

fn Question.revealed_answer(self, person: Str) -> (Position, Move)? {
  if not @is_revealed { return none }
  move = try @answers.get(person)
  (@position, move)
}

fn State.question_if_up(self, id: Str) -> Question {
  if @question_up == id and @questions.get(id) is some(asked) { return asked }
  fail calls.not_found("That question is no longer up.")
}

// ## Analysis
// All analysis starts from a game's Grundy values, and this is the only way to get those. Someone
// who is playing gets none, since any other match or game might be just like theirs.

pub fn State.values_for(self, viewer: Viewer, takes: [Take]) -> Values {
  claim succeeds == not @has_match_on(viewer.id)

  @check_is_not_playing(viewer.id)
  Values(takes)
}

fn State.check_is_not_playing(self, person: Str) {
  if @is_playing(person) {
    fail calls.forbidden(wording.no_peeking).with_code("playing")
  }
}

pub spec fn State.may_review(self, user: User, id: Str) -> Bool {
  @matches.row(id) is some(saved)
    and may_see(user, saved)
    and saved.outcome is not none
    and not @has_match_on(user.id)
}

// Not even a leader may review a match that's still on, since their screen may be on a projector.
pub fn State.match_to_review(self, viewer: Viewer, id: Str) -> (Match, Values) {
  claim if succeeds { result.0.outcome is not none }

  saved = @match_for(viewer, id)
  if saved.outcome is none {
    fail calls.forbidden("The review opens when this match ends.")
  }

  values = @values_for(viewer, saved.game.takes)
  (saved, values)
}
