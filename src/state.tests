// These tests break each rule in `State.rules` on purpose. The mutations never do, so nothing else
// would notice if a rule were weakened or removed.
import ../share/position { Move }
import ./helpers/sample_match { new_match, played }

const small_game = Game { name: "Towers", heaps: [2, 3], takes: [1, 2] }

// Whether the rules let `user_id` make this edit to `before`, this long after the epoch.
fn is_allowed(
  before: State,
  user_id: Str,
  role: Role,
  make_edit: fn(edit State),
  delay: Duration = 0s,
) -> Bool {
  var after = copy before, tx = saved_state.fake_tx(user_id, Moment.epoch() + delay, role.rank())
  make_edit(edit after)
  saved_state.run_rules(before, after, edit tx)
  tx.broken_rule is none  // It's an Error, whose text() is the rule's message, or else its name.
}

// ## People and games

// It has one game and Cy, whom Max invited.
fn with_cy() -> State {
  var current = State {}
  current.games.insert("towers", small_game)
  current.names.insert("cy", "Cy")
  current.put_invitation("cy", "max")
  current
}

test "only a leader can change a name, or set someone else's" {
  expect is_allowed(with_cy(), "ann", :waiting, current => current.names.put("ann", "Ann"))
  expect not is_allowed(with_cy(), "bo", :waiting, current => current.names.put("ann", "Ann"))
  expect is_allowed(with_cy(), "bo", :leader, current => current.names.put("ann", "Ann"))
  expect not is_allowed(with_cy(), "cy", :student, current => current.names.put("cy", "Lee"))
  expect is_allowed(with_cy(), "cy", :leader, current => current.names.put("cy", "Lee"))
}

test "only a leader sends or withdraws an invitation, and none in someone else's name" {
  role = each(Role.all)
  is_leader = role is :leader | :admin
  expect is_allowed(with_cy(), "lee", role, current => current.put_invitation("kit", "lee"))
    == is_leader
  expect not is_allowed(with_cy(), "lee", role, current => current.put_invitation("kit", "max"))
  expect is_allowed(with_cy(), "lee", role, current => current.remove_invitation("cy")) == is_leader
}

test "only a leader can add, change or remove a game" {
  role = each(Role.all)
  changed = Game { ..small_game, heaps: [9] }
  expect is_allowed(
    with_cy(),
    "ann",
    role,
    current => current.games.put(each("towers", "new"), changed),
  ) == (role is :leader | :admin)
  expect is_allowed(with_cy(), "ann", role, current => current.games.remove("towers"))
    == (role is :leader | :admin)
}

// ## Matches

fn with_match(saved: Match) -> State {
  var current = State {}
  current.add_match("1", saved)
  current
}

fn may_change(user_id: Str, was: Match, now: Match, role: Role = :student) -> Bool {
  is_allowed(with_match(was), user_id, role, current => current.put_match("1", now))
}

test "a match keeps its game and its players" {
  was = new_match()
  expect not may_change("lee", was, Match { ..was, game: small_game }, :admin)
  expect not may_change("lee", was, Match { ..was, first: "cy" }, :admin)
  expect not may_change("lee", was, Match { ..was, second: "cy" }, :admin)
  expect not is_allowed(with_match(was), "lee", :admin, current => current.matches.remove("1"))
}

test "a match that has ended never changes" {
  ended = new_match().resigned_by("ann")
  expect not may_change("ann", ended, new_match())
  expect not may_change("lee", ended, new_match().called_off(), :admin)
}

test "players take turns making legal moves, and take none back" {
  (start, moved) = (new_match(), played(new_match(), [(1, 2)]))
  expect may_change("ann", start, moved)
  expect not may_change(each("bo", "lee"), start, moved, :admin)
  expect not may_change("ann", start, Match { ..start, moves: [Move { heap: 0, count: 1 }] })
  expect not may_change("ann", start, played(moved, [(1, 2)]))
  expect not may_change("ann", moved, start)
  expect not may_change("bo", moved, played(start, [(0, 2), (1, 2)]))
}

test "whoever can't move loses, and nobody else does unless they resign" {
  was = played(new_match(), [(0, 2)])
  ended = played(was, [(1, 3)])
  expect may_change("bo", was, ended)
  expect not may_change("bo", was, Match { ..ended, outcome: none })
  expect not may_change("bo", was, Match { ..ended, outcome: :stuck(:second) })
  expect not may_change("ann", was, Match { ..was, outcome: :stuck(:second) })
  expect may_change("bo", was, was.resigned_by("bo"))
  expect not may_change("ann", was, was.resigned_by("bo"), :admin)
  expect may_change("lee", was, was.called_off(), :leader)
  expect not may_change("ann", was, was.called_off())
  expect not may_change("bo", was, Match { ..ended, outcome: :called_off }, :leader)
  expect not may_change("bo", was, Match { ..ended, outcome: :resigned(:second) })
}

test "nobody is in two matches at once" {
  (first, second) = each(("ann", "cy"), ("cy", "ann"), ("bo", "cy"), ("cy", "bo"))
  for (earlier, next, are_free) in [
    (new_match(), Match { ..new_match(), first, second }, false),
    (new_match().called_off(), Match { ..new_match(), first, second }, true),
    (new_match(), Match { ..new_match(), first: "cy", second: "di" }, true),
  ] {
    expect is_allowed(with_match(earlier), "lee", :leader, current => current.add_match("2", next))
      == are_free
  }
}

// ## Challenges

// Ann has challenged Bo to `new_match`, at the epoch.
fn with_challenge() -> State {
  var current = State {}
  current.put_challenge("ann", challenge_to("bo"))
  current
}

fn challenge_to(to: Str) -> Challenge {
  Challenge { id: "1", to, game: new_match().game, seat: :first, sent_at: Moment.epoch() }
}

fn may_start(user_id: Str, started: Match, role: Role = :student, delay: Duration = 1m) -> Bool {
  is_allowed(with_challenge(), user_id, role, current => current.add_match("1", started), delay)
}

test "a match is started by a leader, or by accepting a challenge" {
  offered = new_match()
  expect may_start("bo", offered) and may_start("lee", offered, :leader)
  expect not may_start(each("ann", "cy"), offered)
  expect not may_start("bo", offered, delay: 1h)
  expect not may_start("bo", Match { ..offered, game: small_game })
  expect not may_start("bo", Match { ..offered, first: "bo", second: "ann" })
  expect not may_start("bo", Match { ..offered, second: "cy" })
}

fn may_save_for_ann(user_id: Str, sent: Challenge) -> Bool {
  is_allowed(with_challenge(), user_id, :admin, current => current.put_challenge("ann", sent), 1m)
}

test "nobody can send a challenge in someone else's name" {
  declined = Challenge { ..challenge_to("bo"), is_declined: true }
  expect may_save_for_ann("ann", challenge_to("cy")) and may_save_for_ann("bo", declined)
  expect not may_save_for_ann(each("bo", "cy"), challenge_to("cy"))
  expect not may_save_for_ann("cy", declined)
}

test "someone who is waiting can't play" {
  role = each(Role.waiting, :student)
  is_in = role is :student
  expect may_change("ann", new_match(), played(new_match(), [(1, 2)]), role) == is_in
  expect may_start("bo", new_match(), role) == is_in
  expect is_allowed(
    with_cy(),
    "ann",
    role,
    current => current.put_challenge("ann", challenge_to("bo")),
  ) == is_in
}

// ## Rounds

test "only a leader adds a round, and it never changes" {
  (role, round) =
    (each(Role.all), Round { game: small_game, started_at: Moment.epoch(), match_ids: ["1"] })
  var before = State {}
  before.add_round("old", round)
  expect is_allowed(before, "lee", role, current => current.add_round("new", round))
    == (role is :leader | :admin)
  changed = Round { ..round, match_ids: ["1", "2"] }
  expect not is_allowed(before, "lee", role, current => current.rounds.put("old", changed))
  expect not is_allowed(before, "lee", role, current => current.rounds.remove("old"))
}

// ## Questions

const one_from_a = Move { heap: 0, count: 1 }
const two_from_a = Move { heap: 0, count: 2 }

fn question_with(answers: [(Text, Move)]) -> Question {
  Question {
    round_id: "1",
    position: small_game.start(),
    answers: Map.of(answers, answer => answer),
  }
}

// The question "q" is up, and Cy has answered it. Ann and Bo are playing.
fn with_question() -> State {
  var current = State {}
  current.add_match("1", new_match())
  current.put_question_up("q", question_with([("cy", one_from_a)]))
  current
}

fn revealed() -> Question {
  Question { ..question_with([("cy", one_from_a)]), is_revealed: true }
}

fn may_save_question(user_id: Str, role: Role, asked: Question) -> Bool {
  is_allowed(with_question(), user_id, role, current => current.put_question("q", asked))
}

test "only a leader asks, reveals or takes down a question" {
  role = each(Role.all)
  expect may_save_question("di", role, revealed()) == (role is :leader | :admin)
  expect is_allowed(
    with_question(),
    "di",
    role,
    current => current.put_question_up("new", question_with([])),
  ) == (role is :leader | :admin)
  expect is_allowed(with_question(), "di", role, current => current.take_question_down())
    == (role is :leader | :admin)
}

test "a question keeps its round and its position" {
  asked = question_with([("cy", one_from_a)])
  expect not may_save_question("lee", :admin, Question { ..asked, round_id: "2" })
  expect not may_save_question("lee", :admin, Question {
    ..asked,
    position: new_match().position(),
  })
}

test "a free student answers the question that's up, with one legal move that never changes" {
  role = each(Role.all)
  cys = (Text("cy"), one_from_a)
  expect may_save_question("di", role, question_with([cys, ("di", two_from_a)]))
    == (role is :student)
  expect not may_save_question("di", role, question_with([cys, ("ed", two_from_a)]))
  expect not may_save_question("di", role, question_with([cys, ("di", Move { heap: 1, count: 3 })]))
  expect not may_save_question("ann", role, question_with([cys, ("ann", two_from_a)]))
  expect not may_save_question("cy", role, question_with([("cy", two_from_a)]))
  expect not may_save_question("cy", role, question_with([]))
  expect not is_allowed(
    with_question(),
    "cy",
    role,
    current => current.put_question_up("new", question_with([cys])),
  )
}

test "a question that has been revealed never changes" {
  var before = with_question(), late = revealed()
  before.put_question("q", revealed())
  late.answers["di"] = two_from_a
  expect not is_allowed(before, "di", :student, current => current.put_question("q", late))
  reopened = Question { ..revealed(), is_revealed: false }
  expect not is_allowed(before, "lee", :admin, current => current.put_question("q", reopened))
  expect not is_allowed(before, "lee", :admin, current => current.questions.remove("q"))
  expect is_allowed(before, "lee", :admin, current => current.take_question_down())
}

test "a question that comes down is dropped, unless it was revealed" {
  expect not is_allowed(with_question(), "lee", :leader, current => { current.question_up = none })

  expect not is_allowed(
    with_question(),
    "lee",
    :leader,
    current => current.put_question("new", question_with([])),
  )
}

test "a round starts with no question up" {
  round = Round { game: small_game, started_at: Moment.epoch(), match_ids: ["1"] }
  expect not is_allowed(with_question(), "lee", :leader, current => current.add_round("new", round))
}
