// These tests break each rule in `State.rules` on purpose. The mutations never do, so nothing else
// would notice if a rule were weakened or removed.

fn towers() -> Game { Game { name: "Towers", heaps: [2, 3], takes: [1, 2] } }

// Returns whether the rules let `user_id` make this edit, starting from a State that has one game.
fn is_allowed(user_id: Str, role: Int = 0, make_edit: fn(edit State)) -> Bool {
  var before = State {}
  before.games.insert("towers", towers())
  var after = copy before, tx = saved_state.fake_tx(user_id, Moment.epoch(), role)
  make_edit(edit after)
  saved_state.run_rules(before, after, edit tx)
  tx.broken_rule is none  // It's an Error, whose text() is the rule's message, or else its name.
}

test "only a leader can set someone else's name" {
  expect is_allowed("ann", current => current.names.put("ann", "Ann"))
  expect not is_allowed("bo", current => current.names.put("ann", "Ann"))
  expect is_allowed("bo", Role.leader.rank(), current => current.names.put("ann", "Ann"))
}

test "only a leader can add, change or remove a game" {
  role = each(Role.all)
  changed = Game { ..towers(), heaps: [9] }
  expect is_allowed(
    "ann",
    role.rank(),
    current => current.games.put(each("towers", "new"), changed),
  ) == (role is :leader | :admin)
  expect is_allowed("ann", role.rank(), current => current.games.remove("towers"))
    == (role is :leader | :admin)
}
