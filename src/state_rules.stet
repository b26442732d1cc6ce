// The rules that every saved change has to pass, by subject. `stet prove` shows that no route can
// break one, and state.tests breaks each on purpose.
part of state

pub State is saved_state.Stored {
  keeps_members = true
  keeps_jobs = true
  staff_role = Role.leader.rank()  // The lowest rank for an export that takes `Staff`.

  // This runs after every change, whichever mutation, job or sign-up made it. If a rule is broken,
  // nothing is saved.
  fn rules(before: State, after: State, edit tx: saved_state.Tx) {
    // A new table won't compile until it's listed here, so that its rules aren't forgotten.
    State {
      names: _,
      games: _,
      matches,
      challenges,
      rounds: _,
      questions: _,
      question_up: _,
      invited_by: _,
    } = after

    rules_for_people(before, after, edit tx)
    rules_for_games(before, after, edit tx)
    rules_for_matches(before, after, edit tx)
    rules_for_challenges(before, after, edit tx)
    rules_for_rounds(before, after, edit tx)
    rules_for_questions(before, after, edit tx)

    // This one spans two subjects. Keep at least one rule here, since only a function with a
    // `proved require` of its own passes on those above, for each route to prove.
    nothing_is_played = matches.all_changes(before.matches, (_, _, _) => false)
      and challenges.all_changes(before.challenges, (_, _, _) => false)
    newcomers_do_not_play = tx.keeps_rule(
      "someone who is waiting can't play",
      nothing_is_played or tx.role >= Role.student.rank(),
    )
    proved require newcomers_do_not_play
  }
}

fn is_by_leader(tx: saved_state.Tx) -> Bool { tx.role >= Role.leader.rank() }

fn rules_for_people(before: State, after: State, edit tx: saved_state.Tx) {
  State { names, invited_by, .. } = after
  is_leader = is_by_leader(tx)

  only_own_first_name =
    names.all_changes(before.names, (member_id, was, _) => member_id == tx.user_id and was is none)
  only_leaders_rename = tx.keeps_rule(
    "only a leader can change a name, or set someone else's",
    only_own_first_name or is_leader,
  )
  proved require only_leaders_rename

  only_own_invitations = invited_by.all_changes(
    before.invited_by,
    (_, _, sender) => is_leader and (sender is none or sender == tx.user_id),
  )
  only_leaders_invite = tx.keeps_rule(
    "only a leader sends or withdraws an invitation, and none in someone else's name",
    only_own_invitations,
  )
  proved require only_leaders_invite
}

fn rules_for_games(before: State, after: State, edit tx: saved_state.Tx) {
  State { games, .. } = after

  games_are_untouched = games.all_changes(before.games, (_, _, _) => false)
  only_leaders_change_games = tx.keeps_rule(
    "only a leader can add, change or remove a game",
    games_are_untouched or is_by_leader(tx),
  )
  proved require only_leaders_change_games
}

fn rules_for_matches(before: State, after: State, edit tx: saved_state.Tx) {
  State { matches, .. } = after
  is_leader = is_by_leader(tx)

  setups_stay =
    matches.all_changes(before.matches, (_, was, now) => match_rules.keeps_its_setup(was, now))
  matches_keep_their_setup = tx.keeps_rule("a match keeps its game and its players", setups_stay)
  proved require matches_keep_their_setup

  results_stay =
    matches.all_changes(before.matches, (_, was, now) => match_rules.stays_ended(was, now))
  ended_matches_never_change = tx.keeps_rule("a match that has ended never changes", results_stay)
  proved require ended_matches_never_change

  moves_are_fair = matches.all_changes(
    before.matches,
    (_, was, now) => match_rules.moves_fairly(was, now, tx.user_id),
  )
  players_take_legal_turns =
    tx.keeps_rule("players take turns making legal moves, and take none back", moves_are_fair)
  proved require players_take_legal_turns

  // An illegal move has been refused above, and leaves no board to judge.
  endings_are_fair = not moves_are_fair
    or matches.all_changes(
      before.matches,
      (_, was, now) => match_rules.ends_fairly(was, now, tx.user_id, is_leader),
    )
  matches_end_fairly = tx.keeps_rule(
    "whoever can't move loses, and nobody else does unless they resign",
    endings_are_fair,
  )
  proved require matches_end_fairly

  // Only a new match can break this, since the others keep their players and stay ended.
  one_match_each = matches.all_changes(before.matches, (_, was, now) => {
    started = now else return true
    was is not none
      or (matches.count_by(it => it.playing, started.first) <= 1
        and matches.count_by(it => it.playing, started.second) <= 1)
  })

  nobody_plays_twice_at_once = tx.keeps_rule("nobody is in two matches at once", one_match_each)
  proved require nobody_plays_twice_at_once
}

fn rules_for_challenges(before: State, after: State, edit tx: saved_state.Tx) {
  State { matches, challenges, .. } = after

  all_were_agreed = matches.all_changes(before.matches, (_, was, now) => {
    started = now else return true
    sender = if started.first == tx.user_id { started.second } else { started.first }
    was is not none
      or (before.challenges.get(sender) is some(sent)
        and sent.to == tx.user_id
        and sent.is_open(tx.now)
        and match_rules.is_as_offered(started, sender, sent))
  })

  students_start_only_by_accepting = tx.keeps_rule(
    "a match is started by a leader, or by accepting a challenge",
    is_by_leader(tx) or all_were_agreed,
  )
  proved require students_start_only_by_accepting

  only_own_challenges = challenges.all_changes(before.challenges, (sender, was, now) => {
    saved = now else return true
    sender == tx.user_id
      or (was is some(sent)
        and sent.to == tx.user_id
        and saved == Challenge { ..sent, is_declined: true })
  })

  no_challenge_is_forged =
    tx.keeps_rule("nobody can send a challenge in someone else's name", only_own_challenges)
  proved require no_challenge_is_forged
}

fn rules_for_rounds(before: State, after: State, edit tx: saved_state.Tx) {
  State { rounds, question_up, .. } = after

  rounds_stay = rounds.all_changes(before.rounds, (_, was, _) => was is none and is_by_leader(tx))
  rounds_are_only_added_by_leaders =
    tx.keeps_rule("only a leader adds a round, and it never changes", rounds_stay)
  proved require rounds_are_only_added_by_leaders

  no_round_starts = rounds.all_changes(before.rounds, (_, _, _) => false)
  rounds_start_with_no_question =
    tx.keeps_rule("a round starts with no question up", no_round_starts or question_up is none)
  proved require rounds_start_with_no_question
}

fn rules_for_questions(before: State, after: State, edit tx: saved_state.Tx) {
  State { questions, question_up, .. } = after
  is_leader = is_by_leader(tx)

  only_answers_change = question_up == before.question_up
    and questions.all_changes(
      before.questions,
      (_, was, now) => was?.is_revealed == now?.is_revealed,
    )
  only_leaders_run_questions = tx.keeps_rule(
    "only a leader asks, reveals or takes down a question",
    only_answers_change or is_leader,
  )
  proved require only_leaders_run_questions

  positions_stay = questions.all_changes(
    before.questions,
    (_, was, now) => question_rules.keeps_its_position(was, now),
  )
  questions_keep_their_position =
    tx.keeps_rule("a question keeps its round and its position", positions_stay)
  proved require questions_keep_their_position

  is_free_student =
    tx.role >= Role.student.rank() and not is_leader and not before.is_playing(tx.user_id)
  answers_are_fair = questions.all_changes(before.questions, (id, was, now) => {
    may_answer = is_free_student and before.question_up == id
    question_rules.is_answered_fairly(was, now, tx.user_id, may_answer)
  })

  only_free_students_answer = tx.keeps_rule(
    "a free student answers the question that's up, with one legal move that never changes",
    answers_are_fair,
  )
  proved require only_free_students_answer

  reveals_stay = questions.all_old_rows(before.questions, was => not was.is_revealed)
  revealed_questions_never_change =
    tx.keeps_rule("a question that has been revealed never changes", reveals_stay)
  proved require revealed_questions_never_change

  none_is_left_open = questions.all_changes(
    before.questions,
    (id, _, now) => now is none or question_up == id,
  )
    and (before.question_up == question_up
      or not (before.question_up is some(last) and questions.get(last)?.is_revealed == false))
  unrevealed_questions_are_dropped = tx.keeps_rule(
    "a question that comes down is dropped, unless it was revealed",
    none_is_left_open,
  )
  proved require unrevealed_questions_are_dropped
}
