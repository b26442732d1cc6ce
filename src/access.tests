import calls { Edit }
import server/access_test { Customer }
import server/request_search
import server/scenarios { Reply, TestClient, anonymous, checkpoint }
import server/two_worlds
import ./account { UserName }
import ./challenges
import ./games
import ./helpers/accounts { Account, invited, joined, mailed_code, signed_in }
import ./helpers/circle { Circle, seesaw, towers }
import ./helpers/pebbles { Pebbles }
import ./helpers/steps { add_game, answer, send_challenge, start_by_challenge }
import ./main { play }
import ./matches
import ./people
import ./progress
import ./questions
import ./reset
import ./reviews
import ./rounds

// This fails if a user can see or change what's another's, or use what's only for staff. It finds
// each export by itself. What the circle is meant to share is listed here.
test "each route keeps users apart" with scenarios {
  set_time_limit(5m)
  access_test.run(play, set_up_users, [
    :shared("/_calls/account/join"),
    :shared("/_calls/reset/*"),
    :shared("/_calls/games/list"),
    :shared("/_calls/challenges/opponents"),
    // Every student gets the question that's up, and may answer it.
    :shared_reply("/_calls/questions/current"),
    :shared_input("/_calls/questions/answer", "id"),
    // A retry's reply depends only on a game's rule and what was sent. Its `id` is still tested.
    :shared_reply("/_calls/reviews/reply"),
    // A password may be any text, even one that happens to be an id.
    :shared_input("/_calls/account/change_password", "new_password"),
    // Any member may challenge any other, to any of the games.
    :shared_input("/_calls/challenges/send", "to"),
    :shared_input("/_calls/challenges/send", "id"),
  ])
}

// The test above lets a `:shared` route send anything. This one plays a scene twice, changing only
// a secret, and fails if any route then sends an outsider something different. Those that follow
// do the same for the circle's other secrets.
test "only a leader can tell what a member's email address is" with scenarios {
  set_time_limit(5m)
  two_worlds.run(play, worlds => {
    (admin, bo) = (signed_in("admin"), invited("bo"))
    _ = worlds.secretly_either(
      owner: admin,
      outsiders: [bo.client, anonymous()],
      () => admin.post_call(Server.people.invite("Ann", "ann@example.com", :student)),
      () => admin.post_call(Server.people.invite("Ann", "amy@example.com", :student)),
    )
  })
}

test "another student can't tell how a match went" with scenarios {
  set_time_limit(5m)
  two_worlds.run(play, worlds => {
    (club, cy) = (Circle(), invited("cy"))
    id = club.match_after([])
    _ = worlds.secretly_either(
      owner: club.ann.client,
      outsiders: [cy.client, anonymous()],
      () => club.ann.client.post_call(Server.matches.resign(id)),
      () => {
        club.ann.client.send(Server.matches.move(id, 0, 0, 1))
        club.bo.client.post_call(Server.matches.resign(id))
      },
    )

    expect cy.client.send(Server.matches.move(id, 1, 0, 1)) fails e and e.kind is :not_found
    expect anonymous().send(Server.matches.move(id, 1, 0, 1)) fails e and e.kind is :signed_out
  })
}

test "a student who is playing can't tell who is winning at the next table" with scenarios {
  set_time_limit(5m)
  two_worlds.run(play, worlds => {
    (club, cy, di) = (Circle(), invited("cy"), invited("di"))
    start_by_challenge(club.listed, cy, di)

    // In one world Ann keeps the win in both of her matches, and in the other she lets it slip.
    _ = worlds.secretly_either(
      owner: club.leader,
      outsiders: [cy.client],
      () => open_twice(club, 1),
      () => open_twice(club, 0),
    )

    expect send_challenge(club.listed, cy, club.ann) fails e and e.kind is :invalid
  })
}

// Ann takes 1 from this heap and resigns, and then makes the same move in a new match.
fn open_twice(club: Circle, heap: Int) -> Reply {
  club.ann.client.send(Server.matches.resign(club.match_after([(heap, 1)])))
  club.ann.client.post_call(Server.matches.move(club.match_after([]), 0, heap, 1))
}

test "someone who is waiting can't tell anything about the circle" with scenarios {
  set_time_limit(5m)
  two_worlds.run(play, worlds => {
    (club, cy, newcomer) = (Circle(), invited("cy"), joined("gus"))
    _ = worlds.secretly(owner: club.leader, outsiders: [newcomer], () => {
      _ = club.leader.send(Server.people.invite("di", "di@example.com", :student))
      _ = add_game(club.leader, towers)
      _ = send_challenge(club.listed, cy, club.ann)
      reply = open_twice(club, 0)
      _ = club.leader.send(Server.questions.ask(club.leader.send(Server.rounds.list())[1].id, [
        4, 5,
      ]))
      reply
    })
  })
}

test "until Reveal, nobody else can tell what a student answered" with scenarios {
  set_time_limit(5m)
  two_worlds.run(play, worlds => {
    room = Pebbles()
    id = room.ask([2, 3])
    answer(room.ben, id, 0, 2)
    _ = worlds.secretly_either(
      owner: room.ann.client,
      outsiders: [room.ben.client, room.cal.client],
      () => room.ann.client.post_call(Server.questions.answer(id, 0, 2)),  // This wins.
      () => room.ann.client.post_call(Server.questions.answer(id, 1, 2)),
    )

    make_hard_calls(room)
  })
}

// The test above can't have a leader as an outsider, since it would press Reveal.
test "until Reveal, a leader is sent the same whatever was answered" with scenarios {
  play(() => {
    room = Pebbles()
    sent = [0, 1].map(heap => {
      id = room.ask([2, 3])
      answer(room.ann, id, heap, 2)
      asks = [
        room.leader.new_call(Server.questions.current()),
        room.leader.new_call(Server.rounds.get(room.round_id)),
        room.leader.new_call(Server.rounds.list()),
        room.leader.new_call(Server.progress.everyone()),
        room.leader.new_call(Server.progress.history(room.ann.id)),
      ]
      asks.map(ask => ask.send().body.replace(id, "ID"))
    })

    expect sent[0] == sent[1] and sent[0][0].contains("answer_count")
  })
}

test "even after Reveal, a student can't tell who gave which answer" with scenarios {
  set_time_limit(5m)
  two_worlds.run(play, worlds => {
    room = Pebbles()
    id = room.ask([2, 3])
    answer(room.ben, id, 0, 2)
    _ = worlds.secretly_either(
      owner: room.leader,
      outsiders: [room.ben.client, room.cal.client],
      () => answer_and_reveal(room, id, room.ann, room.dee),
      () => answer_and_reveal(room, id, room.eve, room.ann),
    )

    make_hard_calls(room)
  })
}

// two_worlds can't find these calls' arguments by itself.
fn make_hard_calls(room: Pebbles) {
  for outsider in [room.ben, room.cal] {
    id = outsider.client.send(Server.progress.history(none)).past[0].id
    _ = outsider.client.send(Server.reviews.reply(id, [2, 3], 0, 2))
    _ = send_challenge(room.listed, outsider, room.fay)
  }
}

fn answer_and_reveal(room: Pebbles, id: Str, right: Account, wrong: Account) -> Reply {
  answer(right, id, 0, 2)
  answer(wrong, id, 1, 2)
  room.leader.post_call(Server.questions.reveal_answers(id))
}

test "a student who is playing can't tell which question is up, or how it went" with scenarios {
  set_time_limit(5m)
  two_worlds.run(
    play,
    worlds => {
      room = Pebbles()
      start_by_challenge(room.listed, room.ben, room.cal)
      _ = worlds.secretly_either(
        owner: room.leader,
        outsiders: [room.ben.client],
        () => answer_and_reveal(room, room.ask([2, 3]), room.ann, room.dee),
        () => room.leader.post_call(Server.questions.ask(room.round_id, [3, 4])),
      )
    },
    except: ["POST /_calls/matches/resign"],  // That ends their match, so they get the question.
  )
}

// A player can see the moves that any analysis follows from, so no two worlds differ in that alone.
test "a player gets one refusal for all analysis, even if they're a leader" with scenarios {
  play(() => {
    (club, lee) = (Circle(), invited("lee", :leader))
    others_id = club.match_after(seesaw)
    round_id = lee.client.send(Server.rounds.list())[0].id
    own_id = club.match_after([], between: (lee, club.bo))
    lee.client.send(Server.matches.resign(own_id))
    asks = [
      lee.client.new_call(Server.reviews.get(own_id)),
      lee.client.new_call(Server.reviews.get(others_id)),
      lee.client.new_call(Server.reviews.reply(own_id, [4, 5], 1, 1)),  // This keeps the win.
      lee.client.new_call(Server.reviews.reply(own_id, [4, 5], 0, 1)),  // This is a mistake.
      lee.client.new_call(Server.progress.history(none)),
      lee.client.new_call(Server.progress.history(club.ann.id)),
      lee.client.new_call(Server.progress.everyone()),
      lee.client.new_call(Server.games.solve([4, 5], [1, 2])),
      lee.client.new_call(Server.questions.ask(round_id, [3, 4])),
    ]

    (first, second) = each((lee, club.ann), (club.ann, lee))
    new_id = club.match_after([], between: (first, second))
    replies = asks.map(ask => ask.send())
    expect replies[0].status() == 403 and replies[0].text_at("code") == "playing"
    expect replies.all(reply => reply.body == replies[0].body)

    // They aren't even told that a position isn't on the list.
    expect lee.client.post_call(Server.questions.ask(round_id, [3, 3])).body == replies[0].body
    club.leader.send(Server.matches.call_off(new_id))
    expect asks.all(ask => ask.send().status() == 200)
  })
}

// List what a lower role may use after `except`, so that a route that's added later is refused too.
const only_for_admins = """
  /_calls/people/* except /_calls/people/list /_calls/people/invite /_calls/people/withdraw
  /_calls/people/set_disabled /_calls/people/let_in /_calls/people/turn_away /_calls/people/rename
  """

const only_for_members = """
  /_calls/* except /_calls/account/* /_calls/reset/* /_calls/session /_calls/sign_out
  """

const only_for_leaders: List<Text> = [
  "/_calls/games/* except /_calls/games/list",
  "/_calls/matches/call_off",
  "/_calls/people/*",
  "/_calls/progress/everyone",
  "/_calls/questions/* except /_calls/questions/current /_calls/questions/answer",
  "/_calls/rounds/*",
]

// This is called for each of two groups of students, on one server. If the test can't make an
// export work, it prints a line to add here.
fn set_up_users(name: Str) -> Customer {
  (admin, signed_out, newcomer) = (signed_in("admin"), joined("old-{name}"), joined("new-{name}"))
  expect signed_out.post("/_calls/sign_out", "").status() == 204
  leader = invited("leader-{name}", :leader).client
  leaver = invited("left-{name}", :leader)
  _ = admin.send(Server.people.rename(leaver.id, Edit<UserName>.of("left-{name}", "left-{name}")))
  club = Circle {
    leader: admin,
    ann: invited(name),
    bo: invited("rival-{name}"),
    listed: add_game(admin, towers),
  }

  (third, fourth) = (invited("third-{name}"), invited("fourth-{name}"))
  spare_id = joined("spare-{name}").send(Server.account.me()).id

  // Some of what follows only works once, so everyone has to be there to try it first.
  admin.send(Server.people.let_in(spare_id))
  admin.send(Server.people.set_disabled(spare_id, true))
  late_id = admin.send(Server.people.invite("late-{name}", "late-{name}@example.com", :student))
  admin.send(Server.people.withdraw(late_id))
  leave_a_link_unused(admin, "guest-{name}")
  finish_two_matches(club)
  round_id = admin.send(Server.rounds.list())[0].id
  _ = club.match_after([], between: (third, fourth))
  ask_twice(club, round_id)
  _ = send_challenge(club.listed, club.bo, club.ann)
  Customer {
    people: [club.ann.client, club.bo.client, third.client, fourth.client],
    staff: [copy admin, copy leader],  // They may see every user's data.
    staff_only: only_for_leaders,
    refused: [
      (signed_out, "/_calls/account/me"),
      (leader, only_for_admins),
      (newcomer, only_for_members),
    ],
    leavers: [(leaver.client, admin.new_call(Server.people.set_disabled(leaver.id, true)))],
  }
}

// The search can't read mail, so this shows it a code that still works.
fn leave_a_link_unused(admin: TestClient, name: Str) {
  since = checkpoint()
  _ = admin.send(Server.people.invite(name, "{name}@example.com", :student))
  expect anonymous().send(Server.reset.set_password(mailed_code(name, since), "short")) fails _
}

// Ann and Bo end up free, so that the search can have them do all this again.
fn finish_two_matches(club: Circle) {
  (ann, bo) = (club.ann, club.bo)
  ended_id = club.match_after([(0, 1), (0, 1)])
  ann.client.send(Server.matches.resign(ended_id))
  _ = ann.client.send(Server.reviews.reply(ended_id, [4, 5], 0, 1))
  _ = ann.client.send(Server.progress.history(ann.id))
  ann.client.send(Server.challenges.rematch(ended_id))
  ann.client.send(Server.challenges.withdraw(send_challenge(club.listed, ann, bo)))
  bo.client.send(
    Server.challenges.decline(ann.id, send_challenge(club.listed, ann, bo, seat: :second))
  )
  start_by_challenge(club.listed, ann, bo)
  club.leader.send(Server.matches.call_off(ann.match_id()))
}

// The second question stays open, with one answer.
fn ask_twice(club: Circle, round_id: Str) {
  first_id = club.leader.send(Server.questions.ask(round_id, [4, 5]))
  club.ann.client.send(Server.questions.answer(first_id, 1, 1))
  club.leader.send(Server.questions.reveal_answers(first_id))
  club.leader.send(Server.questions.take_down(first_id))
  second_id = club.leader.send(Server.questions.ask(round_id, [4, 5]))
  club.bo.client.send(Server.questions.answer(second_id, 0, 1))
}

test "no request breaks a rule or panics" (seed: request_search.Seed) with scenarios {
  set_time_limit(5m)
  request_search.run(play, seed, set_up_users)
}
