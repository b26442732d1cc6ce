// Answers add up in Progress, and in the totals above each person's matches.
import calls { Edit }
import test_tabs { BrowserTab, css }
import server/scenarios { kill, wait }
import ../share/game { Game }
import ./account { UserName }
import ./helpers/accounts { Account, invited }
import ./helpers/pebbles { Pebbles }
import ./helpers/screens { column, totals_on }
import ./helpers/steps {
  add_game, answer, play_moves, remove_game, resign, start_by_challenge, start_round,
}
import ./main { play }
import ./people
import ./progress
import ./questions

with scenarios

// Each row's name, answers and winning answers, once the screen has had time to catch up.
fn counts_on(tab: BrowserTab) -> Text {
  wait(4s)
  (answers, winning) = (column(tab, 7), column(tab, 8))
  names = column(tab, 1)
  List.filled_by(names.size, i => "{names[i]} {answers[i]} {winning[i]}").join(", ")
}

fn row_on(tab: BrowserTab, number: Int) -> List<Text> {
  tab.texts(css("tbody tr:nth-child({number}) > *"))
}

// Asks (2, 3) of this round and reveals it. Each answer has a heap's index and a count.
fn talk_over(room: Pebbles, round_id: Str, answers: [(Account, Int, Int)]) -> Text {
  id = room.leader.send(Server.questions.ask(round_id, [2, 3]))
  for (by, heap, count) in answers { answer(by, id, heap, count) }

  room.reveal_answers(id)
  id
}

test "a meeting's answers add up for each person, over all its rounds" with test_tabs {
  set_time_limit(2m)
  play(() => {
    (room, gus, hal) = (Pebbles(), invited("gus"), invited("hal"))
    (ann, ben, leader) = (room.ann, room.ben, room.leader)
    front = leader.open_tab("/progress")
    expect front.texts(css("thead th"))[6..] == ["Answers", "Winning answers"]
    expect counts_on(front) == "ann 0 0, ben 0 0, cal 0 0, dee 0 0, eve 0 0, fay 0 0"

    _ = talk_over(room, room.round_id, [(ann, 0, 2), (gus, 0, 2), (ben, 1, 2)])
    expect counts_on(front) == "ann 1 1, ben 1 0, cal 0 0, dee 0 0, eve 0 0, fay 0 0, gus 1 1"
    expect row_on(front, 1) == ["ann", "1", "1", "2", "1", "50%", "1", "1"]
    expect row_on(front, 7) == ["gus", "0", "0", "0", "0", "No chances yet", "1", "1"]

    // The same position is a new question.
    again = talk_over(room, room.round_id, [(ann, 0, 1), (ben, 1, 1)])
    after_two = "ann 2 1, ben 2 1, cal 0 0, dee 0 0, eve 0 0, fay 0 0, gus 1 1"
    expect counts_on(front) == after_two
    room.reveal_answers(again)
    expect counts_on(front) == after_two
    leader.send(Server.questions.take_down(again))
    expect counts_on(front) == after_two
    kill()
    scenarios.start([])
    front.reload()
    expect counts_on(front) == after_two

    dropped = room.ask([3, 4])
    answer(room.dee, dropped, 1, 1)
    answer(hal, dropped, 0, 1)
    expect counts_on(front) == after_two
    leader.send(Server.questions.take_down(dropped))
    expect counts_on(front) == after_two

    // Taking 2 from the 2 won in Pebbles, and loses under this rule.
    other = add_game(leader, Game { name: "Shells", heaps: [2, 3], takes: [1, 2, 3] })
    other_round = start_round(leader, other, [(room.cal, room.dee)])
    play_moves(room.cal, room.dee, [(1, 3), (0, 2)])
    _ = talk_over(room, other_round, [(ann, 0, 2), (ben, 1, 1)])
    after_three = "ann 3 1, ben 3 2, cal 0 0, dee 0 0, eve 0 0, fay 0 0, gus 1 1"
    expect counts_on(front) == after_three
    remove_game(leader, room.listed)
    expect counts_on(front) == after_three

    for (heading, number, most_first) in [
      ("Answers", 7, "3310000"), ("Winning answers", 8, "2110000"),
    ] {
      front.click(heading)
      front.click(heading)
      expect column(front, number).join("") == most_first
    }

    expect column(front, 1)[0] == "ben"
    front.click("ben")
    for tab in [front, ben.client.open_tab("/matches")] {
      expect totals_on(tab).ends_with(" Answers 3 Winning answers 2")
    }

    for address in ["/progress", "/progress/{ann.id}"] {
      expect ben.client.open_tab(address).count(css(".stats, table")) == 0
    }

    expect ben.client.send(Server.progress.everyone()) fails e and e.kind is :forbidden
    expect ben.client.send(Server.progress.history(ann.id)) fails e and e.kind is :forbidden

    phone = gus.client.open_tab("/matches")
    phone.resize(390, 800)
    expect totals_on(phone) == "Matches 0 Won 0 Mistakes 0 Answers 1 Winning answers 1"
    expect phone.is_visible("Once a match has ended, it's listed here with its review.")
    expect phone.count(css("table")) == 0
    expect hal.client.open_tab("/matches").count(css(".stats")) == 0

    front.visit("/progress")
    _ = leader.send(Server.people.rename(gus.id, Edit<UserName>.of("gus", "gustav")))
    leader.send(Server.people.set_role(gus.id, :leader))
    leader.send(Server.people.set_role(ann.id, :waiting))
    leader.send(Server.people.set_disabled(ben.id, true))
    expect counts_on(front) == after_three.replace("gus", "gustav")
  })
}

test "a person's totals keep up without reloading" with test_tabs {
  play(() => {
    (room, gus) = (Pebbles(), invited("gus"))
    id = room.ask([2, 3])
    answer(gus, id, 0, 2)

    // Reveal takes a student to the results, so this one is made a leader to keep his page up.
    room.leader.send(Server.people.set_role(gus.id, :leader))
    tabs = [gus.client.open_tab("/matches"), room.leader.open_tab("/progress/{gus.id}")]
    expect tabs.all(tab => totals_on(tab) == "")
    room.reveal_answers(id)
    wait(4s)
    for tab in tabs {
      expect totals_on(tab) == "Matches 0 Won 0 Mistakes 0 Answers 1 Winning answers 1"
    }
  })
}

test "an answer changes nothing until Reveal, so the totals can't tell whether it wins" {
  play(() => {
    (room, gus) = (Pebbles(), invited("gus"))
    asks = [
      room.ann.client.new_call(Server.progress.history(none)),
      gus.client.new_call(Server.progress.history(none)),
      room.leader.new_call(Server.progress.history(gus.id)),
      room.leader.new_call(Server.progress.everyone()),
    ]

    before = asks.map(ask => ask.send().body)
    (id, heap) = (room.ask([2, 3]), each(0, 1))  // Taking 2 wins only from the first.
    answer(room.ann, id, heap, 2)
    answer(gus, id, heap, 2)
    expect asks.map(ask => ask.send().body) == before

    // Asking another drops those answers, so its Reveal doesn't count them.
    _ = talk_over(room, room.round_id, [])
    expect asks.map(ask => ask.send().body) == before
  })
}

test "someone in their first match isn't told how their answer did until it ends" with test_tabs {
  play(() => {
    (room, gus, hal) = (Pebbles(), invited("gus"), invited("hal"))
    id = room.ask([2, 3])
    answer(gus, id, 0, 2)
    start_by_challenge(room.listed, gus, hal)
    room.reveal_answers(id)
    expect gus.client.send(Server.progress.history(none)) fails e and e.code == "playing"
    expect hal.client.send(Server.progress.history(none)).totals.answers == 0
    expect totals_on(gus.client.open_tab("/matches")) == ""

    // A leader who is free sees it at once.
    expect room.leader.send(Server.progress.history(gus.id)).totals.winning_answers == 1
    resign(hal)
    expect totals_on(gus.client.open_tab("/matches"))
      == "Matches 1 Won 1 Mistakes 0 Answers 1 Winning answers 1"
  })
}
