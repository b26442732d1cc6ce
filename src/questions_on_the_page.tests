// A leader and the students go through questions on the page.
import test_tabs { BrowserTab, css }
import server/scenarios { becomes_true, wait }
import ../share/game { Game }
import ./helpers/accounts { invited, joined, signed_in }
import ./helpers/pebbles { Pebbles }
import ./helpers/screens { take_counters }
import ./helpers/steps {
  add_game, answer, play_moves, send_challenge, start_by_challenge, start_round,
}
import ./main { play }
import ./matches
import ./questions

with scenarios

fn results_on(tab: BrowserTab) -> List<Text> { tab.texts(css(".results li > p")) }

test "a leader asks a position, watches the answers come in, and reveals them" with test_tabs {
  play(() => {
    (room, gus) = (Pebbles(), invited("gus"))
    front = room.leader.open_tab(room.address())
    front.click("Ask the room about (2, 3)")
    expect front.is_visible("What would you play from (2, 3)?") and front.is_visible("0 answers")
    expect front.count(css("button.counter")) == 0

    [ann, ben, cal, late] = [room.ann, room.ben, room.cal, gus].map(
      it => it.client.open_tab("/question")
    ) else panic("there are four")
    take_counters(ann, "2 from heap A")
    take_counters(late, "2 from heap A")
    take_counters(ben, "2 from heap B")
    expect becomes_true(3s, () => front.is_visible("3 answers"))
    ben.reload()
    expect ben.is_visible("Your answer is in") and ben.is_visible("You took 2 from the 3.")
    expect ben.count(css("button.counter")) == 0
      and ben.count(css(".heap:nth-child(2) .marked")) == 2
    expect not front.screen().contains(" from the ") and front.count(css(".marked")) == 0

    front.click("Reveal")
    wait(3s)
    for tab in [front, ann, ben, cal] {
      expect results_on(tab) == [
        "2 from the 2 wins, chosen by 2",
        "1 from the 3 wins, chosen by 0",
        "2 from the 3 loses, chosen by 1",
      ]
      expect not tab.screen().contains("gus")
    }

    expect ann.is_visible("Your move wins") and ben.is_visible("Your move loses")
    expect cal.is_visible("You didn't answer this one") and cal.count(css("button.counter")) == 0

    front.click("Take it down")
    expect front.address() == room.address()
    expect becomes_true(3s, () => ben.is_visible("There's no question up"))
  })
}

test "a round's page keeps revealed results, with who chose what folded away" with test_tabs {
  play(() => {
    (room, gus) = (Pebbles(), invited("gus"))
    id = room.ask([2, 3])
    answer(gus, id, 0, 2)
    answer(room.ann, id, 0, 2)
    answer(room.ben, id, 1, 2)
    front = room.leader.open_tab(room.address())
    expect front.count(css(".past-questions")) == 0
    room.reveal_answers(id)
    answer(room.dee, room.ask([3, 4]), 1, 1)
    _ = room.ask([1, 2])
    wait(4s)

    expect front.texts(css(".past-questions h3")) == ["(2, 3)"]
    expect results_on(front) == [
      "2 from the 2 wins, chosen by 2",
      "1 from the 3 wins, chosen by 0",
      "2 from the 3 loses, chosen by 1",
    ]
    expect front.texts(css(".past-questions details p")).is_empty()
    front.click("Who chose 2 from the 2")
    expect front.texts(css(".past-questions details p")) == ["ann and gus"]
    front.click("Who chose 2 from the 3")
    expect front.texts(css(".past-questions details p")) == ["ann and gus", "ben"]
  })
}

test "taking the same number from equal heaps is one move" with test_tabs {
  play(() => {
    (leader, ann, ben) = (signed_in("admin"), invited("ann"), invited("ben"))
    listed = add_game(leader, Game { name: "Twins", heaps: [2, 2, 1], takes: [1, 2] })
    id = start_round(leader, listed, [(ann, ben)])
    play_moves(ann, ben, [(0, 2)])
    leader.send(Server.matches.call_off(ann.match_id()))
    front = leader.open_tab("/room/rounds/{id}")
    expect front.texts(css(".slips .rule")) == ["1 mistake in 1 move"]
    front.click("Ask the room about (1, 2, 2)")
    take_counters(ann.client.open_tab("/question"), "1 from heap B")
    take_counters(ben.client.open_tab("/question"), "1 from heap C")
    front.click("Reveal")
    expect results_on(front) == ["1 from the 1 wins, chosen by 0", "1 from a 2 loses, chosen by 2"]
  })
}

test "an answer or a Reveal that arrives after the next question is refused, and they're told"
    with test_tabs {
  play(() => {
    (room, lee) = (Pebbles(), invited("lee", :leader))
    answer(room.dee, room.ask([3, 4]), 1, 1)
    (front, eve, fay) = (
      room.leader.open_tab("/question"),
      room.eve.client.open_tab("/question"),
      room.fay.client.open_tab("/question"),
    )
    fay.click("Pick 1 from heap A")
    eve.set_network(:late_request(5s))
    take_counters(eve, "1 from heap A")
    front.set_network(:late_request(5s))
    front.click("Reveal")
    _ = lee.client.send(Server.questions.ask(room.round_id, [1, 2]))
    for tab in [eve, front] {
      expect becomes_true(20s, () => tab.has_text(css("body"), "That question is no longer up."))
    }

    wait(10s)  // The page has sent each again, and the first copies are still on their way.
    expect room.answer_count() == 0 and lee.client.send(Server.questions.current())?.results is none
    expect fay.is_visible("What would you play from (1, 2)?")
    expect fay.is_disabled("Pick a numbered counter")
  })
}

test "a question and its results come to a student on any screen, and they can leave it"
    with test_tabs {
  play(() => {
    (room, gus, newcomer) = (Pebbles(), invited("gus"), joined("hal"))
    tabs = [
      gus.client.open_tab("/"),
      room.ann.client.open_tab("/matches"),
      room.ben.client.open_tab("/account"),
    ]

    front = room.leader.open_tab("/games/new")
    outside = [
      newcomer.open_tab("/"), newcomer.open_tab("/account"), newcomer.open_tab("/question"),
    ]
    shown_outside = outside.map(tab => tab.screen())
    id = room.ask([2, 3])
    wait(4s)
    expect tabs.all(tab => tab.is_visible("What would you play from (2, 3)?"))
    expect front.address() == "/games/new" and front.is_visible("Go to the question")
    expect outside.map(tab => tab.screen()) == shown_outside

    ann = tabs[1]
    ann.back()
    ann.click("Pebbles")
    answer(gus, id, 0, 1)
    wait(4s)
    expect ann.is_visible("Who held the win") and ann.is_visible("Go to the question")

    room.reveal_answers(id)
    wait(4s)
    expect tabs.all(tab => results_on(tab).size == 3) and front.is_visible("See the results")
  })
}

test "a question leaves a player's screen until their match ends, and a round takes it down"
    with test_tabs {
  play(() => {
    (room, gus) = (Pebbles(), invited("gus"))
    (cal, dee, idle) =
      (room.cal.client.open_tab("/"), room.dee.client.open_tab("/"), gus.client.open_tab("/"))
    _ = room.ask([1, 2])
    _ = send_challenge(room.listed, room.dee, room.cal)
    wait(4s)
    expect [cal, dee].all(tab => tab.is_visible("What would you play from (1, 2)?"))
    cal.click("Accept dee's challenge")
    wait(4s)
    for tab in [cal, dee] {
      expect tab.is_visible("Resign") and not tab.screen().contains("the question")
      tab.set_network(:offline)
      tab.back()
      expect not tab.screen().contains("(1, 2)")
      wait(40s)
      expect tab.is_visible("No peeking") and not tab.screen().contains("the question")
      tab.set_network(:ok)
      wait(10s)
      tab.click("Back to your match")
    }

    cal.click("Resign")
    cal.click("Yes, resign")
    wait(4s)
    expect cal.is_visible("dee won") and dee.is_visible("You won")
    for tab in [cal, dee] {
      tab.click("Go to the question")
      take_counters(tab, "1 from heap B")
    }

    expect room.answer_count() == 2
    _ = start_round(room.leader, room.listed, [(room.ann, room.ben)])
    wait(4s)
    expect [cal, dee, idle].all(tab => tab.is_visible("There's no question up"))
  })
}

test "Back from the account screen doesn't bring a question into a match" with test_tabs {
  play(() => {
    room = Pebbles()
    _ = room.ask([1, 2])
    tab = room.dee.client.open_tab("/question")
    tab.click("Your account")
    expect tab.is_visible("Go to the question")
    start_by_challenge(room.listed, room.dee, room.cal)
    wait(4s)
    expect not tab.is_visible("Go to the question")
    tab.set_network(:offline)
    tab.back()
    expect not tab.screen().contains("(1, 2)")
    wait(40s)
    expect not tab.screen().contains("(1, 2)")
  })
}

test "a leader who is playing may send Reveal, and learns nothing from it" with test_tabs {
  play(() => {
    (room, lee) = (Pebbles(), invited("lee", :leader))
    id = room.ask([2, 3])
    ann = room.ann.client.open_tab("/question")
    take_counters(ann, "2 from heap A")
    start_by_challenge(room.listed, lee, room.ben)
    reply = lee.client.post_call(Server.questions.reveal_answers(id))
    expect reply.status() == 200 and reply.body == "null"
    expect becomes_true(3s, () => ann.is_visible("Your move wins"))
    expect lee.client.send(Server.questions.current()) is none
    expect lee.client.open_tab("/question").is_visible("No peeking")
  })
}

test "a question's rule is larger than a screen's usual subtitle, to be read across the room"
    with test_tabs {
  play(() => {
    room = Pebbles()
    _ = room.ask([2, 3])
    heights = ["/", "/question"].map(address => {
      room.leader.open_tab(address).bounding_box(css("hgroup p")).height
    })

    expect heights[0] < heights[1]
  })
}
