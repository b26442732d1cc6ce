// A leader is warned before a press drops the room's answers.
import test_tabs { BrowserTab, css }
import server/scenarios { wait }
import ../share/game { Game }
import ./helpers/accounts { invited }
import ./helpers/pebbles { Pebbles }
import ./helpers/steps { answer, edit_game, start_by_challenge }
import ./main { play }
import ./matches
import ./progress
import ./questions
import ./rounds

with scenarios, test_tabs

// The first `count` of Ann, Ben and Cal answer (2, 3). Only Ben's move loses.
fn give_answers(room: Pebbles, count: Int) {
  id = room.leader.send(Server.questions.current())?.id else panic("a question is up")
  for (by, heap, taken) in [(room.ann, 0, 2), (room.ben, 1, 2), (room.cal, 1, 1)][..count] {
    answer(by, id, heap, taken)
  }

  wait(3s)
}

// Ann's, Ben's and Cal's answers, and how many of those win.
fn totals(room: Pebbles) -> List<(Int, Int)> {
  [room.ann, room.ben, room.cal].map(person => {
    own = person.client.send(Server.progress.history(none)).totals
    (own.answers, own.winning_answers)
  })
}

fn warnings(tab: BrowserTab) -> List<Text> { tab.texts(css("dialog h2")) }

test "asking again warns that answers would be dropped, until they've been revealed" {
  play(() => {
    room = Pebbles()
    tab = room.leader.open_tab(room.address())
    tab.click("Ask the room about (2, 3)")
    give_answers(room, 3)
    tab.click("Back to the round")
    tab.click("Ask the room about (2, 3)")
    expect warnings(tab) == ["3 answers would be dropped"]
    tab.click("Cancel")
    expect room.answer_count() == 3

    tab.click("Go to the question")
    tab.click("Reveal")
    expect totals(room) == [(1, 1), (1, 0), (1, 1)]
    for _ in 0..2 {
      was_up = room.leader.send(Server.questions.current())?.id
      tab.click("Back to the round")
      tab.click("Ask the room about (2, 3)")
      expect tab.is_visible("0 answers")
      expect room.leader.send(Server.questions.current())?.id != was_up
    }
  })
}

test "starting a round warns that answers would be dropped, and the leader can go on" {
  play(() => {
    room = Pebbles()
    _ = room.ask([2, 3])
    tab = room.leader.open_tab("/room/round")
    give_answers(room, 3)
    tab.click("Start 3 matches")
    expect warnings(tab) == ["3 answers would be dropped"]
    tab.click("Cancel")
    expect room.leader.send(Server.rounds.in_play()).is_empty() and room.answer_count() == 3

    wait(1s)
    tab.click("Start 3 matches")
    tab.click("Go on")
    in_play = room.leader.send(Server.rounds.in_play())
    expect in_play.size == 3 and tab.address() == "/room"
    expect room.leader.send(Server.questions.current()) is none
    for shown in in_play { room.leader.send(Server.matches.call_off(shown.id)) }
    expect totals(room) == [(0, 0), (0, 0), (0, 0)]
  })
}

test "if the game or who is here changes behind the warning, it takes another press to start" {
  play(() => {
    room = Pebbles()
    _ = room.ask([2, 3])
    tab = room.leader.open_tab("/room/round")
    give_answers(room, 3)
    tab.click("Start 3 matches")
    if each("game", "people") == "game" {
      edit_game(room.leader, room.listed, Game { ..room.listed.game, heaps: [9] })
      wait(4s)
      tab.click("Go on")
      expect tab.has_text(css("body"), "That game has just been changed.")
    } else {
      _ = invited("gus")
      wait(4s)
      expect tab.has_text(css("body"), "This page changed before you could answer")
    }

    expect room.answer_count() == 3
    wait(1s)
    tab.click("Start 3 matches")
    tab.click("Go on")
    expect room.leader.send(Server.rounds.in_play()).size == 3
  })
}

test "a double-click that a changed game stops opens no warning about answers" {
  play(() => {
    room = Pebbles()
    _ = room.ask([2, 3])
    tab = room.leader.open_tab("/room/round")
    tab.type("Game", "Pebbles")
    give_answers(room, 2)
    other = invited("lee", :leader)
    edit_game(other.client, room.listed, Game { ..room.listed.game, heaps: [9] })
    wait(4s)
    tab.double_click("Start 3 matches")
    wait(2s)
    expect warnings(tab) == []
    expect tab.has_text(test_tabs.role(:alert), "game has changed")
    expect room.answer_count() == 2

    tab.click("Start 3 matches")
    expect warnings(tab) == ["2 answers would be dropped"]
    tab.click("Go on")
    expect room.leader.send(Server.rounds.in_play()).map(it => it.game.heaps) == [[9], [9], [9]]
  })
}

// ## Every state of the question

type Stage = taken_down | open | revealed

test "a press is held just when it would drop answers, and only going on changes anything" {
  play(() => {
    room = Pebbles()
    (address, button) =
      each((room.address(), "Ask the room about (3, 4)"), ("/room/round", "Start 3 matches"))
    tab = room.leader.open_tab(address)
    (id, count, stage) = (room.ask([2, 3]), each(0, 1, 3), each(Stage.all))
    give_answers(room, count)
    if stage is :revealed { room.reveal_answers(id) }
    if stage is :taken_down { room.leader.send(Server.questions.take_down(id)) }
    wait(3s)

    was_up = room.leader.send(Server.questions.current())
    tab.click(button)
    if stage is :open and count > 0 {
      amount = if count == 1 { "1 answer" } else { "3 answers" }
      expect warnings(tab) == ["{amount} would be dropped"]
      if each(true, false) { tab.click("Cancel") } else { tab.press("escape") }
      wait(3s)
      expect room.leader.send(Server.questions.current()) == was_up
      expect room.leader.send(Server.rounds.list()).size == 1 and tab.address() == address
      tab.click(button)
      tab.click("Go on")
    }

    now_up = room.leader.send(Server.questions.current())
    if address == "/room/round" {
      expect now_up is none and room.leader.send(Server.rounds.in_play()).size == 3
    } else {
      expect now_up?.heaps == [3, 4] and room.answer_count() == 0
    }
  })
}

test "a leader who is playing isn't asked, and nor is one who takes the question down" {
  play(() => {
    (room, lee) = (Pebbles(), invited("lee", :leader))
    _ = room.ask([2, 3])
    give_answers(room, 3)
    if each(true, false) {
      start_by_challenge(room.listed, lee, room.fay)
      lee.client.open_tab("/room/round").click("Start 2 matches")
    } else {
      lee.client.open_tab("/question").click("Take it down")
    }

    expect room.leader.send(Server.questions.current()) is none
  })
}
