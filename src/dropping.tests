// A leader is warned before a press drops the room's answers.
import test_tabs { BrowserTab, css }
import server/scenarios { wait }
import ./main { play }
import ./matches
import ./pebbles { Pebbles, answer }
import ./progress
import ./questions
import ./rounds

with scenarios, test_tabs

// The first `count` of Ann, Ben and Cal answer (2, 3). Only Ben's move loses.
fn give_answers(room: Pebbles, count: Int) {
  id = room.leader.send(Server.questions.current())?.id else panic("a question is up")
  for (by, heap, taken) in [(room.ann, 0, 2), (room.ben, 1, 2), (room.cal, 1, 1)][..count] {
    answer(by, id, heap, taken)
  }

  wait(3s)
}

// Ann's, Ben's and Cal's answers, and how many of those win.
fn totals(room: Pebbles) -> List<(Int, Int)> {
  [room.ann, room.ben, room.cal].map(person => {
    own = person.client.send(Server.progress.history(none)).totals
    (own.answers, own.winning_answers)
  })
}

fn warnings(tab: BrowserTab) -> List<Text> { tab.texts(css("dialog h2")) }

test "asking again warns that answers would be dropped, until they've been revealed" {
  play(() => {
    room = Pebbles()
    tab = room.leader.open_tab(room.address())
    tab.click("Ask the room about (2, 3)")
    give_answers(room, 3)
    tab.click("Back to the round")
    tab.click("Ask the room about (2, 3)")
    expect warnings(tab) == ["3 answers would be dropped"]
    tab.click("Cancel")
    expect room.answer_count() == 3

    tab.click("Go to the question")
    tab.click("Reveal")
    expect totals(room) == [(1, 1), (1, 0), (1, 1)]
    for _ in 0..2 {
      was_up = room.leader.send(Server.questions.current())?.id
      tab.click("Back to the round")
      tab.click("Ask the room about (2, 3)")
      expect tab.is_visible("0 answers")
      expect room.leader.send(Server.questions.current())?.id != was_up
    }
  })
}

test "starting a round warns that answers would be dropped, and the leader can go on" {
  play(() => {
    room = Pebbles()
    _ = room.ask([2, 3])
    tab = room.leader.open_tab("/room/round")
    give_answers(room, 3)
    tab.click("Start 3 matches")
    expect warnings(tab) == ["3 answers would be dropped"]
    tab.click("Cancel")
    expect room.leader.send(Server.rounds.in_play()).is_empty() and room.answer_count() == 3

    wait(1s)
    tab.click("Start 3 matches")
    tab.click("Go on")
    in_play = room.leader.send(Server.rounds.in_play())
    expect in_play.size == 3 and tab.address() == "/room"
    expect room.leader.send(Server.questions.current()) is none
    for shown in in_play { room.leader.send(Server.matches.call_off(shown.id)) }
    expect totals(room) == [(0, 0), (0, 0), (0, 0)]
  })
}
