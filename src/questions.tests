// These scenes ask and answer questions by calling the server directly, as anyone could. Those that
// go through the page are in questions_on_the_page.tests.
import calls { Seen }
import server/scenarios { kill }
import ./helpers/accounts { Account, invited, joined }
import ./helpers/pebbles { Pebbles }
import ./helpers/steps { answer, remove_game, resign, start_by_challenge, start_round }
import ./main { play }
import ./progress { Totals }
import ./questions
import ./results { PastQuestion }
import ./reviews
import ./rounds

with scenarios

fn question_of(person: Account) -> ShownQuestion? { person.client.send(Server.questions.current()) }

fn past_questions(room: Pebbles) -> List<PastQuestion> {
  room.leader.send(Server.rounds.get(room.round_id)).talk?.questions else panic("the round is over")
}

fn line(heap: Int, count: Int, wins: Bool, chosen: Int) -> Line {
  Line { move: Move { heap, count }, wins, chosen }
}

test "only a position on a round's list can be asked" {
  play(() => {
    room = Pebbles.nearly_over()
    expect room.ask([2, 3]) fails e and e.kind is :forbidden
    resign(room.eve)

    // The round passed through the first two with no mistake, and never reached the third.
    unlisted: List<List<Heap>> = [[2, 4], [3, 3], [1, 4], []]
    for heaps in unlisted { expect room.ask(heaps) fails e and e.kind is :invalid }

    expect room.ann.client.send(Server.questions.ask(room.round_id, [2, 3])) fails e
      and e.kind is :forbidden
    expect question_of(room.ann) is none
  })
}

test "a student's first legal answer stands, through a restart" {
  play(() => {
    (room, gus) = (Pebbles(), invited("gus"))
    remove_game(room.leader, room.listed)
    id = room.ask([2, 3])
    answer(room.ann, id, 0, 2)
    answer(gus, id, 0, 2)
    for (heap, count) in [(1, 3), (1, 0), (1, -1), (2, 1), (-1, 1), (0, Int.max_value())] {
      expect answer(room.ben, id, heap, count) fails e
        and e.message == "Take 1 or 2 from one heap that has that many."
    }

    answer(room.ben, id, 1, 2)
    expect answer(room.ben, id, 1, 1) fails e and e.message.contains("already answered")
    expect room.leader.send(Server.questions.answer(id, 0, 2)) fails e and e.kind is :forbidden
    kill()
    scenarios.start([])

    expect room.answer_count() == 3
    expect question_of(room.ben) == ShownQuestion {
      id,
      heaps: [2, 3],
      takes: [1, 2],
      my_answer: Move { heap: 1, count: 2 },
      for_leaders: none,
      results: none,
    }

    expect question_of(room.cal)?.my_answer is none
  })
}

test "what's meant for a question that has been replaced is refused" {
  play(() => {
    (room, lee) = (Pebbles(), invited("lee", :leader))
    old_id = room.ask([3, 4])
    answer(room.dee, old_id, 1, 1)
    next: List<Heap> = each([1, 2], [3, 4])
    new_id = lee.client.send(Server.questions.ask(room.round_id, next))
    expect answer(room.eve, old_id, 0, 1) fails e and e.message == "That question is no longer up."
    expect room.reveal_answers(old_id) fails e and e.kind is :not_found
    expect room.leader.send(Server.questions.take_down(old_id)) fails e and e.kind is :not_found
    expect question_of(room.dee) is some(shown) and shown.id == new_id and shown.my_answer is none
    expect room.answer_count() == 0 and question_of(room.dee)?.results is none

    answer(room.dee, new_id, 0, 1)
    room.leader.send(Server.questions.take_down(new_id))
    expect question_of(room.dee) is none
    expect answer(room.eve, new_id, 0, 1) fails e and e.kind is :not_found
    expect past_questions(room).is_empty()
  })
}

test "someone who is playing or waiting gets nothing of a question" {
  play(() => {
    (room, newcomer, lee) = (Pebbles(), joined("hal"), invited("lee", :leader))
    id = room.ask([1, 2])
    start_by_challenge(room.listed, room.dee, room.cal)
    start_by_challenge(room.listed, lee, room.ann)
    for player in [room.cal, room.dee, room.ann] {
      expect question_of(player) is none
      expect answer(player, id, 0, 1) fails e and e.code == "playing"
    }

    expect question_of(lee) is none
    expect lee.client.send(Server.questions.ask(room.round_id, [2, 3])) fails e
      and e.code == "playing"
    expect newcomer.send(Server.questions.current()) fails e and e.code == "waiting"
    expect newcomer.send(Server.questions.answer(id, 0, 1)) fails e and e.code == "waiting"

    match_id = room.cal.match_id()
    resign(room.cal)
    _ = room.cal.client.send(Server.reviews.get(match_id))  // A question doesn't lock this.
    answer(room.cal, id, 0, 1)
    answer(room.dee, id, 1, 1)
    expect room.answer_count() == 2
  })
}

test "a new round takes the question down for everyone, but only if it starts" {
  play(() => {
    (room, gus) = (Pebbles(), invited("gus"))
    id = room.ask([1, 2])
    expect start_round(room.leader, room.listed, [(room.ann, room.ann)]) fails e
      and e.kind is :invalid
    room.leader.send(Server.rounds.start(Seen.of(room.listed), []))
    expect question_of(gus)?.id == id

    _ = start_round(room.leader, room.listed, [(room.ann, room.ben)])
    resign(room.ann)
    expect question_of(gus) is none and question_of(room.ann) is none
    expect answer(gus, id, 0, 1) fails e and e.kind is :not_found
  })
}

test "Reveal ends the answering, and its results stay with the round" {
  play(() => {
    (room, gus, lee) = (Pebbles(), invited("gus"), invited("lee", :leader))
    progress_before = room.leader.send(Server.progress.everyone())
    id = room.ask([2, 3])
    answer(room.ann, id, 0, 2)
    answer(gus, id, 0, 2)
    answer(room.ben, id, 1, 2)
    expect past_questions(room).is_empty()
    expect room.ann.client.send(Server.questions.reveal_answers(id)) fails e
      and e.kind is :forbidden

    lee.client.send(Server.questions.reveal_answers(id))
    room.reveal_answers(id)  // This changes nothing.
    expect answer(room.cal, id, 0, 2) fails e and e.message.contains("too late")
    lines = [line(0, 2, true, 2), line(1, 1, true, 0), line(1, 2, false, 1)].list()
    expect question_of(room.ben)?.results == Results { lines, my_answer_wins: false }
    expect question_of(gus)?.results == Results { lines, my_answer_wins: true }
    expect question_of(room.cal)?.results == Results { lines, my_answer_wins: none }
    progress_after = room.leader.send(Server.progress.everyone())
      .filter(totals => totals.id != gus.id)
      .map(totals => Totals { ..totals, answers: 0, winning_answers: 0 })
    expect progress_after == progress_before  // Nothing that comes from matches has changed.

    // The same position is then asked twice more, and only the last of those is revealed.
    answer(room.ben, room.ask([2, 3]), 0, 1)
    last_id = room.ask([2, 3])
    answer(room.ben, last_id, 1, 1)
    room.reveal_answers(last_id)
    room.leader.send(Server.questions.take_down(last_id))
    expect room.reveal_answers(last_id) fails e and e.kind is :not_found
    next_round = start_round(room.leader, room.listed, [(room.ann, room.ben)])
    resign(room.ann)
    kill()
    scenarios.start([])

    expect past_questions(room).map(past => past.id) == [last_id, id]
    expect past_questions(room)[0].lines.map(named => named.names.join(",")) == ["ben", ""]
    expect past_questions(room)[1].lines.map(named => named.line) == lines
    expect past_questions(room)[1].lines.map(named => named.names.join(","))
      == ["ann,gus", "", "ben"]
    expect past_questions(Pebbles { ..room, round_id: next_round }).is_empty()
  })
}
