// Students answer while leaders end the question. What they're told has to be what a plain model
// says, for some order of those requests.
import concurrency_check
import tasks
import server/scenarios
import ./helpers/pebbles { Pebbles }
import ./helpers/steps { answer }
import ./main { play }
import ./progress
import ./questions
import ./rounds

with scenarios

type SmallIndex = Int where 0 <= it <= 1
type SmallCount = Int where 1 <= it <= 3

// The question is (2, 3), and a move takes 1 or 2.
data Choice { heap: SmallIndex, count: SmallCount }

type Ending = show_results | take_down | ask_another

type Request =
  | answer(student: Int, choice: Choice)
  | end(Ending)
  | count_answers
  | count_kept
  | read_progress

type Response =
  | refused
  | done
  | counted(Int?)
  | kept(right: Int, wrong: Int)
  | totals(List<(Int, Int)>)

data Model { answers: Map<Int, Choice> = Map(), is_up: Bool = true, is_revealed: Bool = false }

fn Model.respond(edit self, request: Request) -> Response {
  match request {
    :answer(student, choice) => {
      if not @is_up or @is_revealed or @answers.has(student) or choice.count > 2 { return :refused }
      @answers[student] = choice
    }
    :end(:ask_another) => @is_up = false
    :end(_) if not @is_up => return :refused
    :end(:take_down) => @is_up = false
    :end(:show_results) => @is_revealed = true
    :count_answers => return :counted(if @is_up { @answers.size } else { none })
    :count_kept => {
      if not @is_revealed { return :counted(none) }
      right = @answers.count((_, choice) => (choice.heap, choice.count) is (0, 2) | (1, 1))
      return :kept(right, @answers.size - right)
    }
    :read_progress => return :totals([0, 1].map(student => {
      if not @is_revealed { return (0, 0) }
      choice = @answers.get(student) else return (0, 0)
      (1, if (choice.heap, choice.count) is (0, 2) | (1, 1) { 1 } else { 0 })
    }))
  }

  :done
}

fn send(room: Pebbles, id: Str, request: Request) -> Response {
  {
    match request {
      :answer(student, choice) =>
        answer([room.ann, room.ben][student], id, choice.heap, choice.count)
      :end(:show_results) => room.reveal_answers(id)
      :end(:take_down) => room.leader.send(Server.questions.take_down(id))
      :end(:ask_another) => _ = room.ask([2, 3])
      :count_answers => {
        shown = room.leader.send(Server.questions.current())
        return :counted(if shown?.id == id { shown?.for_leaders?.answer_count } else { none })
      }
      :count_kept => {
        talk =
          room.leader.send(Server.rounds.get(room.round_id)).talk else panic("the round is over")
        past = talk.questions.first() else return :counted(none)
        lines = past.lines.map(named => named.line)
        right = lines.filter(line => line.wins).sum(line => line.chosen)
        return :kept(right, lines.sum(line => line.chosen) - right)
      }
      :read_progress => {
        rows = room.leader.send(Server.progress.everyone())
        return :totals([room.ann, room.ben].map(student => {
          row = rows.first_where(row => row.id == student.id) else panic("they've played")
          (row.answers, row.winning_answers)
        }))
      }
    }
  } catch refusal {
    expect refusal.kind is :invalid | :not_found
    return :refused
  }

  :done
}

type Record = concurrency_check.Call<Request, Response>

fn record(room: Pebbles, id: Str, request: Request) -> Record {
  pace = concurrency_check.Timing { gaps: [0s, 0s, 2ms, 10ms] }
  concurrency_check.call(request, pace, sent => send(room, id, sent))
}

test "answers from four screens, a Reveal and a take-down all fit one order" (
  choices: [Choice; 8],
  endings: [Ending; 2],
) {
  set_time_limit(3m)
  play(() => {
    room = Pebbles()
    id = room.ask([2, 3])
    var records = simulate(only: [], () => tasks.map_index(6, i => {
      requests: List<Request> = if i < 4 {
        [:answer(i % 2, choices[i]), :answer(i % 2, choices[i + 4])]
      } else {
        [:count_answers, :end(endings[i - 4]), :count_kept, :read_progress]
      }

      requests.map(request => record(room, id, request))
    }))

    last_reads: List<Request> = [:count_answers, :count_kept, :read_progress]
    records.push(last_reads.map(request => record(room, id, request)))
    calls = concurrency_check.merge(records)
    expect calls.all(call => call.result is not none)
    expect concurrency_check.find_violation(
      Model {},
      calls,
      (edit model, call) => call.result == model.respond(call.request),
    ) is none
  })
}

test "an answer is saved once, even if the server crashes or its disk fails" {
  set_time_limit(3m)
  play(() => {
    room = Pebbles()
    id = room.ask([2, 3])
    same_call = room.ann.client.with_header("idempotency-key", "anns-answer")
    _ = simulate(() => same_call.post_call(Server.questions.answer(id, 1, 2)))
    same_call.send(Server.questions.answer(id, 1, 2))
    expect room.answer_count() == 1
    room.reveal_answers(id)
    expect room.ann.client.send(Server.progress.history(none)).totals.answers == 1
  })
}
