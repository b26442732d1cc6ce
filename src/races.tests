// Several people send generated requests about one match at the same time. What they're told has to
// be what a plain model says, for some order of those requests.
import concurrency_check
import tasks
import server/scenarios
import ./helpers/circle { Circle, seesaw }
import ./main { play }
import ./matches
import ./reviews

with scenarios

type Player = ann | bo
type SmallIndex = Int where 0 <= it <= 1
type SmallCount = Int where 1 <= it <= 2

// A screen sends this move each time that it has looked at the board.
data Choice { heap: SmallIndex, count: SmallCount }

type Request =
  | look
  | move(by: Player, seen: Int, heap: Int, count: Int)
  | review
  | resign(Player)
  | call_off

// How the match is to end.
table Plan    | request: Request {
  play_it_out | :look
  ann_resigns | :resign(:ann)
  bo_resigns  | :resign(:bo)
  called_off  | :call_off
}

type Response = refused | done | board(made: Int, heaps: List<Int>) | steps(Int)

// This is the board after the first three moves of `seesaw`.
data Model { heaps: List<Int> = [3, 2], made: Int = 3, is_over: Bool = false }

fn Model.respond(edit self, request: Request) -> Response {
  match request {
    :look => :board(@made, @heaps)
    :review => if @is_over { :steps(@made) } else { :refused }
    :move(by, seen, heap, count) => {
      is_their_turn = (by is :ann) == (@made % 2 == 0)
      if @is_over or seen != @made or not is_their_turn or count > @heaps[heap] { return :refused }
      @heaps[heap] -= count
      @made += 1
      @is_over = @heaps.sum() == 0
      :done
    }
    :resign(_) | :call_off => if replace(edit @is_over, true) { :refused } else { :done }
  }
}

fn send(club: Circle, id: Str, request: Request) -> Response {
  client_of = [club.ann.client, club.bo.client]
  {
    match request {
      :look => {
        shown = club.leader.send(Server.matches.get(id))
        return :board(shown.moves.size, shown.heaps.map(size => Int(size)))
      }
      :review => return :steps(club.ann.client.send(Server.reviews.get(id)).steps.size)
      :move(by, seen, heap, count) =>
        client_of[Int(by)].send(Server.matches.move(id, seen, heap, count))
      :resign(by) => client_of[Int(by)].send(Server.matches.resign(id))
      :call_off => club.leader.send(Server.matches.call_off(id))
    }
  } catch refusal {
    expect refusal.kind is :invalid | :forbidden
    return :refused
  }

  :done
}

type Record = concurrency_check.Call<Request, Response>

fn record(club: Circle, id: Str, request: Request) -> Record {
  pace = concurrency_check.Timing { gaps: [0s, 0s, 2ms, 10ms] }
  concurrency_check.call(request, pace, sent => send(club, id, sent))
}

// Again and again, it reads the board and then moves from the one that it read.
fn play_on_a_screen(club: Circle, id: Str, by: Player, choice: Choice) -> List<Record> {
  var records = List<Record>()
  for _ in 0..5 {
    look = record(club, id, :look)
    some(:board(seen, _)) = look.result else panic("a leader can always look")
    records.push(look)
    records.push(record(club, id, :move(by, seen, choice.heap, choice.count)))
  }

  records
}

test "moves from four screens, an ending and a review all fit one order" (
  choices: [Choice; 4],
  plan: Plan,
) {
  set_time_limit(3m)
  play(() => {
    club = Circle()
    id = club.match_after(seesaw[..3])
    others: List<Request> = [:review, :review, :review, plan.request, :review]
    var records = simulate(only: [], () => tasks.map_index(5, i => {
      if i == 4 { return others.map(request => record(club, id, request)) }
      play_on_a_screen(club, id, Player.all[i % 2], choices[i])
    }))

    records.push([record(club, id, :look), record(club, id, :review)])
    calls = concurrency_check.merge(records)
    expect calls.all(call => call.result is not none)
    expect concurrency_check.find_violation(
      Model {},
      calls,
      (edit model, call) => call.result == model.respond(call.request),
    ) is none
  })
}
