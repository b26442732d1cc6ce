// Where the room slipped. A leader projects this, so it names nobody and folds the answers away.
import router
import /share/wording
import /src/questions { ShownQuestion }
import /src/slips { Slip }
import ../board { Thumbnail }
import ./dropping { may_drop_answers }

const shown_at_first = 10

pub view SlipList(round_id: Text, all_slips: List<Slip>, question_up: ShownQuestion?) {
  var shows_all = false
  live count = if @shows_all { all_slips.size } else { min(shown_at_first, all_slips.size) }

  if all_slips.is_empty() { <p class="empty">"This round had no mistakes."</p> }
  <ol class="cards slips">
    for slip in all_slips[..@count] key wording.position(slip.heaps) {
      <SlipCard round_id={round_id} slip={slip} question_up={question_up}/>
    }
  </ol>
  if all_slips.size > shown_at_first {
    <button aria-expanded={@shows_all} on.click={@shows_all = not @shows_all}>
      if @shows_all {
        "Show the first {shown_at_first}"
      } else {
        "Show all {all_slips.size} positions"
      }
    </button>
  }
}

view SlipCard(round_id: Text, slip: Slip, question_up: ShownQuestion?) {
  live name = wording.position(slip.heaps)
  live wins = slip.winning_moves.map(move => wording.move_by_size(slip.heaps, move))

  fn ask() {
    if not await may_drop_answers(question_up) { return }
    _ = await Server.questions.ask(round_id, slip.heaps)
    router.push("/question")
  }

  <li class="card">
    <Thumbnail heaps={slip.heaps}/>
    <div>
      <h3>{@name}</h3>
      <p class="rule">
        "{slip.mistakes.with_noun("mistake", "mistakes")} in {slip.moves.with_noun("move", "moves")}"
      </p>
      <details>
        <summary aria-label="Winning moves from {@name}">"Winning moves"</summary>
        <p>"Take {wording.series(@wins, "or")}."</p>
      </details>
    </div>
    <button aria-label="Ask the room about {@name}" on.click={await ask()}>"Ask the room"</button>
  </li>
}
