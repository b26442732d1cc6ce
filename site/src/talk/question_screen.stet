// The question that's up. A student answers it here, and a leader projects it.
import router
import /share/position { Position }
import /share/wording
import /src/questions { ForLeaders, Results, ShownQuestion }
import ../analysis_layout { AnalysisLayout }
import ../board { Board, MovePicker, TakeRule }
import ./result_list { ResultList }

view QuestionScreen() at "/question" in AnalysisLayout {
  live question = await Server.questions.current()

  <title>"Question for the room"</title>
  if @question is some(shown) {
    // The key keeps a picked move from outliving its question.
    <QuestionView key={shown.id} shown={shown}/>
  } else {
    <div class="empty">
      <h1 class="headline">"There's no question up"</h1>
      <a class="button" href="/">"Go to the games"</a>
    </div>
  }
}

// `shown` is what was last drawn, so the server is told which question they really saw.
view QuestionView(shown: ShownQuestion) {
  live may_answer = shown.for_leaders is none and shown.my_answer is none and shown.results is none

  <hgroup>
    <h1>"What would you play from {wording.position(shown.heaps)}?"</h1>
    <TakeRule takes={shown.takes}/>
  </hgroup>
  <div
    class="with-sidebar"
    class.projected={shown.for_leaders is not none}
    class.answering={@may_answer}
  >
    <div tabindex="-1">
      if @may_answer {
        <MovePicker
          start={shown.heaps}
          current={Position { heaps: shown.heaps, takes: shown.takes }}
          last={none}
          is_my_turn={true}
          on.move={await Server.questions.answer(shown.id, value.heap, value.count)}
        />
      } else {
        <Board start={shown.heaps} heaps={shown.heaps} marked={shown.my_answer}/>
      }
    </div>
    <div class="card stack status-card">
      if shown.for_leaders is some(leading) {
        <h2 class="headline" role="status">
          {leading.answer_count.with_noun("answer", "answers")}
        </h2>
      } else {
        <div role="status"><OwnAnswer shown={shown}/></div>
      }
      if shown.results is some(found) { <ResultList heaps={shown.heaps} lines={found.lines}/> }
      if shown.for_leaders is some(leading) {
        <LeaderButtons id={shown.id} round_id={leading.round_id} is_open={shown.results is none}/>
      }
    </div>
  </div>
}

view OwnAnswer(shown: ShownQuestion) {
  if shown.my_answer is some(move) {
    match shown.results?.my_answer_wins {
      none => <h2 class="headline">"Your answer is in"</h2>
      some(true) => <h2 class="headline success">"Your move wins"</h2>
      some(false) => <h2 class="headline danger">"Your move loses"</h2>
    }
    <p>"You took {wording.move_by_size(shown.heaps, move)}."</p>
  } else if shown.results is none {
    <h2 class="headline">"Find a winning move"</h2>
    <p>"Your first answer stands."</p>
  } else {
    <h2 class="headline">"You didn't answer this one"</h2>
  }
}

view LeaderButtons(id: Text, round_id: Text, is_open: Bool) {
  fn take_down() {
    await Server.questions.take_down(id)
    router.push("/room/rounds/{round_id}")
  }

  if is_open {
    <button class="primary" on.click={await Server.questions.reveal_answers(id)}>"Reveal"</button>
  }
  <div class="row spread">
    <a class="button" href="/room/rounds/{round_id}">"Back to the round"</a>
    <button class="ghost" on.click={await take_down()}>"Take it down"</button>
  </div>
  if is_open {
    <small class="muted">"If it comes down before Reveal, its answers are dropped."</small>
  }
}
