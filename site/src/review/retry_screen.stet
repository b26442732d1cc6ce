// A second try from where the win slipped, against the computer. Nothing here is saved.
import /share/position { Move, Position }
import /share/review { Review }
import /share/wording
import /src/reviews
import ../analysis_layout { AnalysisLayout }
import ../board { MovePicker, TakeRule }

view RetryScreen(id: Text, number: u16) at "/matches/{id}/retry/{number}" in AnalysisLayout {
  live review = await Server.reviews.get(id)
  live takes = @review.shown.game.takes

  <title>"Try move {number} again"</title>
  <header>
    <hgroup>
      <h1>"Try move {number} again"</h1>
      <TakeRule takes={@takes} ending="Can you hold the win to the end?"/>
    </hgroup>
    <a class="button" href="/matches/{id}/review?move={number}">"Back to the review"</a>
  </header>
  if @review.steps.get(Int(number) - 1) is some(step) and step.verdict is not :already_losing {
    <Attempt
      key={(id, number)}
      review={@review}
      start={Position { heaps: step.heaps, takes: @takes }}
    />
  } else {
    <p class="empty">"There was no win to keep on that move."</p>
  }
}

type Stage = beginning | holding(answer: Move) | slipped(tried: Move, answer: Move) | won

view Attempt(review: Review, start: Position) {
  var current = start
  var last: Move? = none
  var stage = Stage.beginning

  fn try_move(move: Move) {
    faced = copy @current
    reply = await Server.reviews.reply(review.shown.id, faced.heaps, move.heap, move.count)
    if @current != faced { return }  // They've started over meanwhile.
    match reply.answer {
      none => show(faced.after(move), move, :won)
      some(answer) if reply.verdict is :mistake => @stage = :slipped(move, answer)
      some(answer) => show(faced.after(move).after(answer), answer, :holding(answer))
    }
  }

  fn show(next: Position, last_move: Move?, next_stage: Stage) {
    (@current, @last, @stage) = (next, last_move, next_stage)
  }

  <div class="with-sidebar">
    <div tabindex="-1">
      <MovePicker
        key={@current.heaps.sum(size => Int(size))}
        start={start.heaps}
        current={@current}
        last={@last}
        is_my_turn={@stage is not :won}
        on.move={await try_move(value)}
      />
    </div>
    <div class="card stack status-card">
      <div role="status"><Commentary stage={@stage}/></div>
      if @current != start {
        <button on.click={show(start, none, :beginning)}>"Start over"</button>
      }
    </div>
  </div>
}

view Commentary(stage: Stage) {
  match stage {
    :beginning => {
      <h2 class="headline">"There's a win here"</h2>
      <p>"Find a move that keeps it, and the computer will answer."</p>
    }
    :holding(answer) => {
      <h2 class="headline success">"Still winning"</h2>
      <p>"The computer took {wording.move(answer)}. What now?"</p>
    }
    :slipped(tried, answer) => {
      <h2 class="headline danger">"That would let it slip"</h2>
      <p>
        "If you take {wording.move(tried)}, the computer takes {wording.move(answer)} and can't be stopped. Try another move."
      </p>
    }
    :won => {
      <h2 class="headline success">"You held the win"</h2>
      <p>"The computer has no move left."</p>
    }
  }
}
