// A line that runs along the lane of whoever could force a win, and crosses over at each mistake.
import /share/outcome { Seat }
import /share/review { Review }

table lane_height(seat: Seat) -> Int {
  :first  => 16
  :second => 48
}

pub view Timeline(review: Review, selected: Int, on.select: Int) {
  <div class="timeline" role="group" aria-label="Who held the win">
    <div class="lanes">
      for seat in Seat.all { <span>{review.shown.player(seat).name}</span> }
      <span class="muted">"Move"</span>
    </div>
    for index, step in review.steps key index {
      (from, to) = (lane_height(review.holder(index)), lane_height(review.holder(index + 1)))
      is_mistake = step.verdict is :mistake
      <button
        class="plain"
        class.slip={is_mistake}
        aria-label={if is_mistake { "Move {index + 1}, a mistake" } else { "Move {index + 1}" }}
        aria-current={if index == selected { "step" }}
        on.click={on.select(index)}
      >
        <svg viewBox="0 0 10 64" preserveAspectRatio="none" aria-hidden="true">
          <path d="M0 {from} C5 {from} 5 {to} 10 {to}"/>
        </svg>
        <span>{index + 1}</span>
      </button>
    }
  </div>
}
