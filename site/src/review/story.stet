// What a review adds up to. A step's index counts from 0, and the page numbers moves from 1.
import /share/outcome { Seat, turn_after }
import /share/review { Review }

pub fn mistakes_by(review: Review, seat: Seat) -> List<Int> {
  var found = List<Int>()
  for index, step in review.steps {
    if step.verdict is :mistake and turn_after(index) == seat { found.push(index) }
  }

  found
}

// After the last mistake, the win never changed hands again.
pub fn turning_point(review: Review) -> Int? {
  review.steps.find_last_where(step => step.verdict is :mistake)
}

pub fn summary(review: Review, seat: Seat) -> Text {
  (ending, held_it_last) = (review.shown.outcome, review.holder(review.steps.size) == seat)
  if held_it_last and ending == :resigned(seat) { return "Resigned in a winning position." }

  last_slip = mistakes_by(review, seat).last() else {
    return if held_it_last { "Never let the win slip." } else { "Never had a winning position." }
  }

  if held_it_last {
    return "Let the win slip on move {last_slip + 1}, but got it back."
  }

  if ending?.winner() == seat {
    return "Let the win slip on move {last_slip + 1}, but won by resignation."
  }

  "The win slipped for good on move {last_slip + 1}."
}
