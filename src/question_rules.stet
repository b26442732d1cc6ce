// What State.rules asks of each question that's saved. These only judge a change, and are kept
// apart from the routes, which make it.
import ./state { Question }

pub fn keeps_its_position(was: Question?, now: Question?) -> Bool {
  (some(before), some(after)) = (was, now) else return true
  after.round_id == before.round_id and after.position == before.position
}

// A question starts with no answers, keeps those that it has, and only gains the caller's own.
pub fn is_answered_fairly(was: Question?, now: Question?, caller: Str, may_answer: Bool) -> Bool {
  after = now else return true
  before = was else return after.answers.is_empty()
  before.answers.all((student, move) => after.answers.get(student) == move)
    and after.answers.all((student, move) => {
      before.answers.has(student)
        or (student == caller and may_answer and before.position.allows(move))
    })
}
