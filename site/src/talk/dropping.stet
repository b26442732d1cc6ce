// Asking a question or starting a round takes down the question that's up.
import widgets/dialog
import /src/questions { ShownQuestion }

// Asks the leader first if that would lose answers. One who is playing is sent no question, and so
// isn't asked.
pub fn may_drop_answers(question: ShownQuestion?) -> Bool {
  count = question?.for_leaders?.answer_count else 0
  if count == 0 or question?.results is not none { return true }
  await dialog.confirm(
    "{count.with_noun("answer", "answers")} would be dropped",
    "The question that's up hasn't been revealed. To keep its answers, cancel and press Reveal.",
    accept: "Go on",
    is_destructive: true,
  )
}
