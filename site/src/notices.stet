// What needs someone's attention, whichever screen they're on.
import router
import ../../share/shown_match { ShownMatch }
import ../../share/wording
import ../../src/challenges { Offer, Offers }
import ../../src/matches
import ../../src/questions { ShownQuestion }
import ./match_words

// Only for a member, since the server refuses anyone else.
pub view Notices() {
  live current = Server.matches.current()
  live offers = Server.challenges.mine()
  live question = Server.questions.current()

  // What's there when a notice is first drawn isn't news, so none is until all three have come.
  if @current is some(current) and @offers is some(offers) and @question is some(question) {
    <div class="notices">
      <MatchNotice key={1} current={current}/>
      if current is none {
        <QuestionNotice key={1} question={question}/>
        <ChallengeNotices offers={offers}/>
      }
    </div>
  }
}

// Takes a player to their match as it starts, and leads them back if they wander off.
view MatchNotice(current: ShownMatch?) {
  var known_id = current?.id
  live current_id = current?.id

  task open_new_match {
    restart on @current_id

    if @current_id is some(id) and @known_id != id { router.push("/matches/{id}") }
    @known_id = @current_id
  }

  if current is some(shown) and router.segments() != ["matches", shown.id] {
    <div class="notice" role="status">
      <p>"You're playing {shown.game.name}. " <strong>"{match_words.standing(shown)}."</strong></p>
      <a class="button primary" href="/matches/{shown.id}">"Back to your match"</a>
    </div>
  }
}

// Takes a student to a question as it's asked or revealed, and leads anyone back who wanders off.
view QuestionNotice(question: ShownQuestion?) {
  live stage = question.map(shown => (shown.id, shown.results is none))
  var known_stage = @stage
  live is_there = router.segments() == ["question"]

  task open_new_question {
    restart on @stage

    if question is some(shown)
        and shown.for_leaders is none
        and @known_stage != @stage
        and not @is_there {
      router.push("/question")
    }

    @known_stage = @stage
  }

  if question is some(shown) and not @is_there {
    <div class="notice" role="status">
      if shown.results is none {
        <p>"There's a question for the room."</p>
        <a class="button primary" href="/question">"Go to the question"</a>
      } else {
        <p>"The room's answers have been revealed."</p>
        <a class="button" href="/question">"See the results"</a>
      }
    </div>
  }
}

view ChallengeNotices(offers: Offers) {
  for offer in offers.received { <Received offer={offer}/> }
  if offers.sent is some(offer) { <Sent offer={offer}/> }
}

view Received(offer: Offer) {
  live sender = offer.opponent

  <div class="notice" role="status">
    <p>
      <strong>"{@sender.name} challenges you to {offer.game.name}."</strong>
      " {wording.setup(offer.game)} You move {offer.my_seat.name}."
    </p>
    <button
      class="ghost"
      aria-label="Decline {@sender.name}'s challenge"
      on.click={await Server.challenges.decline(@sender.id, offer.id)}
    >
      "Decline"
    </button>
    <button
      class="primary"
      aria-label="Accept {@sender.name}'s challenge"
      on.click={await Server.challenges.accept(@sender.id, offer.id)}
    >
      "Accept"
    </button>
  </div>
}

view Sent(offer: Offer) {
  live name = offer.opponent.name

  <div class="notice" role="status">
    <p>
      if offer.is_declined {
        "{@name} has declined your challenge."
      } else if offer.opponent.is_playing {
        "{@name} is in another match, and will see your challenge afterward."
      } else {
        "Waiting for {@name} to accept {offer.game.name}. You'll move {offer.my_seat.name}."
      }
    </p>
    <button class="ghost" on.click={await Server.challenges.withdraw(offer.id)}>
      if offer.is_declined { "Dismiss" } else { "Withdraw" }
    </button>
  </div>
}
