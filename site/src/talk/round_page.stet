// A round's own page, from which a leader talks it over with the room.
import locale
import /share/shown_match { ShownMatch }
import /share/wording
import /src/matches
import /src/questions
import /src/rounds
import ../analysis_layout { NoPeeking }
import ../match_words
import ../shell { Shell }
import ./result_list { PastQuestionCard }
import ./slip_list { SlipList }

view RoundPage(id: Text) at "/room/rounds/{id}" in Shell {
  live round = await Server.rounds.get(id)
  live current = await Server.matches.current()
  live question_up = await Server.questions.current()

  <title>"A round of {@round.game.name}"</title>
  <hgroup>
    <h1>"A round of {@round.game.name}"</h1>
    <p>"{wording.setup(@round.game)} Started {locale.date_time(@round.started_at)}."</p>
  </hgroup>

  // This does AnalysisLayout's job for one part of the screen, since the matches aren't analysis.
  if @current is not none {
    <NoPeeking/>
  } else if @round.talk is some(talk) {
    <section>
      <h2>"Where the room slipped"</h2>
      <SlipList round_id={id} all_slips={talk.slips} question_up={@question_up}/>
    </section>
    if not talk.questions.is_empty() {
      <section>
        <h2>"What the room answered"</h2>
        <ol class="cards past-questions">
          for past in talk.questions { <PastQuestionCard past={past}/> }
        </ol>
      </section>
    }
  } else {
    <p class="alert">"Once every match has ended, this page shows where the room slipped."</p>
  }
  <section>
    <h2>"Matches"</h2>
    <ul class="list round-matches">
      for shown in @round.matches { <MatchRow shown={shown}/> }
    </ul>
  </section>
}

view MatchRow(shown: ShownMatch) {
  live players = match_words.players(shown)

  <li>
    if shown.outcome is some(ending) {
      <div>
        {@players}
        <small>"{match_words.standing(shown)}. {match_words.how_it_ended(shown, ending)}"</small>
      </div>
      <a class="button" href="/matches/{shown.id}/review" aria-label="Review {@players}">
        "Review"
      </a>
    } else {
      <div>{@players}<small>"Still on"</small></div>
      <a class="button" href="/matches/{shown.id}" aria-label="Watch {@players}">"Watch"</a>
    }
  </li>
}
