// The screen where people step through a match that has ended.
import icons { Icon }
import widgets/shortcuts { Command }
import /share/game { Heap }
import /share/outcome { Seat, turn_after }
import /share/shown_match { ShownMatch }
import /share/wording
import /share/review { Review, Step }
import /src/reviews
import ../analysis_layout { AnalysisLayout }
import ../challenging { RematchButton }
import ../match_words
import ../values { NimSum, ValueStrip }
import ./step_view { StepView, VerdictBadge }
import ./story
import ./timeline { Timeline }

// Each one's id is how many moves it goes forward.
const arrow_keys: List<Command<Int>> = [
  Command { id: -1, label: "Previous move", keys: "left" },
  Command { id: 1, label: "Next move", keys: "right" },
]

// It opens at the move that decided the match, unless the address names another.
view ReviewScreen(id: Text, edit move: Int? = none) at "/matches/{id}/review" in AnalysisLayout {
  live review = await Server.reviews.get(id)
  live count = @review.steps.size
  live index = if @move is some(number) {
    number.clamp(1, max(1, @count)) - 1
  } else {
    story.turning_point(@review) else 0
  }

  var listener = shortcuts.Listener()

  fn go_to(wanted: Int) {
    if 0 <= wanted < @count { @move = wanted + 1 }
  }

  <div
    class="stack"
    on.keydown={if @listener.press(event, arrow_keys) is some(by) { go_to(@index + by) }}
  >
    <title>"Review of {match_words.players(@review.shown)}"</title>
    <Heading shown={@review.shown}/>
    if @review.steps.get(@index) is some(step) {
      <Overview review={@review} index={@index} on.select={go_to(value)}/>
      <Stepper shown={@review.shown} index={@index} step={step} on.select={go_to(value)}/>
      <StepView key={@index} review={@review} index={@index} step={step}/>
      <Working review={@review} index={@index} heaps={step.heaps}/>
    } else {
      <p class="empty">"This match ended before anyone had moved."</p>
    }
  </div>
}

view Heading(shown: ShownMatch) {
  <header class="row">
    <hgroup>
      <h1>{match_words.players(shown)}</h1>
      <p>
        "{shown.game.name} · Take {wording.amounts(shown.game.takes)} · {match_words.standing(shown)}"
      </p>
    </hgroup>
    <RematchButton shown={shown} class="end"/>
  </header>
}

view Stepper(shown: ShownMatch, index: Int, step: Step, on.select: Int) {
  <div class="stepper">
    <ArrowButton
      label="Previous move"
      data-tip-keys="←"
      aria-disabled={index == 0}
      on.click={on.select(index - 1)}
    >
      <Icon name={icons.arrow_left}/>
    </ArrowButton>
    <ArrowButton
      label="Next move"
      data-tip-keys="→"
      aria-disabled={index + 1 == shown.moves.size}
      on.click={on.select(index + 1)}
    >
      <Icon name={icons.arrow_right}/>
    </ArrowButton>
    <div class="row" role="status">
      <h2>"Move {index + 1}: {shown.subject(turn_after(index))} took {wording.move(step.move)}"</h2>
      <VerdictBadge verdict={step.verdict}/>
    </div>
    if step.verdict is :mistake {
      <a class="button primary" href="/matches/{shown.id}/retry/{index + 1}">
        <Icon name={icons.rotate_ccw}/>"Try it again"
      </a>
    }
  </div>
}

view ArrowButton(label: Literal, children: view(), ...button) {
  <button class="icon" aria-label={label} data-tip={label} ...>children()</button>
}

view Overview(review: Review, index: Int, on.select: Int) {
  <div class="card overview">
    <div>
      <h2>"Who held the win"</h2>
      <Timeline review={review} selected={index} on.select={on.select(value)}/>
    </div>
    <div class="stack">
      for seat in Seat.all { <PlayerSummary review={review} seat={seat}/> }
    </div>
  </div>
}

view PlayerSummary(review: Review, seat: Seat) {
  live mistakes = story.mistakes_by(review, seat).size

  <div class="summary">
    <div class="row">
      <strong>{review.shown.player(seat).name}</strong>
      <span class="badge" class.danger={@mistakes > 0}>
        {@mistakes.with_noun("mistake", "mistakes")}
      </span>
    </div>
    <p>{story.summary(review, seat)}</p>
  </div>
}

view Working(review: Review, index: Int, heaps: [Heap]) {
  live played = review.shown.game

  <div class="card working">
    <div class="stack faced">
      <h2>"Before move {index + 1}"</h2>
      <NimSum heaps={heaps} values={review.values}/>
      <p class="muted">
        "Add the heaps' values in binary, without carrying. The player to move can force a win unless that nim-sum is 0."
      </p>
    </div>
    <div class="stack">
      <h2>"This game's Sprague-Grundy values"</h2>
      <ValueStrip
        values={review.values}
        takes={@played.takes}
        tallest={@played.heaps.max() else 0}
      />
    </div>
  </div>
}
