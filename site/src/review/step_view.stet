// One move, beside what else its player could have done.
import /share/outcome { turn_after }
import /share/position { Move, Position }
import /share/wording
import /share/review { Review, Step, Verdict }
import ../board { Board, Tone }
import ../values { NimSum }

table tone_of(verdict: Verdict) -> Tone {
  :kept_the_win   => :winning
  :mistake        => :mistake
  :already_losing => :neutral
}

pub view VerdictBadge(verdict: Verdict) {
  match verdict {
    :kept_the_win => <span class="badge verdict success">"Kept the win"</span>
    :mistake => <span class="badge verdict danger">"Mistake"</span>
    :already_losing => <span class="badge verdict">"Already losing"</span>
  }
}

pub view StepView(review: Review, index: Int, step: Step) {
  live faced = Position { heaps: step.heaps, takes: review.shown.game.takes }
  live other_wins = step.winning_moves.filter(move => move != step.move)
  live opponent = review.shown.player(turn_after(index + 1)).name

  <div class="comparison">
    <div class="card stack played">
      <h3>"What was played"</h3>
      <Sequel
        review={review}
        faced={@faced}
        move={step.move}
        tone={tone_of(step.verdict)}
        opponent={@opponent}
      />
    </div>
    <div class="card stack alternative">
      if @other_wins.is_empty() {
        <NoAlternative
          verdict={step.verdict}
          choices={@faced.legal_moves().size}
          opponent={@opponent}
        />
      } else {
        <Alternatives
          review={review}
          faced={@faced}
          wins={@other_wins}
          verdict={step.verdict}
          opponent={@opponent}
        />
      }
    </div>
  </div>
}

// A move on its board, and where it leaves the other player.
view Sequel(review: Review, faced: Position, move: Move, tone: Tone, opponent: Str) {
  <Board start={faced.heaps} heaps={faced.heaps} marked={move} tone={tone}/>
  <NimSum heaps={faced.after(move).heaps} values={review.values} changed={move.heap}/>
  <p>
    if tone is :winning {
      "The nim-sum is now 0, so {opponent} has no winning move."
    } else {
      "The nim-sum isn't 0, so {opponent} can force a win."
    }
  </p>
}

view Alternatives(review: Review, faced: Position, wins: [Move], verdict: Verdict, opponent: Str) {
  var chosen = 0

  move = wins.get(@chosen) else return

  <div class="row">
    <h3>
      if verdict is :mistake { "Winning instead: " } else { "Also winning: " }
      "take {wording.move(move)}"
    </h3>
    if wins.size > 1 {
      <button
        class="link end"
        aria-label="Show another winning move"
        on.click={@chosen = (@chosen + 1) % wins.size}
      >
        "Another ({@chosen + 1} of {wins.size})"
      </button>
    }
  </div>
  <Sequel review={review} faced={faced} move={move} tone={:winning} opponent={opponent}/>
}

view NoAlternative(verdict: Verdict, choices: Int, opponent: Str) {
  <div class="remark">
    if choices == 1 {
      <h3 class="headline">"There was no choice"</h3>
      <p>"This was the only legal move."</p>
    } else if verdict is :kept_the_win {
      <h3 class="headline">"The only way to win"</h3>
      <p>"There were {choices} legal moves, and every other one loses."</p>
    } else {
      <h3 class="headline">"Nothing would have helped"</h3>
      <p>
        "Each of the {choices} legal moves lets {opponent} force a win, so this one isn't a mistake."
      </p>
    }
  </div>
}
