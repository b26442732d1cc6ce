// A match's board, for its players and for a leader who is watching.
import avatar { Avatar }
import widgets/dialog
import ../../share/outcome { Seat, turn_after }
import ../../share/shown_match { ShownMatch }
import ../../share/wording
import ../../src/matches
import ./board { MovePicker, TakeRule }
import ./calling_off { CallOffButton }
import ./challenging { RematchButton }
import ./match_words
import ./shell { Shell }

view MatchScreen(id: Text) at "/matches/{id}" in Shell {
  live shown = await Server.matches.get(id)

  <title>"{match_words.standing(@shown)} · {@shown.game.name}"</title>
  <hgroup>
    <h1>{@shown.game.name}</h1>
    <TakeRule takes={@shown.game.takes}/>
  </hgroup>
  <div class="with-sidebar">
    <div tabindex="-1"><Tabletop shown={@shown}/></div>
    <div class="card stack status-card"><Standing shown={@shown}/></div>
    <MoveList shown={@shown}/>
  </div>
}

// `shown` is what was last drawn, so the server is told which board the player really saw.
view Tabletop(shown: ShownMatch) {
  <MovePicker
    key={(shown.moves.size, shown.outcome is none)}
    start={shown.game.heaps}
    current={shown.position()}
    last={shown.moves.last()}
    is_my_turn={shown.is_my_turn()}
    on.move={await Server.matches.move(shown.id, shown.moves.size, value.heap, value.count)}
  />
}

view Standing(shown: ShownMatch) {
  <h2 class="headline" role="status">{match_words.standing(shown)}</h2>
  <p class="muted players">{match_words.players(shown)}</p>
  <div class="seats">
    for seat in Seat.all {
      name = shown.player(seat).name
      <div class="seat" class.to-move={shown.outcome is none and shown.turn() == seat}>
        <Avatar name={name}/>
        <span>{name}<small class="muted">"Moves {seat.name}"</small></span>
      </div>
    }
  </div>
  if shown.outcome is some(ending) {
    <p>{match_words.how_it_ended(shown, ending)}</p>
    <a class="button primary" href="/matches/{shown.id}/review">"Step through the match"</a>
    <RematchButton shown={shown}/>
  } else if shown.my_seat is none {
    <CallOffButton shown={shown}/>
  } else {
    <ResignButton id={shown.id}/>
  }
}

view ResignButton(id: Text) {
  fn resign() {
    detail = "You'll lose it, but you can still review the moves so far."
    if await dialog.confirm(
      "Resign this match?",
      detail,
      accept: "Yes, resign",
      decline: "Play on",
      is_destructive: true,
    ) {
      await Server.matches.resign(id)
    }
  }

  <button class="ghost small" on.click={await resign()}>"Resign"</button>
}

view MoveList(shown: ShownMatch) {
  <div class="card stack">
    <h2>"Moves"</h2>
    if shown.moves.is_empty() { <p class="muted">"Nobody has moved."</p> }
    <ol class="moves" reversed>
      for made, move in reverse shown.moves key made {
        <li>"{shown.subject(turn_after(made))} took {wording.move(move)}"</li>
      }
    </ol>
  </div>
}
