// Tells a leader who wins the game that they're defining.
import ../../share/game { StartingHeaps, Takes }
import ../../share/wording
import ../../src/games
import ./values { NimSum, ValueStrip }

// It starts out closed, since a leader's screen may be on a projector.
pub view AnswerKey(heaps: StartingHeaps?, takes: Takes?) {
  var is_open = false

  <button type="button" aria-expanded={@is_open} on.click={@is_open = not @is_open}>
    if @is_open { "Hide who wins" } else { "Show who wins" }
  </button>
  if @is_open and heaps is some(start) and takes is some(allowed) {
    <Solution heaps={start} takes={allowed}/>
  }
}

view Solution(heaps: StartingHeaps, takes: Takes) {
  live solution = Server.games.solve(heaps, takes)

  found = @solution else return

  <div class="card stack solution">
    if found.winning_moves.is_empty() {
      <p><strong>"The second player can force a win, "</strong> "whatever the first does."</p>
    } else {
      <p>
        <strong>"The first player can force a win, "</strong>
        "by taking {wording.series(found.winning_moves.map(wording.move), "or")}."
      </p>
    }
    <NimSum heaps={heaps} values={found.values}/>
    <ValueStrip values={found.values} takes={takes} tallest={heaps.max() else 0}/>
  </div>
}
