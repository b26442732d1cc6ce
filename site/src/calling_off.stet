// A leader stops a match, from its board or from the Room.
import widgets/dialog
import ../../share/shown_match { ShownMatch }
import ../../src/matches
import ./match_words

pub view CallOffButton(shown: ShownMatch) {
  live label = "Call off {match_words.players(shown)}"

  fn call_off() {
    detail = "The match ends with no winner, and its players can review it."
    if await dialog.confirm("{@label}?", detail, accept: "Call it off", is_destructive: true) {
      await Server.matches.call_off(shown.id)
    }
  }

  <button class="ghost small" aria-label={@label} on.click={await call_off()}>"Call off"</button>
}
