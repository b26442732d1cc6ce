// A round starts only in the game that its leader chose, or one that they've been told has changed.
import calls { CallError }
import storage
import ../../src/games { ListedGame }

// The address has the chosen game's id, and this has the game as it was then. Both outlast a reload
// and Back. The screen works without it, so a failed save isn't worth a notice.
live saved = storage.slot<ListedGame?>("round game", none, area: :session, shows_notice: false)

// `chosen_id` is the one in the address, which is empty until the leader chooses.
pub helper round_game(all_games: List<ListedGame>, chosen_id: Text, on.choose: Text) {
  // The chosen game as it is now, or else the first.
  pub live shown = with_id(all_games, chosen_id) else all_games.first()

  // The game as the leader chose it, or was last warned of it. Only `choose` changes this.
  var agreed = agreed_on_arrival(all_games, chosen_id)

  pub fn choose(id: Text) {
    on.choose(id)
    @agreed = with_id(all_games, id)
    @saved.set(@agreed)
  }

  // Fails unless they've agreed to this game. That's their warning, so the next check passes.
  pub fn check_is_agreed(listed: ListedGame) {
    if @agreed == listed { return }
    choose(listed.id)
    fail calls.invalid(
      "The game has changed, so nothing was started. Check it, and press Start again."
    )
  }

  // If the server knew of a change before this screen did, its refusal is their warning.
  pub fn note_refusal(refusal: CallError) {
    is_about_game = refusal.code == "changed_elsewhere" or refusal.kind is :not_found
    if is_about_game and @shown is some(latest) { choose(latest.id) }
  }
}

fn agreed_on_arrival(all_games: [ListedGame], chosen_id: Str) -> ListedGame? {
  if @saved.value?.id == chosen_id { return @saved.value }
  if chosen_id.is_empty() { all_games.first() } else { with_id(all_games, chosen_id) }
}

fn with_id(all_games: [ListedGame], id: Str) -> ListedGame? {
  all_games.first_where(listed => listed.id == id)
}
