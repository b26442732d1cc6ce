// What needs someone's attention, whichever screen they're on.
import router
import ../../share/shown_match { ShownMatch }
import ./match_words

// Takes a player to their match as it starts, and leads them back if they wander off.
pub view MatchNotice(current: ShownMatch?) {
  var known_id = current?.id
  live current_id = current?.id

  task open_new_match {
    restart on @current_id

    if @current_id is some(id) and @known_id != id { router.push("/matches/{id}") }
    @known_id = @current_id
  }

  if current is some(shown) and router.segments() != ["matches", shown.id] {
    <div class="notice" role="status">
      <p>"You're playing {shown.game.name}. " <strong>"{match_words.standing(shown)}."</strong></p>
      <a class="button primary" href="/matches/{shown.id}">"Back to your match"</a>
    </div>
  }
}
