// Every board that's in play. It has no analysis, so a leader can put it on a projector.
import icons { Icon }
import widgets/relative_time { RelativeTime }
import ../../share/shown_match { ShownMatch }
import ../../src/rounds
import ./board { Thumbnail }
import ./match_screen { CallOffButton }
import ./match_words
import ./shell { Shell }

view RoomScreen() at "/room" in Shell {
  live in_play = await Server.rounds.in_play()

  <title>"The room"</title>
  <header>
    <hgroup>
      <h1>"The room"</h1>
      <p>
        "Every board, as it's played. Nothing here says who is winning, so it's safe to project."
      </p>
    </hgroup>
    <a class="button primary" href="/room/round"><Icon name={icons.shuffle}/>"Start a round"</a>
  </header>
  if @in_play.is_empty() { <p class="empty">"Nobody is playing right now."</p> }
  <ul class="cards" tabindex="-1">
    for shown in @in_play { <LiveCard shown={shown}/> }
  </ul>
}

view LiveCard(shown: ShownMatch) {
  <li class="card">
    <Thumbnail heaps={shown.heaps}/>
    <div>
      <h2>{match_words.players(shown)}</h2>
      <p class="rule">{match_words.standing(shown)}</p>
      <p class="muted">
        "{shown.game.name} · started " <RelativeTime at={shown.started_at} is_past={true}/>
      </p>
    </div>
    <div class="row spread">
      <a class="button" href="/matches/{shown.id}" aria-label="Watch {match_words.players(shown)}">
        "Watch"
      </a>
      <CallOffButton shown={shown}/>
    </div>
  </li>
}
