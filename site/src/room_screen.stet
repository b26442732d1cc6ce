// Every board that's in play, and the rounds so far. It has no analysis, so a leader can put it on
// a projector.
import icons { Icon }
import locale
import extra/data_table { DataTable }
import widgets/relative_time { RelativeTime }
import ../../share/shown_match { ShownMatch }
import ../../src/rounds { ListedRound }
import ./board { Thumbnail }
import ./calling_off { CallOffButton }
import ./match_words
import ./shell { Shell }

view RoomScreen() at "/room" in Shell {
  live in_play = await Server.rounds.in_play()
  live all_rounds = await Server.rounds.list()

  <title>"The room"</title>
  <header>
    <hgroup>
      <h1>"The room"</h1>
      <p>
        "Every board, as it's played. Nothing here says who is winning, so it's safe to project."
      </p>
    </hgroup>
    <a class="button primary" href="/room/round"><Icon name={icons.shuffle}/>"Start a round"</a>
  </header>
  if @in_play.is_empty() { <p class="empty">"Nobody is playing right now."</p> }
  <ul class="cards" tabindex="-1">
    for shown in @in_play { <LiveCard shown={shown}/> }
  </ul>
  <section>
    <h2>"Rounds"</h2>
    <RoundList all_rounds={@all_rounds}/>
  </section>
}

view RoundList(all_rounds: List<ListedRound>) {
  live columns = [
    data_table.column("game", "Game"),
    data_table.column("started_at", "Started"),
    data_table.column("match_count", "Matches"),
  ]
  live table = data_table.table(all_rounds, row => row.id, @columns)

  if all_rounds.is_empty() {
    <p class="muted">"Each round that you start is kept here, to talk over afterward."</p>
    return
  }
  <DataTable table={@table} label="Rounds">
    view cell(row, field) {
      match field {
        "game" => <a class="row-link" href="/room/rounds/{row.id}">{row.game}</a>
        "started_at" => "{locale.date_time(row.started_at)}"
        else => "{@table.cell_text(row, field)}"
      }
    }
  </DataTable>
}

view LiveCard(shown: ShownMatch) {
  <li class="card">
    <Thumbnail heaps={shown.heaps}/>
    <div>
      <h2>{match_words.players(shown)}</h2>
      <p class="rule">{match_words.standing(shown)}</p>
      <p class="muted">
        "{shown.game.name} · started " <RelativeTime at={shown.started_at} is_past={true}/>
      </p>
    </div>
    <div class="row spread">
      <a class="button" href="/matches/{shown.id}" aria-label="Watch {match_words.players(shown)}">
        "Watch"
      </a>
      <CallOffButton shown={shown}/>
    </div>
  </li>
}
