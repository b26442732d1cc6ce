// One person's past matches, each of which leads to its review.
import locale
import extra/data_table { DataTable }
import ../../src/progress { Ending, History, Totals }
import ./analysis_layout { AnalysisLayout }

view MyHistoryScreen() at "/matches" in AnalysisLayout {
  live history = await Server.progress.history(none)

  <title>"Your matches"</title>
  <hgroup><h1>"Your matches"</h1><p>"Open any of them to step through it."</p></hgroup>
  <PastMatches history={@history}/>
}

view TheirHistoryScreen(person: Text) at "/progress/{person}" in AnalysisLayout {
  live history = await Server.progress.history(person)

  <title>"{@history.totals.name}'s matches"</title>
  <h1>"{@history.totals.name}'s matches"</h1>
  <PastMatches history={@history}/>
}

view PastMatches(history: History) {
  live columns = [
    data_table.column("game", "Game", filter: true),
    data_table.column("opponent", "Opponent", filter: true),
    data_table.column("ending", "Result", cell_class: "card-top"),
    data_table.column("started_at", "Played"),
    data_table.column("chances", "Winning positions"),
    data_table.column("mistakes", "Mistakes"),
  ]
  live table = data_table.table(history.past, row => row.id, @columns, default_sort: "-started_at")

  if history.totals.played > 0 or history.totals.answers > 0 { <Stats totals={history.totals}/> }
  if history.past.is_empty() {
    <p class="empty">"Once a match has ended, it's listed here with its review."</p>
    return
  }
  <DataTable table={@table} label="Past matches">
    view cell(row, field) {
      match field {
        "game" => <a class="row-link" href="/matches/{row.id}/review">{row.game}</a>
        "ending" => <EndingBadge ending={row.ending}/>
        "started_at" => "{locale.date_time(row.started_at)}"
        else => "{@table.cell_text(row, field)}"
      }
    }
  </DataTable>
}

view Stats(totals: Totals) {
  <dl class="stats">
    <div><dt>"Matches"</dt><dd>{totals.played}</dd></div>
    <div><dt>"Won"</dt><dd>{totals.won}</dd></div>
    <div><dt>"Mistakes"</dt><dd>{totals.mistakes}</dd></div>
    if totals.percent_kept is some(percent) {
      <div>
        <dt>"Kept the win"</dt>
        <dd>"{percent}%"</dd>
        <dd>
          "in {totals.chances - totals.mistakes} of {totals.chances.with_noun("winning position", "winning positions")}"
        </dd>
      </div>
    }
    <div><dt>"Answers"</dt><dd>{totals.answers}</dd></div>
    <div><dt>"Winning answers"</dt><dd>{totals.winning_answers}</dd></div>
  </dl>
}

view EndingBadge(ending: Ending) {
  match ending {
    :won => <span class="badge success">"Won"</span>
    :lost => <span class="badge">"Lost"</span>
    :called_off => <span class="badge warning">"Called off"</span>
  }
}
