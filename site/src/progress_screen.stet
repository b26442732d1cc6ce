// Shows a leader who has cracked the games, and who could use a hint.
import extra/data_table { DataTable }
import ../../src/progress
import ./analysis_layout { AnalysisLayout }

view ProgressScreen() at "/progress" in AnalysisLayout {
  live everyone = await Server.progress.everyone()
  live columns = [
    data_table.column("name", "Name"),
    data_table.column("played", "Matches"),
    data_table.column("won", "Won"),
    data_table.column("chances", "Winning positions"),
    data_table.column("mistakes", "Mistakes"),
    data_table.column("percent_kept", "Kept the win"),
    data_table.column("answers", "Answers"),
    data_table.column("winning_answers", "Winning answers"),
  ]
  live table = data_table.table(@everyone, row => row.id, @columns, default_sort: "name")

  <title>"Progress"</title>
  <hgroup>
    <h1>"Progress"</h1>
    <p>"A win can be luck, so look at how often someone who faced a winning position kept it."</p>
  </hgroup>
  <DataTable
    table={@table}
    class="progress"
    label="Progress"
    empty="Nobody has finished a match yet."
  >
    view cell(row, field) {
      match field {
        "name" => <a class="row-link" href="/progress/{row.id}">{row.name}</a>
        "percent_kept" => <Share percent={row.percent_kept}/>
        else => "{@table.cell_text(row, field)}"
      }
    }
  </DataTable>
}

view Share(percent: Int?) {
  if percent is some(share) {
    <span class="share">
      <span class="track"><span style.width="{share}%"></span></span>"{share}%"
    </span>
  } else {
    <span class="muted">"No chances yet"</span>
  }
}
