// The screen where a leader pairs everyone off.
import calls
import icons { Icon }
import locale
import router
import text_search
import widgets/combobox { Option }
import ../../share/wording
import ../../src/games { ListedGame }
import ../../src/pairing { Pair }
import ../../src/rounds { Attendee, Suggestion }
import ./shell { Shell }

// The ids of those who have come today, once the leader has said. They're kept from one round to
// the next, so some may since have left the roster.
var attendance: List<Text>? = none

view RoundScreen(edit game: Text = "") at "/room/round" in Shell {
  live roster = await Server.rounds.roster()
  live all_games = await Server.games.list()
  live chosen = @all_games.first_where(listed => listed.id == @game) else @all_games.first()
  live present = if @attendance is some(ids) {
    ids.flat_map(id => as_options(@roster.filter(person => person.id == id)))
  } else {
    as_options(@roster.filter(person => person.is_student))
  }

  live suggestion = Server.rounds.suggest(@present.map(person => person.value))
  var search = ""

  <title>"Start a round"</title>
  <hgroup>
    <h1>"Start a round"</h1>
    <p>"The pairs try to avoid earlier opponents. To make one pair, choose just those two."</p>
  </hgroup>
  if @chosen is some(listed) {
    <div class="columns">
      <div class="card stack">
        <label>
          "Game"
          <select value={listed.id} on.change={@game = value}>
            for choice in @all_games { <option value={choice.id}>{choice.game.name}</option> }
          </select>
        </label>
        <p class="muted">{wording.setup(listed.game)}</p>
        <div class="labeled">
          <label for="present">"Who is here?"</label>
          <combobox.MultiSelect
            id="present"
            placeholder="Add…"
            chosen={@present}
            options={as_options(
              @roster.filter(person => text_search.contains(person.name, @search))
            )}
            on.search={@search = value}
            on.change={@attendance = value.map(option => option.value)}
          />
        </div>
      </div>
      <div class="card stack">
        <h2>"Pairs"</h2>
        if @suggestion is some(found) {
          // Only the leader's own choice starts this over. Any other change stops a press.
          <Pairs key={@game} listed={listed} suggestion={found}/>
        }
      </div>
    </div>
  } else {
    <div class="empty">
      <p>"A round needs a game."</p><a class="button" href="/games/new">"Define one"</a>
    </div>
  }
}

fn as_options(people: [Attendee]) -> List<Option> {
  var options = people.map(person => Option { value: person.id, label: person.name })
  locale.sort_by(edit options, option => option.label)
  options
}

view Pairs(listed: ListedGame, suggestion: Suggestion) {
  live decision = calls.deciding_on(listed)

  fn start() {
    pairs = suggestion.pairs.map(((first, second)) => Pair { first: first.id, second: second.id })
    await Server.rounds.start(@decision.seen, pairs)
    router.push("/room")
  }

  <ul class="list pairs">
    for (first, second) in suggestion.pairs key first.id {
      <li>
        <div>"{first.name} vs. {second.name}"</div><span class="muted">"{first.name} starts"</span>
      </li>
    }
  </ul>
  if suggestion.sitting_out is some(name) {
    <p class="alert">
      "{name} sits this round out, unless you add one more player, such as yourself."
    </p>
  }
  if not suggestion.still_playing.is_empty() {
    <p class="alert warning">
      "Still in a match, and so left out: {wording.series(suggestion.still_playing, "and")}."
    </p>
  }
  if suggestion.pairs.is_empty() {
    <p class="muted">"A round needs at least two people who are free."</p>
  } else {
    <button class="primary" on.click={await start()}>
      <Icon name={icons.play}/>"Start {suggestion.pairs.size.with_noun("match", "matches")}"
    </button>
  }
}
