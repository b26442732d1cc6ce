// The screen where a leader pairs everyone off.
import calls { CallError, Seen }
import icons { Icon }
import locale
import router
import storage
import text_search
import widgets/combobox { Option }
import ../../share/wording
import ../../src/games { ListedGame }
import ../../src/pairing { Pair }
import ../../src/questions
import ../../src/rounds { Attendee, Suggestion }
import ./attendance { attendance }
import ./shell { Shell }
import ./talk/dropping { may_drop_answers }

// The address has the chosen game's id, and this has the game as it was then. Both outlast a reload
// and Back. The screen works without it, so a failed save isn't worth a notice.
live last_choice =
  storage.slot<ListedGame?>("round game", none, area: :session, shows_notice: false)

// Why a press of Start was stopped, and when.
data Stop { reason: CallError, at: MonotonicTime }

// A tap or a key has no count of clicks, so one that comes this soon is part of the same press.
const double_press_time = 500ms

view RoundScreen(edit game: Text = "") at "/room/round" in Shell {
  live roster = await Server.rounds.roster()
  live all_games = await Server.games.list()
  live question_up = await Server.questions.current()
  live asked_for = if @game.is_empty() { @all_games.first() } else { with_id(@all_games, @game) }
  live shown = @asked_for else @all_games.first()
  live today = attendance()
  live present = if @today.ids is some(ids) {
    ids.flat_map(id => as_options(@roster.filter(person => person.id == id)))
  } else {
    as_options(@roster.filter(person => person.is_student))
  }

  live suggestion = Server.rounds.suggest(@present.map(person => person.value))
  var search = ""

  // The game as the leader chose it, or was last warned of it. A round starts in no other.
  var agreed = if @last_choice.value?.id == @game { @last_choice.value } else { @asked_for }
  var last_stop: Stop? = none

  fn choose(id: Text) {
    @game = id
    @agreed = with_id(@all_games, id)
    @last_choice.set(@agreed)
  }

  fn stop_press(reason: CallError) {
    @last_stop = Stop { reason, at: Clock.monotonic() }
    fail reason
  }

  fn start(listed: ListedGame, pairs: List<Pair>, click_count: Int) {
    // The page only drops the rest of a double press if the first half called the server. The rest
    // also clears the first half's message, so it has to fail in the same way.
    if @last_stop.take() is some(stop) {
      if click_count > 1 or Clock.monotonic() - stop.at < double_press_time {
        stop_press(stop.reason)
      }
    }

    if @agreed != listed {
      choose(listed.id)
      stop_press(
        calls.invalid(
          "The game has changed, so nothing was started. Check it, and press Start again."
        )
      )
    }

    if not await may_drop_answers(@question_up) { return }

    // allow(unchecked-edit): `agreed` does a decision's job, and outlasts the button and a reload.
    await Server.rounds.start(Seen.of(listed), pairs) catch refusal {
      // The server knew of a change before this screen did, and its refusal is the warning.
      is_about_game = refusal.code == "changed_elsewhere" or refusal.kind is :not_found
      if is_about_game and @shown is some(latest) { choose(latest.id) }
      stop_press(refusal)
    }

    router.push("/room")
  }

  <title>"Start a round"</title>
  <hgroup>
    <h1>"Start a round"</h1>
    <p>"The pairs try to avoid earlier opponents. To make one pair, choose just those two."</p>
  </hgroup>
  if @shown is some(listed) {
    <div class="columns">
      <div class="card stack">
        <label>
          "Game"
          <select value={listed.id} on.change={choose(value)}>
            for choice in @all_games { <option value={choice.id}>{choice.game.name}</option> }
          </select>
        </label>
        <p class="muted">{wording.setup(listed.game)}</p>
        <div class="labeled">
          // This takes the focus when the button goes.
          <div class="row spread" tabindex="-1">
            <label for="present">"Who is here?"</label>
            if @today.ids is not none {
              <button class="link" on.click={@today.forget()}>"Every student"</button>
            }
          </div>
          <combobox.MultiSelect
            id="present"
            placeholder="Add…"
            chosen={@present}
            options={as_options(
              @roster.filter(person => text_search.contains(person.name, @search))
            )}
            on.search={@search = value}
            on.change={@today.set(value.map(option => option.value))}
          />
        </div>
      </div>
      <div class="card stack">
        <h2>"Pairs"</h2>
        if @suggestion is some(found) {
          <Pairs suggestion={found} on.start={await start(listed, value.pairs, value.click_count)}/>
        }
      </div>
    </div>
  } else {
    <div class="empty">
      <p>"A round needs a game."</p><a class="button" href="/games/new">"Define one"</a>
    </div>
  }
}

fn with_id(all_games: [ListedGame], id: Str) -> ListedGame? {
  all_games.first_where(listed => listed.id == id)
}

fn as_options(people: [Attendee]) -> List<Option> {
  var options = people.map(person => Option { value: person.id, label: person.name })
  locale.sort_by(edit options, option => option.label)
  options
}

data Press { pairs: List<Pair>, click_count: Int }

view Pairs(suggestion: Suggestion, on.start: Press) {
  live pairs =
    suggestion.pairs.map(((first, second)) => Pair { first: first.id, second: second.id })

  <ul class="list pairs">
    for (first, second) in suggestion.pairs key first.id {
      <li>
        <div>"{first.name} vs. {second.name}"</div><span class="muted">"{first.name} starts"</span>
      </li>
    }
  </ul>
  if suggestion.sitting_out is some(name) {
    <p class="alert">
      "{name} sits this round out, unless you add one more player, such as yourself."
    </p>
  }
  if not suggestion.still_playing.is_empty() {
    <p class="alert warning">
      "Still in a match, and so left out: {wording.series(suggestion.still_playing, "and")}."
    </p>
  }
  if suggestion.pairs.is_empty() {
    <p class="muted">"A round needs at least two people who are free."</p>
  } else {
    <button
      class="primary"
      on.click={await on.start(Press { pairs: @pairs, click_count: event.click_count })}
    >
      <Icon name={icons.play}/>"Start {suggestion.pairs.size.with_noun("match", "matches")}"
    </button>
  }
}
