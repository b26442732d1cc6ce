// The screen where a leader pairs everyone off.
import calls { Seen }
import icons { Icon }
import router
import ../../share/wording
import ../../src/games { ListedGame }
import ../../src/pairing { Pair }
import ../../src/questions
import ../../src/rounds { Suggestion }
import ./attendance { WhoIsHere, attendance }
import ./double_press { double_press }
import ./round_game { round_game }
import ./shell { Shell }
import ./talk/dropping { may_drop_answers }

view RoundScreen(edit game: Text = "") at "/room/round" in Shell {
  live roster = await Server.rounds.roster()
  live all_games = await Server.games.list()
  live question_up = await Server.questions.current()
  live choice = round_game(@all_games, @game, on.choose: @game = value)
  live today = attendance(@roster)
  live press = double_press()
  live suggestion = Server.rounds.suggest(@today.present.map(person => person.value))

  fn press_start(listed: ListedGame, suggested: Suggestion, click_count: Int) {
    @press.check_is_new(click_count)
    @choice.check_is_agreed(listed) catch warning { @press.stop(warning) }
    if await may_drop_answers(@question_up) { await start(listed, suggested) }
  }

  fn start(listed: ListedGame, suggested: Suggestion) {
    pairs = suggested.pairs.map(((first, second)) => Pair { first: first.id, second: second.id })

    // allow(unchecked-edit): `choice` does a decision's job, and outlasts the button and a reload.
    await Server.rounds.start(Seen.of(listed), pairs) catch refusal {
      @choice.note_refusal(refusal)
      @press.stop(refusal)
    }

    router.push("/room")
  }

  <title>"Start a round"</title>
  <hgroup>
    <h1>"Start a round"</h1>
    <p>"The pairs try to avoid earlier opponents. To make one pair, choose just those two."</p>
  </hgroup>
  if @choice.shown is some(listed) {
    <div class="columns">
      <div class="card stack">
        <label>
          "Game"
          <select value={listed.id} on.change={@choice.choose(value)}>
            for other in @all_games { <option value={other.id}>{other.game.name}</option> }
          </select>
        </label>
        <p class="muted">{wording.setup(listed.game)}</p>
        <WhoIsHere today={@today} roster={@roster}/>
      </div>
      <div class="card stack">
        <h2>"Pairs"</h2>
        if @suggestion is some(found) {
          <Pairs suggestion={found} on.start={await press_start(listed, found, value)}/>
        }
      </div>
    </div>
  } else {
    <div class="empty">
      <p>"A round needs a game."</p><a class="button" href="/games/new">"Define one"</a>
    </div>
  }
}

// `on.start` is given the press's count of clicks.
view Pairs(suggestion: Suggestion, on.start: Int) {
  <ul class="list pairs">
    for (first, second) in suggestion.pairs key first.id {
      <li>
        <div>"{first.name} vs. {second.name}"</div><span class="muted">"{first.name} starts"</span>
      </li>
    }
  </ul>
  if suggestion.sitting_out is some(name) {
    <p class="alert">
      "{name} sits this round out, unless you add one more player, such as yourself."
    </p>
  }
  if not suggestion.still_playing.is_empty() {
    <p class="alert warning">
      "Still in a match, and so left out: {wording.series(suggestion.still_playing, "and")}."
    </p>
  }
  if suggestion.pairs.is_empty() {
    <p class="muted">"A round needs at least two people who are free."</p>
  } else {
    <button class="primary" on.click={await on.start(event.click_count)}>
      <Icon name={icons.play}/>"Start {suggestion.pairs.size.with_noun("match", "matches")}"
    </button>
  }
}
