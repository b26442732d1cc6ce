// The first screen, which has the circle's games.
import icons { Icon }
import ../../share/wording
import ../../src/account
import ../../src/games { ListedGame }
import ./board { Thumbnail }
import ./challenging { ChallengeDialog }
import ./shell { Shell }

view HomeScreen() at "/" in Shell {
  live me = await Server.account.me()
  live all_games = await Server.games.list()

  <header>
    <hgroup>
      <h1>"Games"</h1>
      <p>"Take turns taking counters from one heap. Whoever can't move loses."</p>
    </hgroup>
    if @me.is_leader {
      <a class="button" href="/games/new"><Icon name={icons.plus}/>"New game"</a>
    }
  </header>
  if @all_games.is_empty() { <NoGames is_leader={@me.is_leader}/> }
  <ul class="cards">
    for listed in @all_games { <GameCard listed={listed} is_leader={@me.is_leader}/> }
  </ul>
}

view NoGames(is_leader: Bool) {
  <div class="empty">
    if is_leader {
      <p>"There are no games yet. Define your own, or start with six well-known ones."</p>
      <button on.click={await Server.games.add_classics()}>"Add the classics"</button>
    } else {
      <p>"Your leader hasn't set up any games yet."</p>
    }
  </div>
}

view GameCard(listed: ListedGame, is_leader: Bool) {
  live game = listed.game
  var is_challenging = false

  <li class="card game">
    <Thumbnail heaps={@game.heaps}/>
    <div>
      <h2>{@game.name}</h2>
      <p class="rule">"Take {wording.amounts(@game.takes)}"</p>
      <p class="muted">{@game.note}</p>
    </div>
    <div class="row">
      <button aria-label="Challenge someone to {@game.name}" on.click={@is_challenging = true}>
        <Icon name={icons.swords}/>"Challenge someone"
      </button>
      if is_leader {
        <a class="button ghost end" href="/games/{listed.id}/edit" aria-label="Edit {@game.name}">
          "Edit"
        </a>
      }
    </div>
    if @is_challenging {
      <ChallengeDialog listed={listed} on.close={@is_challenging = false}/>
    }
  </li>
}
