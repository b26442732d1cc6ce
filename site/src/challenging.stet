// The two ways to challenge someone.
import calls
import icons { Icon }
import locale
import text_search
import widgets/combobox
import widgets/dialog
import ../../share/shown_match { ShownMatch }
import ../../share/wording
import ../../src/challenges { Opponent }
import ../../src/games { ListedGame }

pub view ChallengeDialog(listed: ListedGame, on.close) {
  live opponents = Server.challenges.opponents()
  live decision = calls.deciding_on(listed)
  var search = ""

  <dialog.Dialog aria-label="Challenge someone" on.close={on.close()}>
    <form
      on.submit={
        _ = await Server.challenges.send(@decision.seen, form)
        on.close()
      }
    >
      <hgroup>
        <h2 class="headline">"Play {listed.game.name}"</h2>
        <p>{wording.setup(listed.game)}</p>
      </hgroup>
      <div class="labeled">
        <label for="opponent">"Opponent"</label>
        <combobox.SearchableSelect
          id="opponent"
          name="to"
          placeholder="Type a name"
          required
          mode={:auto_highlight}
          no_options="Nobody by that name is free."
          options={@opponents.map(everyone => free_people(everyone, @search))}
          on.search={@search = value}
        />
      </div>
      <fieldset>
        <legend>"Who moves first?"</legend>
        <label><input type="radio" name="seat" value="first" checked/>"I do"</label>
        <label><input type="radio" name="seat" value="second"/>"They do"</label>
      </fieldset>
      <footer>
        <button class="primary">"Send the challenge"</button>
        <button type="button" class="ghost" on.click={on.close()}>"Cancel"</button>
      </footer>
    </form>
  </dialog.Dialog>
}

fn free_people(everyone: [Opponent], search: Str) -> List<combobox.Option> {
  var free =
    everyone.filter(person => not person.is_playing and text_search.contains(person.name, search))
  locale.sort_by(edit free, person => person.name)
  free.map(person => combobox.Option { value: person.id, label: person.name })
}

pub view RematchButton(shown: ShownMatch, ...button) {
  if shown.my_seat is not none {
    <button on.click={await Server.challenges.rematch(shown.id)} ...>
      <Icon name={icons.repeat}/>"Rematch"
    </button>
  }
}
