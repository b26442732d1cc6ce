// The screens where a leader defines a game.
import calls
import editing { Draft }
import icons { Icon }
import router
import widgets/dialog
import ../../share/game { Game, Take, any_number, max_counters, max_heaps }
import ../../share/wording
import ../../src/account
import ../../src/games
import ./answer_key { AnswerKey }
import ./board { Thumbnail }
import ./layout { Field }
import ./shell { Shell }

view NewGameScreen() at "/games/new" in Shell {
  live me = await Server.account.me()
  var draft = Draft<Game>.blank().preset((edit new) => {
    new.heaps.set([5, 7])
    new.takes.set([1, 2, 3])
  })

  <title>"New game"</title>
  if not @me.is_leader {
    <h1>"Only a leader can define a game."</h1>
    return
  }
  <h1>"New game"</h1>
  <form
    edits={edit @draft}
    key={1}
    on.submit={
      _ = await Server.games.add(form)
      router.push("/")
    }
  >
    <GameFields draft={edit @draft} submit="Add the game"/>
  </form>
}

view EditGameScreen(id: Text) at "/games/{id}/edit" in Shell {
  live listed = await Server.games.to_edit(id)
  live decision = calls.deciding_on(@listed)
  var draft = Draft.of(@listed.game)

  fn remove() {
    detail = "Its matches and their reviews will stay."
    if await dialog.confirm(
      "Remove {@listed.game.name}?",
      detail,
      accept: "Remove",
      is_destructive: true,
    ) {
      await Server.games.remove(@decision.seen)
      router.push("/")
    }
  }

  <title>"Edit {@listed.game.name}"</title>
  <header>
    <hgroup>
      <h1>"Edit {@listed.game.name}"</h1>
      <p>"Matches that have begun keep the heaps and the rule that they began with."</p>
    </hgroup>
    <button class="ghost danger" on.click={await remove()}>"Remove the game"</button>
  </header>
  <form
    edits={edit @draft}
    key={id}
    on.submit={
      await Server.games.update(id, form)
      router.push("/")
    }
  >
    <GameFields draft={edit @draft} submit="Save"/>
  </form>
}

view GameFields(edit draft: Draft<Game>, submit: Str) {
  <div class="columns">
    <div class="card stack">
      <Field label="Name" value={edit @draft.name} required/>
      <Field label="A note for the students" value={edit @draft.note}/>
      <HeapFields draft={edit @draft}/>
      <TakeFields draft={edit @draft}/>
      <div class="row">
        <button class="primary">{submit}</button>
        <button type="button" class="ghost" on.click={router.push("/")}>"Cancel"</button>
      </div>
    </div>
    <div class="stack">
      if @draft.heaps.value() is some(heaps) { <Thumbnail heaps={heaps}/> }
      if @draft.takes.value() is some(takes) { <p class="rule">"Take {wording.amounts(takes)}"</p> }
      <AnswerKey heaps={@draft.heaps.value()} takes={@draft.takes.value()}/>
    </div>
  </div>
}

view HeapFields(edit draft: Draft<Game>) {
  <fieldset>
    <legend>"Counters in each starting heap"</legend>
    <div class="row heaps">
      for index, _ in @draft.heaps key index {
        <div>
          <input
            type="number"
            min="1"
            max={max_counters}
            required
            aria-label="Heap {wording.heap_name(index)}"
            value={edit @draft.heaps[index]}
          />
        </div>
      }
      <button
        type="button"
        class="icon"
        aria-label="Remove a heap"
        disabled={@draft.heaps.size <= 1}
        on.click={_ = @draft.heaps.pop()}
      >
        <Icon name={icons.minus}/>
      </button>
      <button
        type="button"
        class="icon"
        aria-label="Add a heap"
        disabled={@draft.heaps.size >= max_heaps}
        on.click={@draft.heaps.add().set(5)}
      >
        <Icon name={icons.plus}/>
      </button>
    </div>
  </fieldset>
}

view TakeFields(edit draft: Draft<Game>) {
  <fieldset>
    <legend>"Counters that a move may take"</legend>
    <div class="takes">
      for count in any_number {
        <label class="chip-choice">
          <input type="checkbox" value={count} checked={edit @draft.takes}/>{count}
        </label>
      }
    </div>
    <div class="row">
      for (label, takes) in usual_takes key label {
        <button type="button" class="small" on.click={@draft.takes.set(takes)}>{label}</button>
      }
    </div>
  </fieldset>
}

const usual_takes: List<(Text, List<Take>)> = [
  ("Up to three", [1, 2, 3]),
  ("Any number", any_number),
  ("Primes", [2, 3, 5, 7, 11, 13, 17, 19]),
  ("Squares", [1, 4, 9, 16]),
  ("Powers of two", [1, 2, 4, 8, 16]),
]
