// Who has come to today's meeting. Each leader's list is kept in their own browser.
import clock
import json { Json }
import locale
import storage
import text_search
import widgets/combobox { Option }
import ../../src/rounds { Attendee }

data Choice { ids: List<Text>, made_at: Moment }

Choice is Json

const storage_key = "attendance"

// This area is the account's own, and outlasts a sign-out or a browser that's killed.
live saved = storage.slot<Choice?>(storage_key, none, area: :unsent)

pub helper attendance(roster: List<Attendee>) {
  live lapses_at = @saved.value.map(choice => choice.made_at + 12h)
  var now = Clock.now()

  // None unless the leader has said lately. Some of them may since have left the roster.
  pub live ids = if @lapses_at is some(end) and @now < end { @saved.value?.ids } else { none }

  pub live present = if @ids is some(ids) {
    ids.flat_map(id => as_options(roster.filter(person => person.id == id)))
  } else {
    as_options(roster.filter(person => person.is_student))
  }

  pub fn set(here: List<Text>) { @saved.set(Choice { ids: here, made_at: Clock.now() }) }

  pub fn forget() {
    // A browser that's full may refuse the save, and a reload would then bring the choice back.
    _ = Storage.set(:unsent, storage_key, none)
    @saved.set(none)
  }

  task lapse {
    restart on @lapses_at

    end = @lapses_at else return
    _ = await clock.sleep_until(end, check_every: 5s)
    @now = Clock.now()
  }
}

pub view WhoIsHere(today: attendance, roster: List<Attendee>) {
  var search = ""

  <div class="labeled">
    // This takes the focus when the button goes.
    <div class="row spread" tabindex="-1">
      <label for="present">"Who is here?"</label>
      if today.ids is not none {
        <button class="link" on.click={today.forget()}>"Every student"</button>
      }
    </div>
    <combobox.MultiSelect
      id="present"
      placeholder="Add…"
      chosen={today.present}
      options={as_options(roster.filter(person => text_search.contains(person.name, @search)))}
      on.search={@search = value}
      on.change={today.set(value.map(option => option.value))}
    />
  </div>
}

fn as_options(people: [Attendee]) -> List<Option> {
  var options = people.map(person => Option { value: person.id, label: person.name })
  locale.sort_by(edit options, option => option.label)
  options
}
