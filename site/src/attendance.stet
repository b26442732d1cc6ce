// Who has come to today's meeting. Each leader's list is kept in their own browser.
import clock
import json { Json }
import storage

data Choice { ids: List<Text>, made_at: Moment }

Choice is Json

const storage_key = "attendance"

// This area is the account's own, and outlasts a sign-out or a browser that's killed.
live saved = storage.slot<Choice?>(storage_key, none, area: :unsent)

pub helper attendance() {
  live lapses_at = @saved.value.map(choice => choice.made_at + 12h)
  var now = Clock.now()

  // None unless the leader has said lately. Some of them may since have left the roster.
  pub live ids = if @lapses_at is some(end) and @now < end { @saved.value?.ids } else { none }

  pub fn set(here: List<Text>) { @saved.set(Choice { ids: here, made_at: Clock.now() }) }

  pub fn forget() {
    // A browser that's full may refuse the save, and a reload would then bring the choice back.
    _ = Storage.set(:unsent, storage_key, none)
    @saved.set(none)
  }

  task lapse {
    restart on @lapses_at

    end = @lapses_at else return
    _ = await clock.sleep_until(end, check_every: 5s)
    @now = Clock.now()
  }
}
