// The game in "Start a round" changes while its leader has it chosen.
import test_tabs { BrowserTab, css }
import server/scenarios { TestClient, wait }
import ../share/game { Game, Heap, StartingHeaps }
import ../share/wording
import ./games
import ./helpers/accounts { id_of, invited, joined, signed_in }
import ./helpers/pebbles { Pebbles }
import ./helpers/steps { answer, edit_game, game_named, remove_game }
import ./main { play }
import ./people
import ./rounds

with scenarios, test_tabs

// `tab` is one leader's "Start a round", and `other` is another leader.
data Desk { tab: BrowserTab, other: TestClient }

// The circle has the classics, and up to five students.
fn Desk.new(students: Int = 5) -> Desk {
  (leader, other) = (signed_in("admin"), invited("lee", :leader).client)
  leader.send(Server.games.add_classics())
  for name in ["ann", "ben", "cal", "dee", "eve"][..students] { _ = invited(name) }
  Desk { tab: leader.open_tab("/room/round"), other }
}

// The circle also has an open question, whose one answer a round would drop.
fn Desk.with_an_answer() -> Desk {
  (room, other) = (Pebbles(), invited("lee", :leader).client)
  room.leader.send(Server.games.add_classics())
  answer(room.ann, room.ask([2, 3]), 0, 2)
  Desk { tab: room.leader.open_tab("/room/round"), other }
}

fn Desk.remove(self, name: Str) { remove_game(@other, game_named(@other, name)) }

fn Desk.set_heaps(self, name: Str, heaps: StartingHeaps) {
  listed = game_named(@other, name)
  edit_game(@other, listed, Game { ..listed.game, heaps })
}

fn Desk.games_in_play(self) -> List<Game> {
  @other.send(Server.rounds.in_play()).map(shown => shown.game)
}

fn Desk.has_started_nothing(self) -> Bool {
  @games_in_play().is_empty() and @other.send(Server.rounds.list()).is_empty()
}

fn Desk.warning(self) -> Text { @tab.texts(test_tabs.role(:alert)).join(" ") }

test "a removed game stops the first press, even after the leader takes someone out" {
  play(() => {
    desk = Desk()
    desk.tab.type("Game", "Nim")
    desk.remove("Nim")
    wait(3s)
    desk.tab.press_in("Who is here?", "backspace")
    desk.tab.click("Start 2 matches")
    expect desk.has_started_nothing()
    expect desk.warning().contains("game has changed")

    wait(1s)
    expect desk.tab.is_visible("One heap of 13. Take 1, 2 or 3.")
    desk.tab.click("Start 2 matches")
    expect desk.games_in_play().map(game => game.name) == ["Last Counter", "Last Counter"]
  })
}

test "an edited game stops the first press, even after a student is let in" {
  play(() => {
    (desk, _) = (Desk(), joined("fay"))
    desk.tab.type("Game", "Twin Towers")
    desk.set_heaps("Twin Towers", [19, 8])
    wait(3s)
    desk.other.send(Server.people.let_in(id_of(desk.other, "fay")))
    wait(4s)
    desk.tab.click("Start 3 matches")
    expect desk.has_started_nothing()
    expect desk.warning().contains("game has changed")

    wait(1s)
    desk.tab.click("Start 3 matches")
    expect desk.games_in_play().map(game => game.heaps) == [[19, 8], [19, 8], [19, 8]]
  })
}

test "Every student keeps the chosen game, and the warning that's due about it" {
  play(() => {
    desk = Desk(students: 4)
    desk.tab.click("Remove: dee")
    desk.tab.type("Game", "Nim")
    desk.change("Nim", :edited)
    desk.tab.click("Every student")
    expect desk.shown_game().name == "Nim"
    desk.tab.click("Start 2 matches")
    expect desk.has_started_nothing()
    expect desk.warning().contains("game has changed")

    wait(2s)
    desk.tab.click("Start 2 matches")
    expect desk.games_in_play().map(game => (game.name, game.heaps))
      == [("Nim", [19, 8]), ("Nim", [19, 8])]
  })
}

// ## Any change to the game, and then anything else

type GameChange = another_is_edited | edited | removed | all_are_replaced

fn Desk.change(self, name: Str, change: GameChange) {
  match change {
    :another_is_edited => @set_heaps("No Twos", [19, 8])
    :edited => @set_heaps(name, [19, 8])
    :removed => @remove(name)
    :all_are_replaced => {
      for listed in @other.send(Server.games.list()) { @remove(listed.game.name) }
      wait(3s)
      @other.send(Server.games.add_classics())
    }
  }

  wait(3s)
}

type Distraction =
  | nothing
  | absence
  | every_student
  | arrival
  | departure
  | no_pairs
  | reload
  | away_and_back

fn Desk.distract(self, distraction: Distraction) {
  match distraction {
    :nothing => {}
    :absence => @tab.press_in("Who is here?", "backspace")
    :every_student => {
      @tab.click("Remove: eve")
      @tab.click("Every student")
    }
    :arrival => _ = invited("fay")
    :departure => @other.send(Server.people.set_disabled(id_of(@other, "ann"), true))
    :no_pairs => for is_disabled in [true, false] {
      for name in ["ann", "ben", "cal", "dee"] {
        @other.send(Server.people.set_disabled(id_of(@other, name), is_disabled))
      }

      wait(3s)
    }
    :reload => @tab.reload()
    :away_and_back => {
      @tab.click("People")
      @tab.back()
    }
  }

  wait(4s)
}

fn start_button() -> Text { css(".columns button.primary") }

fn Desk.press_start(self) {
  @tab.click(start_button())
  wait(1s)
}

fn Desk.shown_game(self) -> Game {
  game = @other.send(Server.games.to_edit(@tab.value("Game"))).game
  expect @tab.is_visible(wording.setup(game))
  game
}

fn Desk.has_started(self, game: Game) -> Bool {
  started = @games_in_play()
  started.size >= 2 and started.all(it => it == game)
}

test "a round starts only in the game that its leader chose, or was told has changed" {
  set_time_limit(2m)
  play(() => {
    desk = Desk()
    name = each("Last Counter", "Nim")  // The screen opens at Last Counter.
    (change, distraction) = (each(GameChange.all), each(Distraction.all))
    if name == "Nim" { desk.tab.type("Game", name) }

    // It makes no difference if the leader changes the game themselves, on another screen.
    is_own_change = distraction is :nothing and each(false, true)
    editor = if is_own_change { signed_in("admin") } else { desk.other }
    Desk { ..desk, other: editor }.change(name, change)
    desk.distract(distraction)

    // A screen that's opened again with no game chosen starts from the one that it shows.
    is_new_look = name != "Nim" and distraction is :reload | :away_and_back
    if change is not :another_is_edited and not is_new_look {
      desk.press_start()
      expect desk.has_started_nothing() and desk.warning().contains("has changed")
      desk.distract(if distraction is :no_pairs | :reload { distraction } else { :nothing })
    }

    shown = desk.shown_game()
    desk.press_start()
    expect desk.has_started(shown)
  })
}

test "each change stops one press, and none does once the leader has chosen again" {
  play(() => {
    desk = Desk()
    desk.tab.type("Game", "Nim")
    for size in [19, 2] {
      desk.set_heaps("Nim", [Heap(size), 8])
      wait(3s)
      desk.press_start()
      expect desk.has_started_nothing()
    }

    desk.change("Nim", :removed)
    desk.tab.type("Game", "Prime Cuts")
    desk.press_start()
    expect desk.has_started(game_named(desk.other, "Prime Cuts").game)
  })
}

test "a browser that can't store the choice says nothing of that, and still stops the press" {
  play(() => {
    desk = Desk()
    desk.tab.set_storage_full(true)
    desk.tab.type("Game", "Nim")
    desk.change("Nim", :edited)
    expect desk.warning() == ""
    desk.press_start()
    expect desk.has_started_nothing()
    desk.press_start()
    expect desk.has_started(game_named(desk.other, "Nim").game)
  })
}

test "a change that overtakes the press stops that press, and not the next" {
  play(() => {
    desk = Desk()
    desk.tab.type("Game", "Nim")
    desk.tab.set_network(:late_request(1500ms))
    desk.tab.click("Start 2 matches")
    desk.change("Nim", each(:edited, :removed))
    expect desk.has_started_nothing() and desk.warning().contains("game has")

    shown = desk.shown_game()
    desk.press_start()
    expect desk.has_started(shown)
  })
}

// ## A double-click is one press

test "a double-click after the game is removed starts nothing, and leaves the message up" {
  play(() => {
    desk = Desk(students: 4)
    desk.tab.type("Game", "Nim")
    desk.remove("Nim")
    wait(4s)
    desk.tab.double_click("Start 2 matches")
    wait(1s)
    expect desk.has_started_nothing()
    expect desk.tab.texts(css("h1")) == ["Start a round"]
    expect desk.warning().contains("game has changed")

    desk.tab.click("Start 2 matches")
    expect desk.games_in_play().map(game => game.name) == ["Last Counter", "Last Counter"]
  })
}

test "a double-click after the game is edited only says so, and the next starts one round" {
  play(() => {
    desk = Desk(students: 4)
    desk.tab.type("Game", "Twin Towers")
    expect desk.shown_game().heaps == [7, 8]
    desk.set_heaps("Twin Towers", [19, 8])
    wait(4s)
    desk.tab.double_click("Start 2 matches")
    wait(2s)
    expect desk.has_started_nothing()
    expect desk.warning().contains("game has changed")

    desk.tab.double_click("Start 2 matches")
    expect desk.games_in_play().map(game => game.heaps) == [[19, 8], [19, 8]]
    expect desk.other.send(Server.rounds.list()).size == 1
  })
}

// ## Any way of pressing

// A person means each of these as one press, and has no time to read between its two strokes. The
// browser doesn't count `two_clicks` as a double-click, as when the mouse slips between them.
type Gesture = double_click | two_clicks | double_tap | enter_twice | space_twice

// `meanwhile` happens after the first stroke, and the second is left out if Start is out of reach.
fn Desk.press_start_by(self, gesture: Gesture, meanwhile: fn()) {
  @stroke(gesture)
  meanwhile()
  wait(400ms)
  if gesture is not :double_click and @tab.count(start_button()) == 1 and not @is_asking() {
    @stroke(gesture)
  }

  wait(1s)
}

fn Desk.stroke(self, gesture: Gesture) {
  match gesture {
    :double_click => @tab.double_click(start_button())
    :two_clicks => @tab.click(start_button())
    :double_tap => @tab.tap(start_button())
    :enter_twice => @tab.press_in(start_button(), "enter")
    :space_twice => @tab.press_in(start_button(), "space")
  }
}

fn Desk.is_asking(self) -> Bool { @tab.count(css("dialog h2")) > 0 }

fn Desk.round_count(self) -> Int { @other.send(Server.rounds.list()).size }

type News = nothing | edited | removed | edited_during_the_press

test "no press both tells a leader of a change and acts on it, and the next starts one round" {
  set_time_limit(2m)
  play(() => {
    (gesture, news, has_answer) = (each(Gesture.all), each(News.all), each(false, true))
    desk = if has_answer { Desk.with_an_answer() } else { Desk() }
    earlier_rounds = desk.round_count()
    desk.tab.type("Game", "Nim")
    match news {
      :nothing => {}
      :edited | :removed => {
        desk.change("Nim", if news is :edited { :edited } else { :removed })
        desk.press_start_by(gesture, () => {})
      }
      :edited_during_the_press => {
        desk.tab.set_network(:late_request(200ms))
        desk.press_start_by(gesture, () => desk.set_heaps("Nim", [19, 8]))
        if has_answer { desk.tab.double_click("Go on") }
      }
    }

    wait(3s)
    expect desk.round_count() == earlier_rounds and not desk.is_asking()
    expect desk.warning().contains("game has") == (news is not :nothing)

    shown = desk.shown_game()
    desk.press_start_by(gesture, () => {})
    expect desk.is_asking() == has_answer
    if has_answer { desk.tab.click("Go on") }
    expect desk.has_started(shown) and desk.round_count() == earlier_rounds + 1
  })
}
