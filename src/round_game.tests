// The game in "Start a round" changes while its leader has it chosen.
import calls { Edit, Seen }
import test_tabs { BrowserTab, css }
import server/scenarios { TestClient, wait }
import ../share/game { Game, StartingHeaps }
import ./account { joined, signed_in }
import ./circle { student }
import ./games { ListedGame }
import ./main { play }
import ./people { id_of, invited }
import ./rounds

with scenarios, test_tabs

// `tab` is one leader's "Start a round", and `other` is another leader.
data Desk { tab: BrowserTab, other: TestClient }

// The circle has the classics and five students.
fn Desk.new() -> Desk {
  (leader, (other, _)) = (signed_in("admin"), invited("lee", :leader))
  leader.send(Server.games.add_classics())
  for name in ["ann", "ben", "cal", "dee", "eve"] { _ = student(name) }
  Desk { tab: leader.open_tab("/room/round"), other }
}

fn Desk.listed(self, name: Str) -> ListedGame {
  all_games = @other.send(Server.games.list())
  copy (all_games.first_where(listed => listed.game.name == name) else panic("it's listed"))
}

fn Desk.remove(self, name: Str) { @other.send(Server.games.remove(Seen.of(@listed(name)))) }

fn Desk.set_heaps(self, name: Str, heaps: StartingHeaps) {
  listed = @listed(name)
  _ = @other.send(Server.games.update(listed.id, Edit.of(listed.game, Game {
    ..listed.game,
    heaps,
  })))
}

fn Desk.games_in_play(self) -> List<Game> {
  @other.send(Server.rounds.in_play()).map(shown => shown.game)
}

fn Desk.has_started_nothing(self) -> Bool {
  @games_in_play().is_empty() and @other.send(Server.rounds.list()).is_empty()
}

fn Desk.warning(self) -> Text { @tab.texts(test_tabs.role(:alert)).join(" ") }

test "a removed game stops the first press, even after the leader takes someone out" {
  play(() => {
    desk = Desk()
    desk.tab.type("Game", "Nim")
    desk.remove("Nim")
    wait(3s)
    desk.tab.press_in("Who is here?", "backspace")
    desk.tab.click("Start 2 matches")
    expect desk.has_started_nothing()
    expect desk.warning().contains("game has changed")

    wait(1s)
    expect desk.tab.is_visible("One heap of 13. Take 1, 2 or 3.")
    desk.tab.click("Start 2 matches")
    expect desk.games_in_play().map(game => game.name) == ["Last Counter", "Last Counter"]
  })
}

test "an edited game stops the first press, even after a student is let in" {
  play(() => {
    (desk, _) = (Desk(), joined("fay"))
    desk.tab.type("Game", "Twin Towers")
    desk.set_heaps("Twin Towers", [19, 8])
    wait(3s)
    desk.other.send(Server.people.let_in(id_of(desk.other, "fay")))
    wait(4s)
    desk.tab.click("Start 3 matches")
    expect desk.has_started_nothing()
    expect desk.warning().contains("game has changed")

    wait(1s)
    desk.tab.click("Start 3 matches")
    expect desk.games_in_play().map(game => game.heaps) == [[19, 8], [19, 8], [19, 8]]
  })
}
