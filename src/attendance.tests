// "Who is here?" lasts for a meeting of the circle.
import test_tabs { BrowserTab, css }
import server/scenarios { TestClient, move_clock, wait }
import ./helpers/accounts { id_of, invited, joined, sign_in_by_form, signed_in }
import ./helpers/circle { towers }
import ./helpers/steps { add_game, resign }
import ./main { play }
import ./people

with scenarios, test_tabs

const everyone: List<Text> = ["ann", "ben", "cal", "dee", "eve"]

// Returns the leader of a circle that has a game and those students.
fn leader_of_five() -> TestClient {
  leader = signed_in("admin")
  _ = add_game(leader, towers)
  for name in everyone { _ = invited(name) }
  leader
}

fn who_is_here(tab: BrowserTab) -> List<Text> {
  anyone = everyone + ["fay", "gus", "Admin", "lee"]
  anyone.filter(name => tab.is_visible("Remove: {name}"))
}

fn add(tab: BrowserTab, name: Str) {
  tab.type("Who is here?", name)
  tab.click(test_tabs.role(:option, name))
}

fn sign_in_as(tab: BrowserTab, name: Str) {
  tab.click("Sign out")
  tab.visit("/room/round")
  sign_in_by_form(tab, name, "a-password")
}

test "an absence lasts through a reload and into a new tab, for that leader and that day" {
  set_time_limit(2m)
  play(() => {
    (leader, other) = (leader_of_five(), invited("lee", :leader))
    tab = leader.open_tab("/room/round")
    tab.click("Remove: eve")
    tab.reload()
    expect who_is_here(tab) == ["ann", "ben", "cal", "dee"]
    tab.close()

    wait(11h)
    evening = leader.open_tab("/room/round")
    expect who_is_here(evening) == ["ann", "ben", "cal", "dee"]
    expect evening.texts(css(".pairs li div")) == ["ann vs. ben", "cal vs. dee"]
    evening.close()
    others = other.client.open_tab("/room/round")
    expect who_is_here(others) == everyone
    others.close()

    wait(13h)
    expect who_is_here(leader.open_tab("/room/round")) == everyone
  })
}

test "an open page follows the last change from any tab, and lapses 12 hours after it" {
  set_time_limit(2m)
  play(() => {
    leader = leader_of_five()
    (tab, second) = (leader.open_tab("/room/round"), leader.open_tab("/room/round"))
    tab.click("Remove: eve")
    move_clock(5h)
    second.click("Remove: ann")
    second.close()
    wait(719m)
    expect who_is_here(tab) == ["ben", "cal", "dee"]
    wait(70s)
    expect who_is_here(tab) == everyone
  })
}

test "a browser that can't store the list still has it until a reload" {
  play(() => {
    tab = leader_of_five().open_tab("/room/round")
    tab.set_storage_full(true)
    tab.click("Remove: eve")
    tab.click("Start 2 matches")
    tab.click("Start a round")
    expect who_is_here(tab) == ["ann", "ben", "cal", "dee"]
  })
}

// ## Getting the room back

const all_six: List<Text> = ["ann", "ben", "cal", "dee", "eve", "fay"]

test "after making one pair, a leader gets every student back in all their tabs" {
  play(() => {
    leader = signed_in("admin")
    _ = add_game(leader, towers)
    students = all_six.map(name => invited(name))
    tab = leader.open_tab("/room/round")
    expect who_is_here(tab) == all_six and not tab.is_visible("Every student")
    for name in all_six[2..] { tab.click("Remove: {name}") }
    tab.click("Start 1 match")
    resign(students[0])
    wait(3s)
    tab.click("Start a round")
    second = leader.open_tab("/room/round")
    expect who_is_here(tab) == ["ann", "ben"] and who_is_here(second) == ["ann", "ben"]

    tab.click("Every student")
    for is_reloaded in [false, true] {
      for open in [tab, second] {
        if is_reloaded { open.reload() }
        expect who_is_here(open) == all_six and open.is_visible("Start 3 matches")
        expect not open.is_visible("Every student")
      }
    }

    _ = joined("gus")
    leader.send(Server.people.let_in(id_of(leader, "gus")))
    wait(4s)
    for open in [tab, second] { expect who_is_here(open) == all_six + ["gus"] }
  })
}

test "Every student takes out a leader who added themselves, and leaves another leader's list" {
  play(() => {
    (leader, _, _) = (leader_of_five(), invited("fay"), invited("lee", :leader))
    without_eve = all_six.filter(name => name != "eve")
    tab = leader.open_tab("/room/round")
    for next in ["lee", "admin"] {
      tab.click("Remove: eve")
      sign_in_as(tab, next)
    }

    add(tab, "Admin")
    expect who_is_here(tab) == without_eve + ["Admin"]
    tab.click("Every student")
    expect who_is_here(tab) == all_six

    sign_in_as(tab, "lee")
    expect who_is_here(tab) == without_eve and tab.is_visible("Every student")
  })
}

type Choice = nobody | everyone_by_hand | half_stored | never_stored

test "Every student ends any choice, even one that's empty, complete or couldn't be stored" {
  play(() => {
    tab = leader_of_five().open_tab("/room/round")
    choice = each(Choice.all)
    tab.set_storage_full(choice is :never_stored)
    tab.click("Remove: eve")
    match choice {
      :nobody => for name in everyone[..4] { tab.click("Remove: {name}") }
      :everyone_by_hand => add(tab, "eve")
      :half_stored | :never_stored => {
        tab.set_storage_full(true)
        tab.click("Remove: ann")
      }
    }

    tab.click("Every student")
    _ = invited("fay")
    wait(3s)
    expect who_is_here(tab) == all_six and not tab.is_visible("Every student")
    tab.reload()
    expect who_is_here(tab) == all_six and not tab.is_visible("Every student")
  })
}

// ## Any day

// Sums of these fall on both sides of 12 hours, and never within seconds of it.
table Pause   | length: Duration {
  short       | 4m
  lesson      | 5h
  nearly_over | 717m
}

type Step =
  | take_one_out
  | every_student
  | let_one_in
  | reload
  | away_and_back
  | sign_out_and_in
  | stay(Pause)
  | close_for(Pause)

test "the list is the leader's last choice until it lapses or they clear it, and then everyone" (
  steps: [Step; 8],
) {
  set_time_limit(2m)
  play(() => {
    leader = leader_of_five()
    var tab = leader.open_tab("/room/round"), students = everyone, age = 0s
    var choice: List<Text>? = none
    opening: List<Step> = [:take_one_out]
    for step in opening + steps {
      match step {
        :take_one_out => {
          var here = copy (choice else students)
          if here.pop() is some(name) {
            tab.click("Remove: {name}")
            choice = here
            age = 0s
          }
        }
        :every_student => if choice.take() is not none { tab.click("Every student") }
        :let_one_in => if all_six.get(students.size) is some(name) {
          _ = invited(name)
          students.push(name)
          wait(3s)
        }
        :reload => tab.reload()
        :away_and_back => {
          tab.click("Room")
          tab.click("Start a round")
        }
        :sign_out_and_in => sign_in_as(tab, "admin")
        :stay(pause) => {
          move_clock(pause.length)  // as when a laptop sleeps
          wait(5s)
          age += pause.length
        }
        :close_for(pause) => {
          tab.close()
          move_clock(pause.length)
          tab = test_tabs.open_tab("/room/round", browser: "admin")
          age += pause.length
        }
      }

      if age >= 12h { choice = none }
      wait(1s)
      expect who_is_here(tab) == (choice else students)
      expect tab.is_visible("Every student") == (choice is not none)
    }
  })
}

test "two leaders who share a browser each have their own list" {
  play(() => {
    (leader, _) = (leader_of_five(), invited("lee", :leader))
    tab = leader.open_tab("/room/round")
    tab.click("Remove: eve")
    for (name, here) in [("lee", everyone[..]), ("admin", everyone[..4])] {
      sign_in_as(tab, name)
      expect who_is_here(tab) == here
      tab.click("Remove: ann")
    }
  })
}
