// "Who is here?" lasts for a meeting of the circle.
import test_tabs { BrowserTab, css }
import server/scenarios { TestClient, wait }
import ./account { signed_in }
import ./circle { add_towers, student }
import ./main { play }
import ./people { invited }

with scenarios, test_tabs

const everyone: List<Text> = ["ann", "ben", "cal", "dee", "eve"]

// Returns the leader of a circle that has a game and those students.
fn leader_of_five() -> TestClient {
  leader = signed_in("admin")
  _ = add_towers(leader)
  for name in everyone { _ = student(name) }
  leader
}

fn who_is_here(tab: BrowserTab) -> List<Text> {
  everyone.filter(name => tab.is_visible("Remove: {name}"))
}

test "an absence lasts through a reload and into a new tab, for that leader and that day" {
  play(() => {
    (leader, (other, _)) = (leader_of_five(), invited("lee", :leader))
    tab = leader.open_tab("/room/round")
    tab.click("Remove: eve")
    tab.reload()
    expect who_is_here(tab) == ["ann", "ben", "cal", "dee"]
    tab.close()

    wait(11h)
    evening = leader.open_tab("/room/round")
    expect who_is_here(evening) == ["ann", "ben", "cal", "dee"]
    expect evening.texts(css(".pairs li div")) == ["ann vs. ben", "cal vs. dee"]
    evening.close()
    others = other.open_tab("/room/round")
    expect who_is_here(others) == everyone
    others.close()

    wait(13h)
    expect who_is_here(leader.open_tab("/room/round")) == everyone
  })
}
