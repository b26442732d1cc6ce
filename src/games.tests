import test_tabs { css }
import server/scenarios
import ./account { joined, signed_in }
import ./main { play }

test "a leader adds the classics once, and each card shows its heaps and its rule"
    with scenarios, test_tabs {
  play(() => {
    leader = signed_in("admin")
    tab = leader.open_tab("/")
    tab.click("Add the classics")
    leader.send(Server.games.add_classics())
    tab.reload()
    expect tab.texts(css(".game .rule")) == [
      "Take 1, 2 or 3", "Take 1 or 2", "Take any number", "Take 1, 3 or 4", "Take 2, 3, 5 or 7",
      "Take 1, 4, 9 or 16",
    ]
    expect tab.texts(css(".game:nth-child(3) .heap-size")) == ["3", "4", "5"]
    expect tab.count(css(".game:nth-child(3) .counter")) == 12
  })
}
