// Two students play through the page.
import test_tabs { css }
import server/scenarios { becomes_true, wait }
import ./helpers/circle { Circle }
import ./helpers/screens { counters, take_counters }
import ./main { play }
import ./matches

with scenarios

test "two students are taken to their match, and play it to the end" with test_tabs {
  play(() => {
    club = Circle()
    (ann, bo) = (club.ann.client.open_tab("/"), club.bo.client.open_tab("/"))
    _ = club.match_after([])
    expect becomes_true(3s, () => ann.is_visible("Your turn") and bo.is_visible("ann to move"))
    expect ann.texts(css("button.counter")) == ["1", "2", "1", "2"]
    expect bo.count(css("button.counter")) == 0

    take_counters(ann, "2 from heap B")
    expect becomes_true(3s, () => counters(bo) == [4, 3])
    expect bo.count(css(".heap:nth-child(2) .just-taken")) == 2
    expect bo.has_text(css(".to-move"), "bo") and bo.has_text(css(".to-move"), "Moves second")
    take_counters(bo, "2 from heap B")
    expect becomes_true(3s, () => ann.texts(css("button.counter")) == ["1", "2", "1"])
    expect ann.texts(css(".heap-size")) == ["4", "1"]
    expect ann.texts(css(".moves li")) == ["bo took 2 from heap B", "You took 2 from heap B"]

    take_counters(ann, "1 from heap B")
    take_counters(bo, "2 from heap A")
    take_counters(ann, "2 from heap A")
    expect ann.is_visible("You won") and ann.is_visible("bo had no move left.")
    expect becomes_true(
      3s,
      () => bo.is_visible("ann won") and bo.is_visible("You had no move left."),
    )
  })
}

test "a move that arrives after the board has changed is refused, and the player is told"
    with test_tabs {
  play(() => {
    club = Circle()
    id = club.match_after([])
    phone = club.ann.client.open_tab("/matches/{id}")
    phone.set_network(:late_request(5s))
    take_counters(phone, "2 from heap B")
    club.ann.client.send(Server.matches.move(id, 0, 0, 1))
    club.bo.client.send(Server.matches.move(id, 1, 0, 1))
    expect becomes_true(20s, () => phone.has_text(css("body"), "The board has changed"))
    wait(1m)  // The page has sent the move twice, and the first is still on its way.
    expect club.heaps(id) == [2, 5]
  })
}

test "counters that were picked on an old board are put back" with test_tabs {
  play(() => {
    club = Circle()
    id = club.match_after([])
    tab = club.ann.client.open_tab("/matches/{id}")
    tab.click("Pick 2 from heap B")
    expect tab.count(css(".heap:nth-child(2) .marked")) == 2
    tab.hide()
    club.ann.client.send(Server.matches.move(id, 0, 0, 1))
    club.bo.client.send(Server.matches.move(id, 1, 0, 1))
    tab.show()
    expect becomes_true(3s, () => counters(tab) == [2, 5])
    expect tab.is_disabled("Pick a numbered counter")
  })
}

test "a move is made once and without complaint, whatever the network does" with test_tabs {
  play(() => {
    club = Circle()
    id = club.match_after([])
    tab = club.ann.client.open_tab("/matches/{id}")
    tab.click("Pick 1 from heap A")
    tab.set_network(each(:lost_request(1), :lost_reply(1), :repeat(5s)))
    tab.click("Take 1 from heap A")
    wait(45s)
    expect club.heaps(id) == [3, 5] and tab.is_visible("bo to move")
    expect not tab.has_text(css("body"), "The board has changed")
  })
}

test "a player finds their way back, and resigns while a leader watches" with test_tabs {
  play(() => {
    club = Circle()
    id = club.match_after([])
    (bo, leader) = (club.bo.client.open_tab("/"), club.leader.open_tab("/matches/{id}"))
    expect leader.count(css("button.counter")) == 0 and not leader.is_visible("Resign")
    bo.click("Back to your match")
    bo.click("Resign")
    bo.click("Play on")
    expect bo.is_visible("ann to move")
    bo.click("Resign")
    bo.click("Yes, resign")
    expect becomes_true(
      3s,
      () => leader.is_visible("ann won") and leader.is_visible("bo resigned."),
    )
  })
}
