import test_tabs { css }
import server/scenarios
import ./helpers/accounts { invited, signed_in }
import ./helpers/circle { Circle }
import ./helpers/steps { add_game, edit_game, remove_game }
import ./main { play }

test "a leader adds the classics once, and each card shows its heaps and its rule"
    with scenarios, test_tabs {
  play(() => {
    leader = signed_in("admin")
    tab = leader.open_tab("/")
    tab.click("Add the classics")
    leader.send(Server.games.add_classics())
    tab.reload()
    expect tab.texts(css(".game .rule")) == [
      "Take 1, 2 or 3", "Take 1 or 2", "Take any number", "Take 1, 3 or 4", "Take 2, 3, 5 or 7",
      "Take 1, 4, 9 or 16",
    ]
    expect tab.texts(css(".game:nth-child(3) .heap-size")) == ["3", "4", "5"]
    expect tab.count(css(".game:nth-child(3) .counter")) == 12
  })
}

test "a leader defines a game, edits it and removes it" with scenarios, test_tabs {
  play(() => {
    tab = signed_in("admin").open_tab("/")
    tab.click("New game")
    tab.type("Name", "Gaps")
    tab.click("Add a heap")
    tab.type("Heap C", "12")
    tab.click("2")
    tab.click("6")
    tab.click("Add the game")
    expect tab.texts(css(".heap-size")) == ["5", "7", "12"] and tab.is_visible("Take 1, 3 or 6")

    tab.click("Edit Gaps")
    tab.click("Remove a heap")
    tab.click("Squares")
    tab.click("Save")
    expect tab.address() == "/"
    expect tab.texts(css(".heap-size")) == ["5", "7"] and tab.is_visible("Take 1, 4, 9 or 16")

    tab.click("Edit Gaps")
    tab.click("Remove the game")
    tab.click("Remove")
    expect tab.is_visible("Add the classics")
  })
}

test "a game with no first move is refused, and the form says why" with scenarios, test_tabs {
  play(() => {
    tab = signed_in("admin").open_tab("/games/new")
    tab.type("Name", "Stuck")
    for count in ["1", "2", "3"] { tab.click(count) }
    tab.click("Add the game")
    expect tab.is_visible("Choose how many counters a move may take.")
    tab.click("8")
    tab.click("Add the game")
    expect tab.has_text(css("form"), "Nobody could make a first move.")
  })
}

test "the server refuses a game that the form wouldn't send" with scenarios {
  play(() => {
    leader = signed_in("admin")
    for (heaps, takes, is_valid) in [
      ("[3]", "[1]", true), ("[]", "[1]", false), ("[0,3]", "[1]", false), ("[21]", "[1]", false),
      ("[1,1,1,1,1,1]", "[1]", false), ("[3]", "[0]", false), ("[3]", "[4]", false),
    ] {
      body = "\{\"game\":\{\"name\":\"Odd\",\"heaps\":{heaps},\"takes\":{takes}}}"
      expect (leader.post("/_calls/games/add", body).status() == 200) == is_valid
    }
  })
}

test "a game isn't changed by a student, or from a screen that's behind" with scenarios {
  play(() => {
    (leader, ann) = (signed_in("admin"), invited("ann"))
    listed = add_game(leader, classics()[0])
    expect add_game(ann.client, classics()[1]) fails e and e.kind is :forbidden
    expect edit_game(ann.client, listed, classics()[1]) fails e and e.kind is :forbidden
    expect remove_game(ann.client, listed) fails e and e.kind is :forbidden

    edit_game(leader, listed, classics()[2])
    expect edit_game(leader, listed, classics()[1]) fails e and e.code == "changed_elsewhere"
    expect remove_game(leader, listed) fails e and e.code == "changed_elsewhere"
  })
}

test "a leader sees who wins as they change a game, but only if they ask"
    with scenarios, test_tabs {
  play(() => {
    tab = signed_in("admin").open_tab("/games/new")
    expect not tab.has_text(css("body"), "can force a win")
    tab.click("Show who wins")
    expect tab.is_visible(
      "The first player can force a win, by taking 2 from heap A or 2 from heap B."
    )
    expect tab.texts(css(".term b")) == ["1", "3", "2"]
    tab.type("Heap B", "9")
    expect tab.is_visible("The second player can force a win, whatever the first does.")
  })
}

test "a game isn't solved for a student, or for a leader who is playing" with scenarios, test_tabs {
  play(() => {
    (club, lee) = (Circle(), invited("lee", :leader))
    solving = Server.games.solve([4, 5], [1, 2])
    expect lee.client.send(solving).winning_moves.size == 2
    expect club.bo.client.send(solving) fails e and e.kind is :forbidden
    _ = club.match_after([], between: (club.ann, lee))
    expect lee.client.send(solving) fails e and e.kind is :forbidden
    tab = lee.client.open_tab("/games/new")
    tab.click("Show who wins")
    expect tab.has_text(css("body"), "Analysis is hidden while you're playing.")
  })
}
