import test_tabs { BrowserTab, css }
import server/scenarios { becomes_true, wait }
import ../share/game { Game }
import ./helpers/accounts { invited, signed_in }
import ./helpers/circle { Circle, seesaw }
import ./helpers/screens { counters, take_counters, totals_on }
import ./helpers/steps { add_game, resign }
import ./main { play }

with scenarios

test "both players and a leader get the same verdicts, and another student gets none" {
  play(() => {
    club = Circle()
    review = Server.reviews.get(club.match_after(seesaw))
    for reader in [club.ann.client, club.bo.client, club.leader] {
      expect reader.send(review).steps.map(step => step.verdict)
        == [:kept_the_win, :already_losing, :mistake, :mistake, :mistake, :kept_the_win]
    }

    expect invited("cy").client.send(review) fails e and e.kind is :not_found
  })
}

test "nobody gets a match's review until its last move" {
  play(() => {
    club = Circle()
    id = club.match_after(seesaw[..5])
    for reader in [club.ann.client, club.bo.client, club.leader] {
      expect reader.send(Server.reviews.get(id)) fails e
        and e.message == "The review opens when this match ends."
    }

    club.bo.client.send(Server.matches.move(id, 5, 0, 1))
    expect club.ann.client.send(Server.reviews.get(id)).steps.size == 6
  })
}

test "an old review is closed to a player for as long as they're in a new match" {
  play(() => {
    club = Circle()
    review = Server.reviews.get(club.match_after(seesaw))
    new_id = club.match_after([], between: (invited("cy"), club.ann))
    expect club.ann.client.send(review) fails e and e.message.contains("while you're playing")
    _ = club.bo.client.send(review)
    club.leader.send(Server.matches.call_off(new_id))
    _ = club.ann.client.send(review)
  })
}

// ## Through the page

fn marked(tab: BrowserTab, board: Str) -> List<Int> {
  [1, 2].map(heap => tab.count(css("{board} .heap:nth-child({heap}) .marked")))
}

test "a review opens at the last slip, with the winning move beside it" with test_tabs {
  play(() => {
    club = Circle()
    tab = club.ann.client.open_tab("/matches/{club.match_after(seesaw)}")
    tab.click("Step through the match")
    expect tab.is_visible("Move 5: You took 2 from heap B")
    expect tab.is_visible("Winning instead: take 1 from heap B")
    expect counters(tab, ".played") == [1, 2] and marked(tab, ".played") == [0, 2]
    expect counters(tab, ".alternative") == [1, 2] and marked(tab, ".alternative") == [0, 1]
    expect tab.has_text(css(".played"), "bo can force a win")
    expect tab.texts(css(".heap-size")) == ["1", "2→0", "1", "2→1"]
    expect tab.attribute(css(".played .board"), "data-tone") == "mistake"
    expect tab.attribute(css(".alternative .board"), "data-tone") == "winning"
    expect tab.texts(css(".summary strong")) == ["ann", "bo"]
    expect tab.texts(css(".summary .badge")) == ["2 mistakes", "1 mistake"]
    expect tab.texts(css(".summary p"))
      == ["The win slipped for good on move 5.", "Let the win slip on move 4, but got it back."]

    // Ann's lane is at 16, and Bo's at 48.
    expect tab.texts(css(".lanes span")) == ["ann", "bo", "Move"]
    expect tab.texts(css(".timeline .slip")) == ["3", "4", "5"]
    for index, (from, to) in [(16, 16), (16, 16), (16, 48), (48, 16), (16, 48), (48, 48)] {
      line = tab.attribute(css(".timeline button:nth-child({index + 2}) path"), "d") else ""
      expect line.starts_with("M0 {from} ") and line.ends_with(" {to}")
    }
  })
}

test "a review shows the values behind each verdict" with test_tabs {
  play(() => {
    club = Circle()
    tab = club.ann.client.open_tab("/matches/{club.match_after(seesaw)}/review?move=4")
    expect tab.texts(css(".faced .term b")) == ["0", "2", "2"]
    expect tab.texts(css(".played .term b")) == ["1", "2", "3"]
    expect tab.texts(css(".played .term small")) == ["A: 1", "01", "B: 2", "10", "nim-sum", "11"]
    expect tab.texts(css(".alternative .term b")) == ["2", "2", "0"]
    expect tab.texts(css(".strip button b")) == ["0", "1", "2", "0", "1", "2"]
    tab.click("A heap of 4 has value 1")
    expect tab.has_text(css(".derivation"), "a heap of 4 into 3 or 2, worth 0 and 2.")
    expect tab.has_text(css(".derivation"), "missing: 1.")
  })
}

test "a student steps through by button, by key and along the line" with test_tabs {
  play(() => {
    club = Circle()
    tab = club.bo.client.open_tab("/matches/{club.match_after(seesaw)}/review?move=-3")
    tab.press("left")
    expect tab.is_visible("Move 1: ann took 1 from heap B") and tab.is_visible("Kept the win")
    expect tab.is_visible("Also winning: take 2 from heap A")
    tab.click("Next move")
    expect tab.is_visible("Already losing")
    expect tab.has_text(css(".remark"), "Each of the 4 legal moves lets ann force a win")
    tab.press("right")
    expect tab.is_visible("Mistake") and tab.is_visible("Winning instead: take 2 from heap A")
    tab.click("Show another winning move")
    expect marked(tab, ".alternative") == [0, 1]
    tab.click("Move 6")
    tab.reload()
    expect tab.is_visible("Move 6: You took 1 from heap A")
      and tab.is_visible("There was no choice")
  })
}

test "each player's summary fits the way that the match went" with test_tabs {
  play(() => {
    club = Circle()
    for (made, quitter, of_ann, of_bo) in [
      (2, club.bo, "Never let the win slip.", "Never had a winning position."),
      (1, club.ann, "Resigned in a winning position.", "Never had a winning position."),
      (
        3,
        club.bo,
        "Let the win slip on move 3, but won by resignation.",
        "Resigned in a winning position.",
      ),
    ] {
      id = club.match_after(seesaw[..made])
      quitter.client.send(Server.matches.resign(id))
      expect club.leader.open_tab("/matches/{id}/review").texts(css(".summary p"))
        == [of_ann, of_bo]
    }
  })
}

test "an open review closes when its reader starts another match" with test_tabs {
  play(() => {
    club = Circle()
    tab = club.ann.client.open_tab("/matches/{club.match_after(seesaw)}/review")
    id = club.match_after([])
    expect becomes_true(3s, () => tab.is_visible("Your turn"))
    expect not tab.is_visible("Step through the match")
    tab.back()
    expect tab.is_visible("Analysis is hidden while you're playing. Finish your match first.")

    club.bo.client.send(Server.matches.resign(id))
    tab.visit("/matches/{id}/review")
    expect tab.is_visible("This match ended before anyone had moved.")
  })
}

test "Back doesn't bring an old review into a new match" with test_tabs {
  play(() => {
    club = Circle()
    tab = club.ann.client.open_tab("/matches/{club.match_after(seesaw)}/review")
    tab.click("Games")
    _ = club.match_after([])
    expect becomes_true(3s, () => tab.is_visible("Your turn"))
    tab.set_network(:offline)
    tab.back()
    tab.back()
    wait(1m)
    expect tab.address().ends_with("/review")
    expect not tab.is_visible("This game's Sprague-Grundy values")
  })
}

test "a student tries a slip again, and the match stays as it was" with test_tabs {
  play(() => {
    club = Circle()
    id = club.match_after(seesaw)
    tab = club.ann.client.open_tab("/matches/{id}/review")
    tab.click("Try it again")
    take_counters(tab, "1 from heap A")
    expect tab.has_text(
      css(".status-card"),
      "the computer takes 2 from heap B and can't be stopped",
    )
    expect counters(tab) == [1, 2]
    take_counters(tab, "1 from heap B")
    expect tab.is_visible("The computer took 1 from heap A. What now?") and counters(tab) == [0, 1]
    take_counters(tab, "1 from heap B")
    expect tab.is_visible("You held the win")
    tab.click("Start over")
    expect counters(tab) == [1, 2]
    expect club.leader.send(Server.matches.get(id)).outcome == :stuck(:first)

    tab.visit("/matches/{id}/retry/2")
    expect tab.is_visible("There was no win to keep on that move.")
  })
}

test "a win by resignation still shows its slip, and a retry changes no totals" with test_tabs {
  play(() => {
    (leader, ann, bo) = (signed_in("admin"), invited("ann"), invited("bo"))
    listed = add_game(leader, Game { name: "Last Counter", heaps: [13], takes: [1, 2, 3] })
    id = Circle { leader, ann, bo, listed }.match_after([(0, 1), (0, 3), (0, 2)])
    resign(bo)
    tab = ann.client.open_tab("/matches/{id}/review")
    expect tab.is_visible("Move 3: You took 2 from heap A")
    expect tab.is_visible("Winning instead: take 1 from heap A")
    expect tab.texts(css(".summary p"))
      == ["Let the win slip on move 3, but won by resignation.", "Resigned in a winning position."]
    tab.click("Move 1")
    expect tab.is_visible("The only way to win")
    tab.click("Next move")
    expect tab.is_visible("Nothing would have helped")

    tab.click("Next move")
    tab.click("Try it again")
    take_counters(tab, "1 from heap A")
    expect tab.is_visible("Still winning")
    tab.click("Matches")
    expect totals_on(tab)
      .starts_with("Matches 1 Won 1 Mistakes 1 Kept the win 50% in 1 of 2 winning positions ")
  })
}

test "a player can't use an old match to try out moves for their new one" {
  play(() => {
    club = Circle()
    old_id = club.match_after(seesaw)
    expect club.ann.client.send(Server.reviews.reply(old_id, [4, 5], 1, 1)).verdict is :kept_the_win
    expect club.ann.client.send(Server.reviews.reply(old_id, [4, 5], 1, 3)) fails e
      and e.kind is :invalid
    for id in [copy old_id, club.match_after([])] {
      expect club.ann.client.send(Server.reviews.reply(id, [4, 5], 1, 1)) fails e
        and e.kind is :forbidden
    }
  })
}

test "a retry is refused on heaps that aren't the match's, and to anyone who can't review it" {
  play(() => {
    club = Circle()
    id = club.match_after(seesaw)
    expect club.ann.client.send(Server.reviews.reply(id, [4, 5, 6], 1, 1)) fails e
      and e.message == "Those aren't this match's heaps."
    expect invited("cy").client.send(Server.reviews.reply(id, [4, 5], 1, 1)) fails e
      and e.kind is :not_found
  })
}
