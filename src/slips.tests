import test_tabs { BrowserTab, css }
import server/scenarios { becomes_true, kill }
import ../share/game { Game, Take, any_number }
import ./challenges
import ./helpers/accounts { invited, signed_in }
import ./helpers/pebbles { Pebbles }
import ./helpers/search { SmallHeap, SmallTake, can_force_a_win }
import ./helpers/steps { add_game, edit_game, play_moves, resign, start_by_challenge, start_round }
import ./main { play }
import ./rounds

// A board is known here by how many heaps of each size it has, and is judged by a search.
fn census(heaps: [Heap]) -> List<Int> { [1, 2, 3, 4].map(size => heaps.count(it => it == size)) }

fn comes_before(a: Slip, b: Slip) -> Bool {
  if a.mistakes != b.mistakes { return a.mistakes > b.mistakes }
  (in_a, in_b) = (a.heaps.sum(size => Int(size)), b.heaps.sum(size => Int(size)))
  if in_a != in_b { return in_a < in_b }
  var place = 0
  while a.heaps[place] == b.heaps[place] { place += 1 }

  a.heaps[place] < b.heaps[place]
}

test "a random round's list agrees with a tally by hand" (
  sizes: [SmallHeap; 3],
  takes: List<SmallTake>,
  all_choices: List<List<u8>>,
) {
  start = Position { heaps: sizes.map(size => Heap(size)), takes: takes.map(count => Take(count)) }
  values = Values(start.takes)
  var steps = List<Step>(), made_from = List<List<Int>>(), slipped_in = List<List<Int>>()
  for choices in all_choices {
    var current = copy start, moves = List<Move>()
    for choice in choices {
      legal = current.legal_moves()
      if legal.is_empty() { break }
      move = legal[Int(choice) % legal.size]
      made_from.push(census(current.heaps))
      if can_force_a_win(current) and can_force_a_win(current.after(move)) {
        slipped_in.push(census(current.heaps))
      }

      moves.push(move)
      current = current.after(move)
    }

    steps.append(analysis.steps(values, start, moves))
  }

  listed = among(values, steps)
  expect listed.map(slip => census(slip.heaps)).sorted() == Set.of(slipped_in).keys().sorted()
  for i, slip in listed {
    expect slip.heaps == slip.heaps.sorted() and not slip.heaps.has(0)
    expect slip.mistakes == slipped_in.count(it => it == census(slip.heaps))
    expect slip.moves == made_from.count(it => it == census(slip.heaps))
    expect i == 0 or comes_before(listed[i - 1], slip)
    faced = Position { heaps: slip.heaps, takes: start.takes }
    wins = faced.legal_moves().filter(move => not can_force_a_win(faced.after(move)))
    expect slip.winning_moves.map(move => (slip.heaps[move.heap], move.count))
      == Set.of(wins.map(move => (slip.heaps[move.heap], move.count))).keys()
  }
}

fn listed_on(tab: BrowserTab) -> List<Text> {
  counts = tab.texts(css(".slips .rule"))
  List.filled_by(counts.size, i => "{tab.texts(css(".slips h3"))[i]}: {counts[i]}")
}

const pebbles_list: List<Text> = [
  "(2, 3): 2 mistakes in 2 moves",
  "(3, 4): 2 mistakes in 3 moves",
  "(2): 1 mistake in 2 moves",
  "(1, 2): 1 mistake in 2 moves",
]

test "the list comes when the last match ends, names nobody, and folds its answers away"
    with scenarios, test_tabs {
  play(() => {
    room = Pebbles.nearly_over()
    tab = room.leader.open_tab(room.address())
    expect room.leader.send(Server.rounds.get(room.round_id)).talk is none
    expect tab.count(css(".slips")) == 0

    resign(room.eve)
    expect becomes_true(3s, () => listed_on(tab) == pebbles_list)
    expect tab.texts(css(".slips .heap-size")) == ["2", "3", "3", "4", "2", "1", "2"]
    for name in ["ann", "ben", "cal", "dee", "eve", "fay"] {
      expect not tab.has_text(css(".slips"), name)
    }

    expect not tab.screen().contains(" from the ")
    tab.click("Winning moves from (2, 3)")
    expect tab.is_visible("Take 2 from the 2 or 1 from the 3.")
    expect not tab.is_visible("Take 2 from the 2.")
  })
}

test "a rematch, a change to the game and a restart leave the list as it was"
    with scenarios, test_tabs {
  play(() => {
    room = Pebbles()
    played = room.leader.send(Server.rounds.get(room.round_id)).matches[0]
    room.ann.client.send(Server.challenges.rematch(played.id))
    offer = room.ben.client.send(Server.challenges.mine()).received[0]
    room.ben.client.send(Server.challenges.accept(room.ann.id, offer.id))
    play_moves(room.ben, room.ann, [(0, 1), (1, 1), (1, 2), (0, 1), (0, 1), (1, 1)])
    edit_game(room.leader, room.listed, Game { ..room.listed.game, takes: [1] })
    kill()
    scenarios.start([])

    tab = room.leader.open_tab(room.address())
    expect listed_on(tab) == pebbles_list
    tab.click("Winning moves from (2)")
    expect tab.is_visible("Take 2 from the 2.")
  })
}

test "a round with no mistakes says so" with scenarios, test_tabs {
  play(() => {
    (leader, ann, ben) = (signed_in("admin"), invited("ann"), invited("ben"))
    listed = add_game(leader, Game { name: "Pebbles", heaps: [3, 4], takes: [1, 2] })
    id = start_round(leader, listed, [(ann, ben)])
    play_moves(ann, ben, [(1, 1)])
    resign(ben)
    tab = leader.open_tab("/room/rounds/{id}")
    expect tab.is_visible("This round had no mistakes.")
    expect tab.count(css("main button")) == 0
  })
}

test "ten positions are shown, and the rest on request" with scenarios, test_tabs {
  play(() => {
    // In Nim on one heap, every move is a mistake unless it takes the lot.
    (leader, ann, ben, size) = (signed_in("admin"), invited("ann"), invited("ben"), each(11, 12))
    listed = add_game(leader, Game { name: "Nim", heaps: [Heap(size)], takes: any_number })
    id = start_round(leader, listed, [(ann, ben)])
    play_moves(ann, ben, List.filled(size, (0, 1)))
    tab = leader.open_tab("/room/rounds/{id}")
    expect tab.texts(css(".slips h3")) == List.filled_by(10, i => "({i + 2})")
    if size == 11 {
      expect not tab.screen().contains("Show all")
    } else {
      tab.click("Show all 11 positions")
      expect tab.texts(css(".slips h3")) == List.filled_by(11, i => "({i + 2})")
    }
  })
}

test "a leader who is playing gets a round's matches, but not its list" with scenarios, test_tabs {
  play(() => {
    (room, lee) = (Pebbles(), invited("lee", :leader))
    start_by_challenge(room.listed, lee, room.ann)
    expect lee.client.send(Server.rounds.get(room.round_id)).talk is none
    tab = lee.client.open_tab(room.address())
    expect tab.is_visible("No peeking") and tab.count(css(".round-matches li")) == 3

    resign(lee)
    expect becomes_true(3s, () => listed_on(tab) == pebbles_list)
  })
}
