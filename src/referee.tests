import ./helpers/sample_match { new_match, played }

test "whoever can't move loses, even if counters are left" {
  expect played(new_match(), [(0, 2), (1, 2)]).outcome is none
  expect played(new_match(), [(0, 2), (1, 2), (1, 2)]).outcome == :stuck(:second)
  ended = played(new_match(), [(0, 2), (1, 3)])
  expect ended.outcome == :stuck(:first) and ended.position().heaps == [1, 1]
}

test "a move from an old board is refused, even if it would be legal on the new one" {
  current = played(new_match(), [(1, 2), (1, 2)])
  move = Move { heap: 0, count: 2 }
  expect current.with_move("ann", each(-1, 0, 1, 4), move) fails e
    and e.message.contains("The board has changed")
  expect current.with_move("ann", 2, move).moves.size == 3
}

test "each refusal says why" {
  (start, move) = (new_match(), Move { heap: 0, count: 2 })
  expect start.with_move("bo", 0, move) fails e and e.message == "It isn't your turn."
  expect start.with_move("cy", 0, move) fails e and e.message == "You aren't playing in this match."
  expect start.with_move("ann", 0, Move { heap: 0, count: 1 }) fails e
    and e.message == "Take 2 or 3 from one heap that has that many."
  expect start.called_off().with_move("ann", 0, move) fails e
    and e.message == "This match has already ended."
}

test "either player can resign, but only while the match is on" {
  ended = new_match().resigned_by("bo")
  expect ended.outcome == :resigned(:second)
  expect ended.resigned_by("ann") fails _
  expect ended.called_off() fails _
  expect new_match().resigned_by("cy") fails _
}
