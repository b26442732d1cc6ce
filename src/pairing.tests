type Someone = Int where 0 <= it <= 8

test "everyone plays once, apart from one if their number is odd" (
  present: List<Someone>,
  earlier: List<(Someone, Someone)>,
) {
  people = Set.of(present.map(number => "{number}"))
  history = earlier.map(((a, b)) => Pair { first: "{a}", second: "{b}" })
  pairing = suggest(people, history, history)
  var placed = pairing.pairs.flat_map(pair => [pair.first, pair.second])
  if pairing.sitting_out is some(person) { placed.push(person) }
  expect placed.sorted() == people.keys().sorted()
}

fn three_rounds(people: [Text]) -> List<Pairing> {
  var rounds = List<Pairing>()
  for _ in 0..3 {
    history = rounds.flat_map(round => round.pairs)
    rounds.push(suggest(Set.of(people), history, history))
  }

  rounds
}

test "in three rounds, four people each meet all the others" {
  pairs = three_rounds(["a", "b", "c", "d"]).flat_map(round => round.pairs)
  expect pairs.map(pair => [pair.first, pair.second].sorted().join("")).sorted()
    == ["ab", "ac", "ad", "bc", "bd", "cd"]
}

test "three people take turns to sit out" {
  expect three_rounds(["a", "b", "c"]).filter_map(round => round.sitting_out).sorted()
    == ["a", "b", "c"]
}

test "whoever moved second last time moves first" {
  (first, second) = each(("a", "b"), ("b", "a"))
  people: List<Text> = ["a", "b"]
  expect suggest(Set.of(people), [Pair { first, second }], []).pairs
    == [Pair { first: second, second: first }]
}
