// Suggests who should play whom.

// Two people's ids.
pub data Pair { first: Text, second: Text }

pub data Pairing { pairs: List<Pair>, sitting_out: Text? }

// How often each two people have met, and how many more times each has moved first than second.
type Past { meetings: Map<(Text, Text), Int> = Map(), extra_firsts: Map<Text, Int> = Map() }

fn Past.new(history: [Pair]) -> Past {
  var past = Past {}
  for pair in history {
    past.meetings.get_or_insert((pair.first, pair.second), 0) += 1
    past.meetings.get_or_insert((pair.second, pair.first), 0) += 1
    past.extra_firsts.get_or_insert(pair.first, 0) += 1
    past.extra_firsts.get_or_insert(pair.second, 0) -= 1
  }

  past
}

// `history` has every earlier match, and `today` has those of this meeting.
pub fn suggest(people: Set<Text>, history: [Pair], today: [Pair]) -> Pairing {
  var line = people.keys()
  sitting_out = if line.size % 2 == 1 { busiest(line, today) } else { none }
  line.retain(person => person != sitting_out)
  past = Past(history)
  past.separate_old_rivals(edit line)
  Pairing { pairs: line.chunks(2).map(two => past.seat(two[0], two[1])), sitting_out }
}

fn busiest(people: [Text], today: [Pair]) -> Text? {
  people.max_by(person => today.count(pair => pair.first == person or pair.second == person))
}

// Each person at an even index plays the next one. This swaps people for as long as that lowers the
// number of earlier meetings.
fn Past.separate_old_rivals(self, edit line: List<Text>) {
  while @helpful_swap(line) is some((a, b)) { line.swap(a, b) }
}

fn Past.helpful_swap(self, line: [Text]) -> (Int, Int)? {
  for a in 0..line.size {
    for b in 0..a - a % 2 {
      (rival_of_a, rival_of_b) = (line[a ^ 1], line[b ^ 1])
      as_is = @times_met(line[a], rival_of_a) + @times_met(line[b], rival_of_b)
      swapped = @times_met(line[b], rival_of_a) + @times_met(line[a], rival_of_b)
      if swapped < as_is { return (a, b) }
    }
  }

  none
}

fn Past.times_met(self, a: Text, b: Text) -> Int { @meetings.get((a, b)) else 0 }

fn Past.seat(self, a: Str, b: Str) -> Pair {
  if (@extra_firsts.get(a) else 0) <= (@extra_firsts.get(b) else 0) {
    Pair { first: a, second: b }
  } else {
    Pair { first: b, second: a }
  }
}
