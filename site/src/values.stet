// Shows the working behind a verdict. `values` are a game's Grundy values by heap size, which come
// from the server.
import ../../share/game { Heap, Take, any_number }
import ../../share/wording { heap_name, series }

fn binary(value: Int) -> Text {
  if value < 2 { "{value}" } else { "{binary(value / 2)}{value % 2}" }
}

expect [0, 1, 6, 20].map(binary) == ["0", "1", "110", "10100"]

// Each heap's value, and their nim-sum. The `changed` heap stands out.
pub view NimSum(heaps: [Heap], values: [Int], changed: Int? = none) {
  live terms = heaps.map(size => values[size])
  live digits = binary(@terms.max() else 0).size

  <div class="nim-sum">
    for index, value in @terms key index {
      if index > 0 { <span class="sign">"⊕"</span> }
      <Term
        label="{heap_name(index)}: {heaps[index]}"
        value={value}
        digits={@digits}
        is_marked={changed == index}
      />
    }
    <span class="sign">"="</span>
    <Term label="nim-sum" value={xor_all(@terms)} digits={@digits}/>
  </div>
}

fn xor_all(terms: [Int]) -> Int {
  var sum = 0
  for term in terms { sum ^= term }
  sum
}

view Term(label: Str, value: Int, digits: Int, is_marked: Bool = false) {
  <span class="term" class.changed={is_marked}>
    <small>{label}</small>
    <b>{value}</b>
    <small class="binary">{binary(value).pad_start(digits, fill: '0')}</small>
  </span>
}

// The value of each heap up to `tallest`. Choosing one shows how it's worked out.
pub view ValueStrip(values: [Int], takes: [Take], tallest: Int) {
  var chosen: Int? = none
  live explained = min(@chosen else tallest, tallest)

  <div class="strip">
    <div class="legend"><small>"Counters"</small><b>"Value"</b></div>
    for size in 0..=tallest {
      <button
        type="button"
        class="plain"
        class.zero={values[size] == 0}
        aria-pressed={size == @explained}
        aria-label="A heap of {size} has value {values[size]}"
        on.click={@chosen = size}
      >
        <small>{size}</small>
        <b>{values[size]}</b>
      </button>
    }
  </div>
  <p class="derivation" role="status">{derivation(values, takes, @explained)}</p>
}

fn derivation(values: [Int], takes: [Take], size: Int) -> Text {
  left = any_number.filter(count => count <= size and takes.has(count)).map(count => size - count)
  if left.is_empty() { return "A heap of {size} has no moves, so its value is 0." }
  sizes = series(left.map(it => "{it}"), "or")
  worth = series(left.map(it => "{values[it]}"), "and")
  "One move turns a heap of {size} into {sizes}, worth {worth}. Its own value is the smallest number that's missing: {values[size]}."
}
