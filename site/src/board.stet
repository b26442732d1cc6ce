// Draws heaps as stacks of counters.
import ../../share/game { Heap, Take }
import ../../share/position { Move, Position }
import ../../share/wording { heap_name }

// The color of the counters that a board marks.
pub type Tone = picked | winning | mistake | neutral

// Says what a move may take, above a board.
pub view TakeRule(takes: [Take], ending: Str = "Whoever can't move loses.") {
  <p>"Take " <strong class="rule">{wording.amounts(takes)}</strong> " from one heap. {ending}"</p>
}

// A small picture of some heaps, for a card.
pub view Thumbnail(heaps: [Heap]) {
  <div class="board thumbnail" style.--tallest="{max(1, heaps.max() else 1)}">
    for index, size in heaps key index {
      <div class="heap">
        <div class="pile">
          for level in 0..size { <span class="counter"></span> }
        </div>
        <span class="heap-size">{size}</span>
      </div>
    }
  </div>
}

// The counters that have gone since `start` leave outlines, which are brighter for the `last` move.
// Those that `marked` would take are colored. Given `takes`, each legal move has a button.
pub view Board(
  start: [Heap],
  heaps: [Heap],
  last: Move? = none,
  marked: Move? = none,
  tone: Tone = :picked,
  takes: [Take] = [],
  on.pick: Move,
) {
  <div class="board" data-tone={tone.name} style.--tallest="{max(1, start.max() else 1)}">
    for heap, size in heaps key heap {
      <div
        class="heap"
        role="group"
        aria-label="Heap {heap_name(heap)}, with {size.with_noun("counter", "counters")}"
      >
        <div class="pile">
          for level in reverse size..start[heap] {
            <span class="outline" class.just-taken={level < size + taken_from(heap, last)}></span>
          }
          for count in 1..=size {
            is_marked = count <= taken_from(heap, marked)
            if takes.any(it => it == count) {
              <button
                class="counter plain"
                class.marked={is_marked}
                aria-label="Pick {count} from heap {heap_name(heap)}"
                aria-pressed={count == taken_from(heap, marked)}
                on.click={on.pick(Move { heap, count })}
              >
                {count}
              </button>
            } else {
              <span class="counter" class.marked={is_marked}></span>
            }
          }
        </div>
        <div class="label" aria-hidden="true">
          <span class="heap-name">{heap_name(heap)}</span>
          <span class="heap-size">
            {size}
            if taken_from(heap, marked) > 0 {
              <span class="left">"→{size - taken_from(heap, marked)}"</span>
            }
          </span>
        </div>
      </div>
    }
  </div>
}

fn taken_from(heap: Int, move: Move?) -> Int {
  if move is some(made) and made.heap == heap { made.count } else { 0 }
}

// A board to play on. A move is picked and then confirmed, since it can't be taken back. Give this
// a key that changes with the position, so that a pick never outlives the board that it was for.
pub view MovePicker(
  start: [Heap],
  current: Position,
  last: Move?,
  is_my_turn: Bool,
  on.move: Move,
) {
  var picked: Move? = none

  <div class="picker">
    <Board
      start={start}
      heaps={current.heaps}
      last={last}
      marked={@picked}
      takes={if is_my_turn { current.takes } else { [] }}
      on.pick={@picked = value}
    />
    if is_my_turn {
      <button
        class="primary confirm-move"
        disabled={@picked is none}
        on.click={if @picked is some(move) { await on.move(move) }}
      >
        if @picked is some(move) { "Take {wording.move(move)}" } else { "Pick a numbered counter" }
      </button>
    }
  </div>
}
