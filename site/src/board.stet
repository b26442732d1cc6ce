// Draws heaps as stacks of counters.
import ../../share/game { Heap }

// A small picture of some heaps, for a card.
pub view Thumbnail(heaps: [Heap]) {
  <div class="board thumbnail" style.--tallest="{heaps.max() else 1}">
    for index, size in heaps key index {
      <div class="heap">
        <div class="pile">
          for level in 0..size { <span class="counter"></span> }
        </div>
        <span class="heap-size">{size}</span>
      </div>
    }
  </div>
}
