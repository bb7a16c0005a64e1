// Where the player gets stone from.
import ./hand
import ./piece { Stone }
import ./plane { heading }

pub view Bowl() {
  <section>
    <h2>"Bowl"</h2>
    <div class="bowl">
      for stone in Stone.all { <Heap stone={stone}/> }
    </div>
  </section>
}

view Heap(stone: Stone) {
  <button
    class="plain"
    aria-label={stone.label}
    data-tip={stone.label}
    aria-pressed={hand.source == :bowl(stone)}
    on.click={hand.pick_up(:bowl(stone))}
  >
    <svg viewBox="-24 -24 48 48" aria-hidden="true">
      for i in 0..6 {
        degrees = F64(72 * i + 47 * Int(stone))
        at = heading(degrees) * if i == 5 { 0.0 } else { 11.0 }
        <rect
          x="-8"
          y="-8"
          width="16"
          height="16"
          rx="1"
          transform="translate({at.x} {at.y}) rotate({degrees * 1.7})"
          fill="hsl({stone.hue} {stone.saturation}% {stone.lightness + F64(2 * i - 6)}%)"
        />
      }
    </svg>
  </button>
}
