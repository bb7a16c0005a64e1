// Where the player gets stone from.
import ./hand
import ./piece { Piece, Pose, Stone }
import ./plane { heading, point }
import ./session

pub view Bowl() {
  <section>
    <h2>"Bowl"</h2>
    <div class="bowl">
      for stone in Stone.all { <Heap stone={stone}/> }
    </div>
  </section>
}

view Heap(stone: Stone) {
  <button
    class="plain"
    aria-label={stone.label}
    data-tip={stone.label}
    aria-pressed={hand.source == :bowl(stone)}
    on.click={hand.pick_up(:bowl(stone))}
  >
    <svg viewBox="-24 -24 48 48" aria-hidden="true">
      for i in 0..6 {
        degrees = F64(72 * i + 47 * Int(stone))
        at = heading(degrees) * if i == 5 { 0.0 } else { 11.0 }
        <rect
          x="-8"
          y="-8"
          width="16"
          height="16"
          rx="1"
          transform="translate({at.x} {at.y}) rotate({degrees * 1.7})"
          fill="hsl({stone.hue} {stone.saturation}% {stone.lightness + F64(2 * i - 6)}%)"
        />
      }
    </svg>
  </button>
}

// The newest pieces come first, so that both parts of a nip are in sight however full the tray is.
pub view Tray() {
  <section>
    <h2>
      "Tray " <small>{session.work.tray.size.with_noun("loose piece", "loose pieces")}</small>
    </h2>
    <div class="tray">
      if session.work.tray.is_empty() { <p>"Both parts of every nip wait here."</p> }
      for place in 0..session.work.tray.size {
        index = session.work.tray.size - 1 - place
        loose = session.work.tray.get(index) else continue
        <button
          class="plain"
          aria-label={loose.description()}
          aria-pressed={hand.source == :tray(index)}
          on.click={hand.pick_up(:tray(index))}
        >
          <Shard loose={loose}/>
        </button>
      }
    </div>
  </section>
}

view Shard(loose: Piece) {
  outline = loose.outline_at(Pose { at: point(0.0, 0.0), degrees: 0.0 })

  <svg viewBox="-17 -17 34 34" aria-hidden="true">
    <polygon
      points={outline.svg_points()}
      fill="hsl({loose.stone.hue} {loose.stone.saturation}% {loose.stone.lightness}%)"
    />
  </svg>
}
