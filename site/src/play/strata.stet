// The stack of layers, which is also the progress bar and a core through the selected square.
import ../art/tile_art { ground, is_water }
import ../rules/era { Era }
import ../rules/square { x_of, y_of }
import ../rules/trail { past_eras }
import ./hand
import ./session

pub view Strata() {
  live progress = session.standing.progress()

  <nav class="strata" aria-label="Layers">
    <div
      class="depth"
      role="progressbar"
      aria-label="The way back to the beginning"
      aria-valuemin="0"
      aria-valuemax={past_eras}
      aria-valuenow={@progress}
      aria-valuetext="{@progress} of {past_eras} eras settled"
    >
      <div style.flex-basis="{@progress * 100 / past_eras}%"></div>
    </div>
    for era in Era.all { <Stratum era={era}/> }
  </nav>
}

view Stratum(era: Era) {
  live is_buried = era.is_older_than(session.deepest_open)

  <button
    class="plain stratum"
    aria-label={era.date}
    aria-current={if era == session.era { "step" }}
    disabled={@is_buried}
    on.click={hand.go_to(era)}
  >
    <Slab era={era} is_buried={@is_buried}/>
    <span class="date">{era.date}</span>
    <small>
      if not @is_buried and hand.selected is some(square) {
        <span class="core">{session.game.at(era, square).label}</span>
      } else {
        {era.title}
      }
    </small>
  </button>
}

// A layer in miniature, seen from one corner.
view Slab(era: Era, is_buried: Bool) {
  <svg class="slab" viewBox="-6.5 -.5 15 9.5" aria-hidden="true">
    <path class="slab-side" d="M-6 3v1.2l8 4l6-3V4z"/>
    <g transform="matrix(1 .5 -1 .5 0 0)">
      <rect class="slab-top" width="8" height="6"/>
      if not is_buried {
        for square, column in session.game.history key square {
          tile = column.at(era)
          <rect
            class="ground-{ground(tile).name}"
            class.water={is_water(tile)}
            class.marked={hand.selected == square}
            x={x_of(square)}
            y={y_of(square)}
            width="1"
            height="1"
          />
        }
      }
    </g>
  </svg>
}
