// How to play.
import widgets/shortcuts
import ../art/tile_art { Swatch }
import ../rules/era { Era }
import ../rules/tile { Tile }
import ./commands
import ./paper { PaperDialog }

const example = [
  (Era.today, Tile.park),
  (Era.victorian, Tile.mound),
  (Era.stuart, Tile.ruin),
  (Era.medieval, Tile.castle),
]

pub view Guide(on.close) {
  <PaperDialog title="How to play" on.close={on.close()}>
    <p>
      "A town remembers what it has lost, in its bends and its names. Put the lost things back."
    </p>
    <div class="example">
      for (era, tile) in example key era {
        <figure>
          <Swatch tile={tile}/><figcaption><strong>{era.date}</strong>{tile.label}</figcaption>
        </figure>
      }
    </div>
    <ol>
      <li>
        <strong>"Read an oddity. "</strong>
        "Its evidence hints at the cause and gives the date, and the map outlines the place."
      </li>
      <li>
        <strong>"Lay a trail down to it. "</strong>
        "Each tile has to be able to turn into the one above it. A castle can't become a park at a stroke, but it can fall into ruin, and a ruin can grass over."
      </li>
      <li>
        <strong>"Dig deeper "</strong>
        "once no oddity needs a tile. The squares that you leave alone look after themselves. If you run short of a tile, go back up and try another trail."
      </li>
    </ol>
    <div class="wide-only">
      <h3>"Mouse and keys"</h3>
      <p>
        "Drag along a river or a wall to lay it in one sweep. On the map, the arrows move, Enter lays a tile, and Delete or Backspace lifts one."
      </p>
      <shortcuts.Sheet commands={commands.commands}/>
    </div>
  </PaperDialog>
}
