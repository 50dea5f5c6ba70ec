// How to play.
import widgets/shortcuts
import ../art/tile_art { Swatch }
import ../rules/era { Era }
import ../rules/tile { Tile }
import ./commands
import ./paper { PaperDialog }

const example = [
  (Era.today, Tile.park),
  (Era.victorian, Tile.mound),
  (Era.stuart, Tile.ruin),
  (Era.medieval, Tile.castle),
]

pub view Guide(on.close) {
  <PaperDialog title="How to play" on.close={on.close()}>
    <p>
      "A town remembers what it has lost, in its bends and its names. Put the lost things back."
    </p>
    <div class="example">
      for (era, tile) in example key era {
        <figure>
          <Swatch tile={tile}/><figcaption><strong>{era.date}</strong>{tile.label}</figcaption>
        </figure>
      }
    </div>
    <ol>
      <li>
        <strong>"Read an oddity. "</strong>
        "Its evidence hints at the cause and gives the date, and the map outlines the place."
      </li>
      <li>
        <strong>"Lay a trail down to it. "</strong>
        "Each tile has to be able to turn into the one above it. A castle can't become a park at a stroke, but it can fall into ruin, and a ruin can grass over."
      </li>
      <li>
        <strong>"Dig deeper "</strong>
        "once no oddity needs a tile. The squares that you leave alone look after themselves. If you run short of a tile, go back up and try another trail."
      </li>
    </ol>
    <p>
      <strong>"Trays "</strong>
      "shows every era's tray from the start, so you can plan for two trails that want one tile."
    </p>
    <HardGame/>
    <div class="wide-only">
      <h3>"Mouse and keys"</h3>
      <p>
        "Drag along a river or a wall to lay it in one sweep. On the map, the arrows move, Enter lays a tile, and Delete or Backspace lifts one."
      </p>
      <shortcuts.Sheet commands={commands.commands}/>
    </div>
  </PaperDialog>
}

view HardGame() {
  <h3>"A hard game"</h3>
  <p>"Towns founds one, or opens this town's other game. Each has its own save."</p>
  <ul>
    <li>
      <strong>"False tiles. "</strong>
      "Each tray has two more kinds, which never help. Nothing marks them out."
    </li>
    <li>
      <strong>"No free verdicts. "</strong>
      "Nothing shows whether a tile helps. An oddity is explained once a dig has passed its era."
    </li>
    <li>
      <strong>"Digging. "</strong>
      "In the deepest open layer, Dig down either opens the next, or names the oddities that still need a tile and counts a failed dig. If no way of laying that tray would pass, it sends you to a layer above. In 1500 BC, press Finish."
    </li>
    <li>
      <strong>"Going back. "</strong>
      "Moving among open layers is free, but changing a tile closes those beneath it until you dig again. Undo brings them back. Neither that nor starting again lowers a count."
    </li>
    <li>
      <strong>"Hints. "</strong>
      "Choose an oddity to ask for one. It gives a step, or says that the trail holds, and counts either way. Repeating the last hint or a failed dig is free until a tile changes."
    </li>
  </ul>
}
