// Every era's tray, to read and plan by, whether or not its layer is open.
import ../art/tile_art { Swatch }
import ../rules/era { Era }
import ../rules/tile { Tile }
import ./paper { PaperDialog }
import ./session

pub view Trays(on.close) {
  <PaperDialog title="Every era's tray" on.close={on.close()}>
    <p>"Two trails may want one tile, so look at what's waiting before you choose a way down."</p>
    <div class="trays">
      for era in Era.all if era != :today { <EraTray era={era}/> }
    </div>
  </PaperDialog>
}

view EraTray(era: Era) {
  live kinds = session.game.town.tray(era)

  <section aria-label="Tray for {era.date}">
    <h3>{era.date}</h3>
    <ul>
      for tile in @kinds { <Kind era={era} tile={tile}/> }
      if @kinds.is_empty() { <li>"No tiles"</li> }
    </ul>
  </section>
}

view Kind(era: Era, tile: Tile) {
  live stock = session.game.town.stock(era, tile)
  live left = session.game.left(era, tile)

  <li class="tile-name">
    <Swatch tile={tile}/>
    <span>
      <b>"{tile.label} "</b>
      <small>
        if @left == @stock {
          {@stock.with_noun("tile", "tiles")}
        } else {
          "{@left} of {@stock} left"
        }
      </small>
    </span>
  </li>
}
