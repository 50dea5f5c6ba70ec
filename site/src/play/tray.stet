// The era's tiles, and the button that digs beneath them.
import icons { Icon }
import ../art/tile_art { Swatch }
import ../rules/tile { Tile }
import ./digs
import ./gestures
import ./hand
import ./session

pub view Tray() {
  live kinds = session.atlas.town.tray(session.era)

  <section class="tray" aria-label="Tray">
    if session.era == :today {
      <p class="tray-note">
        <strong>"Something is odd about {session.atlas.name}. "</strong>
        "Dig down, and lay older tiles beneath it until every bend and name has its reason."
      </p>
    } else if @kinds.is_empty() {
      <p class="tray-note">"The archives have no tiles for {session.era.date}."</p>
    } else {
      <div class="tray-tiles">
        for tile in @kinds { <TileButton tile={tile}/> }
      </div>
    }
    if session.era != :beginning or digs.is_judged { <DigButton/> }
  </section>
}

view DigButton() {
  <button
    class="primary dig"
    disabled={session.era == session.deepest_open and not digs.is_judged}
    on.click={gestures.click_dig(event)}
  >
    <Icon name={icons.shovel}/>
    if session.era.older() is some(older) { "Dig down to {older.date}" } else { "Finish" }
  </button>
}

view TileButton(tile: Tile) {
  live left = session.game.left(session.era, tile)

  <button
    class="plain tray-tile"
    aria-label="{tile.label}, {@left} left"
    aria-pressed={hand.held == tile}
    disabled={@left == 0}
    on.click={hand.toggle(tile)}
    on.pointerdown={gestures.press_tile(event, tile)}
  >
    <Swatch tile={tile}/>
    <span class="count">"{@left}"</span>
    <span class="label">{tile.label}</span>
  </button>
}
