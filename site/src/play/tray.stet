// The era's tiles, and the line that says what's going on.
import icons { Icon }
import ../art/tile_art { Swatch }
import ../founding/atlas { found }
import ../rules/change { predecessors, sentence, successors }
import ../rules/square { Square, reference }
import ../rules/tile { Tile }
import ./drag
import ./hand
import ./playback
import ./remark { Remark, on_other_tab }
import ./session

pub view Tray() {
  live kinds = session.atlas.town.tray(session.era)

  <section class="tray" aria-label="Tray">
    if session.era == :today {
      <p class="tray-note">
        <strong>"Something is odd about {session.atlas.name}. "</strong>
        "Dig down, and lay older tiles beneath it until every bend and name has its reason."
      </p>
    } else if @kinds.is_empty() {
      <p class="tray-note">"The archives have no tiles for {session.era.date}."</p>
    } else {
      <div class="tray-tiles">
        for tile in @kinds { <TileButton tile={tile}/> }
      </div>
    }
    if session.era != :beginning or hand.is_dig_judged { <DigButton/> }
  </section>
}

view DigButton() {
  // The second half of a double click would land in the next layer, and be counted against that.
  fn press(event: PointerEvent) {
    if not hand.is_dig_judged or event.click_count <= 1 { hand.dig_down() }
  }

  <button
    class="primary dig"
    disabled={session.era == session.deepest_open and not hand.is_dig_judged}
    on.click={press(event)}
  >
    <Icon name={icons.shovel}/>
    if session.era.older() is some(older) { "Dig down to {older.date}" } else { "Finish" }
  </button>
}

view TileButton(tile: Tile) {
  live left = session.game.left(session.era, tile)

  <button
    class="plain tray-tile"
    aria-label="{tile.label}, {@left} left"
    aria-pressed={hand.held == tile}
    disabled={@left == 0}
    on.click={hand.toggle(tile)}
    on.pointerdown={drag.press_tile(event, tile)}
  >
    <Swatch tile={tile}/>
    <span class="count">"{@left}"</span>
    <span class="label">{tile.label}</span>
  </button>
}

pub view Commentary() {
  <div class="commentary">
    <p id="line" role="status">
      for charter in session.overtaken key charter {
        <Said remark={on_other_tab(found(charter).name, is_open: charter == session.charter)}/>" "
      }
      if session.last_remark is some(remark) {
        <Said remark={remark}/>
      } else if hand.held is some(tile) {
        <Lineage tile={tile}/>
      } else if hand.selected is some(square) {
        <About square={square}/>
      } else {
        {advice()}
      }
    </p>
    if hand.selected is some(square) and session.liftable(square) is some(tile) {
      <button class="small" on.click={session.lift(square)}>"Lift the {tile.noun()}"</button>
    }
  </div>
}

view Said(remark: Remark) {
  <span class="remark-{remark.tone.name}">{remark.text}</span>
}

fn advice() -> Text {
  era = session.era
  if playback.is_playing {
    return playback.news.first()?.text else "The centuries passed quietly."
  }

  if session.is_complete {
    return "Choose a layer to visit it, or a square to see what became of it."
  }

  if era == :today {
    return "Choose an oddity to see its evidence, or a square to see what's there."
  }

  if era != session.deepest_open {
    return "Every trail holds in {era.date}, so you can dig deeper."
  }

  "Pick a tile, and lay it beneath something that it could have turned into."
}

// What a tile can become says where it fits, and where it can come from says which trail it's for.
view Lineage(tile: Tile) {
  live futures = successors(tile).filter(newer => newer.stands_in(session.era.newer() else :today))
  live pasts = predecessors(tile).filter(older => older.first.is_older_than(session.era))

  <strong>{tile.label}</strong>
  if not @futures.is_empty() { " can turn into: {nouns(@futures)}." } else { " stays the same." }
  if not @pasts.is_empty() {
    <span class="muted">" It can come from: {nouns(@pasts)}."</span>
  }
}

fn nouns(tiles: [Tile]) -> Text { tiles.map(tile => tile.noun()).join(", ") }

view About(square: Square) {
  live tile = session.tiles[square]

  <strong>"{reference(square)}: {@tile.label}."</strong>
  if session.era.newer() is some(next) {
    " {sentence(@tile, session.game.at(next, square)) else "Nothing changed here before the next era."}"
  }
}
