// The map, with a button over each of its squares.
import ../art/layer { Layer }
import ../art/sheet { Plot }
import ../art/tile_art { Swatch }
import ../founding/outline { Point }
import ../rules/square { Square, column_letters, map_rows, neighbor, reference }
import ./casebook { Pins, Places }
import ./finale { Spotlights }
import ./gestures
import ./hand
import ./moves
import ./session

pub view Board() {
  <svg
    class="map"
    class.holding={hand.held is not none}
    viewBox="-26 -26 852 652"
    role="group"
    aria-label="Map of {session.atlas.name}"
  >
    <Layer atlas={session.atlas} sheet={session.sheet} tiles={session.tiles} era={session.era}/>
    <Margins/>
    <Squares/>
    if session.is_complete {
      <Spotlights/>
    } else {
      <Places/>
      <Pins/>
    }
  </svg>
}

view Margins() {
  <g class="margins" aria-hidden="true">
    for x, letter in column_letters key x { <Margin x={F64(x) + 0.5} y={-0.19}>{letter}</Margin> }
    for y in 0..map_rows { <Margin x={-0.17} y={F64(y) + 0.5}>"{y + 1}"</Margin> }
  </g>
}

view Margin(x: F64, y: F64, children: view()) {
  <text transform="translate({session.sheet.warp.spot(Point { x, y }).text()})">children()</text>
}

// The Tab key stops at just one square, and the arrow keys move among them.
view Squares() {
  var cursor: Square = 0

  fn move_cursor(event: KeyEvent) {
    (dx, dy) = match event.key {
      "ArrowLeft" => (-1, 0)
      "ArrowRight" => (1, 0)
      "ArrowUp" => (0, -1)
      "ArrowDown" => (0, 1)
      else => return
    }

    event.prevent_default()
    Window.focus("square-{reference(neighbor(@cursor, dx, dy) else return)}")
  }

  <g on.keydown={move_cursor(event)}>
    for square, plot in session.sheet.plots key square {
      <SquareButton
        square={square}
        plot={plot}
        has_cursor={square == @cursor}
        on.arrive={@cursor = square}
      />
    }
  </g>
}

view SquareButton(square: Square, plot: Plot, has_cursor: Bool, on.arrive) {
  live name = "{reference(square)}: {session.tiles[square].label}"
  live above = session.game.at(session.era.newer() else :today, square)
  live cover = if @above == session.tiles[square] { "" } else { ", beneath {@above.phrase()}" }
  live fits = hand.can_lay_on(square)

  <g
    id="square-{reference(square)}"
    class="square"
    class.fits={@fits}
    class.laid={moves.liftable(square) is not none}
    class.selected={hand.selected == square}
    role="button"
    tabindex={if has_cursor { 0 } else { -1 }}
    aria-label={if @fits { "{@name} (fits)" } else { @name }}
    data-tip="{@name}{@cover}"
    on.focus={on.arrive()}
    on.click={gestures.click_square(event, square)}
    on.pointerdown={gestures.press_square(event, square)}
    on.pointerenter={gestures.enter_square(event, square)}
    on.pointerup={gestures.release_on(square)}
    on.keydown.enter={gestures.press_key(event, :touch, square)}
    on.keydown.space.prevent={gestures.press_key(event, :touch, square)}
    on.keydown.delete={gestures.press_key(event, :lift, square)}
    on.keydown.backspace.prevent={gestures.press_key(event, :lift, square)}
  >
    <path class="face" d={plot.outline}/>
    <path class="frame" d={plot.frame}/>
    if @fits and hand.held is some(tile) {
      <g class="preview" transform="translate({plot.middle.text()}) scale(.8) translate(-46 -46)">
        <Swatch tile={tile}/>
      </g>
    }
  </g>
}
