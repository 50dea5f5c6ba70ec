// Draws one era of a town, inside an <svg>.
import ../founding/atlas { Atlas }
import ../founding/outline { Point }
import ../rules/era { Era }
import ../rules/square { reference, x_of, y_of }
import ../rules/tile { Tile }
import ./course
import ./lettering
import ./sheet { Plot, Sheet }
import ./tile_art

pub view Layer(atlas: Atlas, sheet: Sheet, tiles: List<Tile>, era: Era) {
  live river = course.river_path(sheet.warp, tiles)
  live wall = course.wall_path(sheet.warp, tiles)

  <g class="layer layer-{era.name}" aria-hidden="true">
    <clipPath id="sheet"><path d={sheet.edge}/></clipPath>
    <path class="paper" d={sheet.edge}/>
    <g clip-path="url(#sheet)">
      for square, plot in sheet.plots key square {
        <path
          class="plot shade-{square * square % 7 % 3} ground-{tile_art.ground(tiles[square]).name}"
          d={plot.outline}
        />
      }
      <path class="river-bank" d={@river}/>
      <path class="river-water" d={@river}/>
      <path class="boundary" d={sheet.boundary}/>
      <Streets sheet={sheet} era={era}/>
      <path class="wall-edge" d={@wall}/>
      <path class="wall-top" d={@wall}/>
    </g>
    for square, plot in sheet.plots key (square, tiles[square]) {
      <g
        class="tile"
        data-square={reference(square)}
        data-tile={tiles[square].name}
        style.animation-delay="{(x_of(square) + y_of(square)) * 18}ms"
      >
        <Things plot={plot} tile={tiles[square]}/>
      </g>
    }
    <Names atlas={atlas} sheet={sheet} era={era}/>
  </g>
}

pub view Things(plot: Plot, tile: Tile) {
  for at, spot in plot.spots_for(tile) key at {
    <use href="#art-{tile.name}" transform="translate({spot.text()})"/>
  }
}

// Streets that are still to come are traced in dots, so that the player can find their way.
view Streets(sheet: Sheet, era: Era) {
  live open =
    sheet.roads.filter(road => road.street.is_open_in(era)).sorted_by(road => road.street.is_main)

  for at, road in sheet.roads key at {
    if era.is_older_than(road.street.first) and road.street.last == :today {
      <path class="street-to-come" d={road.path}/>
    }
  }

  // All the kerbs go down first, so that junctions are left open.
  for at, road in @open key at {
    <path class="kerb" class.main={road.street.is_main} d={road.path}/>
  }
  for at, road in @open key at {
    <path class="street" class.main={road.street.is_main} d={road.path}/>
  }
}

view Names(atlas: Atlas, sheet: Sheet, era: Era) {
  <Name sheet={sheet} at={lettering.high_street_label(atlas)} is_to_come={era == :beginning}>
    {lettering.high_street}
  </Name>
  for site in atlas.plan.sites key site.story.cause {
    at = site.label else continue
    <Name sheet={sheet} at={at} is_to_come={era.is_older_than(site.story.era())}>
      {site.story.name}
    </Name>
  }
}

view Name(sheet: Sheet, at: Point, is_to_come: Bool, children: view()) {
  <text class="street-name" class.to-come={is_to_come} transform={sheet.warp.along(at)}>
    children()
  </text>
}
