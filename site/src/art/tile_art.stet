// Draws tiles. Each drawing is defined once on the page, and used wherever it's needed.
import ../rules/tile { Tile }
import ./landmark
import ./scatter
import ./shape { Drawing }

// The color beneath a tile's drawing. Each is a class in art.css.
pub type Ground = woods | grass | moor | crops | lawn | earth | streets | marsh

pub table ground(tile: Tile) -> Ground {
  :wood                                      => :woods
  :heath or :gallows or :warren or :barrow or :stones or :windmill => :moor
  :field                                     => :crops
  :orchard or :park or :promenade or :estate or :church or :school or :manor => :lawn
  :huts or :timber or :cottages or :market or :wall or :gate or :fort => :earth
  :townhouses or :shops or :terraces or :flats or :supermarket or :car_park or :paving => :streets
  :mill or :station or :gasworks             => :streets
  :bog or :river or :ferry or :ford or :pond => :marsh
  else                                       => :grass
}

pub fn is_water(tile: Tile) -> Bool { tile is :river | :ferry | :ford }

pub fn is_masonry(tile: Tile) -> Bool { tile is :wall | :gate }

pub fn drawing(tile: Tile) -> Drawing {
  if scatter.how_many(tile) is none { landmark.drawing(tile) } else { scatter.drawing(tile) }
}

pub view Definitions() {
  <svg class="definitions" aria-hidden="true">
    <defs>
      for tile in Tile.all {
        <g id="art-{tile.name}" class="art">
          for at, part in drawing(tile) key at {
            <path class="paint-{part.paint.name}" d={part.path}/>
          }
        </g>
      }
    </defs>
  </svg>
}

// A tile by itself, as it looks in the tray.
pub view Swatch(tile: Tile) {
  <svg class="swatch" width="92" height="92" viewBox="-46 -46 92 92" aria-hidden="true">
    <rect class="ground-{ground(tile).name}" x="-46" y="-46" width="92" height="92"/>
    if is_water(tile) {
      <path class="river-bank" d="M-8-50C14-20-14 20 8 50"/>
      <path class="river-water" d="M-8-50C14-20-14 20 8 50"/>
    }
    if is_masonry(tile) {
      <path class="wall-edge" d="M-50 6H50"/>
      <path class="wall-top" d="M-50 6H50"/>
    }
    if scatter.how_many(tile) is none {
      <use href="#art-{tile.name}"/>
    } else {
      for at in ["-14 -13", "15 -9", "-2 15"] {
        <use href="#art-{tile.name}" transform="scale(1.35) translate({at})"/>
      }
    }
  </svg>
}
