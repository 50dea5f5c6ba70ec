// The small things that are scattered over a square, such as houses and trees.
import ../rules/tile { Tile }
import ./shape { Drawing, block, dome, gable, hall, oval, path, tree, windows }

// How many to draw, where there's room. Any other tile is a landmark, which is drawn once.
pub table how_many(tile: Tile) -> Size? {
  :wood or :orchard                      => 9
  :terraces or :shops or :estate or :promenade or :timber => 6
  :townhouses or :heath or :meadow       => 5
  :cottages or :huts or :flats or :field => 4
  else                                   => none
}

// These stand close to a street if they can.
pub fn lines_the_street(tile: Tile) -> Bool {
  tile is not :wood | :orchard | :heath | :meadow | :field
}

pub fn drawing(tile: Tile) -> Drawing {
  match tile {
    :wood => tree(:pine, -5, 7, 8) + tree(:leaf, 5, 12, 7)
    :orchard => tree(:leaf, 0, 9, 7) + path(:red, "M-4-3h2v2h-2zM2-6h2v2h-2zM1 0h2v2h-2z")
    :promenade => tree(:leaf, 0, 10, 8)
    :meadow => path(:faint, "M-1 4l-4-6M0 4v-8M1 4l4-6")
    :heath => dome(:gorse, -3, 5, 12, 7) + dome(:gorse, 5, 6, 8, 5)
    :field => path(:faint, "M-13 0l22-7M-11 5l22-7M-9 10l22-7")
    :huts => block(:oak, 0, 10, 18, 6) + gable(:thatch, 0, 5, 26, 17) + block(:ink, 0, 10, 4, 4)
    :timber => block(:plaster, 0, 11, 18, 13)
      + gable(:thatch, 0, -2, 24, 12)
      + path(:line, "M-9 4h18M-3-2v13M3-2v13M-9 4l6-6M9 4l-6-6")
    :cottages =>
      block(:stone, 5, -4, 4, 8) + hall(:plaster, :thatch, 0, 9, 20, 9) + windows(0, 6, 2, 9)
    :townhouses => hall(:plaster, :clay, 0, 12, 18, 17) + windows(0, 1, 3, 5) + windows(0, 8, 3, 5)
    :shops => hall(:brick, :slate, 0, 12, 22, 16)
      + windows(0, 1, 3, 6)
      + block(:glass, 0, 12, 16, 6)
      + path(:red, "M-11 4h22l2 4h-26z")
    :terraces => path(:brick, "M-8-5v-6h3v6M5-5v-6h3v6")
      + block(:brick, 0, 10, 26, 11)
      + block(:slate, 0, -1, 26, 6)
      + windows(0, 6, 4, 6)
    :estate => block(:plaster, 0, 9, 16, 10) + gable(:clay, 0, -1, 22, 9) + windows(0, 6, 2, 7)
    :flats => block(:glass, 0, 13, 18, 28)
      + windows(0, -8, 3, 5)
      + windows(0, -2, 3, 5)
      + windows(0, 4, 3, 5)
      + windows(0, 10, 3, 5)
    else => []
  }
}
