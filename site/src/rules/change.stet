// The listed changes, which are the only ways for one tile to turn into another.
import ./era { Era }
import ./tile { Tile }

// How `older` turned into `newer`, in words that go between their names.
pub table wording(older: Tile, newer: Tile) -> Str? {
  :wood           | :field or :meadow         => "was cleared for"
  :wood           | :oak                      => "was felled, all but"
  :meadow         | :green or :park           => "was set aside as"
  :meadow         | :minster                  => "was granted for"
  :meadow         | :pond or :well or :arena  => "was dug up to make"
  :meadow         | :huts or :villa or :chapel or :tenters or :mill or :gasworks => "was taken for"
  :heath          | :field                    => "was enclosed as"
  :heath          | :fort or :castle or :warren or :windmill or :gallows => "was chosen for"
  :heath          | :estate or :school        => "was sold for"
  :field          | :orchard or :promenade    => "was planted as"
  :field          | :friary or :manor or :wall or :gate => "was granted for"
  :field          | :cottages or :terraces or :school or :station or :estate or :supermarket => "was sold for"
  :orchard        | :townhouses or :estate    => "was grubbed up for"

  :huts           | :timber or :church        => "were replaced by"
  :huts           | :ruin                     => "were abandoned, leaving"
  :timber         | :shops                    => "were refronted as"
  :terraces       | :flats or :car_park       => "were pulled down for"

  :green          | :paving                   => "was paved as"
  :green          | :market                   => "was chartered as"
  :green          | :terraces or :school      => "was built over with"
  :bog            | :green or :park or :paving or :car_park => "was drained to make"
  :bog            | :pond                     => "was dug out as"
  :mound          | :field                    => "was ploughed down into"
  :mound          | :park                     => "was landscaped into"
  :mound          | :estate or :school        => "was levelled for"
  :mound          | :castle or :windmill      => "was crowned with"
  :hollow         | :bog                      => "filled with rain, and became"
  :hollow         | :orchard                  => "gave shelter to"
  :hollow         | :park                     => "was landscaped into"
  :hollow         | :paving or :car_park or :estate => "was filled in for"
  :ruin           | :mound                    => "grassed over into"
  :ruin           | :cottages or :church or :chapel or :manor => "was quarried to build"
  :ruin           | :park or :paving or :car_park => "was cleared away for"
  :manor          | :school or :flats         => "was turned into"
  :manor          | :ruin                     => "burned down, leaving"
  :chapel         | :school or :cottages      => "was turned into"
  :chapel         | :ruin                     => "lost its roof, and became"
  :mill           | :flats                    => "was turned into"
  :mill           | :supermarket              => "fell silent, and made way for"

  :station        | :supermarket or :car_park => "closed, and was pulled down for"
  :gasworks       | :flats or :car_park or :supermarket => "was dismantled for"
  :river          | :terraces or :shops or :park => "was buried in a pipe beneath"
  :river          | :bog                      => "silted up into"
  :river          | :ford or :ferry           => "came to be crossed by"
  :pond           | :bog                      => "silted up into"
  :windmill       | :mound                    => "was taken down, leaving"
  :windmill       | :ruin                     => "lost its sails, and became"
  :tenters        | :mill                     => "was roofed over as"
  :gallows        | :green or :heath          => "was taken down, leaving"
  :ferry          | :river                    => "stopped running, leaving only"
  :wall           | :promenade                => "was levelled for"
  :wall or :gate  | :ruin                     => "crumbled into"
  :gate           | :promenade                => "held up the carts, and made way for"
  :market         | :green                    => "lost its trade, leaving"
  :market         | :ruin                     => "burned down, leaving"
  :castle         | :ruin                     => "was blown up in a siege, leaving"
  :castle         | :mound                    => "was robbed of its stone, leaving"
  :castle         | :manor                    => "was made comfortable as"
  :friary         | :ruin                     => "was dissolved, and left as"
  :friary         | :manor                    => "was dissolved, and sold as"
  :warren         | :heath                    => "ran wild as"
  :warren         | :mound                    => "was dug out, leaving"
  :ford           | :river                    => "was bridged, leaving only"
  :ford           | :ferry                    => "grew too deep, and needed"
  :oak            | :green                    => "died of old age, leaving"
  :oak            | :hollow                   => "was uprooted by a gale, leaving"
  :well           | :chapel                   => "drew pilgrims, who built"
  :well           | :bog                      => "overflowed into"
  :minster        | :church or :chapel        => "was rebuilt as"
  :minster        | :ruin                     => "was burned by raiders, leaving"
  :fort or :villa | :ruin                     => "was abandoned, and fell into"
  :fort           | :mound                    => "grassed over into"
  :arena          | :hollow                   => "grassed over into"
  :barrow         | :mound                    => "wore down to"
  :stones         | :hollow                   => "was dragged away, leaving"
  :stones         | :heath                    => "toppled, and was lost in"
  else                                        => none
}

// Staying the same is the first of the listed changes, and is open to every tile.
pub fn leads_to(older: Tile, newer: Tile) -> Bool {
  // The first rule is stated with this function, so this holds it to the list.
  claim if older == newer { result } else { result == (wording(older, newer) is not none) }

  older == newer or wording(older, newer) is not none
}

// Whether `tile` may lie in `era`, directly beneath `above`.
pub fn fits_beneath(tile: Tile, era: Era, above: Tile) -> Bool {
  tile.stands_in(era) and leads_to(tile, above)
}

// Whatever stands in an era, something can lie beneath it, so digging never gets stuck.
pub proof fn presumed_tile_fits(above: Tile, newer: Era, era: Era) {
  require era.depth() == newer.depth() + 1 and above.stands_in(newer)
  claim fits_beneath(above.presumed_in(era), era, above)
}

// The change as a sentence, or none if the tile stays the same or the change isn't listed.
pub fn sentence(older: Tile, newer: Tile) -> Text? {
  "The {older.noun()} {try wording(older, newer)} {newer.phrase()}."
}

// The other tiles that this one can turn into.
pub fn successors(tile: Tile) -> List<Tile> {
  Tile.all.filter(newer => newer != tile and leads_to(tile, newer))
}

// The other tiles that can turn into this one.
pub fn predecessors(tile: Tile) -> List<Tile> {
  Tile.all.filter(older => older != tile and leads_to(older, tile))
}
