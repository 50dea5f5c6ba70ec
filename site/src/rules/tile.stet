// Everything that can stand on a square.
import ./era { Era }

// A tile can stand in any era from `first` to `last`. `before` is what's taken to have come before
// its first era, unless the player lays something else there.
pub table Tile | label: Str       | article: Str | first: Era | last: Era  | before: Tile {
  // The countryside.
  wood         | "Woodland"       | ""           | :beginning | :today     | :wood
  meadow       | "Meadow"         | "a"          | :beginning | :today     | :meadow
  heath        | "Heath"          | "a"          | :beginning | :today     | :heath
  field        | "Farmland"       | ""           | :saxon     | :today     | :wood
  orchard      | "Orchard"        | "an"         | :medieval  | :today     | :field

  // The ordinary town.
  huts         | "Thatched huts"  | ""           | :roman     | :saxon     | :meadow
  timber       | "Timber houses"  | ""           | :medieval  | :stuart    | :huts
  cottages     | "Cottages"       | ""           | :medieval  | :today     | :field
  church       | "Church"         | "a"          | :medieval  | :today     | :huts
  townhouses   | "Townhouses"     | ""           | :stuart    | :today     | :orchard
  promenade    | "Promenade"      | "a"          | :stuart    | :today     | :field
  shops        | "Shops"          | ""           | :victorian | :today     | :timber
  terraces     | "Terraces"       | ""           | :victorian | :today     | :field
  park         | "Park"           | "a"          | :victorian | :today     | :meadow
  school       | "School"         | "a"          | :victorian | :today     | :field
  estate       | "Housing estate" | "a"          | :today     | :today     | :field
  flats        | "Flats"          | ""           | :today     | :today     | :terraces
  supermarket  | "Supermarket"    | "a"          | :today     | :today     | :field
  car_park     | "Car park"       | "a"          | :today     | :today     | :terraces
  paving       | "Empty square"   | "an"         | :today     | :today     | :green

  // What older things leave behind.
  green        | "Green"          | "a"          | :saxon     | :today     | :meadow
  bog          | "Bog"            | "a"          | :beginning | :victorian | :bog
  mound        | "Mound"          | "a"          | :beginning | :victorian | :mound
  hollow       | "Hollow"         | "a"          | :beginning | :victorian | :hollow
  ruin         | "Ruin"           | "a"          | :saxon     | :victorian | :huts
  manor        | "Manor house"    | "a"          | :medieval  | :victorian | :field
  chapel       | "Chapel"         | "a"          | :medieval  | :victorian | :meadow
  mill         | "Cloth mill"     | "a"          | :victorian | :victorian | :meadow

  // The causes of oddities, none of which lasts until today.
  station      | "Station"        | "a"          | :victorian | :victorian | :field
  gasworks     | "Gasworks"       | "a"          | :victorian | :victorian | :meadow
  river        | "River"          | "a"          | :beginning | :stuart    | :river
  pond         | "Pond"           | "a"          | :stuart    | :stuart    | :meadow
  windmill     | "Windmill"       | "a"          | :stuart    | :stuart    | :heath
  tenters      | "Tenter ground"  | "a"          | :stuart    | :stuart    | :meadow
  gallows      | "Gallows"        | "a"          | :stuart    | :stuart    | :heath
  ferry        | "Ferry"          | "a"          | :medieval  | :medieval  | :river
  wall         | "Town wall"      | "a"          | :medieval  | :medieval  | :field
  gate         | "Gatehouse"      | "a"          | :medieval  | :medieval  | :field
  market       | "Market"         | "a"          | :medieval  | :medieval  | :green
  castle       | "Castle"         | "a"          | :medieval  | :medieval  | :heath
  friary       | "Friary"         | "a"          | :medieval  | :medieval  | :field
  warren       | "Rabbit warren"  | "a"          | :medieval  | :medieval  | :heath
  ford         | "Ford"           | "a"          | :saxon     | :saxon     | :river
  oak          | "Great oak"      | "a"          | :saxon     | :saxon     | :wood
  well         | "Holy well"      | "a"          | :saxon     | :saxon     | :meadow
  minster      | "Minster"        | "a"          | :saxon     | :saxon     | :meadow
  fort         | "Fort"           | "a"          | :roman     | :roman     | :heath
  villa        | "Villa"          | "a"          | :roman     | :roman     | :meadow
  arena        | "Amphitheatre"   | "an"         | :roman     | :roman     | :meadow
  barrow       | "Barrow"         | "a"          | :beginning | :beginning | :barrow
  stones       | "Stone circle"   | "a"          | :beginning | :beginning | :stones
}

pub fn Tile.stands_in(self, era: Era) -> Bool {
  claim result == (@first.year <= era.year <= @last.year)

  @last.depth() <= era.depth() <= @first.depth()
}

// What lies in `era` beneath this tile, until the player lays something else.
pub fn Tile.presumed_in(self, era: Era) -> Tile {
  if @stands_in(era) { self } else { @before }
}

// The tile's name in the middle of a sentence, as in "the pond".
pub fn Tile.noun(self) -> Text { @label.lower_ascii() }

// The same with its article, as in "a pond" or "cottages".
pub fn Tile.phrase(self) -> Text {
  if @article.is_empty() { @noun() } else { "{@article} {@noun()}" }
}
