// The odd things about a modern town, and what it takes to explain one.
import ./column { Column }
import ./era { Era }
import ./square { Square, square_count }
import ./tile { Tile }

// A column for each square of the map.
pub type History = List<Column> where it.size == square_count

pub type Extent = somewhere | all_along

pub data Oddity { cause: Tile, era: Era, place: List<Square> }

// Most causes stood somewhere in their place, but a river or a wall ran all along it.
pub fn Oddity.extent(self) -> Extent {
  if @cause is :river | :wall { :all_along } else { :somewhere }
}

// The squares of its place that hold its cause in its era.
pub fn Oddity.sites(self, history: History) -> List<Square> {
  @place.filter(square => history[square].at(@era) == @cause)
}

pub fn Oddity.is_explained(self, history: History) -> Bool {
  // This is the second rule of the game. It takes a matching cause, in the right place and era.
  claim if result {
    any square in @place { history[square].at(@era) == @cause }
  }

  claim if @cause is not :river | :wall {
    result == any square in @place { history[square].at(@era) == @cause }
  }

  claim if @cause is :river | :wall and not @place.is_empty() {
    result == every square in @place { history[square].at(@era) == @cause }
  }

  @holds(square => history[square].at(@era) == @cause)
}

// Whether enough of its place passes a test.
pub fn Oddity.holds(self, passes: fn(Square) -> Bool) -> Bool {
  match @extent() {
    :somewhere => @place.any(passes)
    :all_along => not @place.is_empty() and @place.all(passes)
  }
}
