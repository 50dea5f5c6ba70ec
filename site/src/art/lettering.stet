// On a phone the street names are written much larger, so the pins have to make way for them.
import ../founding/atlas { Atlas }
import ../founding/outline { Point }
import ./warp { Spot, Warp }

// Which way a pin moves. The distances here follow the sizes in styles/narrow.css.
pub table Shift | dx: F64 | dy: F64 {
  stay          | 0.0     | 0.0
  up            | 0.0     | -36.0
  down          | 0.0     | 36.0
  left          | -36.0   | 0.0
  right         | 36.0    | 0.0
}

const letter_width = 0.145
const enough_room = 30.0

pub const high_street = "High Street"

pub fn high_street_label(atlas: Atlas) -> Point { atlas.plan.outline.on_high_street(0.6) }

// A shift for each of the plan's sites, which is the first that's clear of the names and the pins.
pub fn pin_shifts(atlas: Atlas, warp: Warp) -> List<Shift> {
  sites = atlas.plan.sites
  letters = letters_of(warp, high_street, high_street_label(atlas))
    + sites.flat_map(site => site.label.map(at => letters_of(warp, site.story.name, at)) else [])

  var pins = sites.map(site => warp.spot(site.pin))
  var shifts = List<Shift>()
  for at in 0..pins.size {
    (pin, others) = (pins[at], pins[..at] + pins[at + 1..])
    shift = Shift.all.min_by(choice => {
      crowding(shifted(pin, choice), letters) + crowding(shifted(pin, choice), others)
    }) else panic("there are shifts to choose from")

    pins[at] = shifted(pin, shift)
    shifts.push(shift)
  }

  shifts
}

fn shifted(pin: Spot, shift: Shift) -> Spot { Spot { x: pin.x + shift.dx, y: pin.y + shift.dy } }

// Spots along the middle of a name.
fn letters_of(warp: Warp, name: Str, at: Point) -> List<Spot> {
  reach = F64(name.size - 1) * letter_width / 2.0
  warp.trace([Point { ..at, x: at.x - reach }, Point { ..at, x: at.x + reach }], 0.1)
}

// How far the nearest thing reaches into the room that a pin needs.
fn crowding(pin: Spot, taken: [Spot]) -> F64 {
  taken.map(spot => max(enough_room - spot.distance(pin), 0.0)).max() else 0.0
}
