import test_tabs { BoundingBox, css, open_tab }
import ../founding/atlas { Charter, found }
import ./sheet { Sheet }

// A name's box has room above and below its letters, and more if it's at a slant.
fn letters_in(box: BoundingBox) -> BoundingBox {
  BoundingBox { ..box, y: box.y + box.height / 2.0 - 4.0, height: 8.0 }
}

test "on a phone, street names are 10 pixels or more, on the screen, and clear of the pins"
    with test_tabs {
  set_time_limit(3m)
  tab = open_tab("/")
  tab.resize(360, 760)
  for town in ["village-2", "town-77", "city-4242"] + List.filled_by(12, at => "city-{at + 1}") {
    tab.visit("/?town={town}")
    names = tab.bounding_boxes(css(".street-name"))
    pins = tab.bounding_boxes(css(".pin circle"))
    expect names.size >= 4 and pins.size >= 6
    expect pins.all(pin => pin.x >= 0.0 and pin.x + pin.width <= 360.0)
    for at, name in names {
      expect name.height.round() >= 11.0 and name.x >= 0.0 and name.x + name.width <= 360.0
      others = pins + names[..at].map(letters_in)
      expect (town, at, others.count(other => other.overlaps(letters_in(name)))) == (town, at, 0)
    }
  }
}

// A pin's radius is 15, and a name's letters reach 9 from its middle.
test "in any town, each pin finds room, and stays on the paper" (charter: Charter) {
  atlas = found(charter)
  sheet = Sheet(atlas)
  pins = List.filled_by(atlas.plan.sites.size, at => {
    shifted(sheet.warp.spot(atlas.plan.sites[at].pin), sheet.pin_shifts[at])
  })

  for at, pin in pins {
    expect -26.0 < pin.x < 826.0 and -26.0 < pin.y < 626.0
    expect pins[..at].all(other => other.distance(pin) >= 24.0)
    for site in atlas.plan.sites {
      letters = letters_of(sheet.warp, site.story.name, site.label else continue)
      expect letters.all(letter => letter.distance(pin) >= 24.0)
    }
  }
}
