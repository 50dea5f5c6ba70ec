// The towns that people already have links to, and games in. If one of these tests fails, those
// links now show another town, and those games have lost their moves. So mend the code, and change
// the figures here only if that loss is meant.
import fnv
import ../rules/change { fits_beneath }
import ../rules/era { Era }
import ../rules/square { reference }
import ../rules/tile { Tile }
import ./atlas { Charter, Scale, TownNumber, found, most_towns }
import ./outline { Point }

fn rounded(point: Point) -> Text { "{point.x.to_fixed(2)},{point.y.to_fixed(2)}" }

// A town's name, its past, its oddities and the ends of its streets.
fn portrait(charter: Charter) -> Text {
  atlas = found(charter)
  columns = atlas.town.past.map(column => Era.all.map(era => column.at(era).name).join(" "))
  oddities = atlas.town.oddities.map(oddity => {
    "{oddity.cause.name} {oddity.era.name} {oddity.place.map(square => reference(square)).join(" ")}"
  })

  streets = atlas.plan.streets.map(street => {
    "{street.first.name} {rounded(street.route[0])} {rounded(street.route[street.route.size - 1])}"
  })

  "{atlas.name}\n{(columns + oddities + streets).join("\n")}\n"
}

fn fingerprint(scale: Scale, numbers: [TownNumber]) -> u32 {
  fnv.hash_32(numbers.map(number => portrait(Charter { scale, number })).join(""))
}

const spread: List<TownNumber> = List.filled_by(100, at => at * at * 97 + 1) + [77, most_towns]

test "towns of every scale are the same as when they were published" {
  expect Scale.all.map(scale => fingerprint(scale, spread)) == [583253460, 3285226104, 2077596552]
}

test "so are the rare towns that took a second try" {
  expect fingerprint(:town, [945, 2046, 3738]) == 2299038883
  expect fingerprint(:city, [2175]) == 1038111015
}

test "a hard game has the false tiles that it was published with" {
  fingerprints = Scale.all.map(scale => {
    towns = spread.map(number => found(Charter { scale, number, is_hard: true }).town)
    added = towns.flat_map(town => town.false_tiles.map(it => "{it.era.name} {it.tile.name}"))
    fnv.hash_32(added.join("\n"))
  })

  expect fingerprints == [879679728, 971375981, 528047007]
}

// A saved game may use a change that no town's own past does.
test "each tile can still be laid just where it could" {
  var pairs = ""
  for era in Era.all {
    for above in Tile.all {
      if not above.stands_in(era.newer() else continue) { continue }
      fitting = Tile.all.filter(tile => fits_beneath(tile, era, above)).map(tile => tile.name)
      pairs.add("{era.name} {above.name} {above.presumed_in(era).name}: {fitting.join(" ")}\n")
    }
  }

  expect fnv.hash_32(pairs) == 4035746397
}
