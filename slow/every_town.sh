#!/bin/sh
# Founds every town that a link can name, which takes about three minutes. `found` panics if it runs
# out of tries, and the fingerprints are those of the first published version.
#
# The tests run in a copy of the project, since `stet test` would find them anywhere in this one.
set -e
cd "$(dirname "$0")/.."
copy=$(mktemp -d)
trap 'rm -rf "$copy"' EXIT
git ls-files package.stet saved site | tar -cf - -T - | tar -xf - -C "$copy"
cd "$copy"

cat > site/src/every_town.tests <<'END'
import fnv
import ./founding/atlas { Charter, Scale, found, most_towns }
import ./rules/era { Era }

fn fingerprint_of_every_past(scale: Scale) -> u32 {
  var fingerprint: u32 = 0
  for number in 1..=most_towns {
    var tiles = List<u8>()
    for column in found(Charter { scale, number }).town.past {
      for era in Era.all { tiles.push(u8(Int(column.at(era)))) }
    }

    fingerprint = fnv.hash_32(tiles, earlier: fingerprint)
  }

  fingerprint
}

test "every number founds the village that it always has" {
  set_time_limit(30m)
  expect fingerprint_of_every_past(:village) == 3406958070
}

test "every number founds the market town that it always has" {
  set_time_limit(30m)
  expect fingerprint_of_every_past(:town) == 3502138579
}

test "every number founds the city that it always has" {
  set_time_limit(30m)
  expect fingerprint_of_every_past(:city) == 1679603586
}
END

stet test --optimized site/src/every_town.tests
