// The player's finished history, told forward.
import ../founding/atlas { Atlas }
import ../founding/plan { Site }
import ../rules/change
import ../rules/era { Era }
import ../rules/oddity { History }

// `number` is the oddity's number in the list and on the map.
pub data Entry { key number: Int, text: Text, is_cause: Bool }

// What happened in an era to the things that explain the oddities, with the new ones first.
pub fn entries(atlas: Atlas, history: History, era: Era) -> List<Entry> {
  spec oddities = atlas.town.oddities

  // Each oddity's answer is told in its own era, and in no other.
  claim every entry in result {
    1 <= entry.number <= oddities.size and entry.is_cause == (oddities[entry.number - 1].era == era)
  }

  claim every at, oddity in oddities {
    if oddity.era == era { result.any(entry => entry.number == at + 1) }
  }

  var found = List<Entry>()
  for at, site in atlas.plan.sites {
    invariant every done in 0..at {
      if oddities[done].era == era { found.any(entry => entry.number == done + 1) }
    }

    is_cause = site.story.era() == era
    text = if is_cause {
      atlas.tell(site.story.answer)
    } else if site.story.cause == :river and era == :beginning {
      // The river is the only cause that's older than its evidence.
      atlas.tell("A river already wound through the land where TOWN would stand.")
    } else {
      aftermath(site, history, era) else continue
    }

    found.push(Entry { number: at + 1, text, is_cause })
  }

  found.sorted_by(entry => not entry.is_cause)
}

// How a cause's square changed on the way into an era, if the cause had come by then.
fn aftermath(site: Site, history: History, era: Era) -> Text? {
  if not site.story.era().is_older_than(era) { return none }

  column = history[try site.oddity().sites(history).first()]
  before = column.at(try era.older())

  // Once a ford or a ferry has gone, the rest is the river's story.
  if before == :river and site.story.cause != :river { return none }
  change.sentence(before, column.at(era))
}
