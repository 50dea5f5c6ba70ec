// Founds a town from its number. The same number and scale always give the same town.
import random { Rng }
import ../rules/era { Era }
import ../rules/game { Game }
import ../rules/town { Town }
import ../rules/trail { past_eras, progress }
import ./false_tiles
import ./growth
import ./plan { Plan, Site }
import ./story { Story }

pub table Scale | label: Str    | has_wall: Bool | extra_lanes: Size | trail_length: Int {
  village       | "Village"     | false          | 0                 | 2
  town          | "Market town" | true           | 1                 | 3
  city          | "City"        | true           | 3                 | 4
}

pub const most_towns = 999_999

pub type TownNumber = Int where 1 <= it <= most_towns

// All that it takes to found a town again, which is what a link or a saved game holds.
pub data Charter { scale: Scale, number: TownNumber, is_hard: Bool = false }

// A puzzle with all that's needed to draw it.
pub type Atlas {
  pub readonly charter: Charter,
  pub readonly name: Text,
  pub readonly town: Town,
  pub readonly plan: Plan,
}
  // The page tells of the plan's sites, and the rules judge the town's oddities. They're the same.
  claim @town.oddities == @plan.sites.map(site => site.oddity())
  // Only a hard game has false tiles, and none of them can help.
  claim @charter.is_hard or @town.false_tiles.is_empty()
  claim false_tiles.are_all_false(@town)

// So the progress bar is full exactly when every card is explained.
pub proof fn progress_follows_the_sites(atlas: Atlas, game: Game) {
  require game.town == atlas.town
  claim (progress(game) == past_eras)
    == every site in atlas.plan.sites { site.oddity().is_explained(game.history) }
}

const attempts = 50

pub fn found(charter: Charter) -> Atlas {
  claim result.charter == charter

  var rng = random.stream(charter.number, Int(charter.scale))
  for _ in 0..attempts {
    if propose(charter, edit rng) is some(atlas) { return atlas }
  }

  panic("no history could be found for this town")
}

// Nothing here has to be right, since `Town.from_history` refuses a history that isn't.
fn propose(charter: Charter, edit rng: Rng) -> Atlas? {
  stories = try choose_stories(charter.scale, edit rng)
  plan = try Plan.for_stories(stories, edit rng)
  past = try growth.grow(plan, charter.scale.trail_length, edit rng)
  town = try Town.from_history(past, plan.sites.map(site => site.oddity()))
  ending = try stories.first_where(story => story.mark == :town_name)
  name = "{try rng.choice(name_starts)}{ending.name}"

  // The false tiles are drawn last, so that both of a town's games are the same in all else.
  Atlas {
    charter,
    name,
    town: if charter.is_hard { false_tiles.harden(town, edit rng) } else { town },
    plan,
  }
}

const name_starts: List<Text> = [
  "Ald", "Ash", "Bram", "Chal", "Cran", "Dun", "El", "Hol", "Ket", "Lud", "Mar", "Nor", "Pen",
  "Rad", "Sil", "Thorn", "Tor", "Wen", "Wy", "Yar",
]

// Every town has an oddity in its first layer and one in its last, so the calendar has to run the
// whole way. The newest come first.
fn choose_stories(scale: Scale, edit rng: Rng) -> List<Story>? {
  var stories: List<Story> = [
    try rng.choice(story.bends),
    story.lost_river,
    story.ferry_lane,
    try rng.choice(story.endings),
    try rng.choice(story.lanes.filter(lane => lane.era() == :victorian)),
    try rng.choice(story.lanes.filter(lane => lane.era() == :beginning)),
  ]

  if scale.has_wall { stories.extend([story.rampart, story.gateway]) }
  middle_lanes = story.lanes.filter(lane => lane.era() is not :victorian | :beginning)
  stories.append(rng.sample(middle_lanes, scale.extra_lanes))
  stories.sorted_by(chosen => chosen.era().depth())
}

// Puts the town's name into one of a story's sentences.
pub fn Atlas.tell(self, sentence: Str) -> Text { sentence.replace("TOWN", @name) }
