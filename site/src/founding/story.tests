test "each story's evidence gives the date of its era" {
  for story in all_stories { expect story.evidence.contains(story.era().date) }
}

test "no two stories share a cause, and no cause lasts until today" {
  expect Set.of(all_stories.map(story => story.cause)).size == all_stories.size
  expect all_stories.all(story => story.era() != :today)
}

// The answers, written out apart from the stories. Each has a cause and its era, the name on the
// map, and a few words each from its question, its evidence and its answer.
const answers: List<(Tile, Era, Text, Text, Text, Text)> = [
  (:station, :victorian, "Station Road", "no railway", "trains", "railway"),
  (:gasworks, :victorian, "Coke Street", "smell of tar", "lamplighters", "gasworks"),
  (:river, :stuart, "", "parish boundary", "eels", "river"),
  (:pond, :stuart, "", "High Street curve", "horses drink", "pond"),
  (:windmill, :stuart, "Miller's Rise", "grind", "four sails", "windmill"),
  (:tenters, :stuart, "Rack Close", "on the rack", "wet cloth", "tenterhooks"),
  (:gallows, :stuart, "Ketch's Corner", "no dog", "rope", "gallows"),
  (:ferry, :medieval, "Ferry Lane", "far from water", "boatman", "ferry"),
  (:wall, :medieval, "The Ramparts", "horseshoe", "defence", "wall"),
  (:gate, :medieval, "Bargate", "nothing bars it", "porter", "gatehouse"),
  (:market, :medieval, "", "High Street curve", "fishmongers", "Market"),
  (:castle, :medieval, "Bailey Street", "no Bailey", "drawbridge", "castle"),
  (:friary, :medieval, "Greyfriars", "grey men", "barefoot brothers", "friary"),
  (:warren, :medieval, "Coneygarth", "What on earth", "ferrets", "rabbits"),
  (:ford, :saxon, "ford", "name TOWN", "wade", "ford"),
  (:oak, :saxon, "", "High Street curve", "shade", "oak"),
  (:well, :saxon, "Halliwell Row", "drop pins", "wash them", "holy well"),
  (:minster, :saxon, "minster", "name TOWN", "priests", "minster"),
  (:fort, :roman, "chester", "name TOWN", "soldiers", "fort"),
  (:villa, :roman, "Chessels Way", "coloured cubes", "heated floor", "villa"),
  (:arena, :roman, "The Ring", "circle", "trident", "amphitheatre"),
  (:barrow, :beginning, "Giant's Grave", "buried", "urn", "barrow"),
  (:stones, :beginning, "Nine Maidens", "Who were", "nine pits", "stones"),
]

test "each story's name, question, evidence and answer all belong to its cause" {
  expect answers.size == all_stories.size
  for (cause, era, name, asked, clue, answered) in answers {
    told = all_stories.first_where(story => story.cause == cause) else panic("it has no story")
    expect (told.name, told.era()) == (name, era)
    expect told.question.contains(asked) and told.evidence.contains(clue)
    expect told.answer.contains(answered)
  }
}

test "a name on the map is asked about in its own story's question, and in no other" {
  for named in all_stories.filter(story => story.name != "") {
    expect all_stories.filter(story => story.question.contains(named.name)) == [named]
  }
}

test "a story's mark on the map is the one that its question is about" {
  for story in all_stories {
    expect (story.mark == :bend) == story.question.contains("High Street curve")
    expect (story.mark == :boundary) == story.question.contains("boundary")
    expect (story.mark == :ferry_lane) == story.question.contains("Ferry Lane")
    expect (story.mark == :rampart) == story.question.contains("Ramparts")
    expect (story.mark == :gateway) == story.question.contains("High Street turn into")
    expect (story.mark == :town_name) == story.question.contains("name TOWN")
    expect (story.mark == :ring) == story.question.contains("circle")
  }
}
