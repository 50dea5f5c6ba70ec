// The oddities that a town can have. Most of the names are real ones, with their real origins.
import ../rules/era { Era }
import ../rules/tile { Tile }

// How an oddity shows on the modern map.
pub type Mark = bend | boundary | ferry_lane | rampart | gateway | town_name | lane | ring

// `name` is what's written on the map, or for a town's name, how that ends. In the sentences, TOWN
// stands for the name of the town.
pub data Story {
  mark: Mark,
  cause: Tile,
  name: Text = "",
  question: Text,
  evidence: Text,
  answer: Text,
}

// A cause has to be found in the last era in which it stood, which its evidence gives.
pub fn Story.era(self) -> Era { @cause.last }

pub const lost_river = Story {
  mark: :boundary,
  cause: :river,
  question: "Why does the parish boundary wander through back gardens?",
  evidence: "In 1700 the vicar walked its whole length, and caught two eels on the way.",
  answer: "A river wound past TOWN, and the parish ended at its bank.",
}

pub const ferry_lane = Story {
  mark: :ferry_lane,
  cause: :ferry,
  name: "Ferry Lane",
  question: "Why is there a Ferry Lane so far from water?",
  evidence: "A toll roll of 1300 reads “a halfpenny to the boatman, at the lane's end”.",
  answer: "A ferry crossed the river, and a lane was worn down to its landing.",
}

pub const rampart = Story {
  mark: :rampart,
  cause: :wall,
  name: "The Ramparts",
  question: "Why are The Ramparts shaped like a horseshoe?",
  evidence: "In 1300 the king let the town tax every cart, to buy stone for its defence.",
  answer: "The townsfolk built a wall round the side that the river didn't guard.",
}

pub const gateway = Story {
  mark: :gateway,
  cause: :gate,
  name: "Bargate",
  question: "Why does the High Street turn into Bargate, when nothing bars it?",
  evidence: "A bylaw of 1300 has the porter lock up at the curfew bell.",
  answer: "A gatehouse barred the High Street every night at dusk.",
}

fn bend(cause: Tile, evidence: Str, answer: Str) -> Story {
  question = "Why does the High Street curve around nothing?"
  Story { mark: :bend, cause, question, evidence, answer }
}

pub const bends: List<Story> = [
  bend(
    :pond,
    "In 1700 a carter was fined for letting his horses drink in the middle of the road.",
    "A pond was dug for the horses, and the High Street stepped round it.",
  ),
  bend(
    :market,
    "A complaint of 1300 says that no cart can get past the fishmongers on a Thursday.",
    "Market stalls filled the High Street, and the carts learned to go round.",
  ),
  bend(
    :oak,
    "A charter of AD 900 was witnessed “in the shade, where the road turns aside”.",
    "The elders met under a great oak, and the road kept a respectful distance.",
  ),
]

fn ending(cause: Tile, name: Str, evidence: Str, answer: Str) -> Story {
  question = "Why does the name TOWN end in “{name}”?"
  Story { mark: :town_name, cause, name, question, evidence, answer }
}

pub const endings: List<Story> = [
  ending(
    :ford,
    "ford",
    "A saint's life of AD 900 has her wade into town with her shoes in her hand.",
    "The road waded the river at a ford, which gave TOWN its name.",
  ),
  ending(
    :minster,
    "minster",
    "A will of AD 900 leaves six cows to “the priests who live together here”.",
    "Priests built a minster, which gave TOWN its name.",
  ),
  ending(
    :fort,
    "chester",
    "The sexton keeps digging up soldiers' hobnails, and coins of AD 200.",
    "The legions built a fort. The Saxons would call it a ceaster, and so came TOWN.",
  ),
]

pub const lanes: List<Story> = [
  Story {
    mark: :lane,
    cause: :station,
    name: "Station Road",
    question: "Why is there a Station Road, with no railway for miles?",
    evidence: "A timetable of 1880 promises six trains a day.",
    answer: "The railway came, and Station Road was laid out to meet it.",
  },
  Story {
    mark: :lane,
    cause: :gasworks,
    name: "Coke Street",
    question: "Why does the soil in Coke Street smell of tar?",
    evidence: "In 1880 the lamplighters began their rounds from here.",
    answer: "A gasworks lit the town, and sold its leftover coke in Coke Street.",
  },
  Story {
    mark: :lane,
    cause: :windmill,
    name: "Miller's Rise",
    question: "What did anyone grind on Miller's Rise?",
    evidence: "A lease of 1700 binds the tenant to keep four sails in good canvas.",
    answer: "A windmill ground the town's corn on Miller's Rise.",
  },
  Story {
    mark: :lane,
    cause: :tenters,
    name: "Rack Close",
    question: "What was put on the rack in Rack Close?",
    evidence: "In 1700 a boy was caught stealing wet cloth off its hooks.",
    answer: "New cloth was stretched to dry on tenterhooks in Rack Close.",
  },
  Story {
    mark: :lane,
    cause: :gallows,
    name: "Ketch's Corner",
    question: "Why will no dog walk past Ketch's Corner?",
    evidence: "The accounts for 1700 allow two shillings for a ladder and a new rope.",
    answer: "A gallows went up at Ketch's Corner, for every hangman was called Jack Ketch.",
  },
  Story {
    mark: :lane,
    cause: :friary,
    name: "Greyfriars",
    question: "Who were the grey men of Greyfriars?",
    evidence: "In 1300 a widow left her best pot to the barefoot brothers.",
    answer: "Franciscans in grey habits built a friary, and are remembered in Greyfriars.",
  },
  Story {
    mark: :lane,
    cause: :castle,
    name: "Bailey Street",
    question: "Why is there a Bailey Street, when no Bailey ever lived there?",
    evidence: "In 1300 the constable ordered a new chain for his drawbridge.",
    answer: "A baron raised a castle, and Bailey Street ran along its outer yard.",
  },
  Story {
    mark: :lane,
    cause: :warren,
    name: "Coneygarth",
    question: "What on earth is a Coneygarth?",
    evidence: "In 1300 a man was caught here by night, with a net and two ferrets.",
    answer: "The lord bred rabbits, or coneys, in the yard called Coneygarth.",
  },
  Story {
    mark: :lane,
    cause: :well,
    name: "Halliwell Row",
    question: "Why do people drop pins down the drain in Halliwell Row?",
    evidence: "A leechbook of AD 900 sends anyone with sore eyes to wash them here.",
    answer: "Pilgrims left pins at a holy well, which was slurred into Halliwell.",
  },
  Story {
    mark: :lane,
    cause: :villa,
    name: "Chessels Way",
    question: "Why do moles turn up tiny coloured cubes in Chessels Way?",
    evidence: "One molehill held a piece of a heated floor, made in about AD 200.",
    answer: "A rich farmer built a villa. Ploughmen would call its mosaic cubes chessels.",
  },
  Story {
    mark: :ring,
    cause: :arena,
    name: "The Ring",
    question: "Why does The Ring go round in a circle?",
    evidence: "A gardener found a trident here, and a lamp of AD 200 with two fighters on it.",
    answer: "Crowds roared in an amphitheatre, whose outline The Ring still follows.",
  },
  Story {
    mark: :lane,
    cause: :barrow,
    name: "Giant's Grave",
    question: "Who is buried in Giant's Grave?",
    evidence: "Men laying a drain found an urn and a bronze dagger, from about 1500 BC.",
    answer: "A chief was buried under a barrow, so long that it would be called Giant's Grave.",
  },
  Story {
    mark: :lane,
    cause: :stones,
    name: "Nine Maidens",
    question: "Who were the Nine Maidens?",
    evidence: "A dry summer showed a ring of nine pits, which were dug in about 1500 BC.",
    answer: "Nine stones were set in a circle. People would say that they had been dancers.",
  },
]

pub const all_stories = [lost_river, ferry_lane, rampart, gateway] + bends + endings + lanes
