// The layers of a town's past. They're in the order that they're dug, so today comes first.
pub table Era | year: Int | date: Str | title: Str {
  today       | 2027      | "Today"   | "The modern town"
  victorian   | 1880      | "1880"    | "Victorian"
  stuart      | 1700      | "1700"    | "Stuart"
  medieval    | 1300      | "1300"    | "Medieval"
  saxon       | 900       | "AD 900"  | "Saxon"
  roman       | 200       | "AD 200"  | "Roman"
  beginning   | -1500     | "1500 BC" | "The beginning"
}

pub const era_count = 7

// How many layers lie above this one.
pub fn Era.depth(self) -> Int { Int(self) }

pub fn Era.older(self) -> Era? { Era.all.get(@depth() + 1) }

pub fn Era.newer(self) -> Era? { Era.all.get(@depth() - 1) }

pub fn Era.is_older_than(self, other: Era) -> Bool { @depth() > other.depth() }

// The other claims speak of older and newer eras, so this ties those words to the calendar.
pub proof fn eras_follow_the_calendar(era: Era, other: Era) {
  spec is_next = era.year < other.year
    and not any between: Era { era.year < between.year < other.year }

  claim era.is_older_than(other) == (era.year < other.year)
  claim (era.newer() == other) == is_next
  claim (other.older() == era) == is_next
}
