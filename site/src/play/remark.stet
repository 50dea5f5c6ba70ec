// What the page says about a move.
import ../founding/atlas { Atlas }
import ../rules/change
import ../rules/digging { Reply }
import ../rules/era { Era }
import ../rules/game { Game, Placement, Refusal, placements }
import ../rules/square { reference }

pub type Tone = plain | found | hint | refused

pub data Remark { text: Text, tone: Tone = :plain }

pub fn on_refusal(game: Game, move: Placement, refusal: Refusal) -> Remark {
  noun = move.tile.noun()
  text = match refusal {
    :already_there => "You already have {move.tile.phrase()} at {reference(move.square)}."
    :none_left => "The tray has run out of that tile."
    :does_not_fit => {
      next = move.era.newer() else :today
      "The {noun} can't turn into the {game.at(next, move.square).noun()} at {reference(move.square)}."
    }
  }

  Remark { text, tone: :refused }
}

// Tells of any oddity that the move explained, and otherwise of the change that it implies. A hard
// game only ever tells of the change.
pub fn on_laying(atlas: Atlas, before: Game, after: Game, move: Placement) -> Remark {
  claim (result.tone == :found)
    == (not atlas.charter.is_hard and any oddity in atlas.town.oddities {
      oddity.is_explained(after.history) and not oddity.is_explained(before.history)
    })

  claim if atlas.charter.is_hard { result == on_change(before, after, move) }
  claim result.text.ends_with(knock_on(before, after, move))

  if atlas.charter.is_hard { return on_change(before, after, move) }

  warning = knock_on(before, after, move)
  for site in atlas.plan.sites {
    if site.oddity().is_explained(after.history)
        and not site.oddity().is_explained(before.history) {
      return Remark { text: "Explained! {atlas.tell(site.story.answer)}" + warning, tone: :found }
    }
  }

  on_change(before, after, move)
}

fn on_change(before: Game, after: Game, move: Placement) -> Remark {
  above = after.at(move.era.newer() else :today, move.square)
  told = change.sentence(move.tile, above) else "The {move.tile.noun()} stayed the same."
  Remark { text: told + knock_on(before, after, move) }
}

pub fn on_lifting(before: Game, after: Game, move: Placement) -> Remark {
  claim result.text.ends_with(knock_on(before, after, move))

  Remark {
    text: "You lifted the {move.tile.noun()} from {reference(move.square)}."
      + knock_on(before, after, move),
  }
}

pub fn on_hint(reply: Reply) -> Remark {
  text = match reply {
    :step(:lay(Placement { era, square, tile })) =>
      "The archives show {tile.phrase()} at {reference(square)} in {era.date}."
    :step(:lift(Placement { era, square, tile })) =>
      "The archives show no {tile.noun()} at {reference(square)} in {era.date}."
    :holds(number, era) => "Trail {number} holds in {era.date}."
  }

  Remark { text, tone: :hint }
}

pub fn on_failed_dig(numbers: [Int], era: Era, is_dead_end: Bool) -> Remark {
  wanting = about_oddities(numbers, "still needs", "still need")
  var text = "The dig failed. {wanting} a tile in {era.date}."
  if is_dead_end {
    text += " No way of laying the tray for {era.date} will pass. Try another trail in a layer above."
  }

  Remark { text, tone: :refused }
}

pub fn on_other_tab(name: Str, is_open: Bool) -> Remark {
  outcome = if is_open {
    "here it is as it stands now"
  } else {
    "this tab's unsaved work on it is gone"
  }

  Remark { text: "{name} was changed in another tab, so {outcome}.", tone: :refused }
}

// Ends what's said of a move, if anything is, by naming the oddities whose answers it lost.
pub fn with_losses(said: Remark?, numbers: [Int]) -> Remark? {
  claim if numbers.is_empty() { result == said }
  claim if not numbers.is_empty() {
    result is some(line) and line.text.ends_with(" a mystery again.")
  }

  claim if said is some(first) {
    result is some(line) and line.text.starts_with(first.text) and line.tone == first.tone
  }

  if numbers.is_empty() { return said }
  sentence = "{about_oddities(numbers, "is", "are")} a mystery again."
  first = said else return Remark { text: sentence }
  Remark { ..first, text: "{first.text} {sentence}" }
}

// The start of a sentence, as in "Oddity 2 is" or "Oddities 1, 2 and 3 are".
fn about_oddities(numbers: [Int], singular: Str, plural: Str) -> Text {
  last = numbers.last() else panic("there's no oddity to name")
  others = numbers[..numbers.size - 1].map(number => "{number}").join(", ")
  if others.is_empty() {
    "Oddity {last} {singular}"
  } else {
    "Oddities {others} and {last} {plural}"
  }
}

// Older tiles are out of sight, so the player is told if a move sends any back.
fn knock_on(before: Game, after: Game, move: Placement) -> Text {
  claim result.is_empty() == every laid in placements(before.history) {
    not laid.era.is_older_than(move.era) or placements(after.history).has(laid)
  }

  kept = placements(after.history)
  returned = placements(before.history)
    .count(laid => laid.era.is_older_than(move.era) and not kept.has(laid))
  if returned == 0 { return "" }
  " That sent {returned.with_noun("older tile", "older tiles")} back to the tray."
}
