// The line beneath the map, which says what's going on. It begins with any notices of lost work.
// Then comes the last remark, or else a word on what the player is holding or looking at.
import ../founding/atlas { Charter, found }
import ../rules/change { predecessors, sentence, successors }
import ../rules/square { Square, reference }
import ../rules/tile { Tile }
import ./hand
import ./moves
import ./playback
import ./remark { Remark }
import ./session

// This answers the last thing that the player did, so it goes when the page turns to another layer
// or town.
var last_remark: Remark? = none

// The games whose unsaved work has given way to another tab's save. That comes to light in the
// course of something else, which may have a remark of its own, or open another town. So their
// notices outlast both, and stay until the player's hand moves on.
var lost_games = List<Charter>()

pub fn say(said: Remark?) { @last_remark = said }

pub fn forget_remark() { @last_remark = none }

pub fn clear() {
  forget_remark()
  @lost_games.clear()
}

// Another tab's change is always told in these words, whether it has refused a move or lost work.
fn on_change_elsewhere(charter: Charter) -> Remark {
  is_open = charter == session.charter
  remark.on_other_tab(if is_open { session.atlas.name } else { found(charter).name }, is_open)
}

pub fn tell_of_lost_work(charters: [Charter]) { @lost_games.extend(charters) }

// A game that's played again needs no notice. Either the player has gone on from it as it stands,
// or the refusal says just what the notice would.
pub fn tell_of_save(charter: Charter, is_accepted: Bool) {
  @lost_games.retain(lost => lost != charter)
  if not is_accepted { say(on_change_elsewhere(charter)) }
}

pub view Commentary() {
  <div class="commentary">
    <p id="line" role="status">
      for charter in @lost_games key charter {
        <Said remark={on_change_elsewhere(charter)}/>" "
      }
      if @last_remark is some(said) {
        <Said remark={said}/>
      } else if hand.held is some(tile) {
        <Lineage tile={tile}/>
      } else if hand.selected is some(square) {
        <About square={square}/>
      } else {
        {advice()}
      }
    </p>
    if hand.selected is some(square) and moves.liftable(square) is some(tile) {
      <button class="small" on.click={moves.lift(square)}>"Lift the {tile.noun()}"</button>
    }
  </div>
}

view Said(remark: Remark) {
  <span class="remark-{remark.tone.name}">{remark.text}</span>
}

fn advice() -> Text {
  era = session.era
  if playback.is_playing {
    return playback.news.first()?.text else "The centuries passed quietly."
  }

  if session.is_complete {
    return "Choose a layer to visit it, or a square to see what became of it."
  }

  if era == :today {
    return "Choose an oddity to see its evidence, or a square to see what's there."
  }

  if era != session.deepest_open {
    return "Every trail holds in {era.date}, so you can dig deeper."
  }

  "Pick a tile, and lay it beneath something that it could have turned into."
}

// What a tile can become says where it fits, and where it can come from says which trail it's for.
view Lineage(tile: Tile) {
  live futures = successors(tile).filter(newer => newer.stands_in(session.era.newer() else :today))
  live pasts = predecessors(tile).filter(older => older.first.is_older_than(session.era))

  <strong>{tile.label}</strong>
  if not @futures.is_empty() { " can turn into: {nouns(@futures)}." } else { " stays the same." }
  if not @pasts.is_empty() {
    <span class="muted">" It can come from: {nouns(@pasts)}."</span>
  }
}

fn nouns(tiles: [Tile]) -> Text { tiles.map(tile => tile.noun()).join(", ") }

view About(square: Square) {
  live tile = session.tiles[square]

  <strong>"{reference(square)}: {@tile.label}."</strong>
  if session.era.newer() is some(next) {
    " {sentence(@tile, session.game.at(next, square)) else "Nothing changed here before the next era."}"
  }
}
