// What takes the place of the tray and the oddities once the history is complete.
import icons { Icon }
import ../rules/era { Era }
import ../rules/game { placements }
import ../rules/square { reference }
import ./casebook { Pin }
import ./chronicle { Entry }
import ./playback
import ./session
import ./towns

pub view Finale() {
  live tiles = placements(session.game.history).size
  live hints = how_many(session.saved.hints, "hint")
  live help = if session.is_hard {
    ", {@hints} and {how_many(session.saved.failed_digs, "failed dig")}"
  } else {
    " and {@hints}"
  }

  <section class="tray finale" aria-label="Finished">
    <p class="tray-note">
      <strong>"{session.atlas.name} makes sense at last. "</strong>
      "You explained its {session.atlas.town.oddities.size} oddities with {@tiles} tiles{@help}."
    </p>
    <button on.click={if playback.is_playing { playback.pause() } else { playback.resume() }}>
      if playback.is_playing {
        <Icon name={icons.pause}/>"Pause"
      } else {
        <Icon name={icons.play}/>"Play"
      }
    </button>
    <button class="primary" on.click={towns.open()}>"Another town"</button>
  </section>
}

fn how_many(count: Int, noun: Str) -> Text {
  if count == 0 { "no {noun}s" } else { count.with_noun(noun, "{noun}s") }
}

// Marks the squares that the chronicle is telling of.
pub view Spotlights() {
  <g class="spotlights" aria-hidden="true">
    for entry in playback.news key (session.era, entry.number) {
      site = session.atlas.plan.sites[entry.number - 1]
      if site.oddity().extent() == :somewhere {
        for square in site.oddity().sites(session.game.history) {
          <path data-square={reference(square)} d={session.sheet.plots[square].frame}/>
        }
      }
      <Pin site={site} number={entry.number} class="standing-{standing_of(entry)}"/>
    }
  </g>
}

fn standing_of(entry: Entry) -> Literal {
  if entry.is_cause { "explained" } else { "deeper" }
}

// Each era is written above the one before, as its layer lies above that one's.
pub view Chronicle() {
  <aside class="notebook light" aria-label="Chronicle">
    <header><h2>"A history of {session.atlas.name}"</h2></header>
    for era in Era.all {
      if playback.is_playing and session.era.is_older_than(era) { continue }
      <Chapter era={era}/>
    }
  </aside>
}

view Chapter(era: Era) {
  live entries = chronicle.entries(session.atlas, session.game.history, era)

  <section class="chapter" aria-current={if era == session.era { "step" }}>
    <h3>"{era.date} · {era.title}"</h3>
    <ul>
      for entry in @entries {
        <li class.cause={entry.is_cause}>
          <span class="disc standing-{standing_of(entry)}">"{entry.number}"</span>
          <span class="entry">{entry.text}</span>
        </li>
      }
      if @entries.is_empty() { <li class="muted">"The centuries passed quietly."</li> }
    </ul>
  </section>
}
