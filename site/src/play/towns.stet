// The dialog for founding a town or going back to one, and for sharing or restarting this one.
import router
import widgets/list_keys
import ../founding/atlas { Charter, Scale, most_towns }
import ./listing { Listing, listings }
import ./moves
import ./paper { PaperDialog }
import ./saves
import ./session
import ./shelf { Shelf, most_games, slug }

var is_open = false

pub fn open() { @is_open = true }

fn found_town(scale: Scale, is_hard: Bool) {
  @is_open = false
  router.push("?town={slug(Charter { scale, number: 1 + Random.below(most_towns), is_hard })}")
}

// A link to a game opens it as it stands, even in a tab that has missed its saves.
fn follow_link() {
  @is_open = false
  saves.catch_up()
}

action ask_to_start_again() {
  skip if running

  @is_open = false
  question = "Lift every tile in {session.atlas.name}?"
  if await paper.confirm(question, "Lift them all") { moves.start_again() }
}

table blurb(scale: Scale) -> Str {
  :village => "Six oddities, with short trails."
  :town    => "Nine oddities, and a lost wall."
  :city    => "Eleven oddities, with long trails that want the same tiles."
}

pub view TownDialog() {
  if @is_open {
    <PaperDialog title="Found another town" on.close={@is_open = false}>
      <div class="scales">
        for scale in Scale.all {
          <button class="plain" aria-label={scale.label} on.click={found_town(scale, false)}>
            <strong>{scale.label}</strong>
            <span>{blurb(scale)}</span>
          </button>
        }
      </div>
      <div class="hard-scales">
        <p class="wide-only">
          <strong>"Or a hard game, "</strong>
          "with false tiles, where only a dig says if you're right."
        </p>
        for scale in Scale.all {
          <button on.click={found_town(scale, true)}>"Hard {scale.label.lower_ascii()}"</button>
        }
      </div>
      <ThisTown/>
      <SavedTowns/>
    </PaperDialog>
  }
}

fn designation(charter: Charter) -> Text {
  town = "{charter.scale.label.lower_ascii()} no. {charter.number}"
  if charter.is_hard { "{town}, hard" } else { town }
}

view ThisTown() {
  live other = Charter { ..session.charter, is_hard: not session.is_hard }

  <h3>"{session.atlas.name}, {designation(session.charter)}"</h3>
  <p>
    if saves.has_unsaved_work {
      "This browser couldn't save your latest tiles. "
    } else {
      "Your tiles are saved in this browser. "
    }
    <a href="?town={slug(session.charter)}">"This link"</a>
    " brings you back here, and gives a friend the same town to explain."
  </p>
  <div class="this-town">
    <button disabled={session.saved.moves.is_empty()} on.click={ask_to_start_again()}>
      "Start this town again"
    </button>
    <a class="button" href="?town={slug(@other)}" on.click={follow_link()}>
      if @other.is_hard { "Open its hard game" } else { "Open its ordinary game" }
    </a>
  </div>
}

// These more than fill the list's box.
const first_games = 12

// This comes last in the dialog, so that however long it is, the other controls come first.
view SavedTowns() {
  // The games are read afresh, since this tab may have missed another's saves.
  live latest = saves.latest()

  // Each line has to found its town, so the dialog is painted with the first few before the rest.
  var is_painted = false
  live wanted = if @is_painted { @latest.games.size } else { min(@latest.games.size, first_games) }
  live lines = listings(Shelf { games: @latest.games[..@wanted] })

  task wait_for_paint {
    for _ in 0..2 { _ = await Window.next_frame() }
    @is_painted = true
  }

  fn move_focus(event: KeyEvent, from: Charter) {
    move = list_keys.move_for(event.key, :column) else return
    event.prevent_default()
    current = @lines.find_where(line => line.charter == from)
    next = list_keys.item_after(move, current, @lines.size, :stop, _ => true) else return
    Window.focus("saved-{slug(@lines[next].charter)}")
  }

  if @lines.is_empty() { return }
  <section class="saved-towns" aria-label="Your towns">
    <header>
      <h3>"Your towns"</h3>
      <p>"Only the last {most_games} games are kept."</p>
    </header>
    <ul tabindex="-1">
      for line in @lines {
        <li on.keydown={move_focus(event, line.charter)}><SavedTown line={line}/></li>
      }
    </ul>
  </section>
}

view SavedTown(line: Listing) {
  <a id="saved-{slug(line.charter)}" href="?town={slug(line.charter)}" on.click={follow_link()}>
    <span><strong>{line.name}</strong>", {designation(line.charter)} "</span>
    <span class="state" class.finished={line.is_finished}>
      if line.is_finished { "Finished" } else { "{line.explained} of {line.oddities} explained" }
    </span>
  </a>
}
