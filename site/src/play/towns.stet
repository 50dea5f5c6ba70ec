// The dialog for choosing another town, and for sharing this one or starting it again.
import router
import widgets/dialog
import ../founding/atlas { Charter, Scale, most_towns }
import ./paper { PaperDialog }
import ./session
import ./shelf { slug }

var is_open = false
pub live has_dialog = @is_open or ask_to_start_again.running

pub fn open() { @is_open = true }

fn found_town(scale: Scale) {
  @is_open = false
  router.push("?town={slug(Charter { scale, number: 1 + Random.below(most_towns) })}")
}

action ask_to_start_again() {
  skip if running

  @is_open = false
  question = "Lift every tile in {session.atlas.name}?"
  if await dialog.confirm(question, accept: "Lift them all", is_destructive: true) {
    session.start_again()
  }
}

table blurb(scale: Scale) -> Str {
  :village => "Six oddities, with short trails."
  :town    => "Nine oddities, and a lost wall."
  :city    => "Eleven oddities, with long trails that want the same tiles."
}

pub view TownDialog() {
  if @is_open {
    <PaperDialog title="Found another town" on.close={@is_open = false}>
      <div class="scales">
        for scale in Scale.all {
          <button class="plain" aria-label={scale.label} on.click={found_town(scale)}>
            <strong>{scale.label}</strong>
            <span>{blurb(scale)}</span>
          </button>
        }
      </div>
      <ThisTown/>
    </PaperDialog>
  }
}

view ThisTown() {
  <h3>
    "{session.atlas.name}, {session.charter.scale.label.lower_ascii()} no. {session.charter.number}"
  </h3>
  <p>
    if session.has_unsaved_work {
      "This browser couldn't save your latest tiles. "
    } else {
      "Your tiles are saved in this browser. "
    }
    <a href="?town={slug(session.charter)}">"This link"</a>
    " brings you back here, and gives a friend the same town to explain."
  </p>
  <button disabled={session.saved.moves.is_empty()} on.click={ask_to_start_again()}>
    "Start this town again"
  </button>
}
