// The toolbar, and the keys that do the same things.
import icons { Icon }
import widgets/shortcuts { Command }
import ./hand
import ./session
import ./towns

type Order = undo | redo | dig | climb | put_down

pub const commands: List<Command<Order>> = [
  Command { id: :dig, label: "Go down a layer", keys: "d" },
  Command { id: :climb, label: "Go up a layer", keys: "u" },
  Command { id: :put_down, label: "Put the tile down", keys: "escape" },
  Command { id: :undo, label: "Undo", keys: "mod+z" },
  Command { id: :redo, label: "Redo", keys: "mod+shift+z" },
]

var listener = shortcuts.Listener()

pub fn press(event: KeyEvent) {
  if @listener.press(event, commands) is some(order) { obey(order) }
}

fn obey(order: Order) {
  match order {
    :undo | :redo => {
      hand.put_down()
      if order == :undo { session.undo_move() } else { session.redo_move() }
    }
    :dig => hand.go_to(session.era.older() else return)
    :climb => hand.go_to(session.era.newer() else return)
    :put_down => hand.put_down()
  }
}

pub view Toolbar() {
  <div class="toolbar">
    <button
      class="ghost icon"
      aria-label="Undo"
      data-tip="Undo"
      disabled={not session.can_undo}
      on.click={obey(:undo)}
    >
      <Icon name={icons.undo_2}/>
    </button>
    <button
      class="ghost icon"
      aria-label="Redo"
      data-tip="Redo"
      disabled={not session.can_redo}
      on.click={obey(:redo)}
    >
      <Icon name={icons.redo_2}/>
    </button>
    <button class="ghost" aria-label="Towns" on.click={towns.open()}>
      <Icon name={icons.map}/><span class="wide-only">"Towns"</span>
    </button>
  </div>
}
