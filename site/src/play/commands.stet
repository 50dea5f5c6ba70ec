// The toolbar, and the keys that do the same things.
import icons { Icon }
import widgets/shortcuts { Command }
import ./book { Book }
import ./drag
import ./guide { Guide }
import ./hand
import ./moves
import ./paper
import ./session
import ./towns
import ./trays { Trays }

type Order = undo | redo | go_down | go_up | put_down | open_trays | open_book | open_guide

pub const commands: List<Command<Order>> = [
  Command { id: :go_down, label: "Go down a layer", keys: "d" },
  Command { id: :go_up, label: "Go up a layer", keys: "u" },
  Command { id: :put_down, label: "Put the tile down", keys: "escape" },
  Command { id: :undo, label: "Undo", keys: "mod+z" },
  Command { id: :redo, label: "Redo", keys: "mod+shift+z" },
  Command { id: :open_trays, label: "Read every era's tray", keys: "t" },
  Command { id: :open_book, label: "Open the book of changes", keys: "c" },
  Command { id: :open_guide, label: "How to play", keys: "?" },
]

var listener = shortcuts.Listener()
var are_trays_open = false
var is_book_open = false
var is_guide_open = false

pub fn press(event: KeyEvent) {
  if @listener.press(event, commands) is some(order) { obey(order) }
}

// A tooltip keeps Escape from `press`, and one shows over any square that a tile is aimed at.
task put_down_on_escape {
  run while hand.held is not none and not paper.has_dialog

  loop {
    await Window.wait_for_key("Escape")
    obey(:put_down)
  }
}

fn obey(order: Order) {
  drag.end()
  match order {
    :undo | :redo => {
      hand.put_down()
      if order == :undo { moves.undo_move() } else { moves.redo_move() }
    }
    :go_down => hand.go_to(session.era.older() else return)
    :go_up => hand.go_to(session.era.newer() else return)
    :put_down => hand.put_down()
    :open_trays => @are_trays_open = true
    :open_book => @is_book_open = true
    :open_guide => @is_guide_open = true
  }
}

pub view Toolbar() {
  <div class="toolbar">
    <IconButton label="Undo" disabled={not moves.can_undo} on.click={obey(:undo)}>
      <Icon name={icons.undo_2}/>
    </IconButton>
    <IconButton label="Redo" disabled={not moves.can_redo} on.click={obey(:redo)}>
      <Icon name={icons.redo_2}/>
    </IconButton>
    <button class="ghost" aria-label="Trays" on.click={obey(:open_trays)}>
      <Icon name={icons.layers}/><span class="wide-only">"Trays"</span>
    </button>
    <button class="ghost" aria-label="Changes" on.click={obey(:open_book)}>
      <Icon name={icons.book_open}/><span class="wide-only">"Changes"</span>
    </button>
    <button class="ghost" aria-label="Towns" on.click={towns.open()}>
      <Icon name={icons.map}/><span class="wide-only">"Towns"</span>
    </button>
    <IconButton label="How to play" on.click={obey(:open_guide)}>
      <Icon name={icons.circle_question_mark}/>
    </IconButton>
  </div>
  if @are_trays_open { <Trays on.close={@are_trays_open = false}/> }
  if @is_book_open { <Book on.close={@is_book_open = false}/> }
  if @is_guide_open { <Guide on.close={@is_guide_open = false}/> }
}

view IconButton(label: Str, children: view(), ...button) {
  <button class="ghost icon" aria-label={label} data-tip={label} ...>children()</button>
}
