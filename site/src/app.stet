// A puzzle in which a modern town is explained by laying older and older tiles beneath it.
import widgets/dialog
import widgets/tooltips
import ./art/tile_art
import ./play/board { Board }
import ./play/calendar { Calendar }
import ./play/casebook { Casebook }
import ./play/commands
import ./play/drag
import ./play/finale { Chronicle, Finale }
import ./play/line { Commentary }
import ./play/session
import ./play/strata { Strata }
import ./play/towns
import ./play/tray { Tray }

view Page() {
  <div
    class="desk dark"
    on.keydown={commands.press(event)}
    on.pointerup={drag.end()}
    on.pointercancel={drag.end()}
  >
    <header>
      <h1>"A Town Built Backward"</h1>
      <Calendar/>
      <commands.Toolbar/>
    </header>
    <Strata/>
    <main>
      <Board/>
      <Commentary/>
      if session.is_complete { <Finale/> } else { <Tray/> }
    </main>
    if session.is_complete { <Chronicle/> } else { <Casebook/> }
    <towns.TownDialog/>
    <dialog.ConfirmDialog/>
    <tile_art.Definitions/>
    <tooltips.Tooltips delay={500ms} popup_class="tip"/>
  </div>
}
