// The frame that the page's dialogs share, and its yes-or-no questions. Each counts itself as open,
// so nothing else has to list them.
import icons { Icon }
import widgets/dialog

var open_dialogs = 0
pub live has_dialog = @open_dialogs > 0

pub view PaperDialog(title: Str, on.close, children: view()) {
  task count_as_open {
    @open_dialogs += 1
    on_exit(() => @open_dialogs -= 1)
    await until false
  }

  <dialog.Dialog class="paper-dialog light" aria-label={title} on.close={on.close()}>
    <header>
      <h2>{title}</h2>
      <button class="ghost icon" aria-label="Close" on.click={on.close()}>
        <Icon name={icons.x}/>
      </button>
    </header>
    children()
  </dialog.Dialog>
}

// Asks before something is thrown away.
pub fn confirm(question: Str, accept: Str) -> Bool {
  @open_dialogs += 1
  on_exit(() => @open_dialogs -= 1)
  await dialog.confirm(question, accept: accept, is_destructive: true)
}
