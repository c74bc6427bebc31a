// The commands that apply to the whole catalog.
import icons { Icon }
import widgets/shortcuts
import ./files/file_menu { FileMenu }
import ./store

pub type Command = undo | redo

pub const commands = [
  shortcuts.Command { id: Command.undo, label: "Undo", keys: "mod+z" },
  shortcuts.Command { id: Command.redo, label: "Redo", keys: "mod+shift+z" },
]

pub fn run(command: Command) {
  match command {
    :undo => store.undo_change()
    :redo => store.redo_change()
  }
}

pub view Toolbar() {
  <div class="toolbar">
    <button
      type="button"
      class="ghost icon"
      aria-label="Undo last change"
      data-tip="Undo"
      disabled={not store.can_undo}
      on.click={run(:undo)}
    >
      <Icon name={icons.undo_2}/>
    </button>
    <button
      type="button"
      class="ghost icon"
      aria-label="Redo"
      data-tip="Redo"
      disabled={not store.can_redo}
      on.click={run(:redo)}
    >
      <Icon name={icons.redo_2}/>
    </button>
    <FileMenu/>
  </div>
}
