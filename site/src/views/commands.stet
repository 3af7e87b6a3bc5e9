// The keyboard's shortcuts, and the help that lists them.
import icons { Icon }
import widgets/dialog
import widgets/shortcuts { Command }
import ../rules/screens { Device }
import ../state/editor
import ../state/transport

type Shortcut = play | follow(Device) | undo | redo | remove | help

const commands: List<Command<Shortcut>> = [
  Command { id: :play, label: "Play or pause", keys: "p" },
  Command { id: :follow(:phone), label: "Show the phone's timeline", keys: "1" },
  Command { id: :follow(:tablet), label: "Show the tablet's timeline", keys: "2" },
  Command { id: :follow(:desktop), label: "Show the desktop's timeline", keys: "3" },
  Command { id: :undo, label: "Undo", keys: "mod+z" },
  Command { id: :redo, label: "Redo", keys: "mod+shift+z" },
  Command { id: :remove, label: "Delete the selected block or effect", keys: "delete" },
  Command { id: :help, label: "Help", keys: "?" },
]

var listener = shortcuts.Listener()
var shows_help = false

pub fn press(event: KeyEvent) {
  if event.key == "Escape" { return editor.drop_draft() }

  shortcut = @listener.press(event, commands) else return
  match shortcut {
    :play => transport.play_or_pause()
    :follow(device) => transport.follow(device)
    :undo => editor.step_back()
    :redo => editor.step_forward()
    :remove => editor.remove_selected()
    :help => @shows_help = true
  }
}

pub view Help() {
  <button
    class="ghost icon wide-only"
    aria-label="Help"
    data-tip="Help"
    on.click={@shows_help = true}
  >
    <Icon name={icons.circle_question_mark}/>
  </button>
  if @shows_help {
    <dialog.Dialog class="help" aria-label="How it works" on.close={@shows_help = false}>
      <h2>"How it works"</h2>
      <ol>
        <li>"Add blocks, and drag their handles to put them in order."</li>
        <li>"Pick a block to pin it or give it an effect."</li>
        <li>"Anchor the effect to events, then drag its bar and keyframes to adjust it."</li>
        <li>"Scroll any preview, or drag along the ruler. The others keep up."</li>
        <li>"Clear the problems, and export the page or its ranges."</li>
      </ol>
      <shortcuts.Sheet commands={commands}/>
      <footer><button on.click={@shows_help = false}>"Close"</button></footer>
    </dialog.Dialog>
  }
}
