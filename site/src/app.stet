import router
import extra/panes { Pane, Panes }
import widgets/toasts
import widgets/tooltips
import ./views/commands
import ./views/sidebar { Sidebar }
import ./views/toolbar { Toolbar }
import ./state/editor
import ./views/stage { Stage }
import ./views/timeline { Timeline }

// The timeline starts with two fifths of the window.
var workspace = [
  Pane { label: "Previews", least: 200 },
  Pane { label: "Timeline", size: Window.size().1 * 2 / 5, least: 120 },
]

task warn_of_damage {
  run while editor.is_unreadable

  toasts.show(
    "Your saved story couldn't be read, so this is the sample.",
    kind: :error,
    duration: 0s,
  )
}

task guard_unsaved_work {
  run while editor.is_unsaved

  await router.ask_before_leaving("Your latest changes couldn't be saved. Leave anyway?")
}

view Page() {
  <div class="app dark" on.keydown={commands.press(event)}>
    <Toolbar/>
    <main>
      <Panes panes={@workspace} is_stacked>
        view pane(index) {
          if index == 0 { <Stage/> } else { <Timeline/> }
        }
      </Panes>
    </main>
    <Sidebar/>
    <tooltips.Tooltips/>
    <toasts.ToastList/>
  </div>
}
