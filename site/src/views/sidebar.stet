import widgets/tabs
import ./inspector { Inspector }
import ../state/editor
import ../state/navigation { Panel }
import ../state/survey
import ./problems { Problems }

pub view Sidebar() {
  live inspected = if navigation.panel == :inspector { editor.selection } else { none }

  <aside>
    <tabs.Tabs
      id="side"
      class="switch"
      aria-label="Panel"
      items={Panel.all}
      selected={navigation.panel}
      on.select={navigation.open(value)}
    >
      view label(panel) {
        {panel.label}
        if panel == :problems {
          " "
          <span class="badge" class.danger={editor.problem_count > 0}>
            "{editor.problem_count}"
          </span>
          match survey.problem_count {
            none => <small class="others muted">"…"</small>
            some(0) => {}
            some(count) => <small class="others">
              " + {count}"<span class="sr-only">" on other sizes"</span>
            </small>
          }
        }
      }
    </tabs.Tabs>
    <tabs.Panel id="side" class="body" key={@inspected}>
      match navigation.panel {
        :problems => <Problems/>
        :inspector => <Inspector/>
      }
    </tabs.Panel>
  </aside>
}
