import widgets/tabs
import ./inspector { Inspector }
import ../state/editor
import ../state/navigation { Panel }
import ../state/survey
import ./problems { Problems }

pub view Sidebar() {
  live inspected = if navigation.panel == :inspector { editor.selection } else { none }
  live on_previews = survey.verdict.preview_count()

  <aside>
    <tabs.Tabs
      id="side"
      class="switch"
      aria-label="Panel"
      items={Panel.all}
      selected={navigation.panel}
      on.select={navigation.open(value)}
    >
      view label(panel) {
        {panel.label}
        if panel == :problems {
          " "
          <span class="badge" class.danger={@on_previews > 0}>"{@on_previews}"</span>
          match survey.verdict.other_count() {
            none => <small class="others muted">"…"</small>
            some(0) => {}
            some(count) => <small class="others">
              " + {count}"<span class="sr-only">" on other sizes"</span>
            </small>
          }
        }
      }
    </tabs.Tabs>
    <tabs.Panel id="side" class="body" key={@inspected}>
      match navigation.panel {
        :problems => <Problems/>
        :inspector => <Inspector/>
      }
    </tabs.Panel>
  </aside>
}
