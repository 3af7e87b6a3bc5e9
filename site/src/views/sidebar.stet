import widgets/tabs
import ../state/editor
import ../state/navigation { Panel }
import ./problems { Problems }

pub view Sidebar() {
  live count = editor.outcomes.sum(outcome => outcome.findings.size)

  <aside>
    <tabs.Tabs
      id="side"
      class="switch"
      aria-label="Panel"
      items={Panel.all}
      selected={navigation.panel}
      on.select={navigation.open(value)}
    >
      view label(panel) {
        {panel.label}
        if panel == :problems {
          " " <span class="badge" class.danger={@count > 0}>"{@count}"</span>
        }
      }
    </tabs.Tabs>
    <tabs.Panel id="side" class="body" key={(navigation.panel, editor.selection)}>
      match navigation.panel {
        :problems => <Problems/>
      }
    </tabs.Panel>
  </aside>
}
