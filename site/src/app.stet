import extra/panes { Pane, Panes }
import widgets/tooltips
import ./views/stage { Stage }
import ./views/timeline { Timeline }

const workspace = [
  Pane { label: "Previews", least: 200 },
  Pane { label: "Timeline", size: 340, least: 120 },
]

view Page() {
  <div class="app dark">
    <main>
      <Panes panes={workspace} is_stacked>
        view pane(index) {
          if index == 0 { <Stage/> } else { <Timeline/> }
        }
      </Panes>
    </main>
    <tooltips.Tooltips/>
  </div>
}
