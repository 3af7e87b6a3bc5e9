// The three previews, side by side.
import ./screen_picker { ScreenPicker }
import ../state/navigation
import ../rules/previews { Outcome }
import ../rules/screens { Screen }
import ../state/editor
import ../state/transport
import ./numbers { ratio }
import ./glass { Glass }

pub view Stage() {
  <section
    class="stage"
    aria-label="Previews"
    style.--all-aspects="{total_aspect(editor.outcomes)}"
  >
    <div class="previews">
      for outcome in editor.outcomes { <Preview outcome={outcome}/> }
    </div>
  </section>
}

fn aspect(screen: Screen) -> F64 { ratio(screen.width, screen.height) }

fn total_aspect(outcomes: [Outcome]) -> F64 {
  var total = 0.0
  for outcome in outcomes { total += aspect(outcome.layout.screen) }
  total
}

view Preview(outcome: Outcome) {
  live screen = outcome.layout.screen
  live scroll = transport.scroll_on(outcome.device)

  <figure class="preview-{outcome.device.name}" style.--aspect="{aspect(@screen)}">
    <figcaption>
      <strong>{outcome.device.label}</strong>
      <ScreenPicker device={outcome.device} screen={@screen}/>
    </figcaption>
    <Glass outcome={outcome} scroll={@scroll}/>
    <footer>
      <span class="position">
        "{@scroll.with_commas()} / {outcome.layout.max_scroll.with_commas()}"
      </span>
      if outcome.findings.is_empty() {
        <span class="verdict badge success">"Works"</span>
      } else {
        <button class="plain" on.click={navigation.open(:problems)}>
          <span class="verdict badge danger">
            {outcome.findings.size.with_noun("problem", "problems")}
          </span>
        </button>
      }
    </footer>
  </figure>
}
