// The three previews, any of which can be scrolled by the wheel, a drag or the keys.
import ../state/navigation
import ../rules/findings { Outcome }
import ../rules/screens { Screen }
import ../state/editor
import ../state/transport
import ./numbers { nearest, ratio }
import ./scroll_keys { scroll_by_key }
import ./viewport { Viewport }

pub view Stage() {
  <section
    class="stage"
    aria-label="Previews"
    style.--all-aspects="{total_aspect(editor.outcomes)}"
  >
    <div class="previews">
      for outcome in editor.outcomes { <Preview outcome={outcome}/> }
    </div>
  </section>
}

fn aspect(screen: Screen) -> F64 { ratio(screen.width, screen.height) }

fn total_aspect(outcomes: [Outcome]) -> F64 {
  var total = 0.0
  for outcome in outcomes { total += aspect(outcome.layout.screen) }
  total
}

view Preview(outcome: Outcome) {
  live screen = outcome.layout.screen
  live scroll = transport.scroll_on(outcome.device)

  <figure class="preview-{outcome.device.name}" style.--aspect="{aspect(@screen)}">
    <figcaption>
      <strong>{outcome.device.label}</strong>
      <span class="muted">"{@screen.width} × {@screen.height}"</span>
    </figcaption>
    <Glass outcome={outcome} scroll={@scroll}/>
    <footer>
      <span class="position">
        "{@scroll.with_commas()} / {outcome.layout.max_scroll.with_commas()}"
      </span>
      if outcome.findings.is_empty() {
        <span class="verdict badge success">"Works"</span>
      } else {
        <button class="plain" on.click={navigation.open(:problems)}>
          <span class="verdict badge danger">
            {outcome.findings.size.with_noun("problem", "problems")}
          </span>
        </button>
      }
    </footer>
  </figure>
}

// Where a drag began.
type Grip { pointer: Int, y: F64, scroll: Int }

view Glass(outcome: Outcome, scroll: Int) {
  var grip: Grip? = none
  live screen_height = outcome.layout.screen.height
  live page_height = outcome.layout.max_scroll + @screen_height

  fn follow(event: PointerEvent) {
    if @grip is some(grip) and grip.pointer == event.id {
      distance = nearest((grip.y - event.y) * F64(@screen_height) / event.height)
      transport.seek(outcome.device, grip.scroll + distance)
    }
  }

  <div
    class="glass"
    role="slider"
    tabindex="0"
    aria-label="{outcome.device.label} preview"
    aria-orientation="vertical"
    aria-valuemin="0"
    aria-valuemax={outcome.layout.max_scroll}
    aria-valuenow={scroll}
    on.wheel={
      // With Ctrl, the wheel is the browser's zoom.
      if event.ctrl { return }
      event.prevent_default()
      transport.scroll_by(outcome.device, nearest(event.dy))
    }
    on.keydown={scroll_by_key(event, outcome)}
    on.pointerdown={if event.button == 0 { @grip = Grip { pointer: event.id, y: event.y, scroll } }}
    on.pointermove={follow(event)}
    on.pointerup={@grip = none}
    on.pointercancel={@grip = none}
  >
    <Viewport page={outcome.layout} scroll={scroll}/>
    <div
      class="thumb"
      style.top="{ratio(100 * scroll, @page_height)}%"
      style.height="{ratio(100 * @screen_height, @page_height)}%"
    ></div>
  </div>
}
