// The three previews, side by side.
import ./screen_picker { ScreenPicker }
import ../state/navigation
import ../rules/previews { Preview }
import ../rules/screens { Screen }
import ../state/editor
import ../state/transport
import ./numbers { ratio }
import ./glass { Glass }

pub view Stage() {
  <section
    class="stage"
    aria-label="Previews"
    style.--all-aspects="{total_aspect(editor.previews)}"
  >
    <div class="previews">
      for preview in editor.previews { <Figure preview={preview}/> }
    </div>
  </section>
}

fn aspect(screen: Screen) -> F64 { ratio(screen.width, screen.height) }

fn total_aspect(previews: [Preview]) -> F64 {
  var total = 0.0
  for preview in previews { total += aspect(preview.layout.screen) }
  total
}

view Figure(preview: Preview) {
  live screen = preview.layout.screen
  live scroll = transport.scroll_on(preview.device)

  <figure class="preview-{preview.device.name}" style.--aspect="{aspect(@screen)}">
    <figcaption>
      <strong>{preview.device.label}</strong>
      <ScreenPicker device={preview.device} screen={@screen}/>
    </figcaption>
    <Glass preview={preview} scroll={@scroll}/>
    <footer>
      <span class="position">
        "{@scroll.with_commas()} / {preview.layout.max_scroll.with_commas()}"
      </span>
      if preview.check.to_mend.is_empty() {
        <span class="verdict badge success">"Works"</span>
      } else {
        <button class="plain" on.click={navigation.open(:problems)}>
          <span class="verdict badge danger">
            {preview.check.to_mend.size.with_noun("problem", "problems")}
          </span>
        </button>
      }
    </footer>
  </figure>
}
