import ../rules/previews { Preview }
import ../state/transport

// Scrolls as a browser's keys do. With Shift, an arrow moves by one pixel.
pub fn scroll_by_key(event: KeyEvent, preview: Preview) {
  if event.alt or event.ctrl or event.meta { return }

  step = if event.shift { 1 } else { 40 }
  distance: Int = match event.key {
    "ArrowDown" | "ArrowRight" => step
    "ArrowUp" | "ArrowLeft" => -step
    "PageDown" => preview.layout.screen.height
    "PageUp" => -preview.layout.screen.height
    "End" => preview.layout.max_scroll
    "Home" => -preview.layout.max_scroll
    else => return
  }

  event.prevent_default()
  transport.scroll_by(preview.device, distance)
}
