import ../rules/previews { Outcome }
import ../state/transport

// Scrolls as a browser's keys do. With Shift, an arrow moves by one pixel.
pub fn scroll_by_key(event: KeyEvent, outcome: Outcome) {
  if event.alt or event.ctrl or event.meta { return }

  step = if event.shift { 1 } else { 40 }
  distance: Int = match event.key {
    "ArrowDown" | "ArrowRight" => step
    "ArrowUp" | "ArrowLeft" => -step
    "PageDown" => outcome.layout.screen.height
    "PageUp" => -outcome.layout.screen.height
    "End" => outcome.layout.max_scroll
    "Home" => -outcome.layout.max_scroll
    else => return
  }

  event.prevent_default()
  transport.scroll_by(outcome.device, distance)
}
