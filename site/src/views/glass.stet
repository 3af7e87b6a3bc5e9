// One preview's screen. The wheel, a drag or the keys scroll it, and a click selects a block.
import ../rules/previews { Preview }
import ../state/navigation
import ../state/transport
import ./guides { Guides }
import ./numbers { click_slack, nearest, ratio }
import ./scroll_keys { scroll_by_key }
import ./viewport { Viewport }

// Where a drag began.
type Grip { pointer: Int, y: F64, scroll: Int, has_moved: Bool = false }

pub view Glass(preview: Preview, scroll: Int) {
  var grip: Grip? = none
  live screen_height = preview.layout.screen.height
  live page_height = preview.layout.max_scroll + @screen_height

  fn in_page_pixels(distance: F64, event: PointerEvent) -> Int {
    nearest(distance * F64(@screen_height) / event.height)
  }

  fn follow(event: PointerEvent) {
    held = @grip else return
    if held.pointer != event.id { return }
    if not held.has_moved and (held.y - event.y).abs() < click_slack { return }
    @grip = Grip { ..held, has_moved: true }
    goal = held.scroll + in_page_pixels(held.y - event.y, event)
    transport.scroll_by(preview.device, goal - transport.scroll_on(preview.device))
  }

  fn let_go(event: PointerEvent) {
    held = @grip.take() else return
    if held.has_moved { return }
    id = preview.layout.block_at(scroll, in_page_pixels(event.y, event)) else return
    navigation.inspect_in_place(:block(id))
  }

  <div
    class="glass glass-{preview.device.name}"
    role="slider"
    tabindex="0"
    aria-label="{preview.device.label} preview"
    aria-orientation="vertical"
    aria-valuemin="0"
    aria-valuemax={preview.layout.max_scroll}
    aria-valuenow={scroll}
    on.wheel={
      // With Ctrl, the wheel is the browser's zoom.
      if event.ctrl { return }
      event.prevent_default()
      transport.scroll_by(preview.device, nearest(event.dy))
    }
    on.keydown={scroll_by_key(event, preview)}
    on.pointerdown={if event.button == 0 { @grip = Grip { pointer: event.id, y: event.y, scroll } }}
    on.pointermove={follow(event)}
    on.pointerup={let_go(event)}
    on.pointercancel={@grip = none}
  >
    <Viewport page={preview.layout} scroll={scroll}/>
    <Guides page={preview.layout} scroll={scroll}/>
    <div
      class="thumb"
      style.top="{ratio(100 * scroll, @page_height)}%"
      style.height="{ratio(100 * @screen_height, @page_height)}%"
    ></div>
  </div>
}
