// The timeline, whose ruler measures one screen's scroll position.
import icons { Icon }
import extra/sortable { Sortable }
import widgets/tabs
import ../rules/axis { Axis }
import ../rules/layout { lay_out }
import ../rules/previews { Preview }
import ../rules/screens { Device }
import ../state/editor
import ../state/transport
import ./lanes { BlockRows }
import ./numbers { nearest, place_on }
import ./scroll_keys { scroll_by_key }

var zoom = 1

task keep_playhead_in_view {
  run while @zoom > 1
  restart on @zoom, transport.scroll_on(transport.lead)

  Window.scroll_into_view("marker")
}

pub view Timeline() {
  live preview = editor.previews[Int(transport.lead)]

  // The axis ignores a drag until the drop, or it would stretch under the pointer.
  live shown =
    Axis.around(lay_out(editor.settled.blocks, editor.settled.screens.of(transport.lead)))

  <section class="timeline" aria-label="Timeline">
    <Controls/>
    <tabs.Panel id="lead" class="scroller">
      <div class="sheet" style.--zoom="{@zoom}">
        <Ruler preview={@preview} axis={@shown}/>
        <Sortable
          class="blocks"
          label="Blocks"
          items={@preview.layout.blocks}
          id={placed => placed.id}
          name={placed => placed.content.title()}
          by_handle_only
          on.move={editor.make(:move_block(value.id, value.before))}
        >
          view row(placed) {
            <BlockRows placed={placed} preview={@preview} axis={@shown}/>
          }
        </Sortable>
        if @preview.layout.blocks.is_empty() {
          <p class="nothing muted">"This story is empty. Begin with “Add block”."</p>
        }
        <div class="overlay" hidden={@preview.layout.blocks.is_empty()}>
          <div class="beyond" style.left="{place_on(@shown, @preview.layout.max_scroll)}%">
            <span>"Past the bottom"</span>
          </div>
          <div
            class="playhead"
            style.left="{place_on(@shown, transport.scroll_on(transport.lead))}%"
          ></div>
        </div>
      </div>
    </tabs.Panel>
  </section>
}

view Controls() {
  <header>
    <button class="small play" on.click={transport.play_or_pause()}>
      if transport.is_playing {
        <Icon name={icons.pause}/>"Pause"
      } else {
        <Icon name={icons.play}/>"Play"
      }
    </button>
    <tabs.Tabs
      id="lead"
      class="devices"
      aria-label="Screen that the timeline measures"
      items={Device.all}
      selected={transport.lead}
      on.select={transport.follow(value)}
    >
      view label(device) { {device.label} }
    </tabs.Tabs>
    <div class="legend">
      <span class="key-passage">"On screen"</span>
      <span class="key-visible">"Fully visible"</span>
      <span class="key-pin">"Pinned"</span>
    </div>
    <label class="zoom" data-tip="Zoom the timeline">
      <Icon name={icons.zoom_in}/>
      <input type="range" aria-label="Zoom the timeline" min="1" max="8" value={edit @zoom}/>
    </label>
  </header>
}

view Ruler(preview: Preview, axis: Axis) {
  var is_held = false
  live scroll = transport.scroll_on(preview.device)

  fn scrub(event: PointerEvent) {
    if not @is_held { return }
    transport.seek(preview.device, axis.from + nearest(event.x / event.width * F64(axis.length())))
  }

  <div class="ruler-row">
    <div class="readout">"Scrolled " <strong>"{@scroll.with_commas()} px"</strong></div>
    <div
      class="ruler"
      role="slider"
      tabindex="0"
      aria-label="Playhead"
      aria-valuemin="0"
      aria-valuemax={preview.layout.max_scroll}
      aria-valuenow={@scroll}
      on.keydown={scroll_by_key(event, preview)}
      on.pointerdown={
        @is_held = event.button == 0
        scrub(event)
      }
      on.pointermove={scrub(event)}
      on.pointerup={@is_held = false}
      on.pointercancel={@is_held = false}
    >
      for tick in axis.ticks(10 * @zoom) {
        <span class="tick" style.left="{place_on(axis, tick)}%">{tick.with_commas()}</span>
      }
      <div id="marker" class="marker" style.left="{place_on(axis, @scroll)}%"></div>
    </div>
  </div>
}
