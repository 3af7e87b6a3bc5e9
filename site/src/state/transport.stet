// Where the story is scrolled to.
import ../rules/playhead { Playhead }
import ../rules/screens { Device }
import ./editor

const screens_a_second = 0.45

var position = Playhead {}
pub var is_playing = false

// The device whose pixels the timeline measures.
pub var lead = Device.phone
pub live page = editor.previews[Int(@lead)].layout

live scrolls = @position.scrolls(editor.previews)

pub fn scroll_on(device: Device) -> Int { @scrolls.on(device) }

pub fn seek(device: Device, scroll: Int) {
  @is_playing = false
  @position = Playhead.at(editor.previews[Int(device)], scroll)
}

pub fn scroll_by(device: Device, distance: Int) {
  @is_playing = false
  @position = @position.moved(editor.previews, device, distance)
}

pub fn follow(device: Device) { @lead = device }

live is_at_bottom = scroll_on(@lead) == @page.max_scroll

pub fn play_or_pause() {
  if not @is_playing and @is_at_bottom { seek(@lead, 0) }
  @is_playing = not @is_playing
}

task play {
  run while @is_playing

  var last_frame = await Window.next_frame(), owed = 0.0
  while not @is_at_bottom {
    now = await Window.next_frame()

    // A hidden tab gets no frames, so the gap between two is limited.
    seconds = min(now - last_frame, 100.0) / 1000.0
    last_frame = now
    owed += seconds * screens_a_second * F64(@page.screen.height)
    step = owed.floor().to_int() else panic("a frame's distance is finite")
    owed -= F64(step)
    @position = @position.moved(editor.previews, @lead, step)
  }

  @is_playing = false
}
