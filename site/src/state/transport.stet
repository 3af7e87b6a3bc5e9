// Where the story is scrolled to.
import ../rules/playhead { Playhead }
import ../rules/screens { Device }
import ./editor

var position = Playhead {}

live scrolls = Device.all.map(device => @position.scroll_on(editor.outcomes, device))

pub fn scroll_on(device: Device) -> Int { @scrolls[Int(device)] }

pub fn seek(device: Device, scroll: Int) {
  @position = Playhead.at(editor.outcomes[Int(device)], scroll)
}

pub fn scroll_by(device: Device, distance: Int) {
  @position = @position.moved(editor.outcomes, device, distance)
}
