// Small stories whose numbers are easy to work out by hand. The gap between blocks is 56 pixels on
// `small` and 112 on `large`.
import ./look { Pose }
import ./screens { Amount, Screen, px }
import ./story { Anchor, Block, Effect, Ending, Words }
import ./track { Track }

pub const small = Screen { width: 375, height: 600 }
pub const large = Screen { width: 1440, height: 1000 }

pub fn space(id: Int, height: Amount) -> Block { Block { id, content: :space(px(height)) } }

pub fn fade(id: Int, start: Anchor, end: Ending) -> Effect {
  Effect {
    id,
    name: "Fade",
    start,
    end,
    track: Track(Pose { opacity: 0 }, Pose {}),
    easing: :linear,
  }
}

// Each line is 30 pixels tall on the small screen, where it's 45 wide and 24 from the left edge.
pub fn paragraph(id: Int, lines: Size) -> Block {
  Block { id, content: :words(Words { text: "1000\n".repeat(lines), style: :paragraph }) }
}
