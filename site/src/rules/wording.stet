// Puts an anchor into a sentence.
import ./story { Anchor, Block, Story }

pub fn describe_anchor(anchor: Anchor, own: Block, story: Story) -> Text {
  block = story.block(anchor.block else own.id) else own
  name = if block.id == own.id { "this block" } else { "“{block.content.title()}”" }
  moment = describe_event(anchor, name, block.pin is not none)
  distance = "{anchor.offset.amount.abs()} {anchor.offset.unit.name}"
  if anchor.offset.amount == 0 { return "When {moment}." }
  if anchor.offset.amount < 0 {
    "{distance} before {moment}."
  } else {
    "{distance} after {moment}."
  }
}

fn describe_event(anchor: Anchor, name: Str, is_pinned: Bool) -> Text {
  line = describe_line(anchor.line)
  match anchor.event {
    :top_reaches => "the top of {name} reaches {line}"
    :middle_reaches => "the middle of {name} reaches {line}"
    :bottom_reaches => "the bottom of {name} reaches {line}"
    :pin_starts | :pin_ends if not is_pinned => "{name} is centered, since it has no pin"
    :pin_starts => "{name} is pinned"
    :pin_ends => "{name} is let go"
    :page_top => "the page is at its top"
    :page_bottom => "the page is at its bottom"
  }
}

table describe_line(line: Int) -> Text {
  0    => "the top of the screen"
  50   => "the middle of the screen"
  100  => "the bottom of the screen"
  else => "{line}% of the way down the screen"
}
