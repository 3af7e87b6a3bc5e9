// Where to scroll, to show a designer where a word is cut.
import ./layout { Layout, Placed }
import ./lines { is_line_visible }
import ./passages { centering_scroll, widest_passage }
import ./visibility { is_fully_visible }

// A scroll position that shows where a line of a text breaks. That's with the text centered, unless
// it's too tall or is hidden there.
pub fn scroll_to_break(layout: Layout, placed: Placed, line: Size) -> Int {
  centered = centering_scroll(layout, placed)
  setting = placed.extent.setting else return centered
  if is_fully_visible(layout, placed, centered) { return centered }

  depth = (layout.screen.height + 1) / 2 - (line + 1) * setting.line_height
  goal = placed.slot.reaches(:top, depth).clamp(0, layout.max_scroll)
  within = widest_passage(layout, placed)
  var showing = List<Int>()
  for scroll in within.start..=within.end {
    if is_line_visible(layout, placed, line, scroll) { showing.push(scroll) }
  }

  showing.min_by(scroll => (scroll - goal).abs()) else goal
}
