// When all of a block can be seen.
import ./anchors { Range }
import ./areas { Area, Blockers, drawn_area, glass_of, is_drawn_at, is_obscured, is_on_screen }
import ./layout { Appearance, Layout, Placed, sweep_of }
import ./look { Look, whole }

// The block is shown whole, and if it's text, it overlaps no other text.
pub fn is_fully_visible(layout: Layout, placed: Placed, scroll: Int) -> Bool {
  claim result
    == (is_shown_whole(layout, placed, scroll) and is_clear_of_text(layout, placed, scroll))

  is_shown_clear_of(:pictures_and_text, layout, placed, scroll)
}

// The block is opaque, none of it is wiped away or under a picture, and it's wholly on the screen.
pub fn is_shown_whole(layout: Layout, placed: Placed, scroll: Int) -> Bool {
  spec is_clear = every timed in placed.effects {
    timed.look_at(scroll).opacity == whole and timed.look_at(scroll).cover == 0
  }

  claim result
    == (is_clear
      and is_uncovered(layout, placed, scroll)
      and has_every_edge_on_screen(layout, placed, placed.appearance(layout.screen, scroll)))

  // The same in plain pixels, for a block whose effects are at rest.
  claim if every timed in placed.effects { timed.look_at(scroll) == Look {} } {
    result
      == (0 <= placed.slot.top_at(scroll) <= layout.screen.height - placed.extent.height
        and 0 <= placed.extent.left <= layout.screen.width - placed.extent.width
        and is_uncovered(layout, placed, scroll))
  }

  is_shown_clear_of(:pictures, layout, placed, scroll)
}

fn is_shown_clear_of(blockers: Blockers, layout: Layout, placed: Placed, scroll: Int) -> Bool {
  seen = placed.appearance(layout.screen, scroll)
  seen.opacity == whole
    and seen.cover == 0
    and is_on_screen(layout, placed, seen)
    and not is_obscured(layout, placed, drawn_area(placed, seen), blockers, scroll)
}

// Scaling moves each edge out by half of what the block grows, and each has that much room.
spec fn has_every_edge_on_screen(layout: Layout, placed: Placed, seen: Appearance) -> Bool {
  right = layout.screen.width - seen.left - placed.extent.width
  below = layout.screen.height - seen.top - placed.extent.height
  placed.extent.width * (seen.scale - whole) <= 2 * whole * min(seen.left, right)
    and placed.extent.height * (seen.scale - whole) <= 2 * whole * min(seen.top, below)
}

// A block is drawn over those above it on the page. No picture is drawn over any point of this one.
spec fn is_uncovered(layout: Layout, placed: Placed, scroll: Int) -> Bool {
  every other in layout.blocks {
    if other.content is :picture(_) and other.slot.top > placed.slot.top {
      is_apart_from(layout, placed, other, scroll)
    }
  }
}

// If this is text, no other text is drawn at any point of it, whichever of the two is on top.
spec fn is_clear_of_text(layout: Layout, placed: Placed, scroll: Int) -> Bool {
  every other in layout.blocks {
    if placed.content is :words(_) and other.content is :words(_) and other.id != placed.id {
      is_apart_from(layout, placed, other, scroll)
    }
  }
}

spec fn is_apart_from(layout: Layout, placed: Placed, other: Placed, scroll: Int) -> Bool {
  if other.appearance(layout.screen, scroll) returns other_seen {
    not share_a_point(placed, placed.appearance(layout.screen, scroll), other, other_seen)
  }
}

spec fn share_a_point(
  one: Placed,
  seen: Appearance,
  other: Placed,
  other_seen: Appearance,
) -> Bool {
  any x: Int {
    any y: Int {
      is_drawn_at(one, seen, x, y) and is_drawn_at(other, other_seen, x, y)
    }
  }
}

pub spec fn is_never_fully_visible(layout: Layout, placed: Placed) -> Bool {
  every scroll in 0..=layout.max_scroll {
    if is_fully_visible(layout, placed, scroll) returns is_visible { not is_visible }
  }
}

pub fn is_ever_fully_visible(layout: Layout, placed: Placed) -> Bool {
  claim result == not is_never_fully_visible(layout, placed)

  // Most blocks can be seen when they're centered, so the search begins there.
  centered = centering_scroll(layout, placed)
  within = widest_passage(layout, placed)
  for scroll in centered..=within.end {
    if is_fully_visible(layout, placed, scroll) { return true }
  }

  for scroll in reverse within.start..centered {
    if is_fully_visible(layout, placed, scroll) { return true }
  }

  false
}

pub spec fn is_never_shown_whole(layout: Layout, placed: Placed) -> Bool {
  every scroll in 0..=layout.max_scroll {
    if is_shown_whole(layout, placed, scroll) returns is_shown { not is_shown }
  }
}

pub fn is_ever_shown_whole(layout: Layout, placed: Placed) -> Bool {
  claim result == not is_never_shown_whole(layout, placed)

  within = widest_passage(layout, placed)
  for scroll in within.start..=within.end {
    if is_shown_whole(layout, placed, scroll) { return true }
  }

  false
}

// Some of the block is drawn on the screen, however faintly, even under another block.
fn is_in_sight(layout: Layout, placed: Placed, scroll: Int) -> Bool {
  claim result == any x in 0..2 * layout.screen.width * whole {
    any y in 0..2 * layout.screen.height * whole {
      is_drawn_at(placed, placed.appearance(layout.screen, scroll), x, y)
    }
  }

  glass_of(layout).overlaps(drawn_area(placed, placed.appearance(layout.screen, scroll)))
}

// The ids of what a reader gets to see: each picture that's ever fully visible, and each effect
// whose block is in sight at some point while it plays.
pub fn sights(layout: Layout) -> List<Int> {
  var seen = List<Int>()
  for placed in layout.blocks {
    if placed.content is :picture(_) and is_ever_fully_visible(layout, placed) {
      seen.push(placed.id)
    }

    for timed in placed.effects {
      if is_in_sight_during(layout, placed, timed.range) { seen.push(timed.effect.id) }
    }
  }

  seen
}

// The block is in sight at no position that a reader can reach, from `start` to `end` inclusive.
pub spec fn is_out_of_sight(layout: Layout, placed: Placed, start: Int, end: Int) -> Bool {
  every scroll in 0..=layout.max_scroll {
    if start <= scroll <= end and is_in_sight(layout, placed, scroll) returns is_seen {
      not is_seen
    }
  }
}

pub fn is_in_sight_during(layout: Layout, placed: Placed, range: Range) -> Bool {
  claim result == not is_out_of_sight(layout, placed, range.start, range.end)

  sweep = sweep_of(placed.slot, placed.extent, placed.effects, layout.screen)
  first = max(range.start, sweep.start - layout.screen.height)
  last = min(range.end, sweep.end)
  for scroll in max(first, 0)..=min(last, layout.max_scroll) {
    if is_in_sight(layout, placed, scroll) { return true }
  }

  false
}

// The scroll position that brings a block nearest to the middle of the screen.
pub fn centering_scroll(layout: Layout, placed: Placed) -> Int {
  placed.slot.reaches(:middle, (layout.screen.height + 1) / 2).clamp(0, layout.max_scroll)
}

// A scroll position that shows where a line of a text breaks. That's with the text centered, unless
// it's too tall or is hidden there.
pub fn scroll_to_break(layout: Layout, placed: Placed, line: Size) -> Int {
  centered = centering_scroll(layout, placed)
  setting = placed.extent.setting else return centered
  if is_fully_visible(layout, placed, centered) { return centered }

  depth = (layout.screen.height + 1) / 2 - (line + 1) * setting.line_height
  goal = placed.slot.reaches(:top, depth).clamp(0, layout.max_scroll)
  within = widest_passage(layout, placed)
  var showing = List<Int>()
  for scroll in within.start..=within.end {
    if is_line_visible(layout, placed, line, scroll) { showing.push(scroll) }
  }

  showing.min_by(scroll => (scroll - goal).abs()) else goal
}

// From when a block comes onto the screen until it has left, if no effect moves it.
pub fn passage(layout: Layout, placed: Placed) -> Range {
  Range {
    start: placed.slot.reaches(:top, layout.screen.height).clamp(0, layout.max_scroll),
    end: placed.slot.reaches(:bottom, 0).clamp(0, layout.max_scroll),
  }
}

// The part of the page in which a block could be fully visible, wherever its effects move it.
pub fn widest_passage(layout: Layout, placed: Placed) -> Range {
  claim 0 <= result.start and result.end <= layout.max_scroll
  claim every scroll in 0..=layout.max_scroll {
    if placed.appearance(layout.screen, scroll) returns seen {
      if is_on_screen(layout, placed, seen) returns true { result.start <= scroll <= result.end }
    }
  }

  leeway =
    placed.effects.sum(timed => timed.effect.track.furthest_move()) * layout.screen.height / whole
  first = placed.slot.top - layout.screen.height - leeway
  last = placed.slot.top + placed.slot.pin_distance + placed.extent.height + leeway
  Range { start: first.clamp(0, layout.max_scroll), end: last.clamp(0, layout.max_scroll) }
}

// The parts of the page in which a block is fully visible. Each includes both of its ends.
pub fn visible_spans(layout: Layout, placed: Placed) -> List<Range> {
  // The timeline never marks a position at which the block isn't fully visible.
  claim every span in result {
    every scroll in span.start..=span.end { is_fully_visible(layout, placed, scroll) }
  }

  // It marks every position at which the block is.
  claim every scroll in 0..=layout.max_scroll {
    if is_fully_visible(layout, placed, scroll) returns true {
      any span in result { span.start <= scroll <= span.end }
    }
  }

  var spans = List<Range>()
  within = widest_passage(layout, placed)
  for scroll in within.start..=within.end {
    if not is_fully_visible(layout, placed, scroll) { continue }
    if edit spans.last() is some(span) and span.end == scroll - 1 {
      span.end = scroll
    } else {
      spans.push(Range { start: scroll, end: scroll })
    }
  }

  spans
}

// Taken alone, this line of a text is fully visible. It's opaque, wholly on the screen, not reached
// by a wipe, under no picture and clear of other text.
pub fn is_line_visible(layout: Layout, placed: Placed, line: Size, scroll: Int) -> Bool {
  seen = placed.appearance(layout.screen, scroll)
  own = line_area(placed, line, seen) else return false
  seen.opacity == whole
    and own.is_within(glass_of(layout))
    and own.is_within(drawn_area(placed, seen))
    and not is_obscured(layout, placed, own, :pictures_and_text, scroll)
}

spec fn is_line_hidden(layout: Layout, placed: Placed, line: Size, scroll: Int) -> Bool {
  opaque

  if is_line_visible(layout, placed, line, scroll) returns is_visible { not is_visible }
}

pub spec fn can_read_line(layout: Layout, placed: Placed, line: Size) -> Bool {
  opaque

  any scroll in 0..=layout.max_scroll { not is_line_hidden(layout, placed, line, scroll) }
}

// The numbers of a block's lines that aren't blank, and can't be read at any scroll position.
pub fn lost_lines(layout: Layout, placed: Placed) -> Set<Size> {
  claim every line: Size {
    can_read_line(layout, placed, line)
      == (placed.extent.has_letters(line) and not result.has(line))
  }

  claim every line in result { placed.extent.has_letters(line) }

  var unread = Set<Size>()
  for line in 0..placed.extent.line_count() {
    invariant every it: Size {
      unread.has(it) == (it < line and placed.extent.has_letters(it))
    }

    if placed.extent.has_letters(line) { unread.add(line) }
  }

  // Most text can all be read when it's centered, and then there's nothing to search for.
  centered = centering_scroll(layout, placed)
  cross_off_visible(edit unread, layout, placed, centered)

  sweep = sweep_of(placed.slot, placed.extent, placed.effects, layout.screen)
  first = max(sweep.start - layout.screen.height, 0)
  prove every line: Size {
    every scroll: Int {
      is_line_hidden(layout, placed, line, scroll)
        or (placed.extent.has_letters(line)
          and sweep.start - layout.screen.height <= scroll <= sweep.end)
    }
  } by {
    lines_stay_in_the_sweep(layout, placed, line, scroll)
  }

  for scroll in first..=min(sweep.end, layout.max_scroll) {
    invariant every line in unread {
      placed.extent.has_letters(line)
        and every passed in first..scroll { is_line_hidden(layout, placed, line, passed) }
    }

    invariant every line: Size {
      if placed.extent.has_letters(line) { unread.has(line) or can_read_line(layout, placed, line) }
    }

    if unread.is_empty() { break }
    cross_off_visible(edit unread, layout, placed, scroll)
  }

  unread
}

proof fn lines_stay_in_the_sweep(layout: Layout, placed: Placed, line: Size, scroll: Int) {
  require sweep_of(placed.slot, placed.extent, placed.effects, layout.screen) returns _

  spec sweep = sweep_of(placed.slot, placed.extent, placed.effects, layout.screen)
  claim is_line_hidden(layout, placed, line, scroll)
    or (placed.extent.has_letters(line)
      and sweep.start - layout.screen.height <= scroll <= sweep.end)
}

fn cross_off_visible(edit unread: Set<Size>, layout: Layout, placed: Placed, scroll: Int) {
  claim every line: Size {
    unread.has(line) == ((old unread).has(line) and is_line_hidden(layout, placed, line, scroll))
  }

  (first, end) = lines_to_try(layout, placed, scroll)
  for line in first..end {
    invariant every it: Size {
      unread.has(it)
        == ((old unread).has(it) and (it >= line or is_line_hidden(layout, placed, it, scroll)))
    }

    if unread.has(line) and is_line_visible(layout, placed, line, scroll) {
      _ = unread.swap_remove(line)
    }
  }
}

// No line before the first of these is visible, nor any from the second on. This keeps a search
// through a long text to the lines that are on the screen.
fn lines_to_try(layout: Layout, placed: Placed, scroll: Int) -> (Size, Int) {
  claim every line: Size {
    result.0 <= line < result.1 or is_line_hidden(layout, placed, line, scroll)
  }

  setting = placed.extent.setting else return (0, 0)
  seen = placed.appearance(layout.screen, scroll)
  if seen.opacity != whole { return (0, 0) }

  pitch = 2 * setting.line_height * seen.scale
  rows_that_fit(setting.lines.size, drawn_area(placed, seen).top, pitch, glass_of(layout).bottom)
}

// Of `count` rows that go down from `top`, those that lie between 0 and `room` are in this range.
fn rows_that_fit(count: Size, top: Int, pitch: Int, room: Int) -> (Size, Int) {
  claim every row in 0..count {
    if 0 <= top + row * pitch and top + row * pitch + pitch <= room { result.0 <= row < result.1 }
  }

  if pitch <= 0 { return (0, count) }
  ((-top).ceil_div(pitch).clamp(0, count), min((room - top).floor_div(pitch), count))
}

// Gives none for a blank line, which has nothing to read.
fn line_area(placed: Placed, line: Size, seen: Appearance) -> Area? {
  :words(words) = placed.content else return none
  setting = try placed.extent.setting
  width = (try setting.lines.get(line)).width
  if width == 0 { return none }

  block = drawn_area(placed, seen)
  indent = if words.style.is_centered() { placed.extent.width - width } else { 0 }
  left = block.left + indent * seen.scale
  pitch = 2 * setting.line_height * seen.scale
  top = block.top + line * pitch
  Area { left, right: left + 2 * width * seen.scale, top, bottom: top + pitch }
}
