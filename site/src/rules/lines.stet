// When one line of a text can be read. visibility.stet tells the terms apart.
import ./areas { Area, drawn_area, glass_of, is_obscured }
import ./layout { Appearance, Layout, Placed }
import ./look { whole }
import ./passages { centering_scroll }

// Taken alone, this line of a text is fully visible. It's opaque, wholly on the screen, not reached
// by a wipe, under no picture and clear of other text.
pub fn is_line_visible(layout: Layout, placed: Placed, line: Size, scroll: Int) -> Bool {
  seen = placed.appearance(layout.screen, scroll)
  own = line_area(placed, line, seen) else return false
  seen.opacity == whole
    and own.is_within(glass_of(layout))
    and own.is_within(drawn_area(placed, seen))
    and not is_obscured(layout, placed, own, :pictures_and_text, scroll)
}

spec fn is_line_hidden(layout: Layout, placed: Placed, line: Size, scroll: Int) -> Bool {
  opaque

  if is_line_visible(layout, placed, line, scroll) returns is_visible { not is_visible }
}

pub spec fn can_read_line(layout: Layout, placed: Placed, line: Size) -> Bool {
  opaque

  any scroll in 0..=layout.max_scroll { not is_line_hidden(layout, placed, line, scroll) }
}

// The numbers of a block's lines that aren't blank, and can't be read at any scroll position.
pub fn lost_lines(layout: Layout, placed: Placed) -> Set<Size> {
  proved require layout.blocks.has(placed)
  claim every line: Size {
    can_read_line(layout, placed, line)
      == (placed.extent.has_letters(line) and not result.has(line))
  }

  claim every line in result { placed.extent.has_letters(line) }

  var unread = Set<Size>()
  for line in 0..placed.extent.line_count() {
    invariant every it: Size {
      unread.has(it) == (it < line and placed.extent.has_letters(it))
    }

    if placed.extent.has_letters(line) { unread.add(line) }
  }

  // Most text can all be read when it's centered, and then there's nothing to search for.
  centered = centering_scroll(layout, placed)
  cross_off_visible(edit unread, layout, placed, centered)

  first = max(placed.sweep.start - layout.screen.height, 0)
  prove every line: Size {
    every scroll: Int {
      is_line_hidden(layout, placed, line, scroll)
        or (placed.extent.has_letters(line)
          and placed.sweep.start - layout.screen.height <= scroll <= placed.sweep.end)
    }
  } by {
    lines_stay_in_the_sweep(layout, placed, line, scroll)
  }

  for scroll in first..=min(placed.sweep.end, layout.max_scroll) {
    invariant every line in unread {
      placed.extent.has_letters(line)
        and every passed in first..scroll { is_line_hidden(layout, placed, line, passed) }
    }

    invariant every line: Size {
      if placed.extent.has_letters(line) { unread.has(line) or can_read_line(layout, placed, line) }
    }

    if unread.is_empty() { break }
    cross_off_visible(edit unread, layout, placed, scroll)
  }

  unread
}

proof fn lines_stay_in_the_sweep(layout: Layout, placed: Placed, line: Size, scroll: Int) {
  require layout.blocks.has(placed)
  claim is_line_hidden(layout, placed, line, scroll)
    or (placed.extent.has_letters(line)
      and placed.sweep.start - layout.screen.height <= scroll <= placed.sweep.end)
}

fn cross_off_visible(edit unread: Set<Size>, layout: Layout, placed: Placed, scroll: Int) {
  claim every line: Size {
    unread.has(line) == ((old unread).has(line) and is_line_hidden(layout, placed, line, scroll))
  }

  (first, end) = lines_to_try(layout, placed, scroll)
  for line in first..end {
    invariant every it: Size {
      unread.has(it)
        == ((old unread).has(it) and (it >= line or is_line_hidden(layout, placed, it, scroll)))
    }

    if unread.has(line) and is_line_visible(layout, placed, line, scroll) {
      _ = unread.swap_remove(line)
    }
  }
}

// No line before the first of these is visible, nor any from the second on. This keeps a search
// through a long text to the lines that are on the screen.
fn lines_to_try(layout: Layout, placed: Placed, scroll: Int) -> (Size, Int) {
  claim every line: Size {
    result.0 <= line < result.1 or is_line_hidden(layout, placed, line, scroll)
  }

  setting = placed.extent.setting else return (0, 0)
  seen = placed.appearance(layout.screen, scroll)
  if seen.opacity != whole { return (0, 0) }

  pitch = 2 * setting.line_height * seen.scale
  rows_that_fit(setting.lines.size, drawn_area(placed, seen).top, pitch, glass_of(layout).bottom)
}

// Of `count` rows that go down from `top`, those that lie between 0 and `room` are in this range.
fn rows_that_fit(count: Size, top: Int, pitch: Int, room: Int) -> (Size, Int) {
  claim every row in 0..count {
    if 0 <= top + row * pitch and top + row * pitch + pitch <= room { result.0 <= row < result.1 }
  }

  if pitch <= 0 { return (0, count) }
  ((-top).ceil_div(pitch).clamp(0, count), min((room - top).floor_div(pitch), count))
}

// Gives none for a blank line, which has nothing to read.
fn line_area(placed: Placed, line: Size, seen: Appearance) -> Area? {
  :words(words) = placed.content else return none
  setting = try placed.extent.setting
  width = (try setting.lines.get(line)).width
  if width == 0 { return none }

  block = drawn_area(placed, seen)
  indent = if words.style.is_centered() { placed.extent.width - width } else { 0 }
  left = block.left + indent * seen.scale
  pitch = 2 * setting.line_height * seen.scale
  top = block.top + line * pitch
  Area { left, right: left + 2 * width * seen.scale, top, bottom: top + pitch }
}
