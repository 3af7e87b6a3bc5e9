// A slow, plain model of a reader, who stops at every scroll position and looks at every line.
import ./layout { Appearance, Placed, lay_out }
import ./look { whole }
import ./screens { Screen }
import ./story { Story }

// Its sides are in half pixels, counted in parts of `whole`.
type Box { left: Int, right: Int, top: Int, bottom: Int }

// Where a part of a block is drawn, given its sides in half pixels from the block's middle.
fn on_the_screen(placed: Placed, seen: Appearance, part: Box) -> Box {
  x = (2 * seen.left + placed.extent.width) * whole
  y = (2 * seen.top + placed.extent.height) * whole
  Box {
    left: x + part.left * seen.scale,
    right: x + part.right * seen.scale,
    top: y + part.top * seen.scale,
    bottom: y + part.bottom * seen.scale,
  }
}

fn unwiped(placed: Placed, seen: Appearance) -> Box {
  (width, height) = (placed.extent.width, placed.extent.height)
  all = on_the_screen(placed, seen, Box {
    left: -width,
    right: width,
    top: -height,
    bottom: height,
  })

  Box { ..all, right: all.right - (all.right - all.left) * seen.cover / whole }
}

fn meet(one: Box, other: Box) -> Bool {
  max(one.left, other.left) < min(one.right, other.right)
    and max(one.top, other.top) < min(one.bottom, other.bottom)
}

// The lines that have any letters, by their numbers.
fn lines_of(placed: Placed) -> List<(Int, Box)> {
  :words(words) = placed.content else return []
  setting = placed.extent.setting else panic("words have a setting")
  var lines = List<(Int, Box)>()
  for i, line in setting.lines {
    width = (words.style.font.width_of(line.text) * setting.font_size).ceil_div(1000)
    left = if words.style == :paragraph { -setting.width } else { -width }
    top = 2 * i * setting.line_height - placed.extent.height
    part = Box { left, right: left + 2 * width, top, bottom: top + 2 * setting.line_height }
    if width > 0 { lines.push((i, part)) }
  }

  lines
}

// Each line that can be read, as its block's id and its number from 0.
pub fn lines_read(story: Story, size: Screen) -> List<(Int, Int)> {
  page = lay_out(story.blocks, size)
  lines = page.blocks.map(lines_of)
  var found = Set<(Int, Int)>()
  for scroll in 0..=page.max_scroll {
    looks = page.blocks.map(placed => placed.appearance(size, scroll))
    for i, placed in page.blocks {
      if looks[i].opacity < whole { continue }
      for (number, part) in lines[i] {
        line = on_the_screen(placed, looks[i], part)
        if line.top < 0 or line.bottom > 2 * size.height * whole { continue }
        if line.left < 0 or line.right > 2 * size.width * whole { continue }
        if line.right > unwiped(placed, looks[i]).right { continue }

        var is_clear = true
        for j, other in page.blocks {
          can_hide =
            (other.content is :words(_) and j != i) or (other.content is :picture(_) and j > i)
          if can_hide and looks[j].opacity > 0 and meet(line, unwiped(other, looks[j])) {
            is_clear = false
          }
        }

        if is_clear { found.add((placed.id, number)) }
      }
    }
  }

  var in_order = List<(Int, Int)>()
  for line in found { in_order.push(line) }
  in_order.sorted()
}
