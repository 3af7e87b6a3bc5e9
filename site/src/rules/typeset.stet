// Breaks text into lines for a screen.
import ./fonts { Font, characters_of, is_measured }
import ./screens { Screen, percent_of }
import ./stacking { Pixels }

// A style's size grows from `small` on a phone to `large` on a desktop. Its `leading` is a
// percentage of that size, and its `measure` is the longest line, in multiples of it.
pub table Style | label: Str  | font: Font | small: Int | large: Int | leading: Int | measure: Int {
  heading       | "Heading"   | :serif     | 54         | 124        | 102          | 9
  paragraph     | "Paragraph" | :sans      | 20         | 30         | 150          | 28
  quote         | "Quote"     | :serif     | 38         | 62         | 118          | 17
}

pub data Line { text: Text, width: Pixels }

// `width` is the longest line's, and `left` is how far that line is from the screen's left edge.
pub data Setting {
  lines: List<Line>,
  font_size: Pixels,
  line_height: Pixels,
  left: Int,
  width: Pixels,
}

const phone_width = 375
const desktop_width = 1440

// A size that's `small` up to a phone's width, `large` from a desktop's, and grows in between.
pub fn fluid(small: Int, large: Int, screen: Screen) -> Int {
  extra = screen.width.clamp(phone_width, desktop_width) - phone_width
  small + (large - small) * extra / (desktop_width - phone_width)
}

// What's left of the screen's width between its margins.
pub fn content_width(screen: Screen) -> Int { screen.width - 2 * fluid(24, 96, screen) }

pub fn Style.is_centered(self) -> Bool { self != :paragraph }

fn Style.font_size(self, screen: Screen) -> Int { fluid(@small, @large, screen) }

fn Style.column(self, screen: Screen) -> Int {
  min(content_width(screen), @font_size(screen) * @measure)
}

// The column's width in the font's own units.
fn Style.room(self, screen: Screen) -> Int { @column(screen) * 1000 / @font_size(screen) }

pub fn set(text: Str, style: Style, screen: Screen) -> Setting {
  (font_size, column) = (style.font_size(screen), style.column(screen))
  lines = wrap(text, style.font, style.room(screen))
    .map(line => Line { text: line.text, width: (line.width * font_size).ceil_div(1000) })
  width = lines.map(line => line.width).max() else 0
  left = (screen.width - if style.is_centered() { width } else { column }) / 2
  Setting { lines, font_size, line_height: percent_of(font_size, style.leading), left, width }
}

// The first word that's cut, leaving aside those with an emoji or a script whose widths are
// guessed.
pub fn first_cut_word(text: Str, style: Style, screen: Screen) -> Text? {
  spec all = text.words().list()
  claim if result is some(found) {
    any i, word in all {
      word == found
        and is_cut(word, style, screen)
        and every j in 0..i { not is_cut(all[j], style, screen) }
    }
  } else {
    every word in all { not is_cut(word, style, screen) }
  }

  Text(try text.words().list().first_where(word => is_cut(word, style, screen)))
}

fn is_cut(word: Str, style: Style, screen: Screen) -> Bool {
  is_measured(word) and break_word(word, style.font, style.room(screen)).size > 1
}

// The number of the line on which one of the text's words begins.
pub fn line_of(word: Str, text: Str, style: Style, screen: Screen) -> Int {
  room = style.room(screen)
  (before, _) = text.cut_text(word)
  wrap("{before}{word}", style.font, room).size - break_word(word, style.font, room).size
}

// The text's own line breaks are kept.
pub fn passages_of(text: Str) -> List<Str> { text.trim().split('\n').list() }

// Some text and its width. That's in the font's own units, and so is every `room` below.
type Run { text: Text = "", width: Int = 0 }

fn Run.add(edit self, text: Str, width: Int) {
  @text.add(text)
  @width += width
}

fn wrap(text: Str, font: Font, room: Int) -> List<Run> {
  passages_of(text).flat_map(passage => wrap_passage(passage, font, room))
}

fn wrap_passage(passage: Str, font: Font, room: Int) -> List<Run> {
  space = font.width_of(" ")
  var lines = List<Run>(), line = Run {}
  for word in passage.words().list().flat_map(word => break_word(word, font, room)) {
    if line.text.is_empty() {
      line = word
    } else if line.width + space + word.width <= room {
      line.add(" {word.text}", space + word.width)
    } else {
      lines.push(replace(edit line, word))
    }
  }

  lines.push(line)
  lines
}

// A word that's too long for a line is cut into parts that fit, but never inside a character.
fn break_word(word: Str, font: Font, room: Int) -> List<Run> {
  if font.plain_width(word) is some(width) and width <= room { return [Run { text: word, width }] }

  var parts = List<Run>(), part = Run {}
  for character in characters_of(word) {
    width = font.character_width(character)
    if part.width + width > room and not part.text.is_empty() {
      parts.push(replace(edit part, Run {}))
    }

    part.add(character, width)
  }

  parts.push(part)
  parts
}
