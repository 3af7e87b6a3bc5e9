import ./fixtures { characters_for }

const phone = Screen { width: 375, height: 667 }
const desktop = Screen { width: 1440, height: 900 }

fn wrapped(text: Str, font: Font, room: Int) -> List<Text> {
  wrap(text, font, room).map(line => line.text)
}

// In Helvetica a digit is 556 wide, and a space is 278.
expect wrapped("12 34 5", :sans, 2502) == ["12 34", "5"]
expect wrapped("12 34 5", :sans, 2501) == ["12", "34 5"]
expect wrapped("1234567", :sans, 1700) == ["123", "456", "7"]
expect wrapped("1\n\n2\n", :sans, 9000) == ["1", "", "2"]
expect wrapped("", :sans, 9000) == [""]

fn texts(setting: Setting) -> List<Text> { setting.lines.map(line => line.text) }

test "the same words take more lines on a phone" {
  expect texts(set("The Last Lighthouse", :heading, desktop)) == ["The Last Lighthouse"]
  expect texts(set("The Last Lighthouse", :heading, phone)) == ["The Last", "Lighthouse"]
}

test "a heading is centered, and a paragraph starts at its column's edge" {
  expect set("1000", :heading, phone)
    is Setting { font_size: 54, line_height: 55, width: 108, left: 133, .. }
  expect set("1000", :paragraph, desktop)
    is Setting { font_size: 30, line_height: 45, width: 67, left: 300, .. }
}

test "no letter is lost, and no line leaves the screen" (text: Text, style: Style, screen: Screen) {
  setting = set(text.repeat(5), style, screen)
  expect texts(setting).join("").words().list().join("") == text.repeat(5).words().list().join("")
  expect 0 <= setting.left and setting.left + setting.width <= screen.width
}

const family = "👨\u{200d}👩\u{200d}👧\u{200d}👦"

test "a heading that fits on a phone has one line" {
  text = each(
    "🇫🇷🇩🇪🇮🇹",
    "👏🏽👏🏽👏🏽",
    "€125,000,000",
    "Félicitations\u{202f}!",
    "Ver\u{ad}bin\u{ad}dun\u{ad}gen",
    "E\u{301}ve\u{301}nements",
  )

  expect texts(set(text, :heading, phone)) == [text]
}

test "a family and a flag stay whole" {
  expect texts(set("Our family {family}", :heading, phone)) == ["Our family {family}"]
  expect texts(set("🇮🇹".repeat(12), :heading, phone)) == [5, 5, 2].map(count => "🇮🇹".repeat(count))
}

test "a line only breaks between characters" (picks: List<u8>, style: Style, screen: Screen) {
  var text = "", boundaries = Set.of([0])
  for _ in 0..5 {
    for character in characters_for(picks) {
      text.add(character)
      boundaries.add(text.size)
    }
  }

  var at = 0
  for line in texts(set(text, style, screen)) {
    at += line.size
    expect boundaries.has(at)
  }

  expect at == text.size
}

test "an emoji is as wide as any other, and a sign that could be one is text" (font: Font) {
  for emoji in ["🇮🇹", "👏🏽", family, "1\u{fe0f}\u{20e3}", "©\u{fe0f}", "❤\u{fe0f}"] {
    expect font.width_of(emoji) == font.width_of("🌊")
  }

  expect font.width_of("1\u{301}©\u{301}a\u{fe0f}") == font.width_of("1©a")
}

test "a character that's wider than a line has one to itself" {
  expect wrapped("🇮🇹🇮🇹", :sans, 1000) == ["🇮🇹", "🇮🇹"]
}
