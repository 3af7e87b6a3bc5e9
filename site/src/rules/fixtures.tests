// Small stories whose numbers are easy to work out by hand. The gap between blocks is 56 pixels on
// `small` and 112 on `large`.
import ./look { Pose }
import ./presets { Preset, reaching }
import ./screens { Amount, Screen, Screens, px, vh }
import ./story { Anchor, Block, Effect, Ending, Picture, Pin, Shape, Source, Story, Words }
import ./track { Track }
import ./typeset { Style }

pub const small = Screen { width: 375, height: 600 }
pub const large = Screen { width: 1440, height: 1000 }

pub fn space(id: Int, height: Amount) -> Block { Block { id, content: :space(px(height)) } }

pub fn fade(id: Int, start: Anchor, end: Ending) -> Effect {
  Effect {
    id,
    name: "Fade",
    start,
    end,
    track: Track(Pose { opacity: 0 }, Pose {}),
    easing: :linear,
  }
}

pub fn text_block(id: Int, style: Style, text: Str) -> Block {
  Block { id, content: :words(Words { text, style }) }
}

// Each line is 30 pixels tall on the small screen, where it's 45 wide and 24 from the left edge.
pub fn paragraph(id: Int, lines: Size) -> Block {
  text_block(id, :paragraph, "1000\n".repeat(lines))
}

// The middle block fades in from when it's pinned, for 1,300 pixels. It's pinned from 912 to 1212
// of 2124 on the small screen, and from 824 to 1324 of 2148 on the large one, which the tablet has
// too.
pub fn pinned_story() -> Story {
  effects: List<Effect> = [fade(9, Anchor { event: :pin_starts }, :after(px(1300)))]
  pinned = Block { ..space(2, 200), pin: Pin { distance: vh(50) }, effects }
  Story {
    blocks: [space(1, 1000), pinned, space(3, 1000)],
    screens: Screens { phone: small, tablet: large, desktop: large },
  }
}

pub fn heading(id: Int, text: Str) -> Block { text_block(id, :heading, text) }

pub fn picture(
  id: Int,
  name: Str = "",
  source: Source = :scene(:dawn),
  shape: Shape = :wide,
) -> Block {
  Block { id, content: :picture(Picture { name, source, shape }) }
}

pub fn photo(id: Int, key: Str, name: Str = "") -> Block { picture(id, name, source: :photo(key)) }

// A GIF of one red pixel.
pub const gif_in_base64 = "R0lGODlhAQABAIAAAP8AAAAAACwAAAAAAQABAAACAkQBADs="
pub const gif_url = "data:image/gif;base64,{gif_in_base64}"

pub fn space_in_vh(id: Int, height: Amount) -> Block { Block { id, content: :space(vh(height)) } }

// Each space is a screen tall, and their ids are 1 and 9.
pub fn between_spaces(blocks: [Block]) -> Story {
  Story { blocks: [space_in_vh(1, 100)] + blocks + [space_in_vh(9, 100)] }
}

// An effect that starts when the page is at its top.
pub fn from_the_top(id: Int, from: Pose, to: Pose, end: Ending) -> Effect {
  Effect { ..fade(id, Anchor { event: :page_top }, end), track: Track(from, to) }
}

// An effect that holds its block in one pose, from the page's top to its bottom.
pub fn holding(id: Int, pose: Pose) -> Effect {
  from_the_top(id, pose, pose, :at(Anchor { event: :page_bottom }))
}

// A paragraph of 60 lines, which fades once its last line is near the top, and then a heading.
pub fn long_read(is_end_revealed: Bool) -> Story {
  text = List.filled_by(60, i => "Line {i + 1}").join("\n")
  fade_away = Effect { ..Preset.fade_away.effect(8), start: reaching(:bottom_reaches, 5) }
  fade_up = Effect {
    ..Preset.fade_up.effect(9),
    start: Anchor { event: :page_bottom, offset: px(-100) },
    end: :at(Anchor { event: :page_bottom }),
  }

  Story {
    blocks: [
      Block { ..text_block(1, :paragraph, text), effects: [fade_away] },
      Block { ..heading(2, "The end"), effects: if is_end_revealed { [fade_up] } else { [] } },
    ],
  }
}

// A reader sees each of these as one character.
pub const characters: List<Text> = [
  "a",
  "W",
  "€",
  "ж",
  "灯",
  "e\u{301}",
  "d\u{30c}",
  "o\u{323}\u{302}",
  "か\u{3099}",
  "कि",
  "น้",
  "\u{1112}\u{1161}\u{11ab}",
  "🌊",
  "🇮🇹",
  "👏🏽",
  "❤\u{fe0f}",
  "1\u{fe0f}\u{20e3}",
  "👨\u{200d}👩\u{200d}👧\u{200d}👦",
  "🏴\u{e0067}\u{e0062}\u{e0077}\u{e006c}\u{e0073}\u{e007f}",
]

pub fn characters_for(picks: [u8]) -> List<Text> {
  picks.map(pick => characters[Int(pick) % characters.size])
}
