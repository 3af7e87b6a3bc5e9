import ./fixtures { pinned_story }
import ./previews { previews_of }
import ./sketches { Sketch, story_of }

fn on_one_line(story: Story) -> Text { to_css(story, previews_of(story)).words().list().join(" ") }

test "a pin is sticky inside a taller wrapper, and an effect has its range" {
  sheet = on_one_line(pinned_story())
  expect sheet.contains(`@media (min-width: 0px) { /* Space */ .block-2-pin { height: 500px; }`)
  expect sheet.contains(
    `{ position: sticky; top: 200px; } .block-2 { animation-range: 912px 2212px; }`
  )
  expect sheet.contains(`@keyframes effect-9 { 0% { filter: opacity(0%);`)
}

test "a block with no pin or effect is named too, and is a layer like the rest" {
  expect on_one_line(pinned_story()).contains(`/* Space */ .block-3 { isolation: isolate; }`)
}

test "the screens go from narrow to wide, whatever they're called" {
  var rotated = pinned_story()
  rotated.screens.tablet = Screen { width: 301, height: 900 }
  sheet = on_one_line(rotated)
  expect sheet.contains("Tablet, 301 by 900 */ @media (min-width: 0px)")
  expect sheet.contains("Phone, 375 by 600 */ @media (min-width: 338px)")
}

test "two screens of one width are told apart by their heights" {
  var twins = pinned_story()
  twins.screens.tablet = Screen { width: 1440, height: 1200 }
  sheet = on_one_line(twins)
  expect sheet.contains(`Desktop, 1440 by 1000 */ @media (min-width: 908px) {`)
  expect sheet.contains(
    `Tablet, 1440 by 1200 */ @media (min-width: 908px) and (min-height: 1100px) {`
  )
}

test "each screen's section has each pin and effect once" (sketch: Sketch) {
  story = story_of(sketch)
  previews = previews_of(story)
  parts = to_css(story, previews).split_text("\n\n")
  for preview in previews {
    sections = parts.filter(part => part.starts_with("/* {preview.device.label}, "))
    expect sections.size == 1

    lines = sections[0].lines().map(line => "{line.trim()}")
    pinned = preview.layout.blocks.filter(placed => placed.slot.pin_distance > 0)
    expect lines.filter(line => line.starts_with("height: "))
      == pinned.map(placed => "height: {placed.extent.height + placed.slot.pin_distance}px;")

    ranges = preview.layout.blocks.flat_map(placed => placed.effects.map(timed => timed.range))
    expect lines
        .filter_map(line => line.strip_prefix("animation-range: ")?.strip_suffix(";"))
        .join(", ")
      == ranges.map(range => "{range.start}px {range.end}px").join(", ")
  }
}

expect declarations(Pose { opacity: 1, x: 2, y: 3, scale: 40, cover: 5 }).join(" ")
  == "filter: opacity(1%); translate: 2vw 3vh; scale: 40%; clip-path: inset(0 5% 0 0);"

expect comment("a */ </style>") == "/* a *  < style> */\n"
