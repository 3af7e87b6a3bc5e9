// The scroll ranges as CSS scroll-driven animations.
import ./layout { Placed }
import ./look { Easing, Pose }
import ./previews { Preview }
import ./screens { Screen }
import ./story { Block, Effect, Story }

// Without the clip, a block that an effect has moved past the page's end would lengthen the page.
const preamble = """
  /* Give each block its class, and put each pinned block inside an element with its -pin class.
     Put them all inside an element with the class story.
     The ranges hold for a page that's laid out as the previews are, at their sizes. */
  .story \{
    overflow: clip;
  }
  """

pub fn to_css(story: Story, previews: [Preview]) -> Text {
  var parts: List<Text> = [preamble]
  for block in story.blocks {
    parts.push(block_rule(block))
    parts.append(block.effects.map(keyframes_rule))
  }

  parts.append(sections_for(previews).map(media_rule))
  parts.join("\n\n") + "\n"
}

// One screen's ranges, and the smallest window that they apply to.
type Section { preview: Preview, least_width: Int, least_height: Int }

spec fn Section.applies_to(self, screen: Screen) -> Bool {
  screen.width >= @least_width and screen.height >= @least_height
}

fn sections_for(previews: [Preview]) -> List<Section> {
  claim is_permutation(result.map(section => section.preview), previews)

  // A window of a preview's size gets that preview's ranges, and no other size's override them.
  claim every i, section in result {
    screen = section.preview.layout.screen
    section.applies_to(screen) and every j in i + 1..result.size {
      if result[j].applies_to(screen) { result[j].preview.layout.screen == screen }
    }
  }

  by_size =
    previews.sorted_by(preview => (preview.layout.screen.width, preview.layout.screen.height))
  sections = by_size.map(preview => section_for(preview, by_size))
  prove sections.map(section => section.preview) == by_size
  sections
}

// A screen's ranges take over halfway from the next narrower one. Screens of one width are told
// apart by their heights.
fn section_for(preview: Preview, all: [Preview]) -> Section {
  spec own = preview.layout.screen
  claim result.preview == preview and result.applies_to(own)
  claim every other in all {
    it = other.layout.screen
    if (it.width, it.height) < (own.width, own.height) { not result.applies_to(it) }
  }

  screen = preview.layout.screen
  var least_width = 0, least_height = 0
  for other in all {
    it = other.layout.screen
    if it.width < screen.width {
      least_width = max(least_width, (it.width + screen.width + 1) / 2)
    } else if it.width == screen.width and it.height < screen.height {
      least_height = max(least_height, (it.height + screen.height + 1) / 2)
    }
  }

  Section { preview, least_width, least_height }
}

// A pin or an effect makes its block a layer, which a browser draws over everything that isn't one.
// So every block is made a layer, and then they're drawn in the page's order.
fn block_rule(block: Block) -> Text {
  comment(block.content.title())
    + rule(".block-{block.id}", [Text("isolation: isolate;")] + animation_of(block.effects))
}

// Adding animations up is what makes several effects combine as `Look.combined` has them do. It's
// also why opacity is a filter, since filters multiply where opacities would add. Wipes are added
// to a clip that leaves room above and below, for the parts of letters that stick out of a line.
fn animation_of(effects: [Effect]) -> List<Text> {
  if effects.is_empty() { return [] }

  animations = effects.map(effect => "effect-{effect.id} {curve(effect.easing)} both")
  [
    "clip-path: inset(-50vh 0);",
    "animation: {animations.join(", ")};",
    "animation-composition: add;",
    "animation-timeline: scroll(root);",
  ]
}

// These are the polynomials of `Easing.apply`.
table curve(easing: Easing) -> Str {
  :linear      => "linear"
  :ease_in     => "cubic-bezier(0.333, 0, 0.667, 0.333)"
  :ease_out    => "cubic-bezier(0.333, 0.667, 0.667, 1)"
  :ease_in_out => "cubic-bezier(0.333, 0, 0.667, 1)"
}

fn keyframes_rule(effect: Effect) -> Text {
  frames =
    effect.track.keyframes.map(keyframe => rule("{keyframe.at}%", declarations(keyframe.pose)))
  rule("@keyframes effect-{effect.id}", frames)
}

fn declarations(pose: Pose) -> List<Text> {
  [
    "filter: opacity({pose.opacity}%);",
    "translate: {pose.x}vw {pose.y}vh;",
    "scale: {pose.scale}%;",
    "clip-path: inset(0 {pose.cover}% 0 0);",
  ]
}

fn media_rule(section: Section) -> Text {
  (preview, screen) = (section.preview, section.preview.layout.screen)
  var query = "@media (min-width: {section.least_width}px)"
  if section.least_height > 0 { query.add(" and (min-height: {section.least_height}px)") }
  comment("{preview.device.label}, {screen.width} by {screen.height}")
    + rule(query, preview.layout.blocks.flat_map(range_rules))
}

fn range_rules(placed: Placed) -> List<Text> {
  var rules = List<Text>()
  (selector, slot) = (".block-{placed.id}", placed.slot)
  if slot.pin_distance > 0 {
    rules.push(
      comment(placed.content.title())
        + rule("{selector}-pin", ["height: {slot.height + slot.pin_distance}px;"])
    )
    rules.push(rule(selector, ["position: sticky;", "top: {slot.top_at(slot.pin_start)}px;"]))
  }

  if not placed.effects.is_empty() {
    ranges = placed.effects.map(timed => "{timed.range.start}px {timed.range.end}px")
    rules.push(rule(selector, ["animation-range: {ranges.join(", ")};"]))
  }

  rules
}

fn rule(head: Str, body: [Text]) -> Text {
  lines = body.join("\n").lines().map(line => "  {line}\n")
  "{head} \{\n{lines.join("")}}"
}

// A designer's words mustn't end the comment, or a <style> element that it's pasted into.
fn comment(text: Str) -> Text { "/* {text.replace("/", " ")} */\n" }
