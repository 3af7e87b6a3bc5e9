// The scroll ranges as CSS scroll-driven animations.
import ./findings { Outcome }
import ./layout { Placed }
import ./look { Easing, Pose }
import ./story { Block, Effect, Story }

const preamble = """
  /* Give each block its class, and put each pinned block inside an element with its -pin class.
     The ranges hold for a page that's laid out as the previews are, at their sizes. */
  """

pub fn to_css(story: Story, outcomes: [Outcome]) -> Text {
  var parts: List<Text> = [preamble]
  for block in story.blocks {
    if block.effects.is_empty() { continue }
    parts.push(animation_rule(block))
    parts.append(block.effects.map(keyframes_rule))
  }

  // Each screen's ranges take over halfway from the next narrower one.
  by_width = outcomes.sorted_by(outcome => outcome.layout.screen.width)
  for i, outcome in by_width {
    from = if i == 0 {
      0
    } else {
      (by_width[i - 1].layout.screen.width + outcome.layout.screen.width + 1) / 2
    }

    parts.push(media_rule(outcome, from))
  }

  parts.join("\n\n") + "\n"
}

// Adding animations up is what makes several effects combine as `Look.combined` has them do. It's
// also why opacity is a filter, since filters multiply where opacities would add.
fn animation_rule(block: Block) -> Text {
  animations = block.effects.map(effect => "effect-{effect.id} {curve(effect.easing)} both")
  comment(block.content.title()) + rule(".block-{block.id}", [
    "clip-path: inset(0);",
    "animation: {animations.join(", ")};",
    "animation-composition: add;",
    "animation-timeline: scroll(root);",
  ])
}

// These are the polynomials of `Easing.apply`.
table curve(easing: Easing) -> Str {
  :linear      => "linear"
  :ease_in     => "cubic-bezier(0.333, 0, 0.667, 0.333)"
  :ease_out    => "cubic-bezier(0.333, 0.667, 0.667, 1)"
  :ease_in_out => "cubic-bezier(0.333, 0, 0.667, 1)"
}

fn keyframes_rule(effect: Effect) -> Text {
  frames =
    effect.track.keyframes.map(keyframe => rule("{keyframe.at}%", declarations(keyframe.pose)))
  rule("@keyframes effect-{effect.id}", frames)
}

fn declarations(pose: Pose) -> List<Text> {
  [
    "filter: opacity({pose.opacity}%);",
    "translate: {pose.x}vw {pose.y}vh;",
    "scale: {pose.scale}%;",
    "clip-path: inset(0 {pose.cover}% 0 0);",
  ]
}

fn media_rule(outcome: Outcome, least_width: Int) -> Text {
  screen = outcome.layout.screen
  comment("{outcome.device.label}, {screen.width} by {screen.height}")
    + rule("@media (min-width: {least_width}px)", outcome.layout.blocks.flat_map(range_rules))
}

fn range_rules(placed: Placed) -> List<Text> {
  var rules = List<Text>()
  (selector, slot) = (".block-{placed.id}", placed.slot)
  if slot.pin_distance > 0 {
    rules.push(
      comment(placed.content.title())
        + rule("{selector}-pin", ["height: {slot.height + slot.pin_distance}px;"])
    )
    rules.push(rule(selector, ["position: sticky;", "top: {slot.top_at(slot.pin_start)}px;"]))
  }

  if not placed.effects.is_empty() {
    ranges = placed.effects.map(timed => "{timed.range.start}px {timed.range.end}px")
    rules.push(rule(selector, ["animation-range: {ranges.join(", ")};"]))
  }

  rules
}

fn rule(head: Str, body: [Text]) -> Text {
  lines = body.join("\n").lines().map(line => "  {line}\n")
  "{head} \{\n{lines.join("")}}"
}

// A designer's words mustn't end the comment, or a <style> element that it's pasted into.
fn comment(text: Str) -> Text { "/* {text.replace("/", " ")} */\n" }
