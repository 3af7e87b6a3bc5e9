import ./fixtures { pinned_story }
import ./previews { previews_of }
import ./screens { px }
import ./sketches { Sketch, story_of }

test "the CSV has each pin and effect on each screen" {
  expect to_csv(previews_of(pinned_story())).lines() == [
    "screen,block_id,block,effect_id,name,start,end,past_bottom",
    "Phone,2,Space,,Pin,912,1212,0",
    "Phone,2,Space,9,Fade,912,2212,88",
    "Tablet,2,Space,,Pin,824,1324,0",
    "Tablet,2,Space,9,Fade,824,2124,0",
    "Desktop,2,Space,,Pin,824,1324,0",
    "Desktop,2,Space,9,Fade,824,2124,0",
  ]
}

test "a name can't run as a formula, and a negative start stays a number" {
  var odd = pinned_story()
  odd.blocks[1].effects[0].name = "=1"
  odd.blocks[1].effects[0].start.offset = px(-1000)
  line = to_csv(previews_of(odd)).lines()[2].replace(`"`, "")
  expect line == "Phone,2,Space,9,'=1,-88,1212,0"
}

test "the JSON has the screens, the ranges and the keyframes" {
  read = json.decode<Export>(to_json(pinned_story(), previews_of(pinned_story())))
  expect read.screens[0]
    is ScreenRanges { device: :phone, width: 375, height: 600, max_scroll: 2124, .. }
  expect read.screens.map(screen => screen.ranges[1].end) == [2212, 2124, 2124]
  expect read.effects[0].keyframes.map(keyframe => keyframe.pose.opacity) == [0, 100]
}

// A title that a spreadsheet would take for a number or a formula is written with a ' before it.
fn rows_in(sheet: Str) -> List<RangeRow> {
  csv.decode<RangeRow>(sheet, ',', records: csv.RecordOptions { unescape_formulas: true })
}

test "the CSV and the JSON read back as the rows that are proved" (sketch: Sketch) {
  story = story_of(sketch)
  previews = previews_of(story)
  expect rows_in(to_csv(previews)) == range_rows(previews)

  read = json.decode<Export>(to_json(story, previews))
  expect read.screens.flat_map(screen => screen.ranges) == range_rows(previews)
  expect read.effects.map(motion => motion.id) == story.ids().filter(id => story.block(id) is none)
  for motion in read.effects {
    effect = story.effect(motion.id) else panic("it's in the story")
    expect motion.easing == effect.easing and motion.keyframes == effect.track.keyframes
  }
}

test "a comma or a quote in a name shifts no column" {
  var odd = pinned_story()
  odd.blocks[1].effects[0].name = `Now, "fade"`
  previews = previews_of(odd)
  expect rows_in(to_csv(previews)) == range_rows(previews)
}
