import ./findings { try_everywhere }
import ./fixtures { pinned_story }
import ./screens { px }

test "the CSV has each pin and effect on each screen" {
  expect to_csv(try_everywhere(pinned_story())).lines() == [
    "screen,block_id,block,effect_id,name,start,end,past_bottom",
    "Phone,2,Space,,Pin,912,1212,0",
    "Phone,2,Space,9,Fade,912,2212,88",
    "Tablet,2,Space,,Pin,824,1324,0",
    "Tablet,2,Space,9,Fade,824,2124,0",
    "Desktop,2,Space,,Pin,824,1324,0",
    "Desktop,2,Space,9,Fade,824,2124,0",
  ]
}

test "a name can't run as a formula, and a negative start stays a number" {
  var odd = pinned_story()
  odd.blocks[1].effects[0].name = "=1"
  odd.blocks[1].effects[0].start.offset = px(-1000)
  line = to_csv(try_everywhere(odd)).lines()[2].replace(`"`, "")
  expect line == "Phone,2,Space,9,'=1,-88,1212,0"
}

test "the JSON has the screens, the ranges and the keyframes" {
  read = json.decode<Export>(to_json(pinned_story(), try_everywhere(pinned_story())))
  expect read.screens[0]
    is ScreenRanges { device: :phone, width: 375, height: 600, max_scroll: 2124, .. }
  expect read.screens.map(screen => screen.ranges[1].end) == [2212, 2124, 2124]
  expect read.effects[0].keyframes.map(keyframe => keyframe.pose.opacity) == [0, 100]
}
