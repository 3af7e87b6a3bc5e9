import json
import ./story { Story }

test "a story that was saved before there was a list gets the usual twelve" {
  older = Story.read(`{"blocks":[]}`) else panic("it opens")
  expect older.sizes.map(size => "{size.width}x{size.height}").join(" ")
    == "320x568 360x800 375x667 390x844 430x932 844x390 768x1024 820x1180 1280x720 1440x900 1920x1080 2560x1440"
}

test "any list is read back as it was saved" (sizes: Sizes) {
  expect Story.read(json.encode(Story { sizes }))?.sizes == sizes
}

expect Story.read(json.encode(Story { sizes: [] }))?.sizes.size == 0

fn saved_with(widths: [Int]) -> Text {
  "\{\"sizes\":[{widths.map(width => "\{\"width\":{width},\"height\":500}").join(",")}]}"
}

test "a saved list with a repeat, a size beyond the limits or too many sizes isn't read" {
  expect Story.read(saved_with(List.filled_by(24, i => 240 + i))) is not none
  expect Story.read(saved_with(List.filled_by(25, i => 240 + i))) is none
  expect Story.read(saved_with([300, 400, 300])) is none
  expect Story.read(saved_with([239])) is none
}
