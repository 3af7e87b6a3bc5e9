import json
import ./story { Story }

test "a story that was saved before there was a list gets the usual twelve" {
  older = Story.read(`{"blocks":[]}`) else panic("it opens")
  expect older.sizes.map(size => "{size.width}x{size.height}").join(" ")
    == "320x568 360x800 375x667 390x844 430x932 844x390 768x1024 820x1180 1280x720 1440x900 1920x1080 2560x1440"
}

test "any list is read back as it was saved" (sizes: Sizes) {
  expect Story.read(json.encode(Story { sizes }))?.sizes == sizes
}

expect Story.read(json.encode(Story { sizes: [] }))?.sizes.size == 0

fn saved_with(widths: [Int]) -> Text {
  "\{\"sizes\":[{widths.map(width => "\{\"width\":{width},\"height\":500}").join(",")}]}"
}

test "a saved list with a repeat, a size beyond the limits or too many sizes isn't read" {
  expect Story.read(saved_with(List.filled_by(24, i => 240 + i))) is not none
  expect Story.read(saved_with(List.filled_by(25, i => 240 + i))) is none
  expect Story.read(saved_with([300, 400, 300])) is none
  expect Story.read(saved_with([239])) is none
}

test read_size {
  "390 × 844"  => Screen { width: 390, height: 844 }
  " 240X3840 " => Screen { width: 240, height: 3840 }
  "239x500"    => none
  "500x3841"   => none
  "500"        => none
  "500x500x5"  => none
  "500.5x500"  => none
}

test "a list's own labels make that list" (sizes: Sizes) {
  expect read_sizes(sizes.map(size => size.label())) == (sizes, none)
}

test "a repeat, a size beyond the limits and a twenty-fifth are left out" {
  first = Screen { width: 300, height: 500 }
  expect read_sizes(["300 × 500", "300x500"]) == ([first], :repeated(first))
  expect read_sizes(["200x500", "300x500"]) == ([first], :not_a_size("200x500"))

  (sizes, refusal) = read_sizes(List.filled_by(25, i => "{300 + i}x500"))
  expect sizes.size == 24 and sizes[0] == first and refusal == :too_many
}
