// The scroll ranges as they're exported: as rows, as CSV and as JSON.
import csv
import fields
import json { Json }
import ./layout { Placed }
import ./look { Easing }
import ./previews { Preview }
import ./screens { Device }
import ./story { Story }
import ./track { Keyframe }

// `past_bottom` is how far the end lies beyond the bottom of the page, or else 0.
pub data RangeRow {
  screen: Text,
  block_id: Int,
  block: Text,
  effect_id: Int?,
  name: Text,
  start: Int,
  end: Int,
  past_bottom: Int,
}

pub RangeRow is fields.Fields
RangeRow is csv.Csv

// Each pin and effect on this screen has a row, with the numbers that its preview plays.
spec fn has_every_range(rows: [RangeRow], preview: Preview) -> Bool {
  every placed in preview.layout.blocks { has_ranges_of(rows, preview, placed) }
}

spec fn has_ranges_of(rows: [RangeRow], preview: Preview, placed: Placed) -> Bool {
  slot = placed.slot
  (slot.pin_distance == 0 or any it in rows {
    says(it, preview, placed, none, slot.pin_start, slot.pin_start + slot.pin_distance)
  })
    and every timed in placed.effects {
      any it in rows {
        says(it, preview, placed, timed.effect.id, timed.range.start, timed.range.end)
      }
    }
}

spec fn says(
  it: RangeRow,
  preview: Preview,
  placed: Placed,
  effect_id: Int?,
  start: Int,
  end: Int,
) -> Bool {
  it.screen == preview.device.label
    and it.block_id == placed.id
    and it.effect_id == effect_id
    and it.start == start
    and it.end == end
    and it.past_bottom
      == if end > preview.layout.max_scroll { end - preview.layout.max_scroll } else { 0 }
}

spec fn range_count(placed: Placed) -> Int {
  placed.effects.size + if placed.slot.pin_distance > 0 { 1 } else { 0 }
}

// There's a row for each pin and each effect, on each screen. A pin has no `effect_id`.
pub fn range_rows(previews: [Preview]) -> List<RangeRow> {
  claim every preview in previews { has_every_range(result, preview) }
  claim result.size == previews.sum(preview => preview.layout.blocks.sum(range_count))

  previews.flat_map(rows_on)
}

fn rows_on(preview: Preview) -> List<RangeRow> {
  claim has_every_range(result, preview) and result.size == preview.layout.blocks.sum(range_count)

  preview.layout.blocks.flat_map(placed => rows_of(preview, placed))
}

fn rows_of(preview: Preview, placed: Placed) -> List<RangeRow> {
  claim has_ranges_of(result, preview, placed) and result.size == range_count(placed)

  var rows = List<RangeRow>()
  if placed.slot.pin_distance > 0 {
    rows.push(row(preview, placed, none, "Pin", placed.slot.pin_start, placed.slot.pin_end()))
  }

  for timed in placed.effects {
    rows.push(
      row(
        preview,
        placed,
        timed.effect.id,
        timed.effect.title(),
        timed.range.start,
        timed.range.end,
      )
    )
  }

  rows
}

fn row(
  preview: Preview,
  placed: Placed,
  effect_id: Int?,
  name: Str,
  start: Int,
  end: Int,
) -> RangeRow {
  RangeRow {
    screen: preview.device.label,
    block_id: placed.id,
    block: placed.content.title(),
    effect_id,
    name,
    start,
    end,
    past_bottom: max(end - preview.layout.max_scroll, 0),
  }
}

pub fn to_csv(previews: [Preview]) -> Text {
  var out = csv.Writer.for_people(',')
  out.write_header<RangeRow>()
  for range in range_rows(previews) {
    out.write_record(range) catch _ { panic("a row has only numbers and text") }
  }

  out.take_text()
}

data Export { screens: List<ScreenRanges>, effects: List<Motion> }
Export is Json

data ScreenRanges {
  device: Device,
  width: Int,
  height: Int,
  max_scroll: Int,
  ranges: List<RangeRow>,
}

data Motion { id: Int, easing: Easing, keyframes: List<Keyframe> }

pub fn to_json(story: Story, previews: [Preview]) -> Text {
  json.pretty(json.encode(export_of(story, previews)))
}

fn export_of(story: Story, previews: [Preview]) -> Export {
  claim result.screens.size == previews.size
  claim every i, preview in previews {
    (it, page) = (result.screens[i], preview.layout)
    it.device == preview.device
      and (it.width, it.height, it.max_scroll)
        == (page.screen.width, page.screen.height, page.max_scroll)
      and has_every_range(it.ranges, preview)
      and it.ranges.size == page.blocks.sum(range_count)
  }

  measured = previews.map(preview => ScreenRanges {
    device: preview.device,
    width: preview.layout.screen.width,
    height: preview.layout.screen.height,
    max_scroll: preview.layout.max_scroll,
    ranges: rows_on(preview),
  })

  effects = story.blocks.flat_map(block => block.effects).map(effect => Motion {
    id: effect.id,
    easing: effect.easing,
    keyframes: effect.track.keyframes,
  })

  Export { screens: measured, effects }
}
