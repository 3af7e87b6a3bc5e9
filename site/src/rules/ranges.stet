// The scroll ranges as they're exported: as rows, as CSV and as JSON.
import csv
import fields
import json { Json }
import ./story { Story }
import ./previews { Outcome }
import ./layout { Placed }
import ./look { Easing }
import ./screens { Device }
import ./track { Keyframe }

// `past_bottom` is how far the end lies beyond the bottom of the page, or else 0.
pub data RangeRow {
  screen: Text,
  block_id: Int,
  block: Text,
  effect_id: Int?,
  name: Text,
  start: Int,
  end: Int,
  past_bottom: Int,
}

pub RangeRow is fields.Fields
RangeRow is csv.Csv

// Each pin and effect on this screen has a row, with the numbers that its preview plays.
spec fn has_every_range(rows: [RangeRow], outcome: Outcome) -> Bool {
  every placed in outcome.layout.blocks { has_ranges_of(rows, outcome, placed) }
}

spec fn has_ranges_of(rows: [RangeRow], outcome: Outcome, placed: Placed) -> Bool {
  slot = placed.slot
  (slot.pin_distance == 0 or any it in rows {
    says(it, outcome, placed, none, slot.pin_start, slot.pin_start + slot.pin_distance)
  })
    and every timed in placed.effects {
      any it in rows {
        says(it, outcome, placed, timed.effect.id, timed.range.start, timed.range.end)
      }
    }
}

spec fn says(
  it: RangeRow,
  outcome: Outcome,
  placed: Placed,
  effect_id: Int?,
  start: Int,
  end: Int,
) -> Bool {
  it.screen == outcome.device.label
    and it.block_id == placed.id
    and it.effect_id == effect_id
    and it.start == start
    and it.end == end
    and it.past_bottom
      == if end > outcome.layout.max_scroll { end - outcome.layout.max_scroll } else { 0 }
}

spec fn range_count(placed: Placed) -> Int {
  placed.effects.size + if placed.slot.pin_distance > 0 { 1 } else { 0 }
}

// There's a row for each pin and each effect, on each screen. A pin has no `effect_id`.
pub fn range_rows(outcomes: [Outcome]) -> List<RangeRow> {
  claim every outcome in outcomes { has_every_range(result, outcome) }
  claim result.size == outcomes.sum(outcome => outcome.layout.blocks.sum(range_count))

  outcomes.flat_map(rows_on)
}

fn rows_on(outcome: Outcome) -> List<RangeRow> {
  claim has_every_range(result, outcome) and result.size == outcome.layout.blocks.sum(range_count)

  outcome.layout.blocks.flat_map(placed => rows_of(outcome, placed))
}

fn rows_of(outcome: Outcome, placed: Placed) -> List<RangeRow> {
  claim has_ranges_of(result, outcome, placed) and result.size == range_count(placed)

  var rows = List<RangeRow>()
  if placed.slot.pin_distance > 0 {
    rows.push(row(outcome, placed, none, "Pin", placed.slot.pin_start, placed.slot.pin_end()))
  }

  for timed in placed.effects {
    rows.push(
      row(
        outcome,
        placed,
        timed.effect.id,
        timed.effect.title(),
        timed.range.start,
        timed.range.end,
      )
    )
  }

  rows
}

fn row(
  outcome: Outcome,
  placed: Placed,
  effect_id: Int?,
  name: Str,
  start: Int,
  end: Int,
) -> RangeRow {
  RangeRow {
    screen: outcome.device.label,
    block_id: placed.id,
    block: placed.content.title(),
    effect_id,
    name,
    start,
    end,
    past_bottom: max(end - outcome.layout.max_scroll, 0),
  }
}

pub fn to_csv(outcomes: [Outcome]) -> Text {
  var out = csv.Writer.for_people(',')
  out.write_header<RangeRow>()
  for range in range_rows(outcomes) {
    out.write_record(range) catch _ { panic("a row has only numbers and text") }
  }

  out.take_text()
}

data Export { screens: List<ScreenRanges>, effects: List<Motion> }
Export is Json

data ScreenRanges {
  device: Device,
  width: Int,
  height: Int,
  max_scroll: Int,
  ranges: List<RangeRow>,
}

data Motion { id: Int, easing: Easing, keyframes: List<Keyframe> }

pub fn to_json(story: Story, outcomes: [Outcome]) -> Text {
  json.pretty(json.encode(export_of(story, outcomes)))
}

fn export_of(story: Story, outcomes: [Outcome]) -> Export {
  claim result.screens.size == outcomes.size
  claim every i, outcome in outcomes {
    (it, page) = (result.screens[i], outcome.layout)
    it.device == outcome.device
      and (it.width, it.height, it.max_scroll)
        == (page.screen.width, page.screen.height, page.max_scroll)
      and has_every_range(it.ranges, outcome)
      and it.ranges.size == page.blocks.sum(range_count)
  }

  measured = outcomes.map(outcome => ScreenRanges {
    device: outcome.device,
    width: outcome.layout.screen.width,
    height: outcome.layout.screen.height,
    max_scroll: outcome.layout.max_scroll,
    ranges: rows_on(outcome),
  })

  effects = story.blocks.flat_map(block => block.effects).map(effect => Motion {
    id: effect.id,
    easing: effect.easing,
    keyframes: effect.track.keyframes,
  })

  Export { screens: measured, effects }
}
