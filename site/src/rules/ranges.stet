// The scroll ranges as they're exported: as rows, as CSV and as JSON.
import csv
import fields
import json { Json }
import ./story { Story }
import ./findings { Outcome }
import ./layout { Placed }
import ./look { Easing }
import ./screens { Device }
import ./track { Keyframe }

// `past_bottom` is how far the end lies beyond the bottom of the page, or else 0.
pub data RangeRow {
  screen: Text,
  block_id: Int,
  block: Text,
  effect_id: Int?,
  name: Text,
  start: Int,
  end: Int,
  past_bottom: Int,
}

pub RangeRow is fields.Fields
RangeRow is csv.Csv

// There's a row for each pin and each effect, on each screen. A pin has no `effect_id`.
pub fn range_rows(outcomes: [Outcome]) -> List<RangeRow> { outcomes.flat_map(rows_on) }

fn rows_on(outcome: Outcome) -> List<RangeRow> {
  outcome.layout.blocks.flat_map(placed => rows_of(outcome, placed))
}

fn rows_of(outcome: Outcome, placed: Placed) -> List<RangeRow> {
  var rows = List<RangeRow>()
  if placed.slot.pin_distance > 0 {
    rows.push(row(outcome, placed, none, "Pin", placed.slot.pin_start, placed.slot.pin_end()))
  }

  for timed in placed.effects {
    rows.push(
      row(
        outcome,
        placed,
        timed.effect.id,
        timed.effect.title(),
        timed.range.start,
        timed.range.end,
      )
    )
  }

  rows
}

fn row(
  outcome: Outcome,
  placed: Placed,
  effect_id: Int?,
  name: Str,
  start: Int,
  end: Int,
) -> RangeRow {
  RangeRow {
    screen: outcome.device.label,
    block_id: placed.id,
    block: placed.content.title(),
    effect_id,
    name,
    start,
    end,
    past_bottom: max(end - outcome.layout.max_scroll, 0),
  }
}

pub fn to_csv(outcomes: [Outcome]) -> Text {
  var out = csv.Writer.for_people(',')
  out.write_header<RangeRow>()
  for range in range_rows(outcomes) {
    out.write_record(range) catch _ { panic("a row has only numbers and text") }
  }

  out.take_text()
}

data Export { screens: List<ScreenRanges>, effects: List<Motion> }
Export is Json

data ScreenRanges {
  device: Device,
  width: Int,
  height: Int,
  max_scroll: Int,
  ranges: List<RangeRow>,
}

data Motion { id: Int, easing: Easing, keyframes: List<Keyframe> }

pub fn to_json(story: Story, outcomes: [Outcome]) -> Text {
  measured = outcomes.map(outcome => ScreenRanges {
    device: outcome.device,
    width: outcome.layout.screen.width,
    height: outcome.layout.screen.height,
    max_scroll: outcome.layout.max_scroll,
    ranges: rows_on(outcome),
  })

  effects = story.blocks.flat_map(block => block.effects).map(effect => Motion {
    id: effect.id,
    easing: effect.easing,
    keyframes: effect.track.keyframes,
  })

  json.pretty(json.encode(Export { screens: measured, effects }))
}
