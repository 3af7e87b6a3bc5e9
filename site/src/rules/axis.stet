// The stretch of scroll positions that the timeline shows.
import ./layout { Layout }

pub data Axis { from: Int, to: Int } where from < to

// It takes in the whole page and whatever sticks out of it, with a margin at each end.
pub fn Axis.around(page: Layout) -> Axis {
  var from = 0, to: Int = max(page.max_scroll, 100)
  for placed in page.blocks {
    if placed.slot.pin_distance > 0 { to = max(to, placed.slot.pin_end()) }
    for timed in placed.effects {
      from = min(from, timed.range.start)
      to = max(to, timed.range.end)
    }
  }

  margin = (to - from) / 60
  Axis { from: from - margin, to: to + 4 * margin }
}

pub fn Axis.length(self) -> Int { @to - @from }

// Round numbers to label the axis with, from 0 on, with at most `most` gaps between them.
pub fn Axis.ticks(self, most: Int) -> List<Int> {
  step = round_step(@length().ceil_div(most))
  List.filled_by(@to / step + 1, i => i * step)
}

fn round_step(least: Int) -> Int {
  var power = 10
  loop {
    for factor in [1, 2, 5] {
      if factor * power >= least { return factor * power }
    }

    power *= 10
  }
}

expect Axis { from: -50, to: 2100 }.ticks(8) == [0, 500, 1000, 1500, 2000]
expect Axis { from: 0, to: 60 }.ticks(3) == [0, 20, 40, 60]
