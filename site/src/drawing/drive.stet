// Lays the stretches out to scale along the chainage.
import ../rules/chainage { Meters }
import ../rules/stretches { Stretch }

// The shortest stretch is this many rem wide, which is room for its ratings and for a finger.
const narrowest = 3.5

// Browsers can't lay out just any width, and a stretch may be a centimeter long.
const widest_chart = 4000.0

// Where a stretch begins and how long it is, in percent of the way from the first From to the last
// To.
pub data Bar { left: F64, width: F64 }

// `least_width` is how many rem the chart takes if every stretch is to be read.
pub data Layout { bars: List<Bar>, least_width: F64 }

// The stretches are in order of chainage.
pub fn lay_out(stretches: [Stretch]) -> Layout {
  first = stretches.first() else return Layout { bars: [], least_width: 0.0 }
  whole = length(first.from, stretches[stretches.size - 1].to)
  bars = stretches.map(stretch => Bar {
    left: 100.0 * length(first.from, stretch.from) / whole,
    width: 100.0 * length(stretch.from, stretch.to) / whole,
  })

  var least_width = 0.0
  for bar in bars {
    least_width = max(least_width, narrowest * 100.0 / bar.width)
  }

  Layout { bars, least_width: min(least_width, widest_chart) }
}

fn length(from: Meters, to: Meters) -> F64 { F64(to.units - from.units) }

test "lengths and gaps are to scale, and the shortest stretch sets the width" {
  first = Stretch { id: 1, from: 1000, to: 1020, heading: 0 }
  expect lay_out([first, Stretch { ..first, from: 1100, to: 1400 }]) == Layout {
    bars: [Bar { left: 0.0, width: 5.0 }, Bar { left: 25.0, width: 75.0 }],
    least_width: 70.0,
  }

  expect lay_out([first, Stretch { ..first, from: 99_000, to: 99_000.01 }]).least_width
    == widest_chart
}
