// Interpolates the rainfall table: first to a return period, and then to a duration.
import ./rainfall { Table, Total }
import ./units { Depth, FineDepth, Minutes, Years, hundredth }

const whole_weight = 1_000_000_000

// How far a return period is from one column of the table toward the next.
type Weight = Int where 0 <= it <= whole_weight

pub data Point { minutes: Minutes, total: Total }

// The total rain for each of the table's durations, at one return period.
pub type Curve { pub readonly points: List<Point> }
  claim @points.size > 0
  claim every i in 0..@points.size {
    every j in i + 1..@points.size {
      @points[i].minutes < @points[j].minutes and @points[i].total <= @points[j].total
    }
  }

// Returns none for a return period that's beyond the table.
pub fn Curve.of(table: Table, years: Years) -> Curve? {
  spec grid = table.grid
  claim (result is not none) == (grid.years[0] <= years <= grid.years[grid.years.size - 1])
  claim if result is some(curve) {
    curve.points.size == grid.rows.size
      and every at, row in grid.rows { curve.points[at].minutes == row.minutes }
  }

  // A storm has at least the rain of any commoner one, and at most that of any rarer one. So a
  // return period that's in the table gets exactly its column.
  claim if result is some(curve) {
    every at, row in grid.rows {
      every column, period in grid.years {
        (if period <= years { row.totals[column] <= curve.points[at].total })
          and (if period >= years { row.totals[column] >= curve.points[at].total })
      }
    }
  }

  // Any other is blended from the columns on either side of it, and from no others.
  claim if result is some(curve) {
    every column in 1..grid.years.size {
      if grid.years[column - 1] < years < grid.years[column] {
        weight = weight_between(grid.years[column - 1], years, grid.years[column])
        every at, row in grid.rows {
          curve.points[at].total == blend(row.totals[column - 1], row.totals[column], weight)
        }
      }
    }
  }

  periods = table.grid.years
  right = try periods.find_where(period => period >= years)
  if periods[right] == years { return between_columns(table, right, right, 0) }
  if right == 0 { return none }

  between_columns(
    table,
    right - 1,
    right,
    weight_between(periods[right - 1], years, periods[right]),
  )
}

fn weight_between(commoner: Years, years: Years, rarer: Years) -> Weight {
  share = log_share(F64(commoner), F64(years), F64(rarer))
  (share * F64(whole_weight)).round().to_int(0, whole_weight)
    else panic("the return period is between the two columns")
}

fn between_columns(table: Table, left: Size, right: Size, weight: Weight) -> Curve {
  require left <= right < table.grid.years.size

  points = table.grid.rows.map(row => {
    Point { minutes: row.minutes, total: blend(row.totals[left], row.totals[right], weight) }
  })

  Curve { points }
}

// This works in whole numbers so that rounding can't put two durations out of order.
fn blend(low: Total, high: Total, weight: Weight) -> Total {
  // It's the nearest hundredth to the straight line from `low` to `high`.
  claim -whole_weight < 2 * ((result - low) * whole_weight - (high - low) * weight) <= whole_weight

  (low * (whole_weight - weight) + high * weight + whole_weight / 2) / whole_weight
}

// How far `value` is from `low` toward `high` on a logarithmic axis, from 0 to 1.
fn log_share(low: F64, value: F64, high: F64) -> F64 { (value / low).ln() / (high / low).ln() }

pub fn Curve.shortest(self) -> Minutes { @points[0].minutes }

pub fn Curve.longest(self) -> Minutes { @points[@points.size - 1].minutes }

// A storm has at least the rain of any shorter one, and at most that of any longer one. So a
// duration that's in the table gets exactly its total.
pub spec fn Curve.allows(self, minutes: Int, depth: Int) -> Bool {
  every point in @points {
    (if point.minutes <= minutes { point.total <= depth })
      and (if point.minutes >= minutes { point.total >= depth })
  }
}

// The rain in the wettest stretch of this length, to the nearest hundredth.
pub fn Curve.depth(self, minutes: Minutes) -> Depth {
  require minutes <= @longest()
  claim @allows(minutes, result)
  claim -hundredth < 2 * (result * hundredth - @fine_depth(minutes)) <= hundredth

  (@fine_depth(minutes) + hundredth / 2) / hundredth
}

// The same, before it's rounded.
pub fn Curve.fine_depth(self, minutes: Minutes) -> FineDepth {
  require minutes <= @longest()
  claim every point in @points {
    (if point.minutes <= minutes { point.total * hundredth <= result })
      and (if point.minutes >= minutes { point.total * hundredth >= result })
  }

  at = @points.partition_point(point => point.minutes < minutes)
  longer = @points[at]
  if longer.minutes == minutes { return longer.total * hundredth }

  // The table says nothing about shorter bursts, so rain is steady within its first duration.
  if at == 0 {
    return (longer.total * hundredth).mul_div(minutes, longer.minutes, :floor) else never
  }

  shorter = @points[at - 1]
  share = log_share(F64(shorter.minutes), F64(minutes), F64(longer.minutes))
  estimate = F64(shorter.total) * (F64(longer.total) / F64(shorter.total)).pow(share)

  // Cutting toward the nearest hundredth drops a float's error from a depth that should be whole,
  // and never changes which hundredth is nearest.
  nearest = estimate.round()
  fine = nearest * F64(hundredth) + ((estimate - nearest) * F64(hundredth)).trunc()
  fine.to_int(shorter.total * hundredth, longer.total * hundredth)
    else panic("the duration is between the two rows")
}
