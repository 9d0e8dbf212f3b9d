// Keeps track of the demand that stock has met, a stretch of days at a time, so that the work
// doesn't grow with the number of days. Days are numbered from the count, and amounts are in parts
// of a tablet, so that a day's demand is a whole number.
import ./packs { Tablets }

pub type Day = Int where it >= 0

// The days from the end of day `after` to the end of day `until`. Stock only arrives at the start
// of a stretch, so the demand that's `unmet` is always its last.
pub data Stretch { after: Day, until: Day, unmet: i128 }

// Returns the stretch's last day that's fully supplied, or the day before it if there's none.
pub fn Stretch.last_supplied(self, daily: Tablets) -> i128 {
  if @unmet == 0 { @until } else { (i128(daily) * @until - @unmet) / daily }
}

pub fn Stretch.unmet_after(self, day: Int, daily: Tablets) -> i128 {
  min(@unmet, i128(daily) * max(@until - day, 0))
}

// Whether they follow one another from the count to the last day that can be numbered.
pub spec fn hold_all_time(stretches: [Stretch]) -> Bool {
  stretches.size > 0
    and stretches[0].after == 0
    and stretches[stretches.size - 1].until == Int.max_value()
    and (every stretch in stretches { stretch.after < stretch.until })
    and every i in 1..stretches.size { stretches[i - 1].until == stretches[i].after }
}

pub type Demand {
  pub readonly stretches: List<Stretch>,
  skips: List<Size>,  // From each stretch up to the one that this names, all demand is met.
}

// Makes a stretch from each of the days to the next, with no demand met yet.
pub fn Demand.new(days: [Day], daily: Tablets) -> Demand {
  Demand {
    stretches: List.filled_by(days.size - 1, at => {
      Stretch {
        after: days[at],
        until: days[at + 1],
        unmet: i128(daily) * (days[at + 1] - days[at]),
      }
    }),
    skips: List.filled_by(days.size, at => at),
  }
}

// Meets the earliest unmet demand in the stretches `first..end`, as far as the stock goes, and
// returns how much that used.
pub fn Demand.meet(edit self, first: Size, end: Size, stock: i128) -> i128 {
  var left = stock, at = first
  while at < end and left > 0 {
    given = min(left, @stretches[at].unmet)
    @stretches[at].unmet -= given
    left -= given
    if left > 0 { at = @skip(at) }
  }

  stock - left
}

// Returns the next stretch to try after one whose demand is all met. It shortens the way there, so
// that many lots don't each walk through the same stretches.
fn Demand.skip(edit self, met: Size) -> Size {
  if @skips[met] == met { @skips[met] = met + 1 }
  var at = met
  while @skips[at] != at {
    @skips[at] = @skips[@skips[at]]
    at = @skips[at]
  }

  at
}
