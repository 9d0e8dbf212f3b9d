// Keeps track of the demand that stock has met, a stretch of days at a time, so that the work
// doesn't grow with the number of days. Days are numbered from the count, and amounts are in parts
// of a tablet, so that a day's demand is a whole number.
import ./packs { Tablets }

pub type Day = Int where it >= 0

// The days from the end of day `after` to the end of day `until`. Stock only arrives at the start
// of a stretch, so the demand that's `unmet` is always its last.
pub data Stretch { after: Day, until: Day, unmet: i128 }

pub spec fn Stretch.is_possible(self, daily: Int) -> Bool {
  0 <= @unmet <= daily * (@until - @after)
}

pub spec fn Stretch.short_days(self, daily: Int) -> Int {
  if @unmet <= 0 or daily <= 0 { 0 } else { (@unmet - 1) / daily + 1 }
}

// Returns the stretch's last day that's fully supplied, or the day before it if there's none.
pub fn Stretch.last_supplied(self, daily: Tablets) -> i128 {
  claim if @is_possible(daily) { result == @until - @short_days(daily) }

  if @unmet == 0 { @until } else { (i128(daily) * @until - @unmet) / daily }
}

pub spec fn Stretch.unmet_past(self, day: Int, daily: Int) -> Int {
  if day >= @until { min(@unmet, 0) } else { min(@unmet, daily * (@until - day)) }
}

pub fn Stretch.unmet_after(self, day: Int, daily: Tablets) -> i128 {
  claim result == @unmet_past(day, daily)

  min(@unmet, i128(daily) * max(@until - day, 0))
}

// Whether they follow one another from the count to the last day that can be numbered.
pub spec fn hold_all_time(stretches: [Stretch]) -> Bool {
  stretches.size > 0
    and stretches[0].after == 0
    and stretches[stretches.size - 1].until == Int.max_value()
    and (every stretch in stretches { stretch.after < stretch.until })
    and every i in 1..stretches.size { stretches[i - 1].until == stretches[i].after }
}

pub type Demand {
  pub readonly stretches: List<Stretch>,
  skips: List<Size>,  // From each stretch up to the one that this names, all demand is met.
}
  claim @skips.size == @stretches.size + 1
  claim every stretch in @stretches { stretch.unmet >= 0 }
  claim every at, skip in @skips {
    at <= skip <= @stretches.size and every i in at..skip { @stretches[i].unmet == 0 }
  }

pub spec fn are_rising(days: [Day]) -> Bool {
  every j in 0..days.size {
    every i in 0..j { days[i] < days[j] }
  }
}

// Makes a stretch from each of the days to the next, with no demand met yet.
pub fn Demand.new(days: [Day], daily: Tablets) -> Demand {
  proved require days.size > 0, are_rising(days)
  claim result.stretches.size == days.size - 1
  claim every i, stretch in result.stretches {
    stretch.after == days[i]
      and stretch.until == days[i + 1]
      and stretch.unmet == daily * (days[i + 1] - days[i])
  }

  Demand {
    stretches: List.filled_by(days.size - 1, at => {
      Stretch {
        after: days[at],
        until: days[at + 1],
        unmet: i128(daily) * (days[at + 1] - days[at]),
      }
    }),
    skips: List.filled_by(days.size, at => at),
  }
}

pub spec fn total_unmet(stretches: [Stretch]) -> Int { stretches.sum(stretch => stretch.unmet) }

// Whether the stock went to the earliest unmet demand in `first..end`, and nothing else changed.
pub spec fn is_met(now: [Stretch], before: [Stretch], first: Int, end: Int, stock: Int) -> Bool {
  now.size == before.size and every i, was in before {
    now[i].after == was.after
      and now[i].until == was.until
      and now[i].unmet
        == if 0 <= first <= i < end {
          max(min(total_unmet(before[first..i]) + was.unmet - stock, was.unmet), 0)
        } else {
          was.unmet
        }
  }
}

// Meets the earliest unmet demand in the stretches `first..end`, as far as the stock goes, and
// returns how much that used.
pub fn Demand.meet(edit self, first: Size, end: Size, stock: i128) -> i128 {
  proved require first <= end <= @stretches.size, stock >= 0
  claim result == min(stock, total_unmet((old @stretches)[first..end]))
  claim is_met(@stretches, old @stretches, first, end, stock)

  var left = stock, at = first
  while at < end and left > 0 {
    invariant is_met(@stretches, old @stretches, first, end, stock - left)
    invariant left == 0 or stock - left == total_unmet((old @stretches)[first..min(at, end)])

    given = min(left, @stretches[at].unmet)
    @stretches[at].unmet -= given
    left -= given
    if left > 0 { at = @skip(at) }
  }

  stock - left
}

// Returns the next stretch to try after one whose demand is all met. It shortens the way there, so
// that many lots don't each walk through the same stretches.
fn Demand.skip(edit self, met: Size) -> Size {
  proved require met < @stretches.size, @stretches[met].unmet == 0
  claim @stretches == old @stretches
  claim met < result <= @stretches.size
  claim every i in met..result { @stretches[i].unmet == 0 }

  if @skips[met] == met { @skips[met] = met + 1 }
  var at = met
  while @skips[at] != at {
    @skips[at] = @skips[@skips[at]]
    at = @skips[at]
  }

  at
}
