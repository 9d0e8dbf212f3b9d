// Estimates how fast a clinic uses an item for --recent-periods. That goes by its latest periods,
// unless an empty shelf or too few days in stock would make their rate too low.
part proofs/recent

import ./packs { Tablets }
import ./usage { Period, Rate, days_in_stock, is_at_least, total_used }

pub type PeriodCount = Int where it >= 1

// Fewer days in stock than this are too few to show that use has fallen.
const min_days_in_stock = 7

// Returns the rate of the last `count` periods, which come earliest first. If they had too few days
// in stock, it returns the higher of that rate and the rate of all the periods.
pub fn estimate(periods: [Period], count: PeriodCount) -> Rate? {
  proved require total_used(periods) <= Int.max_value()
  claim is_estimate(result, periods, count)

  latest = latest_rate(periods, count)
  latest_days = periods.last_items(count).sum(period => period.days - period.days_empty)
  prove (latest_days < min_days_in_stock) == has_few_days(periods, count)
  if latest_days >= min_days_in_stock { return latest }

  overall = usage.estimate(periods) catch _ { panic("the total is known to fit") }
  higher(try overall, latest)
}

// Returns the pooled rate of the last `count` periods. An empty shelf must never lower it, as it
// would by pushing a busier period out. So for each wholly empty period among them, the run may
// reach back to one more that had stock. The highest of those runs' rates is used.
fn latest_rate(periods: [Period], count: PeriodCount) -> Rate? {
  proved require total_used(periods) <= Int.max_value()
  claim (result is none) == (days_in_stock(periods) == 0)
  claim is_highest_from(0, result, periods, count)

  var highest: Rate? = none, tablets: Tablets = 0, days = 0, stocked = 0
  for start, period in reverse periods {
    invariant tablets == total_used(periods[start..]) and days == days_in_stock(periods[start..])
    invariant stocked == count_stocked(periods[start..])
    invariant stocked <= count
    invariant (stocked == 0) == (days == 0)
    invariant is_highest_from(start, highest, periods, count)

    if period.days_empty < period.days { stocked += 1 }
    if stocked > count {
      prove every earlier in 0..=start { not is_run(earlier, periods, count) } by {
        prove count_stocked(periods[earlier..]) >= count_stocked(periods[start..])
      }

      break
    }

    tablets += period.used
    days += period.days - period.days_empty
    if start <= max(periods.size - count, 0) and days > 0 {
      rate = Rate { tablets, days }
      prove is_run(start, periods, count) and is_pooled(rate, periods[start..])
      prove if highest is some(rival) and is_at_least(rate, rival) {
        every later in 0..periods.size {
          not reaches(rival, periods[later..]) or reaches(rate, periods[later..])
        }
      } by {
        a_higher_rate_reaches(rate, highest else rate, periods)
      }

      prove if highest is some(rival) and is_at_least(rival, rate) {
        reaches(rival, periods[start..])
      }

      highest = higher(rate, highest)
    }
  }

  highest
}

fn higher(rate: Rate, other: Rate?) -> Rate {
  rival = other else return rate
  if i128(rate.tablets) * rival.days > i128(rival.tablets) * rate.days { rate } else { rival }
}

spec fn count_stocked(periods: [Period]) -> Int {
  periods.count(period => period.days_empty < period.days)
}

// Whether the last `count` periods, wholly empty or not, had fewer than 7 days in stock.
spec fn has_few_days(periods: [Period], count: PeriodCount) -> Bool {
  days_in_stock(periods[max(periods.size - count, 0)..]) < 7
}

// Whether the periods from `start` to the end are a run, which may be pooled as the latest ones.
// A run has all of the last `count` periods. It may have earlier ones too, so long as no more than
// `count` of its periods had stock. It needs a day in stock, or it would have no rate.
spec fn is_run(start: Int, periods: [Period], count: PeriodCount) -> Bool {
  0 <= start <= periods.size
    and (start == 0 or periods.size - start >= count)
    and count_stocked(periods[start..]) <= count
    and days_in_stock(periods[start..]) > 0
}

spec fn is_pooled(rate: Rate, periods: [Period]) -> Bool {
  rate.tablets == total_used(periods) and rate.days == days_in_stock(periods)
}

// Whether this is at least the periods' pooled rate.
spec fn reaches(rate: Rate, periods: [Period]) -> Bool {
  rate.tablets * days_in_stock(periods) >= total_used(periods) * rate.days
}

// Whether this is the highest rate of the runs that start at `first` or later.
spec fn is_highest_from(first: Int, found: Rate?, periods: [Period], count: PeriodCount) -> Bool {
  some(rate) = found
    else return every start in first..periods.size { not is_run(start, periods, count) }
  (any start in first..periods.size {
    is_run(start, periods, count) and is_pooled(rate, periods[start..])
  })
    and every start in first..periods.size {
      not is_run(start, periods, count) or reaches(rate, periods[start..])
    }
}

// Whether the periods from `start` on are a run, or are all the periods when the latest had few
// days in stock.
spec fn may_pool(start: Int, periods: [Period], count: PeriodCount) -> Bool {
  is_run(start, periods, count)
    or (start == 0 and has_few_days(periods, count) and days_in_stock(periods) > 0)
}

// Whether this is the highest rate of all that may be pooled, or none if no day had stock.
pub spec fn is_estimate(found: Rate?, periods: [Period], count: PeriodCount) -> Bool {
  some(rate) = found else return days_in_stock(periods) == 0
  days_in_stock(periods) > 0
    and (any start in 0..periods.size {
      may_pool(start, periods, count) and is_pooled(rate, periods[start..])
    })
    and every start in 0..periods.size {
      not may_pool(start, periods, count) or reaches(rate, periods[start..])
    }
}

// A report that used tablets from a shelf that was always empty is refused.
spec fn are_possible(periods: [Period]) -> Bool {
  every period in periods { period.used == 0 or period.days_empty < period.days }
}

// Just the latest periods are pooled if there are no others, or if they have enough days in stock
// and none is wholly empty.
pub proof fn the_latest_periods_are_pooled(periods: [Period], count: PeriodCount) {
  spec latest = periods[max(periods.size - count, 0)..]

  require total_used(periods) <= Int.max_value(), are_possible(periods)
  require periods.size <= count
    or (days_in_stock(latest) >= 7 and every period in latest { period.days_empty < period.days })

  claim if estimate(periods, count) is some(rate) { is_pooled(rate, latest) }

  // A longer run can only add periods that were wholly empty.
  first = max(periods.size - count, 0)
  prove every start in 0..first {
    if may_pool(start, periods, count) {
      total_used(periods[start..]) == total_used(latest)
        and days_in_stock(periods[start..]) == days_in_stock(latest)
    }
  } by {
    prove count_stocked(latest) == count
    empty_periods_add_nothing(periods[start..first])
  }
}

// A few days in stock never give a lower rate than all the periods would.
pub proof fn few_days_never_lower_the_rate(periods: [Period], count: PeriodCount) {
  require total_used(periods) <= Int.max_value(), has_few_days(periods, count)

  claim if usage.estimate(periods) is some(overall) {
    estimate(periods, count) is some(rate) and is_at_least(rate, overall)
  }
}

// Take any period, and make it longer by days with an empty shelf, or mark more of its days as
// empty. The rate doesn't fall.
pub proof fn empty_days_never_lower_the_rate(
  before: [Period],
  after: [Period],
  count: PeriodCount,
) {
  require total_used(before) <= Int.max_value()
  require before.size == after.size, are_possible(after)
  require every i in 0..before.size {
    after[i].used == before[i].used
      and after[i].days - before[i].days <= after[i].days_empty - before[i].days_empty
  }

  claim if estimate(before, count) is some(was) and estimate(after, count) is some(now) {
    is_at_least(now, was)
  }

  prove every start in 0..before.size { is_no_slower(after[start..], before[start..]) }

  if estimate(before, count) is some(was) and estimate(after, count) is some(now) {
    prove every start in 0..before.size {
      if may_pool(start, before, count) and is_pooled(was, before[start..]) {
        is_at_least(now, was)
      }
    } by {
      prove if may_pool(start, after, count) { reaches(now, after[start..]) }
    }
  }
}

// A whole period with an empty shelf never lowers the rate or takes it away, wherever it comes.
pub proof fn an_empty_period_never_lowers_the_rate(
  without: [Period],
  including: [Period],
  at: Size,
  count: PeriodCount,
) {
  require total_used(without) <= Int.max_value()
  require at < including.size, without == including[..at] + including[at + 1..]
  require including[at].days_empty == including[at].days, including[at].used == 0

  claim if estimate(without, count) is some(was) {
    estimate(including, count) is some(now) and is_at_least(now, was)
  }

  // Each run is still one, with the empty period in it or before it.
  prove every start in 0..without.size {
    moved = if start <= at { start } else { start + 1 }
    total_used(including[moved..]) == total_used(without[start..])
      and days_in_stock(including[moved..]) == days_in_stock(without[start..])
      and count_stocked(including[moved..]) == count_stocked(without[start..])
  } by {
    if start <= at {
      prove without[start..] == including[start..at] + including[at + 1..]
      prove including[start..] == including[start..at] + [including[at]] + including[at + 1..]
    } else {
      prove without[start..] == including[start + 1..]
    }
  }

  if estimate(including, count) is some(now) {
    prove every start in 0..without.size {
      if may_pool(start, without, count) { reaches(now, without[start..]) }
    } by {
      moved = if start <= at { start } else { start + 1 }
      prove if may_pool(start, without, count) { may_pool(moved, including, count) }
      prove if may_pool(moved, including, count) { reaches(now, including[moved..]) }
    }
  }
}
