// Estimates how fast a clinic uses an item from just its latest periods.
part proofs/recent

import ./packs { Tablets }
import ./usage { Period, Rate, days_in_stock, is_at_least, total_used }

pub type PeriodCount = Int where it >= 1

// Fewer days in stock than this are too few to show that use has fallen.
const min_days_in_stock = 7

// Returns the pooled rate of the last `count` periods. They come earliest first.
//
// An empty shelf must never lower the rate, as it would by pushing a busier period out. So for each
// wholly empty period among them, the run may reach back to one more that had stock. If they had
// too few days in stock, all the periods are a run too. The highest of those runs' rates is used.
pub fn estimate(periods: [Period], count: PeriodCount) -> Rate? {
  proved require total_used(periods) <= Int.max_value()
  claim is_estimate(result, periods, count)

  latest_days = periods.last_items(count).sum(period => period.days - period.days_empty)
  prove (latest_days < min_days_in_stock) == has_few_days(periods, count)

  var highest: Rate? = none, tablets: Tablets = 0, days = 0, stocked = 0
  for start, period in reverse periods {
    invariant tablets == total_used(periods[start..]) and days == days_in_stock(periods[start..])
    invariant stocked == count_stocked(periods[start..])
    invariant stocked <= count or has_few_days(periods, count)
    invariant (stocked == 0) == (days == 0)
    invariant is_highest_from(start, highest, periods, count)

    if period.days_empty < period.days { stocked += 1 }
    if stocked > count and latest_days >= min_days_in_stock {
      prove every earlier in 0..=start { not is_run(earlier, periods, count) } by {
        prove count_stocked(periods[earlier..]) >= count_stocked(periods[start..])
      }

      break
    }

    tablets += period.used
    days += period.days - period.days_empty
    if start <= max(periods.size - count, 0) and (stocked <= count or start == 0) and days > 0 {
      rate = Rate { tablets, days }
      prove is_run(start, periods, count) and is_pooled(rate, periods[start..])
      prove if highest is some(rival) and is_at_least(rate, rival) {
        every later in 0..periods.size {
          not reaches(rival, periods[later..]) or reaches(rate, periods[later..])
        }
      } by {
        a_higher_rate_reaches(rate, highest else rate, periods)
      }

      prove if highest is some(rival) and is_at_least(rival, rate) {
        reaches(rival, periods[start..])
      }

      highest = higher(rate, highest)
    }
  }

  highest
}

fn higher(rate: Rate, other: Rate?) -> Rate {
  rival = other else return rate
  if i128(rate.tablets) * rival.days > i128(rival.tablets) * rate.days { rate } else { rival }
}

spec fn count_stocked(periods: [Period]) -> Int {
  periods.count(period => period.days_empty < period.days)
}

// Whether the last `count` periods, wholly empty or not, had fewer than 7 days in stock.
spec fn has_few_days(periods: [Period], count: PeriodCount) -> Bool {
  days_in_stock(periods[max(periods.size - count, 0)..]) < 7
}

// Whether the periods from `start` on include the last `count`, and from 1 to `count` had stock.
// With few days in stock, all the periods may have more.
spec fn is_run(start: Int, periods: [Period], count: PeriodCount) -> Bool {
  0 <= start <= periods.size
    and (start == 0 or periods.size - start >= count)
    and (count_stocked(periods[start..]) <= count or (start == 0 and has_few_days(periods, count)))
    and days_in_stock(periods[start..]) > 0
}

spec fn is_pooled(rate: Rate, periods: [Period]) -> Bool {
  rate.tablets == total_used(periods) and rate.days == days_in_stock(periods)
}

// Whether this is at least the periods' pooled rate.
spec fn reaches(rate: Rate, periods: [Period]) -> Bool {
  rate.tablets * days_in_stock(periods) >= total_used(periods) * rate.days
}

// Whether this is the highest rate of the runs that start at `first` or later.
spec fn is_highest_from(first: Int, found: Rate?, periods: [Period], count: PeriodCount) -> Bool {
  some(rate) = found
    else return every start in first..periods.size { not is_run(start, periods, count) }
  (any start in first..periods.size {
    is_run(start, periods, count) and is_pooled(rate, periods[start..])
  })
    and every start in first..periods.size {
      not is_run(start, periods, count) or reaches(rate, periods[start..])
    }
}

pub spec fn is_estimate(rate: Rate?, periods: [Period], count: PeriodCount) -> Bool {
  (rate is none) == (days_in_stock(periods) == 0) and is_highest_from(0, rate, periods, count)
}

// A report that used tablets from a shelf that was always empty is refused.
spec fn are_possible(periods: [Period]) -> Bool {
  every period in periods { period.used == 0 or period.days_empty < period.days }
}

// Just the latest periods are pooled if there are no others, or if they have enough days in stock
// and none is wholly empty.
pub proof fn the_latest_periods_are_pooled(periods: [Period], count: PeriodCount) {
  spec latest = periods[max(periods.size - count, 0)..]

  require total_used(periods) <= Int.max_value(), are_possible(periods)
  require periods.size <= count
    or (days_in_stock(latest) >= 7 and every period in latest { period.days_empty < period.days })

  claim if estimate(periods, count) is some(rate) { is_pooled(rate, latest) }

  // A longer run can only add periods that were wholly empty.
  first = max(periods.size - count, 0)
  prove every start in 0..first {
    if is_run(start, periods, count) {
      total_used(periods[start..]) == total_used(latest)
        and days_in_stock(periods[start..]) == days_in_stock(latest)
    }
  } by {
    prove count_stocked(latest) == count
    empty_periods_add_nothing(periods[start..first])
  }
}

// A few days in stock never give a lower rate than all the periods would.
pub proof fn few_days_never_lower_the_rate(periods: [Period], count: PeriodCount) {
  require total_used(periods) <= Int.max_value(), has_few_days(periods, count)

  claim if usage.estimate(periods) is some(overall) {
    estimate(periods, count) is some(rate) and is_at_least(rate, overall)
  }
}

// Take any period, and make it longer by days with an empty shelf, or mark more of its days as
// empty. The rate doesn't fall.
pub proof fn empty_days_never_lower_the_rate(
  before: [Period],
  after: [Period],
  count: PeriodCount,
) {
  require total_used(before) <= Int.max_value()
  require before.size == after.size, are_possible(after)
  require every i in 0..before.size {
    after[i].used == before[i].used
      and after[i].days - before[i].days <= after[i].days_empty - before[i].days_empty
  }

  claim if estimate(before, count) is some(was) and estimate(after, count) is some(now) {
    is_at_least(now, was)
  }

  prove every start in 0..before.size { is_no_slower(after[start..], before[start..]) }

  if estimate(before, count) is some(was) and estimate(after, count) is some(now) {
    prove every start in 0..before.size {
      if is_run(start, before, count) and is_pooled(was, before[start..]) { is_at_least(now, was) }
    } by {
      prove if is_run(start, after, count) { reaches(now, after[start..]) }
    }
  }
}

// A whole period with an empty shelf never lowers the rate or takes it away, wherever it comes.
pub proof fn an_empty_period_never_lowers_the_rate(
  without: [Period],
  including: [Period],
  at: Size,
  count: PeriodCount,
) {
  require total_used(without) <= Int.max_value()
  require at < including.size, without == including[..at] + including[at + 1..]
  require including[at].days_empty == including[at].days, including[at].used == 0

  claim if estimate(without, count) is some(was) {
    estimate(including, count) is some(now) and is_at_least(now, was)
  }

  // Each run is still one, with the empty period in it or before it.
  prove every start in 0..without.size {
    moved = if start <= at { start } else { start + 1 }
    total_used(including[moved..]) == total_used(without[start..])
      and days_in_stock(including[moved..]) == days_in_stock(without[start..])
      and count_stocked(including[moved..]) == count_stocked(without[start..])
  } by {
    if start <= at {
      prove without[start..] == including[start..at] + including[at + 1..]
      prove including[start..] == including[start..at] + [including[at]] + including[at + 1..]
    } else {
      prove without[start..] == including[start + 1..]
    }
  }

  if estimate(including, count) is some(now) {
    prove every start in 0..without.size {
      if is_run(start, without, count) { reaches(now, without[start..]) }
    } by {
      moved = if start <= at { start } else { start + 1 }
      prove if is_run(start, without, count) { is_run(moved, including, count) }
      prove if is_run(moved, including, count) { reaches(now, including[moved..]) }
    }
  }
}
