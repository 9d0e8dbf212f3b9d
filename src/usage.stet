// Estimates how fast a clinic uses an item.
import ./packs { Tablets }

// No two dates are further apart than this.
const days_in_calendar = 3_652_425

pub type Days = Int where 0 <= it <= days_in_calendar

// What a clinic used of one item in one reporting period.
pub data Period { days: Days, days_empty: Days, used: Tablets } where days_empty <= days

// A rate of use. It's kept as a fraction, so that a slow item isn't rounded to nothing.
pub data Rate { tablets: Tablets, days: Int } where days >= 1

pub type TooMuchUse {}

// Returns the tablets that were used for each day that the item was on the shelf, or none if it
// never was. Pooling the periods gives a long one more weight than a short one.
pub fn estimate(periods: [Period]) -> Rate? {
  claim succeeds == (total_used(periods) <= Int.max_value())
  claim if succeeds { (result is none) == (days_in_stock(periods) == 0) }
  claim if succeeds and result is some(rate) {
    rate.tablets == total_used(periods) and rate.days == days_in_stock(periods)
  }

  var tablets: Tablets = 0, days = 0
  for period in periods {
    tablets = tablets.checked_add(period.used) else fail TooMuchUse {}
    days += period.days - period.days_empty
  }

  if days == 0 { none } else { Rate { tablets, days } }
}

pub spec fn total_used(periods: [Period]) -> Int { periods.sum(period => period.used) }

pub spec fn days_in_stock(periods: [Period]) -> Int {
  periods.sum(period => period.days - period.days_empty)
}

pub spec fn is_at_least(a: Rate, b: Rate) -> Bool { a.tablets * b.days >= b.tablets * a.days }

// Take any period, and make it longer by days with an empty shelf, or mark more of its days as
// empty. The rate doesn't fall.
pub proof fn empty_days_never_lower_the_rate(before: [Period], after: [Period]) {
  require total_used(before) <= Int.max_value()  // Otherwise there's no estimate to compare.
  require before.size == after.size
  require every i in 0..before.size {
    after[i].used == before[i].used
      and after[i].days - before[i].days <= after[i].days_empty - before[i].days_empty
  }

  claim if estimate(before) is some(was) and estimate(after) is some(now) { is_at_least(now, was) }
}

// A whole period with an empty shelf leaves the rate as it was, wherever it comes.
pub proof fn an_empty_period_changes_nothing(without: [Period], including: [Period], at: Size) {
  require total_used(without) <= Int.max_value()
  require at < including.size, without == including[..at] + including[at + 1..]
  require including[at].days_empty == including[at].days, including[at].used == 0

  claim estimate(including) == estimate(without)
}
