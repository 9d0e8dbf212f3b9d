// Works out how long a clinic's stock will last, and what to order.
import time { Date }
import ./expiry { Lot, Outcome }
import ./packs { PackSize, Tablets }
import ./usage { Days, Rate }

const days_in_month = 30

// An order arrives at the start of the day `delivery`, and has to last until `buffer_days` after
// the start of the day `following`.
pub data Schedule { today: Date, delivery: Date, following: Date, buffer_days: Days }
  where today < delivery, delivery < following

pub data Supply {
  outcomes: List<Outcome>,
  days_left: Size?,  // The whole days after today that are covered, or none if nothing is used.
  cartons: i128,
}

// Projects the lots that were counted at the end of the day `counted`.
pub fn assess(
  lots: [Lot],
  counted: Date,
  rate: Rate,
  schedule: Schedule,
  carton: PackSize,
) -> Supply {
  claim result.outcomes == expiry.project(lots, counted, rate)

  // Only the usable tablets count towards the days that are left, and towards the order.
  spec cover = expiry.total_usable(result.outcomes)
  claim result.days_left
    == if rate.tablets == 0 {
      none
    } else {
      max(cover * rate.days / rate.tablets - days_from(counted, schedule.today), 0)
    }

  spec lead = days_from(counted, schedule.delivery) - 1
  spec horizon = days_from(counted, schedule.following) - 1 + schedule.buffer_days
  claim is_smallest_order(result.cartons, carton, cover, rate, lead, horizon)

  // Judged by the shelf alone, a day is covered if and only if stock in date lasts until then, and
  // there's an order if and only if it doesn't last for the time that the order covers.
  spec elapsed = days_from(counted, schedule.today)
  claim if result.days_left is some(days) {
    (days == 0 or lasts(lots, counted, rate, elapsed + days))
      and not lasts(lots, counted, rate, elapsed + days + 1)
  }

  claim (result.cartons == 0) == lasts(lots, counted, rate, horizon)

  outcomes = expiry.project(lots, counted, rate)
  usable = outcomes.sum(outcome => outcome.usable)
  Supply {
    outcomes,
    days_left: days_left(usable, rate, time.days_between(counted, schedule.today)),
    cartons: cartons_to_order(
      carton,
      usable,
      rate,
      lead_days: time.days_between(counted, schedule.delivery) - 1,
      horizon_days: time.days_between(counted, schedule.following) - 1 + schedule.buffer_days,
    ),
  }
}

spec fn days_from(since: Date, to: Date) -> Int { to.day_number() - since.day_number() }

// Whether the lots meet all demand for this many days after the count. They do if, at every point,
// those that are still in date hold enough for the days that remain.
spec fn lasts(lots: [Lot], counted: Date, rate: Rate, days: Int) -> Bool {
  every passed in 0..days {
    expiry.in_date_after(lots, counted, passed) * rate.days >= rate.tablets * (days - passed)
  }
}

fn days_left(usable: Tablets, rate: Rate, days_since_count: Int) -> Size? {
  if rate.tablets == 0 { return none }
  Size(max(i128(usable) * rate.days / rate.tablets - days_since_count, 0))
}

// Whether an order that arrives after `lead` days meets all demand from then until `horizon` days
// have passed, together with whatever is left of the cover when it arrives.
spec fn is_enough(order: Int, cover: Int, rate: Rate, lead: Int, horizon: Int) -> Bool {
  left_on_arrival = max(cover * rate.days - rate.tablets * lead, 0)
  order * rate.days + left_on_arrival >= rate.tablets * (horizon - lead)
}

spec fn is_smallest_order(
  cartons: Int,
  carton: Int,
  cover: Int,
  rate: Rate,
  lead: Int,
  horizon: Int,
) -> Bool {
  cartons >= 0
    and is_enough(cartons * carton, cover, rate, lead, horizon)
    and (cartons == 0 or not is_enough((cartons - 1) * carton, cover, rate, lead, horizon))
}

fn cartons_to_order(
  carton: PackSize,
  usable: Tablets,
  rate: Rate,
  lead_days: Int,
  horizon_days: Int,
) -> i128 {
  claim is_smallest_order(result, carton, usable, rate, lead_days, horizon_days)

  // These amounts are in tablets times `rate.days`, so that only the answer is rounded. Demand that
  // goes unmet before the delivery is lost, and isn't ordered for.
  past_or_covered = max(i128(usable) * rate.days, i128(rate.tablets) * lead_days)
  shortfall = i128(rate.tablets) * horizon_days - past_or_covered
  if shortfall <= 0 { return 0 }
  (shortfall - 1) / (i128(carton) * rate.days) + 1
}

// Returns the days between today and the delivery on which there won't be enough.
pub fn Schedule.days_short(self, days_covered: Size) -> Size {
  // The days that aren't covered are just the last `result` before the delivery.
  spec wait = days_from(@today, @delivery)
  claim result < wait
  claim every day in 1..wait { (day > days_covered) == (day >= wait - result) }

  max(time.days_between(@today, @delivery) - 1 - days_covered, 0)
}

pub type Months = Decimal(1)

// This rounds down, so that the supply is never overstated.
pub fn months(days: Size) -> Months {
  claim result.units * 3 <= days < (result.units + 1) * 3

  Months.units(days * 10 / days_in_month)
}

// However much is on the shelf, the supply never outlasts its last expiry date.
pub proof fn supply_never_outlasts_expiry(
  lots: [Lot],
  counted: Date,
  rate: Rate,
  schedule: Schedule,
  carton: PackSize,
  last_expiry: Date,
) {
  require every lot in lots { days_from(lot.expiry, last_expiry) >= 0 }
  require days_from(counted, schedule.today) >= 0

  claim if assess(lots, counted, rate, schedule, carton).days_left is some(days) {
    days <= max(days_from(schedule.today, last_expiry), 0)
  }

  // The cover is used by some lot's expiry date, and so by the last one.
  cover = expiry.total_usable(assess(lots, counted, rate, schedule, carton).outcomes)
  life = max(days_from(counted, last_expiry), 0)
  prove every lot in lots {
    if expiry.is_used_by(cover, rate, counted, lot.expiry) {
      cover * rate.days <= rate.tablets * life
    }
  }

  prove cover * rate.days <= rate.tablets * life
}

// A clinic that uses an item is always sent some if all that it has will expire before the
// delivery.
pub proof fn expiring_stock_never_blocks_an_order(
  lots: [Lot],
  counted: Date,
  rate: Rate,
  schedule: Schedule,
  carton: PackSize,
) {
  require every lot in lots { days_from(lot.expiry, schedule.delivery) > 0 }
  require days_from(counted, schedule.today) >= 0, rate.tablets > 0

  claim assess(lots, counted, rate, schedule, carton).cartons >= 1

  // The order has to last at least a day.
  time.epoch_day_is_monotonic(schedule.delivery, schedule.following)

  // The cover is used by some lot's expiry date.
  time.epoch_day_is_monotonic(schedule.today, schedule.delivery)
  cover = expiry.total_usable(assess(lots, counted, rate, schedule, carton).outcomes)
  lead = days_from(counted, schedule.delivery) - 1
  prove every lot in lots {
    if expiry.is_used_by(cover, rate, counted, lot.expiry) {
      cover * rate.days <= rate.tablets * lead
    }
  }

  // So none of it is left when the order arrives.
  prove cover * rate.days <= rate.tablets * lead
}
