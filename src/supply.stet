// Works out how long a clinic's stock will last, and what to order.
import time { Date }
import ./demand { Stretch }
import ./expiry { Lot, Outcome, days_from, unmet }
import ./packs { PackSize }
import ./usage { Days, Rate }

const days_in_month = 30

// An order arrives at the start of the day `delivery`, and has to last until `buffer_days` after
// the start of the day `following`.
pub data Schedule { today: Date, delivery: Date, following: Date, buffer_days: Days }
  where today < delivery, delivery < following

pub data Supply {
  outcomes: List<Outcome>,
  days_left: Size?,  // The days from today to the first that's short, or none if nothing is used.
  days_short: Size,  // The days between today and the delivery on which there won't be enough.
  cartons: i128,
}

// Projects the lots from a count at the end of the day `counted`.
pub fn assess(
  lots: [Lot],
  counted: Date,
  rate: Rate,
  schedule: Schedule,
  carton: PackSize,
) -> Supply {
  require counted <= schedule.today
  claim result.outcomes == expiry.project(lots, counted, rate).outcomes

  // Only what's used in time counts towards the days that are left, and towards the order.
  spec queue = expiry.by_expiry(lots)
  spec elapsed = days_from(counted, schedule.today)
  claim (result.days_left is none) == (rate.tablets == 0)
  claim if result.days_left is some(days) { runs_for(days, queue, counted, rate, elapsed) }

  spec lead = days_from(counted, schedule.delivery) - 1
  claim result.days_short == short_days(queue, counted, rate, elapsed, lead)

  spec horizon = days_from(counted, schedule.following) - 1 + schedule.buffer_days
  spec needed = unmet(queue, counted, rate, horizon) - unmet(queue, counted, rate, lead)
  claim is_smallest_order(result.cartons, carton, needed, rate)

  // Judged by the shelf alone, a day is covered if and only if stock in date lasts until then, and
  // there's an order if and only if it doesn't last for the time that the order covers.
  claim if expiry.are_on_shelf(lots, counted) and result.days_left is some(days) {
    (days == 0 or lasts(lots, counted, rate, elapsed + days))
      and not lasts(lots, counted, rate, elapsed + days + 1)
  }

  claim if expiry.are_on_shelf(lots, counted) {
    (result.cartons == 0) == lasts(lots, counted, rate, horizon)
  }

  projected = expiry.project(lots, counted, rate)
  spec cover = expiry.cover(queue, counted, rate)
  prove every days: Int {
    if expiry.are_on_shelf(lots, counted) {
      lasts(lots, counted, rate, days) == (cover >= rate.tablets * days)
    }
  } by {
    if expiry.are_on_shelf(lots, counted) { full_cover_lasts(cover, lots, counted, rate, days) }
  }

  today = time.days_between(counted, schedule.today)
  lead_days = time.days_between(counted, schedule.delivery) - 1
  horizon_days = time.days_between(counted, schedule.following) - 1 + schedule.buffer_days

  // Demand that goes unmet before the delivery is lost, and isn't ordered for.
  shortfall = unmet_between(projected.stretches, rate, lead_days, horizon_days)
  Supply {
    outcomes: projected.outcomes,
    days_left: days_left(projected.stretches, rate, today),
    days_short: days_short(projected.stretches, rate, today, lead_days),
    cartons: cartons_to_order(carton, shortfall, rate),
  }
}

spec fn is_short(queue: [Lot], counted: Date, rate: Rate, day: Int) -> Bool {
  unmet(queue, counted, rate, day) > unmet(queue, counted, rate, day - 1)
}

// Whether this many days after the day `start` are fully supplied, and the next one isn't.
spec fn runs_for(days: Int, queue: [Lot], counted: Date, rate: Rate, start: Int) -> Bool {
  unmet(queue, counted, rate, start + days) == unmet(queue, counted, rate, start)
    and is_short(queue, counted, rate, start + days + 1)
}

spec fn short_days(queue: [Lot], counted: Date, rate: Rate, after: Int, until: Int) -> Int {
  range_list(after + 1, until + 1).count(day => is_short(queue, counted, rate, day))
}

// Whether the lots meet all demand for this many days after the count. They do if, at every point,
// those that are still in date hold enough for the days that remain.
spec fn lasts(lots: [Lot], counted: Date, rate: Rate, days: Int) -> Bool {
  every passed in 0..days {
    expiry.in_date_after(lots, counted, passed) * rate.days >= rate.tablets * (days - passed)
  }
}

proof fn full_cover_lasts(cover: Int, lots: [Lot], counted: Date, rate: Rate, days: Int) {
  require expiry.is_full_cover(cover, lots, counted, rate)
  claim lasts(lots, counted, rate, days) == (cover >= rate.tablets * days)
}

fn days_left(stretches: [Stretch], rate: Rate, today: Int) -> Size? {
  if rate.tablets == 0 { return none }
  gap = stretches.first_where(stretch => stretch.unmet > 0 and stretch.until > today)
    else panic("every lot expires before the last stretch")
  Size(max(gap.last_supplied(rate.tablets) - today, 0))
}

fn days_short(stretches: [Stretch], rate: Rate, after: Int, until: Int) -> Size {
  Size(stretches.sum(stretch => {
    max(min(stretch.until, until) - max(stretch.last_supplied(rate.tablets), after), 0)
  }))
}

// Returns the demand that's unmet from the end of one day to the end of a later one.
fn unmet_between(stretches: [Stretch], rate: Rate, after: Int, until: Int) -> i128 {
  stretches.sum(stretch => {
    stretch.unmet_after(after, rate.tablets) - stretch.unmet_after(until, rate.tablets)
  })
}

// Ordered cartons are used last, so they have to meet just the demand that the lots don't.
spec fn is_smallest_order(cartons: Int, carton: Int, needed: Int, rate: Rate) -> Bool {
  cartons >= 0
    and cartons * carton * rate.days >= needed
    and (cartons == 0 or (cartons - 1) * carton * rate.days < needed)
}

// The shortfall is in tablets times `rate.days`, so that only the answer is rounded.
fn cartons_to_order(carton: PackSize, shortfall: i128, rate: Rate) -> i128 {
  claim is_smallest_order(result, carton, shortfall, rate)

  if shortfall <= 0 { return 0 }
  (shortfall - 1) / (i128(carton) * rate.days) + 1
}

pub type Months = Decimal(1)

// This rounds down, so that the supply is never overstated.
pub fn months(days: Size) -> Months {
  claim result.units * 3 <= days < (result.units + 1) * 3

  Months.units(days * 10 / days_in_month)
}

// However much is on the shelf, the supply never outlasts its last expiry date.
pub proof fn supply_never_outlasts_expiry(
  lots: [Lot],
  counted: Date,
  rate: Rate,
  schedule: Schedule,
  carton: PackSize,
  last_expiry: Date,
) {
  require every lot in lots { days_from(lot.expiry, last_expiry) >= 0 }
  require days_from(counted, schedule.today) >= 0

  claim if assess(lots, counted, rate, schedule, carton) returns found
      and found.days_left is some(days) {
    days <= max(days_from(schedule.today, last_expiry), 0)
  }
}

// A clinic that uses an item is always sent some if all that it has will expire before the
// delivery.
pub proof fn expiring_stock_never_blocks_an_order(
  lots: [Lot],
  counted: Date,
  rate: Rate,
  schedule: Schedule,
  carton: PackSize,
) {
  require every lot in lots { days_from(lot.expiry, schedule.delivery) > 0 }
  require days_from(counted, schedule.today) >= 0, rate.tablets > 0

  claim if assess(lots, counted, rate, schedule, carton) returns found { found.cartons >= 1 }

  // The order has to last at least a day.
  time.epoch_day_is_monotonic(schedule.delivery, schedule.following)
}
