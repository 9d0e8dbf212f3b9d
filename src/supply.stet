// Works out how long a clinic's stock will last, and what to order.
part proofs/supply

import time { Date }
import ./demand { Stretch }
import ./expiry { Lot, Outcome, days_from, unmet }
import ./packs { PackSize }
import ./usage { Days, Rate }

const days_in_month = 30

// An order arrives at the start of the day `delivery`, and has to last until `buffer_days` after
// the start of the day `following`.
pub data Schedule { today: Date, delivery: Date, following: Date, buffer_days: Days }
  where today < delivery, delivery < following

pub data Supply {
  outcomes: List<Outcome>,
  days_left: Size?,  // The days from today to the first that's short, or none if nothing is used.
  days_short: Size,  // The days between today and the delivery on which there won't be enough.
  cartons: i128,
}

// Projects the lots from a count at the end of the day `counted`.
pub fn assess(
  lots: [Lot],
  counted: Date,
  rate: Rate,
  schedule: Schedule,
  carton: PackSize,
) -> Supply {
  require counted <= schedule.today
  claim result.outcomes == expiry.project(lots, counted, rate).outcomes

  // Only what's used in time counts towards the days that are left, and towards the order.
  spec queue = expiry.by_expiry(lots)
  spec elapsed = days_from(counted, schedule.today)
  claim (result.days_left is none) == (rate.tablets == 0)
  claim if result.days_left is some(days) { runs_for(days, queue, counted, rate, elapsed) }

  spec lead = days_from(counted, schedule.delivery) - 1
  claim result.days_short == short_days(queue, counted, rate, elapsed, lead)

  spec horizon = days_from(counted, schedule.following) - 1 + schedule.buffer_days
  spec needed = unmet(queue, counted, rate, horizon) - unmet(queue, counted, rate, lead)
  claim is_smallest_order(result.cartons, carton, needed, rate)

  // Judged by the shelf alone, a day is covered if and only if stock in date lasts until then, and
  // there's an order if and only if it doesn't last for the time that the order covers.
  claim if expiry.are_on_shelf(lots, counted) and result.days_left is some(days) {
    (days == 0 or lasts(lots, counted, rate, elapsed + days))
      and not lasts(lots, counted, rate, elapsed + days + 1)
  } by {
    if result.days_left is some(days) {
      if days > 0 {
        shelf_lasts(lots, queue, counted, rate, elapsed, elapsed + days)
      }

      shelf_lasts(lots, queue, counted, rate, elapsed + days, elapsed + days + 1)
    }
  }

  claim if expiry.are_on_shelf(lots, counted) {
    (result.cartons == 0) == lasts(lots, counted, rate, horizon)
  } by {
    shelf_lasts(lots, queue, counted, rate, lead, horizon)
  }

  projected = expiry.project(lots, counted, rate)
  elapsed_days = time.days_between(counted, schedule.today)
  lead_days = time.days_between(counted, schedule.delivery) - 1
  horizon_days = time.days_between(counted, schedule.following) - 1 + schedule.buffer_days

  // Demand that goes unmet before the delivery is lost, and isn't ordered for.
  shortfall = unmet_between(projected.stretches, rate, lead_days, horizon_days)
  proof stretches_give_the_figures(
    projected.stretches, queue, counted, rate, elapsed, lead, horizon,
  )
  Supply {
    outcomes: projected.outcomes,
    days_left: days_left(projected.stretches, rate, elapsed_days),
    days_short: days_short(projected.stretches, rate, elapsed_days, lead_days),
    cartons: cartons_to_order(carton, shortfall, rate),
  }
}

spec fn is_short(queue: [Lot], counted: Date, rate: Rate, day: Int) -> Bool {
  unmet(queue, counted, rate, day) > unmet(queue, counted, rate, day - 1)
}

// Whether this many days after the day `start` are fully supplied, and the next one isn't.
spec fn runs_for(days: Int, queue: [Lot], counted: Date, rate: Rate, start: Int) -> Bool {
  unmet(queue, counted, rate, start + days) == unmet(queue, counted, rate, start)
    and is_short(queue, counted, rate, start + days + 1)
}

spec fn short_days(queue: [Lot], counted: Date, rate: Rate, after: Int, until: Int) -> Int {
  range_list(after + 1, until + 1).count(day => is_short(queue, counted, rate, day))
}

// Whether the lots meet all demand for this many days after the count. They do if, at every point,
// those that are still in date hold enough for the days that remain.
spec fn lasts(lots: [Lot], counted: Date, rate: Rate, days: Int) -> Bool {
  every passed in 0..days {
    expiry.in_date_after(lots, counted, passed) * rate.days >= rate.tablets * (days - passed)
  }
}

fn days_left(stretches: [Stretch], rate: Rate, elapsed: Int) -> Size? {
  proved require every stretch in stretches { stretch.is_possible(rate.tablets) }
  claim (result is none) == (rate.tablets == 0)
  claim if result is some(days) {
    days_to_gap(stretches, rate, elapsed) is some(n) and n == days
  }

  if rate.tablets == 0 { return none }
  gap = stretches.first_where(stretch => stretch.unmet > 0 and stretch.until > elapsed)
    else panic("every lot expires before the last stretch")
  Size(max(gap.last_supplied(rate.tablets) - elapsed, 0))
}

fn days_short(stretches: [Stretch], rate: Rate, after: Int, until: Int) -> Size {
  proved require 0 <= after <= until,
    every stretch in stretches { stretch.is_possible(rate.tablets) }
  claim result == total_short_days(stretches, rate, after, until)

  Size(stretches.sum(stretch => {
    max(min(stretch.until, until) - max(stretch.last_supplied(rate.tablets), after), 0)
  }))
}

// Returns the demand that's unmet from the end of one day to the end of a later one.
fn unmet_between(stretches: [Stretch], rate: Rate, after: Int, until: Int) -> i128 {
  proved require 0 <= after <= until,
    every stretch in stretches { stretch.is_possible(rate.tablets) }
  claim result == total_unmet_between(stretches, rate, after, until)

  stretches.sum(stretch => {
    stretch.unmet_after(after, rate.tablets) - stretch.unmet_after(until, rate.tablets)
  })
}

// Ordered cartons are used last, so they have to meet just the demand that the lots don't.
spec fn is_smallest_order(cartons: Int, carton: Int, needed: Int, rate: Rate) -> Bool {
  cartons >= 0
    and cartons * carton * rate.days >= needed
    and (cartons == 0 or (cartons - 1) * carton * rate.days < needed)
}

// The shortfall is in tablets times `rate.days`, so that only the answer is rounded.
fn cartons_to_order(carton: PackSize, shortfall: i128, rate: Rate) -> i128 {
  claim is_smallest_order(result, carton, shortfall, rate)

  if shortfall <= 0 { return 0 }
  (shortfall - 1) / (i128(carton) * rate.days) + 1
}

pub type Months = Decimal(1)

// This rounds down, so that the supply is never overstated.
pub fn months(days: Size) -> Months {
  claim result.units * 3 <= days < (result.units + 1) * 3

  Months.units(days * 10 / days_in_month)
}

// However much is on the shelf, the supply never outlasts its last expiry date.
pub proof fn supply_never_outlasts_expiry(
  lots: [Lot],
  counted: Date,
  rate: Rate,
  schedule: Schedule,
  carton: PackSize,
  last_expiry: Date,
) {
  require every lot in lots { days_from(lot.expiry, last_expiry) >= 0 }
  require days_from(counted, schedule.today) >= 0

  claim if assess(lots, counted, rate, schedule, carton) returns found
      and found.days_left is some(days) {
    days <= max(days_from(schedule.today, last_expiry), 0)
  }

  if assess(lots, counted, rate, schedule, carton) returns found
      and found.days_left is some(days)
      and days > max(days_from(schedule.today, last_expiry), 0) {
    // Nothing is in date on the last of those days, so it would be short.
    (queue, elapsed) = (expiry.by_expiry(lots), days_from(counted, schedule.today))
    expiry.nothing_is_met_after_expiry(queue, counted, rate, elapsed + days - 1, elapsed + days)
    expiry.unmet_grows(queue, counted, rate, elapsed, elapsed + days - 1)
  }
}

// A clinic that uses an item is always sent some if all that it has will expire before the
// delivery.
pub proof fn expiring_stock_never_blocks_an_order(
  lots: [Lot],
  counted: Date,
  rate: Rate,
  schedule: Schedule,
  carton: PackSize,
) {
  require every lot in lots { days_from(lot.expiry, schedule.delivery) > 0 }
  require days_from(counted, schedule.today) >= 0, rate.tablets > 0

  claim if assess(lots, counted, rate, schedule, carton) returns found { found.cartons >= 1 }

  // The order has to last at least a day.
  days_are_in_order(counted, schedule)

  // Nothing is in date when it arrives, so all of that time's demand is unmet.
  if assess(lots, counted, rate, schedule, carton) returns _ {
    lead = days_from(counted, schedule.delivery) - 1
    horizon = days_from(counted, schedule.following) - 1 + schedule.buffer_days
    expiry.nothing_is_met_after_expiry(expiry.by_expiry(lots), counted, rate, lead, horizon)
  }
}

// More lots never make an order larger, or the supply shorter, whenever they arrive or expire.
pub proof fn more_lots_never_cut_the_supply(
  more: [Lot],
  fewer: [Lot],
  counted: Date,
  rate: Rate,
  schedule: Schedule,
  carton: PackSize,
) {
  require expiry.holds_all(more, fewer), counted <= schedule.today
  claim if assess(fewer, counted, rate, schedule, carton) returns was
      and assess(more, counted, rate, schedule, carton) returns now {
    now.is_no_worse_than(was)
  }

  if assess(fewer, counted, rate, schedule, carton) returns was
      and assess(more, counted, rate, schedule, carton) returns now {
    days_are_in_order(counted, schedule)
    lead = days_from(counted, schedule.delivery) - 1
    horizon = days_from(counted, schedule.following) - 1 + schedule.buffer_days
    expiry.more_lots_never_harm(more, fewer, counted, rate, lead, horizon)

    // The first day that's short now was short before, so it wasn't among the days that were left.
    if was.days_left is some(had) and now.days_left is some(days) {
      (queue, elapsed) = (expiry.by_expiry(fewer), days_from(counted, schedule.today))
      expiry.more_lots_never_harm(more, fewer, counted, rate, elapsed + days, elapsed + days + 1)
      expiry.unmet_grows(queue, counted, rate, elapsed, elapsed + days)
      expiry.unmet_grows(queue, counted, rate, elapsed + days + 1, elapsed + had)
    }
  }
}

pub spec fn Supply.is_no_worse_than(self, other: Supply) -> Bool {
  @cartons <= other.cartons
    and if other.days_left is some(had) {
      @days_left is some(days) and days >= had
    } else {
      @days_left is none
    }
}
