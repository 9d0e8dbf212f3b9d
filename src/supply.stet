// Works out how long a clinic's stock will last, and what to order.
import time { Date }
import ./expiry { Lot, Outcome }
import ./packs { PackSize }
import ./usage { Days, Rate }

const days_in_month = 30

// An order arrives at the start of the day `delivery`, and has to last until `buffer_days` after
// the start of the day `following`.
pub data Schedule { today: Date, delivery: Date, following: Date, buffer_days: Days }
  where today < delivery, delivery < following

pub data Supply {
  outcomes: List<Outcome>,
  days_left: Size?,  // The whole days after today that are covered, or none if nothing is used.
  cartons: i128,
}

// Projects the lots that were counted at the end of the day `counted`.
pub fn assess(
  lots: [Lot],
  counted: Date,
  rate: Rate,
  schedule: Schedule,
  carton: PackSize,
) -> Supply {
  claim result.outcomes == expiry.project(lots, counted, rate).outcomes

  // Only what's used in time counts towards the days that are left, and towards the order.
  spec cover = expiry.project(lots, counted, rate).cover
  claim result.days_left
    == if rate.tablets == 0 {
      none
    } else {
      max(cover / rate.tablets - days_from(counted, schedule.today), 0)
    }

  spec lead = days_from(counted, schedule.delivery) - 1
  spec horizon = days_from(counted, schedule.following) - 1 + schedule.buffer_days
  claim is_smallest_order(result.cartons, carton, cover, rate, lead, horizon)

  // Judged by the shelf alone, a day is covered if and only if stock in date lasts until then, and
  // there's an order if and only if it doesn't last for the time that the order covers.
  spec elapsed = days_from(counted, schedule.today)
  claim if result.days_left is some(days) {
    (days == 0 or lasts(lots, counted, rate, elapsed + days))
      and not lasts(lots, counted, rate, elapsed + days + 1)
  }

  claim (result.cartons == 0) == lasts(lots, counted, rate, horizon)

  projected = expiry.project(lots, counted, rate)
  prove every days: Int {
    lasts(lots, counted, rate, days) == (projected.cover >= rate.tablets * days)
  } by {
    full_cover_lasts(projected.cover, lots, counted, rate, days)
  }

  Supply {
    outcomes: projected.outcomes,
    days_left: days_left(projected.cover, rate, time.days_between(counted, schedule.today)),
    cartons: cartons_to_order(
      carton,
      projected.cover,
      rate,
      lead_days: time.days_between(counted, schedule.delivery) - 1,
      horizon_days: time.days_between(counted, schedule.following) - 1 + schedule.buffer_days,
    ),
  }
}

spec fn days_from(since: Date, to: Date) -> Int { to.day_number() - since.day_number() }

// Whether the lots meet all demand for this many days after the count. They do if, at every point,
// those that are still in date hold enough for the days that remain.
spec fn lasts(lots: [Lot], counted: Date, rate: Rate, days: Int) -> Bool {
  every passed in 0..days {
    expiry.in_date_after(lots, counted, passed) * rate.days >= rate.tablets * (days - passed)
  }
}

proof fn full_cover_lasts(cover: i128, lots: [Lot], counted: Date, rate: Rate, days: Int) {
  require expiry.is_full_cover(cover, lots, counted, rate)
  claim lasts(lots, counted, rate, days) == (cover >= rate.tablets * days)
}

fn days_left(cover: i128, rate: Rate, days_since_count: Int) -> Size? {
  if rate.tablets == 0 { return none }
  Size(max(cover / rate.tablets - days_since_count, 0))
}

// Whether an order that arrives after `lead` days meets all demand from then until `horizon` days
// have passed, together with whatever is left of the cover when it arrives.
spec fn is_enough(order: Int, cover: Int, rate: Rate, lead: Int, horizon: Int) -> Bool {
  left_on_arrival = max(cover - rate.tablets * lead, 0)
  order * rate.days + left_on_arrival >= rate.tablets * (horizon - lead)
}

spec fn is_smallest_order(
  cartons: Int,
  carton: Int,
  cover: Int,
  rate: Rate,
  lead: Int,
  horizon: Int,
) -> Bool {
  cartons >= 0
    and is_enough(cartons * carton, cover, rate, lead, horizon)
    and (cartons == 0 or not is_enough((cartons - 1) * carton, cover, rate, lead, horizon))
}

fn cartons_to_order(
  carton: PackSize,
  cover: i128,
  rate: Rate,
  lead_days: Int,
  horizon_days: Int,
) -> i128 {
  claim is_smallest_order(result, carton, cover, rate, lead_days, horizon_days)

  // These amounts are in tablets times `rate.days`, so that only the answer is rounded. Demand that
  // goes unmet before the delivery is lost, and isn't ordered for.
  past_or_covered = max(cover, i128(rate.tablets) * lead_days)
  shortfall = i128(rate.tablets) * horizon_days - past_or_covered
  if shortfall <= 0 { return 0 }
  (shortfall - 1) / (i128(carton) * rate.days) + 1
}

// Returns the days between today and the delivery on which there won't be enough.
pub fn Schedule.days_short(self, days_covered: Size) -> Size {
  // The days that aren't covered are just the last `result` before the delivery.
  spec wait = days_from(@today, @delivery)
  claim result < wait
  claim every day in 1..wait { (day > days_covered) == (day >= wait - result) }

  max(time.days_between(@today, @delivery) - 1 - days_covered, 0)
}

pub type Months = Decimal(1)

// This rounds down, so that the supply is never overstated.
pub fn months(days: Size) -> Months {
  claim result.units * 3 <= days < (result.units + 1) * 3

  Months.units(days * 10 / days_in_month)
}

// However much is on the shelf, the supply never outlasts its last expiry date.
pub proof fn supply_never_outlasts_expiry(
  lots: [Lot],
  counted: Date,
  rate: Rate,
  schedule: Schedule,
  carton: PackSize,
  last_expiry: Date,
) {
  require every lot in lots { days_from(lot.expiry, last_expiry) >= 0 }
  require days_from(counted, schedule.today) >= 0

  claim if assess(lots, counted, rate, schedule, carton) returns found
      and found.days_left is some(days) {
    days <= max(days_from(schedule.today, last_expiry), 0)
  }

  // Nothing is in date after the last expiry date, so the lots can't last past it.
  life = max(days_from(counted, last_expiry), 0)
  prove expiry.in_date_after(lots, counted, life) == 0
}

// A clinic that uses an item is always sent some if all that it has will expire before the
// delivery.
pub proof fn expiring_stock_never_blocks_an_order(
  lots: [Lot],
  counted: Date,
  rate: Rate,
  schedule: Schedule,
  carton: PackSize,
) {
  require every lot in lots { days_from(lot.expiry, schedule.delivery) > 0 }
  require days_from(counted, schedule.today) >= 0, rate.tablets > 0

  claim if assess(lots, counted, rate, schedule, carton) returns found { found.cartons >= 1 }

  // The order has to last at least a day.
  time.epoch_day_is_monotonic(schedule.delivery, schedule.following)

  // Nothing is in date when it arrives, so the lots can't last for that day.
  time.epoch_day_is_monotonic(schedule.today, schedule.delivery)
  prove expiry.in_date_after(lots, counted, days_from(counted, schedule.delivery) - 1) == 0
}
