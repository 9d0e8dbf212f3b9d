// Works out how much of each batch will be used before it expires.
part proofs/expiry, proofs/more_lots

import time { Date }
import ./demand { Day, Demand, Stretch }
import ./packs { Tablets }
import ./usage { Rate }

// Tablets of one batch, which can be used from the start of the day `arrives` to the end of the day
// `expiry`. Those that were counted on the shelf have the count's date as `arrives`.
pub data Lot { batch: Text, expiry: Date, tablets: Tablets, arrives: Date }

pub data Outcome { lot: Lot, usable: Tablets, waste: Tablets }

// The stretches hold every day after the count. Their demand is in tablets times the rate's days.
// It isn't rounded to whole tablets, since a part of one can be months of a slow item.
pub data Projection { outcomes: List<Outcome>, stretches: List<Stretch> }

const end_of_time = Int.max_value()

// The lot can be used after the first of these days, up to and including the second. They're
// numbered from a count at the end of the day `counted`.
fn Lot.window(self, counted: Date) -> (Day, Day) {
  claim result.0 == @wait(counted) and result.1 == @last_day(counted)

  after = max(time.days_between(counted, @arrives) - 1, 0)
  (after, max(time.days_between(counted, @expiry), after))
}

// Whether no tablet can be used after a count at the end of the day `counted`.
pub fn has_nothing_usable(lots: [Lot], counted: Date) -> Bool {
  lots.all(lot => lot.tablets == 0 or lot.expiry <= counted or lot.expiry < lot.arrives)
}

pub spec fn days_from(since: Date, to: Date) -> Int { to.day_number() - since.day_number() }

// The days after the count that pass before the lot arrives.
pub spec fn Lot.wait(self, counted: Date) -> Int { max(days_from(counted, @arrives) - 1, 0) }

// The last day on which it can be used, or the end of its wait if there's none.
pub spec fn Lot.last_day(self, counted: Date) -> Int {
  max(days_from(counted, @expiry), @wait(counted))
}

// The nearest day to this one from the end of its wait to its last day.
pub spec fn Lot.within(self, counted: Date, day: Int) -> Int {
  max(min(day, @last_day(counted)), @wait(counted))
}

// The demand that goes unmet from the count to the end of a day. From its arrival to its expiry,
// each lot meets what those ahead of it in the queue don't, until it runs out.
pub spec fn unmet(queue: [Lot], counted: Date, rate: Rate, day: Int) -> Int {
  lot = queue.last() else return rate.tablets * day
  ahead = queue[..queue.size - 1]
  until = lot.within(counted, day)
  wanted = unmet(ahead, counted, rate, until) - unmet(ahead, counted, rate, lot.wait(counted))
  unmet(ahead, counted, rate, day) - min(wanted, lot.tablets * rate.days)
}

// All the demand that the lots ever meet.
pub spec fn cover(queue: [Lot], counted: Date, rate: Rate) -> Int {
  rate.tablets * end_of_time - unmet(queue, counted, rate, end_of_time)
}

// Whether the stretches hold all time, and say what's unmet on each day of it.
pub spec fn describe(stretches: [Stretch], queue: [Lot], counted: Date, rate: Rate) -> Bool {
  demand.hold_all_time(stretches)
    and every stretch in stretches { stretch_describes(stretch, queue, counted, rate) }
}

pub spec fn stretch_describes(stretch: Stretch, queue: [Lot], counted: Date, rate: Rate) -> Bool {
  stretch.is_possible(rate.tablets) and every day in stretch.after..=stretch.until {
    unmet(queue, counted, rate, stretch.until) - unmet(queue, counted, rate, day)
      == min(stretch.unmet, rate.tablets * (stretch.until - day))
  }
}

// The tablets that have arrived and are in date on any day after the first of these, up to the
// second.
pub spec fn available(lots: [Lot], counted: Date, after: Int, until: Int) -> Int {
  lots.sum(lot => {
    first = max(days_from(counted, lot.arrives), max(after, 0) + 1)
    if first <= min(days_from(counted, lot.expiry), until) { lot.tablets } else { 0 }
  })
}

// Whether every lot is there from the first day after the count.
pub spec fn are_on_shelf(lots: [Lot], counted: Date) -> Bool {
  every lot in lots { lot.wait(counted) == 0 }
}

// Whether a clinic gets through this many tablets between the two dates.
pub spec fn is_used_by(tablets: Int, rate: Rate, counted: Date, expiry: Date) -> Bool {
  tablets == 0 or tablets * rate.days <= rate.tablets * (expiry.day_number() - counted.day_number())
}

// The tablets that are still in date once this many days have passed since the count.
pub spec fn in_date_after(lots: [Lot], counted: Date, days: Int) -> Int {
  lots.sum(lot => if lot.expiry.day_number() - counted.day_number() > days {
    lot.tablets
  } else {
    0
  })
}

pub spec fn total_usable(outcomes: [Outcome]) -> Int { outcomes.sum(outcome => outcome.usable) }
pub spec fn total_waste(outcomes: [Outcome]) -> Int { outcomes.sum(outcome => outcome.waste) }

// Whether a lot's usable tablets are used in time, after all that go before them, and it has waste
// only if not even one more could be.
spec fn is_used_fully(outcomes: [Outcome], at: Int, rate: Rate, counted: Date) -> Bool {
  outcome = outcomes[at]
  so_far = total_usable(outcomes[..at + 1])
  is_used_by(so_far, rate, counted, outcome.lot.expiry)
    and (outcome.waste == 0 or not is_used_by(so_far + 1, rate, counted, outcome.lot.expiry))
}

spec fn are_by_expiry(queue: [Lot]) -> Bool {
  every j in 0..queue.size {
    every i in 0..j { queue[i].expiry.day_number() <= queue[j].expiry.day_number() }
  }
}

// Where the lot goes in the queue for use. Only equal lots tie, so the rows' order can't matter.
fn Lot.place(self) -> (Int, Str, Date, Int) {
  (@expiry.day_number(), @batch[..], @arrives, @tablets)
}

spec fn is_queue(lots: [Lot]) -> Bool {
  every j in 0..lots.size {
    every i in 0..j { lots[i].place() <= lots[j].place() }
  }
}

// Returns the lots in the order that they're used, which keeps those of a batch together.
pub fn by_expiry(lots: [Lot]) -> List<Lot> {
  claim is_permutation(result, lots)
  claim are_by_expiry(result)
  claim is_queue(result)

  lots.sorted_by(lot => lot.place())
}

// The cover can't be more than the demand of the first days, plus all that's in date after them.
pub spec fn cover_limit(lots: [Lot], counted: Date, rate: Rate, days: Int) -> Int {
  rate.tablets * days + in_date_after(lots, counted, days) * rate.days
}

// Whether the cover is the least of those limits.
pub spec fn is_full_cover(cover: Int, lots: [Lot], counted: Date, rate: Rate) -> Bool {
  (every days: Int { days < 0 or cover <= cover_limit(lots, counted, rate, days) })
    and any days: Int {
      days >= 0 and cover == cover_limit(lots, counted, rate, days)
    }
}

// Uses the lots at a steady rate, beginning each day with the one that expires first of those that
// have arrived, and returns them in the order of their expiry.
pub fn project(lots: [Lot], counted: Date, rate: Rate) -> Projection {
  // Every tablet is either usable or waste.
  claim result.outcomes.map(outcome => outcome.lot) == by_expiry(lots)
  claim every outcome in result.outcomes { outcome.usable + outcome.waste == outcome.lot.tablets }

  // The usable tablets are the whole ones in each running total of the exact use.
  claim every i in 0..=result.outcomes.size {
    total_usable(result.outcomes[..i]) == cover(by_expiry(lots)[..i], counted, rate) / rate.days
  }

  claim describe(result.stretches, by_expiry(lots), counted, rate)

  // So all that's usable is gone by the time that one of the lots expires.
  claim total_usable(result.outcomes) == 0 or any lot in lots {
    is_used_by(total_usable(result.outcomes), rate, counted, lot.expiry)
  }

  // If nothing is still to arrive, the cover is all that the expiry dates allow.
  claim if are_on_shelf(lots, counted) {
    is_full_cover(cover(by_expiry(lots), counted, rate), lots, counted, rate)
      and every i in 0..result.outcomes.size { is_used_fully(result.outcomes, i, rate, counted) }
  }

  // A lot never takes demand from one that's ahead of it, so each can be worked out in turn.
  queue = by_expiry(lots)
  days = turning_points(queue, counted)
  var wanted = Demand.new(days, rate.tablets), outcomes = List<Outcome>(), used: i128 = 0
  for at, lot in queue {
    invariant tracks(wanted.stretches, days, queue[..at], counted, rate)
    invariant used >= 0 and used == cover(queue[..at], counted, rate)
    invariant every i in 0..=at {
      total_usable(outcomes[..i]) == cover(queue[..i], counted, rate) / rate.days
    }

    (after, until) = lot.window(counted)
    first = days.partition_point(day => day < after)
    end = days.partition_point(day => day < until)
    prove first <= end < days.size and days[first] == after and days[end] == until
    spec before = wanted.stretches
    with_lot = used + wanted.meet(first, end, i128(lot.tablets) * rate.days)
    proof meeting_adds_a_lot(
      wanted.stretches,
      before,
      days,
      queue[..at + 1],
      counted,
      rate,
      first,
      end,
    )

    // This rounds down, so that a tablet that's in doubt is shown as waste.
    usable = Int(with_lot / rate.days - used / rate.days)
    outcomes.push(Outcome { lot, usable, waste: lot.tablets - usable })
    used = with_lot
  }

  proof tracking_describes(wanted.stretches, days, queue, counted, rate)
  proof cover_is_used_in_time(queue, counted, rate)
  prove if are_on_shelf(lots, counted) {
    is_full_cover(cover(queue, counted, rate), lots, counted, rate)
      and every i in 0..outcomes.size { is_used_fully(outcomes, i, rate, counted) }
  } by {
    shelf_cover_is_full(lots, queue, counted, rate)
    prove every i in 0..outcomes.size { is_used_fully(outcomes, i, rate, counted) } by {
      shelf_is_used_fully(outcomes, queue, counted, rate, i)
    }
  }

  Projection { outcomes, stretches: wanted.stretches }
}

spec fn are_turning_points(days: [Day], lots: [Lot], counted: Date) -> Bool {
  days.size >= 2
    and days[0] == 0
    and days[days.size - 1] == end_of_time
    and demand.are_rising(days)
    and every lot in lots {
      (any day in days { day == lot.wait(counted) })
        and any day in days { day == lot.last_day(counted) }
    }
}

// Returns the days after which a lot arrives or expires, and the two ends of time, in order.
fn turning_points(lots: [Lot], counted: Date) -> List<Day> {
  claim are_turning_points(result, lots, counted)

  var days: List<Day> = [0, end_of_time]
  for at, lot in lots {
    invariant every done in lots[..at] {
      (any day in days { day == done.wait(counted) })
        and any day in days { day == done.last_day(counted) }
    }

    (after, until) = lot.window(counted)
    days.push(after)
    days.push(until)
  }

  distinct_in_order(days)
}

fn distinct_in_order(take days: List<Day>) -> List<Day> {
  claim demand.are_rising(result)
  claim every day in old days { result.has(day) }

  days.sort()
  days.dedup()
  days
}

// No tablet supplies a day before it arrives or after it expires, or supplies two: the demand
// that's met in any run of days is at most the tablets that were there and in date on one of them.
pub proof fn tablets_supply_only_their_days(
  queue: [Lot],
  counted: Date,
  rate: Rate,
  after: Int,
  until: Int,
) {
  require after <= until
  claim rate.tablets * (until - after)
      - (unmet(queue, counted, rate, until) - unmet(queue, counted, rate, after))
    <= available(queue, counted, after, until) * rate.days

  if queue.last() is some(lot) {
    ahead = queue[..queue.size - 1]
    tablets_supply_only_their_days(ahead, counted, rate, after, until)
    unmet_grows(ahead, counted, rate, lot.wait(counted), lot.within(counted, after))
  }
}

// Whether each of the fewer lots is among the others, at least as many times.
pub spec fn holds_all(more: [Lot], fewer: [Lot]) -> Bool {
  every lot: Lot { fewer.count_of(lot) <= more.count_of(lot) }
}

// Whether the first queue leaves no more demand unmet, from the end of day `a` to the end of `b`.
spec fn is_no_worse(more: [Lot], fewer: [Lot], counted: Date, rate: Rate, a: Int, b: Int) -> Bool {
  a > b
    or unmet(more, counted, rate, b) - unmet(more, counted, rate, a)
      <= unmet(fewer, counted, rate, b) - unmet(fewer, counted, rate, a)
}

// More lots never leave more demand unmet, in any run of days.
pub proof fn more_lots_never_harm(
  more: [Lot],
  fewer: [Lot],
  counted: Date,
  rate: Rate,
  after: Int,
  until: Int,
) {
  require holds_all(more, fewer)
  claim is_no_worse(by_expiry(more), by_expiry(fewer), counted, rate, after, until)

  a_longer_queue_is_no_worse(by_expiry(more), by_expiry(fewer), counted, rate, after, until)
}

// Projecting the lots neither gains nor loses a tablet in all.
pub proof fn outcomes_add_up(lots: [Lot], counted: Date, rate: Rate) {
  claim if project(lots, counted, rate) returns found {
    total_usable(found.outcomes) + total_waste(found.outcomes) == lots.sum(lot => lot.tablets)
  }

  if project(lots, counted, rate) returns found {
    permutation_sum(found.outcomes.map(outcome => outcome.lot), lots, lot => lot.tablets)
  }
}

// Lots with nothing usable are all waste, whatever the rate.
pub proof fn unusable_lots_are_waste(lots: [Lot], counted: Date, rate: Rate) {
  claim if has_nothing_usable(lots, counted) and project(lots, counted, rate) returns found {
    total_waste(found.outcomes) == lots.sum(lot => lot.tablets)
  }

  outcomes_add_up(lots, counted, rate)
  if has_nothing_usable(lots, counted) and project(lots, counted, rate) returns found {
    // Nothing is there and in date on any day, so there's no cover.
    queue = by_expiry(lots)
    prove available(queue, counted, 0, end_of_time) == 0
    tablets_supply_only_their_days(queue, counted, rate, 0, end_of_time)
    nothing_is_unmet_at_first(queue, counted, rate)
    prove total_usable(found.outcomes[..queue.size])
      == cover(queue[..queue.size], counted, rate) / rate.days
  }
}
