// The lemmas behind the claims of `project`.
part of expiry

// Lots never meet more than a day's demand in a day, or take any back.
pub proof fn unmet_grows(queue: [Lot], counted: Date, rate: Rate, a: Int, b: Int) {
  claim if a <= b {
    0 <= unmet(queue, counted, rate, b) - unmet(queue, counted, rate, a) <= rate.tablets * (b - a)
  }

  if queue.last() is some(lot) {
    ahead = queue[..queue.size - 1]
    (from, to) = (lot.within(counted, a), lot.within(counted, b))
    unmet_grows(ahead, counted, rate, a, b)
    unmet_grows(ahead, counted, rate, a, from)
    unmet_grows(ahead, counted, rate, from, to)
    unmet_grows(ahead, counted, rate, to, b)
  }
}

pub proof fn nothing_is_unmet_at_first(queue: [Lot], counted: Date, rate: Rate) {
  claim unmet(queue, counted, rate, 0) == 0
}

// While nothing arrives, a day that's short is followed by days with nothing.
pub proof fn unmet_comes_last(queue: [Lot], counted: Date, rate: Rate, a: Int, day: Int, b: Int) {
  require a <= day <= b
  require every lot in queue { lot.wait(counted) <= a or lot.wait(counted) >= b }
  claim unmet(queue, counted, rate, day) == unmet(queue, counted, rate, a)
    or unmet(queue, counted, rate, b) - unmet(queue, counted, rate, day) == rate.tablets * (b - day)

  if queue.last() is some(lot) {
    ahead = queue[..queue.size - 1]
    unmet_comes_last(ahead, counted, rate, a, day, b)
    unmet_grows(queue, counted, rate, a, day)
    unmet_grows(ahead, counted, rate, lot.within(counted, a), lot.within(counted, day))
  }
}

// Whether there's a stretch from each of the days to the next, with all that's unmet in it.
spec fn tracks(stretches: [Stretch], days: [Day], queue: [Lot], counted: Date, rate: Rate) -> Bool {
  stretches.size == days.size - 1 and every i, stretch in stretches {
    stretch.after == days[i]
      and stretch.until == days[i + 1]
      and stretch.unmet
        == unmet(queue, counted, rate, days[i + 1]) - unmet(queue, counted, rate, days[i])
  }
}

proof fn stretches_add_up(
  stretches: [Stretch],
  days: [Day],
  queue: [Lot],
  counted: Date,
  rate: Rate,
  first: Int,
  end: Int,
) {
  require tracks(stretches, days, queue, counted, rate), 0 <= first <= end <= stretches.size
  claim demand.total_unmet(stretches[first..end])
    == unmet(queue, counted, rate, days[end]) - unmet(queue, counted, rate, days[first])
  decreases end

  if first < end {
    stretches_add_up(stretches, days, queue, counted, rate, first, end - 1)
  }
}

// Meeting the demand in a lot's window from its tablets is the same as adding it to the queue.
proof fn meeting_adds_a_lot(
  now: [Stretch],
  before: [Stretch],
  days: [Day],
  queue: [Lot],
  counted: Date,
  rate: Rate,
  first: Int,
  end: Int,
) {
  require queue.size > 0, demand.are_rising(days), 0 <= first <= end < days.size

  spec lot = queue[queue.size - 1]
  spec ahead = queue[..queue.size - 1]

  require days[first] == lot.wait(counted), days[end] == lot.last_day(counted)
  require tracks(before, days, ahead, counted, rate)
  require demand.is_met(now, before, first, end, lot.tablets * rate.days)

  claim tracks(now, days, queue, counted, rate)
  claim cover(queue, counted, rate)
    == cover(ahead, counted, rate)
      + min(lot.tablets * rate.days, demand.total_unmet(before[first..end]))

  stretches_add_up(before, days, ahead, counted, rate, first, end)
  prove every i in 0..now.size {
    now[i].unmet == unmet(queue, counted, rate, days[i + 1]) - unmet(queue, counted, rate, days[i])
  } by {
    if first <= i < end {
      stretches_add_up(before, days, ahead, counted, rate, first, i)
      unmet_grows(ahead, counted, rate, days[i], days[i + 1])
    }
  }
}

proof fn tracking_describes(
  stretches: [Stretch],
  days: [Day],
  queue: [Lot],
  counted: Date,
  rate: Rate,
) {
  require are_turning_points(days, queue, counted), tracks(stretches, days, queue, counted, rate)
  claim describe(stretches, queue, counted, rate)

  prove every i, stretch in stretches { stretch_describes(stretch, queue, counted, rate) } by {
    prove every lot in queue {
      lot.wait(counted) <= days[i] or lot.wait(counted) >= days[i + 1]
    }

    prove every day in stretch.after..=stretch.until {
      unmet(queue, counted, rate, stretch.until) - unmet(queue, counted, rate, day)
        == min(stretch.unmet, rate.tablets * (stretch.until - day))
    } by {
      unmet_comes_last(queue, counted, rate, stretch.after, day, stretch.until)
      unmet_grows(queue, counted, rate, stretch.after, day)
      unmet_grows(queue, counted, rate, day, stretch.until)
    }
  }
}

pub proof fn nothing_is_met_after_expiry(
  queue: [Lot],
  counted: Date,
  rate: Rate,
  after: Int,
  until: Int,
) {
  require 0 <= after <= until, every lot in queue { days_from(counted, lot.expiry) <= after }
  claim unmet(queue, counted, rate, until) - unmet(queue, counted, rate, after)
    == rate.tablets * (until - after)
}

proof fn cover_ends_by(queue: [Lot], counted: Date, rate: Rate, day: Int) {
  require 0 <= day <= end_of_time, every lot in queue { days_from(counted, lot.expiry) <= day }
  claim 0 <= cover(queue, counted, rate) <= rate.tablets * day

  nothing_is_met_after_expiry(queue, counted, rate, day, end_of_time)
  nothing_is_unmet_at_first(queue, counted, rate)
  unmet_grows(queue, counted, rate, 0, day)
}

// Lots that are all on the shelf meet all demand until their cover is used up, and none after that.
pub proof fn shelf_has_no_gap(queue: [Lot], counted: Date, rate: Rate, day: Int) {
  require are_on_shelf(queue, counted), 0 <= day <= end_of_time
  claim unmet(queue, counted, rate, day) == max(rate.tablets * day - cover(queue, counted, rate), 0)

  nothing_is_unmet_at_first(queue, counted, rate)
  unmet_grows(queue, counted, rate, day, end_of_time)
}

// So each adds its tablets to the cover, as far as its expiry date allows.
proof fn shelf_cover(queue: [Lot], counted: Date, rate: Rate, at: Int) {
  require are_on_shelf(queue, counted), are_by_expiry(queue), 0 <= at < queue.size

  spec lot = queue[at]
  claim 0 <= cover(queue[..at], counted, rate) <= rate.tablets * lot.last_day(counted)
  claim cover(queue[..at + 1], counted, rate) == min(
    cover(queue[..at], counted, rate) + lot.tablets * rate.days,
    rate.tablets * lot.last_day(counted),
  )

  cover_ends_by(queue[..at], counted, rate, lot.last_day(counted))
  shelf_has_no_gap(queue[..at], counted, rate, lot.last_day(counted))
}

// The last day on which an expiry date cut short the cover of the first `count` lots.
spec fn limiting_day(queue: [Lot], counted: Date, rate: Rate, count: Int) -> Int {
  claim 0 <= result <= end_of_time

  if count <= 0 or count > queue.size { return 0 }
  day = queue[count - 1].last_day(counted)
  if cover(queue[..count], counted, rate) == rate.tablets * day { return day }
  limiting_day(queue, counted, rate, count - 1)
}

proof fn shelf_cover_has_limits(queue: [Lot], counted: Date, rate: Rate, count: Int, days: Int) {
  require are_on_shelf(queue, counted), are_by_expiry(queue), 0 <= count <= queue.size, days >= 0
  claim cover(queue[..count], counted, rate) <= cover_limit(queue[..count], counted, rate, days)
  claim if days == limiting_day(queue, counted, rate, count) {
    cover(queue[..count], counted, rate) == cover_limit(queue[..count], counted, rate, days)
  }

  decreases count

  if count > 0 {
    shelf_cover_has_limits(queue, counted, rate, count - 1, days)
    shelf_cover(queue, counted, rate, count - 1)
  }
}

proof fn shelf_cover_is_full(lots: [Lot], queue: [Lot], counted: Date, rate: Rate) {
  require are_on_shelf(queue, counted), are_by_expiry(queue), is_permutation(queue, lots)
  claim is_full_cover(cover(queue, counted, rate), lots, counted, rate)

  prove every days: Int {
    days < 0 or cover(queue, counted, rate) <= cover_limit(lots, counted, rate, days)
  } by {
    if days >= 0 {
      shelf_cover_has_limits(queue, counted, rate, queue.size, days)
    }
  }

  day = limiting_day(queue, counted, rate, queue.size)
  shelf_cover_has_limits(queue, counted, rate, queue.size, day)
}

proof fn shelf_is_used_fully(
  outcomes: [Outcome],
  queue: [Lot],
  counted: Date,
  rate: Rate,
  at: Int,
) {
  require are_on_shelf(queue, counted), are_by_expiry(queue), 0 <= at < queue.size
  require outcomes.size == queue.size, outcomes[at].lot == queue[at]
  require outcomes[at].usable + outcomes[at].waste == queue[at].tablets
  require total_usable(outcomes[..at]) == cover(queue[..at], counted, rate) / rate.days
  require total_usable(outcomes[..at + 1]) == cover(queue[..at + 1], counted, rate) / rate.days
  claim is_used_fully(outcomes, at, rate, counted)

  shelf_cover(queue, counted, rate, at)
  prove total_usable(outcomes[..at + 1]) == total_usable(outcomes[..at]) + outcomes[at].usable
}

proof fn cover_is_used_in_time(queue: [Lot], counted: Date, rate: Rate) {
  require are_by_expiry(queue)

  spec tablets = cover(queue, counted, rate) / rate.days
  claim tablets == 0
    or (queue.last() is some(lot) and is_used_by(tablets, rate, counted, lot.expiry))

  if queue.last() is some(lot) {
    cover_ends_by(queue, counted, rate, max(days_from(counted, lot.expiry), 0))
  }
}
