// The lemmas behind the claims of `assess`. They show that what it reads from the stretches is true
// of each day.
part of supply

proof fn days_are_in_order(counted: Date, schedule: Schedule) {
  claim (counted <= schedule.today) == (days_from(counted, schedule.today) >= 0)
  claim days_from(schedule.today, schedule.delivery) > 0
  claim days_from(schedule.delivery, schedule.following) > 0
}

spec fn days_to_gap(stretches: [Stretch], rate: Rate, elapsed: Int) -> Int? {
  at = stretches.find_where(stretch => stretch.unmet > 0 and stretch.until > elapsed)
    else return none
  max(stretches[at].until - stretches[at].short_days(rate.tablets) - elapsed, 0)
}

spec fn total_short_days(stretches: [Stretch], rate: Rate, after: Int, until: Int) -> Int {
  stretches.sum(stretch => {
    max(min(stretch.until, until) - max(stretch.until - stretch.short_days(rate.tablets), after), 0)
  })
}

spec fn total_unmet_between(stretches: [Stretch], rate: Rate, after: Int, until: Int) -> Int {
  stretches.sum(stretch => {
    stretch.unmet_past(after, rate.tablets) - stretch.unmet_past(until, rate.tablets)
  })
}

// The last day of the first `count` stretches.
spec fn reach(stretches: [Stretch], count: Int) -> Int {
  if 0 < count <= stretches.size { stretches[count - 1].until } else { 0 }
}

spec fn nearest(day: Int, after: Int, until: Int) -> Int { max(min(day, until), after) }

proof fn unmet_adds_up(
  stretches: [Stretch],
  queue: [Lot],
  counted: Date,
  rate: Rate,
  after: Int,
  until: Int,
  count: Int,
) {
  require expiry.describe(stretches, queue, counted, rate)
  require 0 <= after <= until, 0 <= count <= stretches.size
  claim total_unmet_between(stretches[..count], rate, after, until)
    == unmet(queue, counted, rate, nearest(reach(stretches, count), after, until))
      - unmet(queue, counted, rate, after)
  decreases count

  if count > 0 {
    stretch = stretches[count - 1]
    prove reach(stretches, count - 1) == stretch.after
    unmet_adds_up(stretches, queue, counted, rate, after, until, count - 1)
  }
}

// All of a stretch's demand is met up to its short days.
proof fn short_days_come_last(stretch: Stretch, queue: [Lot], counted: Date, rate: Rate, day: Int) {
  require expiry.stretch_describes(stretch, queue, counted, rate)
  require stretch.after <= day <= stretch.until

  spec is_supplied = day <= stretch.until - stretch.short_days(rate.tablets)
  claim is_supplied
    == (unmet(queue, counted, rate, day) == unmet(queue, counted, rate, stretch.after))
  claim day == stretch.after or is_short(queue, counted, rate, day) != is_supplied
}

proof fn short_days_in_stretch(
  stretch: Stretch,
  queue: [Lot],
  counted: Date,
  rate: Rate,
  after: Int,
  day: Int,
) {
  require expiry.stretch_describes(stretch, queue, counted, rate)
  require max(stretch.after, after) <= day <= stretch.until
  claim short_days(queue, counted, rate, after, day)
    == short_days(queue, counted, rate, after, max(stretch.after, after))
      + max(day - max(stretch.until - stretch.short_days(rate.tablets), after), 0)
  decreases day

  short_days_come_last(stretch, queue, counted, rate, day)
  if day > max(stretch.after, after) {
    short_days_in_stretch(stretch, queue, counted, rate, after, day - 1)
  }
}

proof fn short_days_add_up(
  stretches: [Stretch],
  queue: [Lot],
  counted: Date,
  rate: Rate,
  after: Int,
  until: Int,
  count: Int,
) {
  require expiry.describe(stretches, queue, counted, rate)
  require 0 <= after <= until, 0 <= count <= stretches.size
  claim total_short_days(stretches[..count], rate, after, until)
    == short_days(queue, counted, rate, after, nearest(reach(stretches, count), after, until))
  decreases count

  if count > 0 {
    stretch = stretches[count - 1]
    short_days_add_up(stretches, queue, counted, rate, after, until, count - 1)
    if after <= stretch.until and stretch.after <= until {
      short_days_in_stretch(stretch, queue, counted, rate, after, min(stretch.until, until))
    }
  }
}

proof fn all_is_met_before_a_gap(
  stretches: [Stretch],
  queue: [Lot],
  counted: Date,
  rate: Rate,
  elapsed: Int,
  count: Int,
) {
  require expiry.describe(stretches, queue, counted, rate)
  require elapsed >= 0, 0 <= count <= stretches.size
  require every i in 0..count { stretches[i].unmet <= 0 or stretches[i].until <= elapsed }
  claim unmet(queue, counted, rate, max(reach(stretches, count), elapsed))
    == unmet(queue, counted, rate, elapsed)
  decreases count

  if count > 0 {
    all_is_met_before_a_gap(stretches, queue, counted, rate, elapsed, count - 1)
  }
}

proof fn supply_runs_to_the_gap(
  stretches: [Stretch],
  queue: [Lot],
  counted: Date,
  rate: Rate,
  elapsed: Int,
) {
  require expiry.describe(stretches, queue, counted, rate), elapsed >= 0
  claim if days_to_gap(stretches, rate, elapsed) is some(days) {
    runs_for(days, queue, counted, rate, elapsed)
  }

  if stretches.find_where(stretch => stretch.unmet > 0 and stretch.until > elapsed) is some(at) {
    gap = stretches[at]
    last = max(gap.until - gap.short_days(rate.tablets), elapsed)
    all_is_met_before_a_gap(stretches, queue, counted, rate, elapsed, at)
    short_days_come_last(gap, queue, counted, rate, last)
  }
}

proof fn stretches_give_the_figures(
  stretches: [Stretch],
  queue: [Lot],
  counted: Date,
  rate: Rate,
  elapsed: Int,
  lead: Int,
  horizon: Int,
) {
  require expiry.describe(stretches, queue, counted, rate)
  require 0 <= elapsed <= lead <= horizon <= Int.max_value()
  claim every stretch in stretches { stretch.is_possible(rate.tablets) }
  claim if days_to_gap(stretches, rate, elapsed) is some(days) {
    runs_for(days, queue, counted, rate, elapsed)
  }

  claim total_short_days(stretches, rate, elapsed, lead)
    == short_days(queue, counted, rate, elapsed, lead)
  claim total_unmet_between(stretches, rate, lead, horizon)
    == unmet(queue, counted, rate, horizon) - unmet(queue, counted, rate, lead)

  supply_runs_to_the_gap(stretches, queue, counted, rate, elapsed)
  short_days_add_up(stretches, queue, counted, rate, elapsed, lead, stretches.size)
  unmet_adds_up(stretches, queue, counted, rate, lead, horizon, stretches.size)
}

// Lots that are all on the shelf last until the first demand that's unmet, and meet none after it.
proof fn shelf_lasts(lots: [Lot], queue: [Lot], counted: Date, rate: Rate, after: Int, until: Int) {
  require expiry.are_on_shelf(queue, counted), 0 <= after < until <= Int.max_value()
  require expiry.is_full_cover(expiry.cover(queue, counted, rate), lots, counted, rate)
  claim lasts(lots, counted, rate, until)
    == (unmet(queue, counted, rate, until) <= unmet(queue, counted, rate, after))

  expiry.shelf_has_no_gap(queue, counted, rate, 0)
}
