// The lemmas behind the claims about a rate from the latest periods.
part of recent

proof fn a_higher_rate_reaches(high: Rate, low: Rate, periods: [Period]) {
  require is_at_least(high, low)
  claim every start in 0..periods.size {
    not reaches(low, periods[start..]) or reaches(high, periods[start..])
  } by {
    order_is_transitive(high, low, total_used(periods[start..]), days_in_stock(periods[start..]))
  }
}

proof fn order_is_transitive(high: Rate, low: Rate, tablets: Int, days: Int) {
  require is_at_least(high, low), days >= 0
  claim if low.tablets * days >= tablets * low.days { high.tablets * days >= tablets * high.days }

  scaling_keeps_order(high.tablets * low.days, low.tablets * high.days, days)
  scaling_keeps_order(low.tablets * days, tablets * low.days, high.days)
  scaling_keeps_order(high.tablets * days, tablets * high.days, low.days)
}

proof fn empty_periods_add_nothing(periods: [Period]) {
  require are_possible(periods)
  claim (count_stocked(periods) == 0) == (days_in_stock(periods) == 0)
  claim if count_stocked(periods) == 0 { total_used(periods) == 0 }
}

spec fn is_no_slower(after: [Period], before: [Period]) -> Bool {
  total_used(after) == total_used(before)
    and days_in_stock(after) <= days_in_stock(before)
    and count_stocked(after) <= count_stocked(before)
    and (days_in_stock(after) > 0 or total_used(after) == 0)
}

proof fn empty_days_slow_no_run(before: [Period], after: [Period]) {
  require before.size == after.size, are_possible(after)
  require every i in 0..before.size {
    after[i].used == before[i].used
      and after[i].days - before[i].days <= after[i].days_empty - before[i].days_empty
  }

  claim is_no_slower(after, before)

  if before.size > 0 { empty_days_slow_no_run(before[1..], after[1..]) }
}
