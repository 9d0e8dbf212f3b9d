// The lemmas behind the claims about a rate from the latest periods.
part of recent

proof fn a_higher_rate_reaches(high: Rate, low: Rate, periods: [Period]) {
  require is_at_least(high, low)
  claim every start in 0..periods.size {
    not reaches(low, periods[start..]) or reaches(high, periods[start..])
  }
}

proof fn empty_periods_add_nothing(periods: [Period]) {
  require are_possible(periods)
  claim (count_stocked(periods) == 0) == (days_in_stock(periods) == 0)
  claim if count_stocked(periods) == 0 { total_used(periods) == 0 }
}

spec fn is_no_slower(after: [Period], before: [Period]) -> Bool {
  total_used(after) == total_used(before)
    and days_in_stock(after) <= days_in_stock(before)
    and count_stocked(after) <= count_stocked(before)
    and (days_in_stock(after) > 0 or total_used(after) == 0)
}
