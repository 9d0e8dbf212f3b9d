// Sums up one item's periods at one clinic: its latest count, its rate of use and what to check.
import time { Date }
import ./catalog { Item }
import ./expiry { Lot }
import ./packs { Tablets }
import ./period_checks { DaysEmptyWarning, MissingLot }
import ./period_report { Report }
import ./quantity { too_many }
import ./recent { PeriodCount }
import ./sheet { Problem }
import ./span { Span }
import ./usage { Rate }

// All of a clinic's reports on one item.
pub type History = Map<Span, Report>

// The reasons that a history's periods are refused.
pub data BadHistory { problems: List<Problem> }

// What a clinic's reports say about one item. The lots are those of its latest period.
pub data Stock {
  clinic: Text,
  item: Item,
  period_start: Date,  // The latest period runs from this day to the count.
  counted: Date,
  lots: List<Lot>,
  on_hand: Tablets,
  rate: Rate?,
  missing_lots: List<MissingLot>,               // These go by expiry, and then by name.
  days_empty_warnings: List<DaysEmptyWarning>,  // The earliest comes first.
  long_periods: List<Span>,                     // The earliest comes first.
}

pub spec fn Stock.adds_up(self) -> Bool { @on_hand == @lots.sum(lot => lot.tablets) }

// The days that a period should count for in the rate of use. If it had no batch in date and used
// nothing, there are none, whatever its days_empty says.
spec fn days_to_count(report: Report) -> Int {
  if period_checks.had_nothing(report) { 0 } else { report.period.days - report.period.days_empty }
}

spec fn are_apart(a: Report, b: Report) -> Bool {
  a.last_day < b.first_day or b.last_day < a.first_day
}

spec fn has_no_overlap(reports: [Report]) -> Bool {
  every j in 0..reports.size {
    every i in 0..j { are_apart(reports[i], reports[j]) }
  }
}

// Returns the reports, earliest first. It fails if any two of them share a day.
fn in_order(history: History) -> List<Report> {
  claim succeeds == has_no_overlap(history.values())
  claim if fails BadHistory(bad) { not bad.problems.is_empty() }
  claim if succeeds { is_permutation(result, history.values()) }
  claim if succeeds {
    every j in 0..result.size {
      every i in 0..j { result[i].last_day < result[j].first_day }
    }
  }

  reports = history.values().sorted_by(report => report.first_day)
  proof permutation_all_pairs(reports, history.values(), (a, b) => are_apart(a, b))
  prove has_no_overlap(reports) == has_no_overlap(history.values())
  for i in 1..reports.size {
    invariant every later in 0..min(i, reports.size) {
      every earlier in 0..later { reports[earlier].last_day < reports[later].first_day }
    }

    if reports[i].first_day <= reports[i - 1].last_day {
      message = "the period overlaps that of line {reports[i - 1].line}, for the same item"
      fail BadHistory { problems: [Problem { line: reports[i].line, message }] }
    }
  }

  reports
}

pub spec fn is_consistent(history: History) -> Bool {
  has_no_overlap(history.values())
    and history.values().sum(report => report.period.used) <= Int.max_value()
    and every report in history.values() { not period_checks.contradicts_itself(report) }
}

pub spec fn Stock.has_rate_of(self, history: History, recent_periods: PeriodCount?) -> Bool {
  opaque
  some(count) = recent_periods else return @has_overall_rate_of(history)
  in_order(history) returns reports
    and recent.is_estimate(@rate, reports.map(report => report.period), count)
}

// A period with nothing to give out never lowers the rate, and all the others count in full.
spec fn Stock.has_overall_rate_of(self, history: History) -> Bool {
  days = history.values().sum(report => days_to_count(report))
  some(found) = @rate else return days == 0
  found.days == days and found.tablets == history.values().sum(report => report.period.used)
}

// A days_empty that needs checking never passes in silence, and no other is questioned.
pub spec fn Stock.has_days_empty_warnings_of(self, history: History) -> Bool {
  (every report in history.values() {
    not period_checks.needs_warning(report)
      or any warning in @days_empty_warnings { warning.describes(report) }
  })
    and every warning in @days_empty_warnings {
      any report in history.values() {
        period_checks.needs_warning(report) and warning.describes(report)
      }
    }
}

// A period of more than 366 days never passes in silence, and no other is called long.
pub spec fn Stock.has_long_periods_of(self, history: History) -> Bool {
  opaque
  (every report in history.values() {
    report.period.days <= 366 or @long_periods.has(report.span())
  })
    and every span in @long_periods {
      any report in history.values() { report.period.days > 366 and span == report.span() }
    }
}

pub spec fn Stock.has_latest_count_of(self, history: History) -> Bool {
  @adds_up()
    and (every report in history.values() { report.last_day <= @counted })
    and any report in history.values() {
      @period_start == report.first_day
        and @counted == report.last_day
        and @on_hand == report.on_hand
        and is_permutation(@lots, report.lots.values())
    }
}

spec fn are_last_two(previous: Report, latest: Report, history: History) -> Bool {
  previous.last_day < latest.last_day and every other in history.values() {
    other.last_day <= previous.last_day or other.last_day == latest.last_day
  }
}

// Only the last two of the sorted reports can be the last two periods.
proof fn last_two_come_last(reports: [Report], history: History) {
  require is_permutation(reports, history.values())
  require every j in 0..reports.size {
    every i in 0..j { reports[i].last_day < reports[j].first_day }
  }

  claim every earlier in history.values() {
    every later in history.values() {
      not are_last_two(earlier, later, history)
        or (reports is [.., previous, latest]
          and identical(earlier, previous)
          and identical(later, latest))
    }
  }

  prove every i in 0..reports.size {
    every j in 0..reports.size {
      not are_last_two(reports[i], reports[j], history)
        or (i == reports.size - 2 and j == reports.size - 1)
    }
  } by {
    prove if i + 2 < reports.size {
      reports[i].last_day < reports[i + 1].last_day
        and reports[i + 1].last_day < reports[i + 2].last_day
    }
  }
}

// The latest period is compared with the one before it, and with no other.
pub spec fn Stock.has_missing_lots_of(self, history: History) -> Bool {
  (history.size > 1 or @missing_lots.is_empty()) and every previous in history.values() {
    every latest in history.values() {
      not are_last_two(previous, latest, history)
        or period_checks.are_dropped(@missing_lots, previous, latest)
    }
  }
}

pub fn summarize(clinic: Str, item: Item, history: History, recent_periods: PeriodCount?) -> Stock {
  claim succeeds == is_consistent(history)
  claim if fails BadHistory(bad) { not bad.problems.is_empty() }
  claim if succeeds { result.clinic == clinic and result.item == item }
  claim if succeeds { result.has_rate_of(history, recent_periods) }
  claim if succeeds { result.has_days_empty_warnings_of(history) }
  claim if succeeds { result.has_long_periods_of(history) }
  claim if succeeds { result.has_latest_count_of(history) }
  claim if succeeds { result.has_missing_lots_of(history) }

  reports = in_order(history)
  latest = reports.last() else panic("a history begins with a report")
  var problems = reports.filter_map(report => period_checks.contradiction(report))
  periods = reports.map(report => report.period)

  // A total that's too large is refused, whichever periods give the rate.
  overall = usage.estimate(periods) catch _ {
    problems.push(Problem { line: latest.line, message: too_many })
    none
  }

  if not problems.is_empty() { fail BadHistory { problems } }

  // With no problems, each period counts for just the days that `estimate` gave it.
  prove every report in reports { period_checks.contradiction(report) is none }
  prove every report in reports {
    days_to_count(report) == report.period.days - report.period.days_empty
  }

  proof sum_same(
    reports,
    report => days_to_count(report),
    report => report.period.days - report.period.days_empty,
  )
  proof permutation_sum(reports, history.values(), report => days_to_count(report))
  proof permutation_sum(reports, history.values(), report => report.period.used)

  proof last_two_come_last(reports, history)

  lots = latest.lots.values().sorted_by(lot => lot.batch)
  Stock {
    clinic,
    item,
    period_start: latest.first_day,
    counted: latest.last_day,
    lots,
    on_hand: latest.on_hand,
    rate: if recent_periods is some(count) { recent.estimate(periods, count) } else { overall },
    missing_lots: if reports is [.., previous, _] {
      period_checks.missing_lots(previous, latest)
    } else {
      []
    },
    days_empty_warnings: reports.filter_map(report => period_checks.days_empty_warning(report)),
    long_periods: reports
      .filter(report => period_checks.is_long(report))
      .map(report => report.span()),
  }
}
