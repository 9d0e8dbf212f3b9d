// Judges a period once all its rows are recorded: whether it has to be refused, and what it should
// get a note for.
import time { Date }
import ./expiry { Lot }
import ./period_report { Report }
import ./sheet { Problem }
import ./span { Span }

// A period that's longer than this gets a note.
const max_period_days = 366

// A period whose days_empty is believed, and needs checking.
pub data DaysEmptyWarning { span: Span, cause: Cause }

pub type Cause =
  | doubtful                // Nothing was used, and nothing that was in date is left.
  | out_of_date(days: Int)  // It had no batch in date for this many days, which is over days_empty.

// Tablets that were on the shelf on the day `counted`, of a batch that the latest count leaves out.
pub data MissingLot { lot: Lot, counted: Date }

fn is_in_date(report: Report, lot: Lot) -> Bool { lot.expiry >= report.first_day }

// Whether days_empty says that there was stock to give out, and none of the rows shows any.
spec fn shows_no_stock(report: Report) -> Bool {
  report.period.used == 0
    and report.period.days_empty < report.period.days
    and every _, lot in report.lots { lot.expiry < report.first_day or lot.tablets == 0 }
}

// Whether it lists no batch in date, and used nothing.
pub spec fn had_nothing(report: Report) -> Bool {
  report.period.used == 0 and every _, lot in report.lots { lot.expiry < report.first_day }
}

pub spec fn contradicts_itself(report: Report) -> Bool {
  had_nothing(report) and report.period.days_empty < report.period.days
}

fn is_doubtful(report: Report) -> Bool {
  claim result == shows_no_stock(report)

  report.period.used == 0
    and not report.lots.any((_, lot) => is_in_date(report, lot) and lot.tablets > 0)
    and report.period.days_empty < report.period.days
}

// A batch that was in date may have been lost or transferred, so only a doubtful period that lists
// none is sure to be wrong.
pub fn contradiction(report: Report) -> Problem? {
  claim (result is not none) == contradicts_itself(report)

  if not is_doubtful(report) or report.lots.any((_, lot) => is_in_date(report, lot)) { return none }
  message = "no batch was in date in this period, so days_empty must be {report.period.days}"
  Problem { line: report.line, message }
}

// Whether the period's last `days` days, and no others, come after the expiry of all that it used
// or left.
spec fn is_out_of_date_for(report: Report, days: Int) -> Bool {
  last_good_day = report.last_day.day_number() - days
  0 <= days <= report.period.days
    and (days == 0 or every day in report.expiries { day.day_number() <= last_good_day })
    and (days == report.period.days
      or any day in report.expiries { day.day_number() >= last_good_day })
}

fn days_out_of_date(report: Report) -> Int {
  claim is_out_of_date_for(report, result)

  last_expiry = report.last_expiry else return report.period.days
  time.days_between(last_expiry, report.last_day).clamp(0, report.period.days)
}

// Whether it claims more days in stock than it had a batch in date. A row of zeros shows no batch.
spec fn outlasts_its_batches(report: Report) -> Bool {
  in_stock = report.period.days - report.period.days_empty
  in_stock > 0 and every day in report.expiries {
    day.day_number() - report.first_day.day_number() + 1 < in_stock
  }
}

pub spec fn needs_warning(report: Report) -> Bool {
  shows_no_stock(report) or outlasts_its_batches(report)
}

pub spec fn DaysEmptyWarning.describes(self, report: Report) -> Bool {
  @span == report.span() and match @cause {
    :doubtful => shows_no_stock(report)
    :out_of_date(days) => not shows_no_stock(report) and is_out_of_date_for(report, days)
  }
}

pub fn days_empty_warning(report: Report) -> DaysEmptyWarning? {
  claim (result is not none) == needs_warning(report)
  claim if result is some(warning) { warning.describes(report) }

  days = days_out_of_date(report)
  cause: Cause = if is_doubtful(report) {
    :doubtful
  } else if days > report.period.days_empty {
    :out_of_date(days)
  } else {
    return none
  }

  DaysEmptyWarning { span: report.span(), cause }
}

pub fn is_long(report: Report) -> Bool { report.period.days > max_period_days }

// Whether the report has no row for a lot whose tablets would still be in date after its count.
spec fn drops(report: Report, lot: Lot) -> Bool {
  lot.tablets > 0
    and lot.expiry > report.last_day
    and every _, own in report.lots { own.batch != lot.batch }
}

// Whether these are all the lots that `latest` drops from `previous`, and no others.
pub spec fn are_dropped(missing: [MissingLot], previous: Report, latest: Report) -> Bool {
  (every lot in previous.lots.values() {
    not drops(latest, lot) or any found in missing { found.lot == lot }
  })
    and every found in missing {
      found.counted == previous.last_day
        and previous.lots.values().has(found.lot)
        and drops(latest, found.lot)
    }
}

pub fn missing_lots(previous: Report, latest: Report) -> List<MissingLot> {
  claim are_dropped(result, previous, latest)

  previous.lots.values()
    .filter(
      lot => lot.tablets > 0 and lot.expiry > latest.last_day and not latest.lots.has(lot.batch)
    )
    .sorted_by(lot => (lot.expiry, lot.batch))
    .map(lot => MissingLot { lot, counted: previous.last_day })
}
