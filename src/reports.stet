// Reads the clinics' reports, and sums them up for each clinic and item.
import csv
import time { Date }
import unicode
import ./catalog { Batch, Catalog, Item }
import ./deliveries { Calendar }
import ./expiry { Lot }
import ./packs { Tablets }
import ./quantity { too_many }
import ./recent { PeriodCount }
import ./sheet { BadRow, BadSheet, Name, Problem }
import ./span { Span }
import ./usage { Days, Period, Rate }

pub const file = "reports.csv"

// A period that's longer than this gets a note.
const max_period_days = 366

// What a clinic's reports say about one item. The lots are those of its latest period.
pub data Stock {
  clinic: Text,
  item: Item,
  period_start: Date,  // The latest period runs from this day to the count.
  counted: Date,
  lots: List<Lot>,
  on_hand: Tablets,
  rate: Rate?,
  missing_lots: List<MissingLot>,               // These go by expiry, and then by name.
  days_empty_warnings: List<DaysEmptyWarning>,  // The earliest comes first.
  long_periods: List<Span>,                     // The earliest comes first.
}

// Tablets that were on the shelf on the day `counted`, of a batch that the latest count leaves out.
pub data MissingLot { lot: Lot, counted: Date }

// A period whose days_empty is believed, and needs checking.
pub data DaysEmptyWarning { span: Span, cause: Cause }

pub type Cause =
  | doubtful                // Nothing was used, and nothing that was in date is left.
  | out_of_date(days: Int)  // It had no batch in date for this many days, which is over days_empty.

pub spec fn Stock.adds_up(self) -> Bool { @on_hand == @lots.sum(lot => lot.tablets) }

// One batch in one period.
data Row {
  clinic: Name,
  medicine: Name,
  strength: Name,
  batch: Text?,
  first_day: Date,
  last_day: Date,
  days_empty: Days,
  used: Text,
  left: Text,
}

Row is csv.Csv { first_day as "from", last_day as "to" }

fn Row.span(self) -> Span { Span { first_day: @first_day, last_day: @last_day } }

// All of a clinic's rows for one item in one period. `line` is the first of them.
type Report {
  line: Int,
  first_day: Date,
  last_day: Date,
  period: Period,
  on_hand: Tablets = 0,
  lots: Map<Text, Lot> = Map(),
  expiries: ProofOnly<List<Date>> = proof_only([]),  // Those of the batches that were used or left.
  last_expiry: Date? = none,                         // The latest of them.
}
  claim @first_day <= @last_day
  claim @period.days == @last_day.day_number() - @first_day.day_number() + 1
  claim @period.used == 0 or @period.days_empty < @period.days
  claim every name, lot in @lots { lot.batch == name }
  claim @on_hand == @lots.values().sum(lot => lot.tablets)
  claim if @last_expiry is some(last) {
    @expiries.has(last) and every day in @expiries { day <= last }
  } else {
    @expiries.is_empty()
  }

fn Report.span(self) -> Span { Span { first_day: @first_day, last_day: @last_day } }

type History = Map<Span, Report>

type Ledger { histories: Map<(Text, Item), History> = Map() }
  claim every _, history in @histories { is_filed_by_period(history) }

spec fn is_filed_by_period(history: History) -> Bool {
  history.size > 0 and every span, report in history { span == report.span() }
}

spec fn Ledger.report(self, key: (Text, Item), span: Span) -> Report? {
  if @histories.get(key) is some(history) { history.get(span) } else { none }
}

pub fn read(
  text: Str,
  catalog: Catalog,
  calendar: Calendar,
  today: Date,
  recent_periods: PeriodCount?,
) -> List<Stock> {
  claim if Ledger.read(text, catalog, calendar, today) returns ledger
      and ledger.stocks(recent_periods) returns stocks {
    succeeds and result == stocks
  } else {
    fails
  }

  // No clinic has an item twice.
  claim if succeeds { result.all_distinct(stock => (stock.clinic, stock.item)) }
  claim if succeeds {
    every stock in result {
      calendar.lists(stock.clinic) and stock.counted <= today and stock.adds_up()
    }
  }

  Ledger.read(text, catalog, calendar, today).stocks(recent_periods)
}

// Whether it has only the calendar's clinics, and only periods that have ended.
spec fn Ledger.is_within(self, calendar: Calendar, today: Date) -> Bool {
  every key, history in @histories {
    calendar.lists(key.0) and every _, report in history { report.last_day <= today }
  }
}

fn Ledger.read(text: Str, catalog: Catalog, calendar: Calendar, today: Date) -> Ledger {
  claim if succeeds { result.is_within(calendar, today) }

  // A row that's refused is never just left out.
  claim if succeeds { Ledger.add never failed }

  var ledger = Ledger {}
  sheet.each_row<Row>(file, text, (row, line) => {
    invariant ledger.is_within(calendar, today)

    if row.last_day > today { fail BadRow { message: "the period ends after {today}" } }
    ledger.add(row, line, catalog, calendar)
  })

  ledger
}

fn Ledger.stocks(self, recent_periods: PeriodCount?) -> List<Stock> {
  claim succeeds == every _, history in @histories { is_consistent(history) }

  // Each item that a clinic reported is summed up once, from its own reports alone.
  claim if succeeds { result.size == @histories.size }
  claim if succeeds {
    every at, entry in @histories.entry_list() {
      result.get(at) is some(stock)
        and (stock.clinic, stock.item) == entry.key
        and stock.has_rate_of(entry.value, recent_periods)
        and stock.has_days_empty_warnings_of(entry.value)
        and stock.has_long_periods_of(entry.value)
        and stock.has_latest_count_of(entry.value)
        and stock.has_missing_lots_of(entry.value)
    }
  }

  var stocks = List<Stock>(), problems = List<Problem>()
  for (clinic, item), history in @histories {
    stock = summarize(clinic, item, history, recent_periods) catch bad {
      problems.extend(bad.problems)
      continue
    }

    stocks.push(stock)
  }

  if not problems.is_empty() { fail BadSheet { file, problems } }
  stocks
}

fn Ledger.add(edit self, row: Row, line: Int, catalog: Catalog, calendar: Calendar) {
  // A row never changes what's recorded for another clinic, medicine or strength.
  claim every key: (Text, Item) {
    row.is_about(key.0, key.1) or identical(@histories.get(key), (old @histories).get(key))
  }

  // Nor for another period.
  claim every key: (Text, Item) {
    every span: Span {
      span == row.span() or identical(@report(key, span), (old self).report(key, span))
    }
  }

  // It's added to its own period, by its own batch's pack sizes. It's refused only if a name is
  // unknown, or the period is impossible or can't take it.
  claim if calendar.clinic_name(row.clinic) returns own_clinic
      and catalog.item(row.medicine, row.strength) returns own_item
      and row.batch_of(own_item, catalog) returns own_batch
      and row.blank_report(line) returns empty {
    before = (old self).report((own_clinic, own_item), row.span()) else empty
    after = @report((own_clinic, own_item), row.span())
    succeeds == before.can_take(row, own_batch)
      and (fails or (after is some(report) and report.is_sum_of(before, row, own_batch)))
  } else {
    fails
  }

  clinic = calendar.clinic_name(row.clinic)
  item = catalog.item(row.medicine, row.strength)
  batch = row.batch_of(item, catalog)
  blank = row.blank_report(line)

  edit history = @histories.get_or_insert((clinic, item), Map())
  history.get_or_insert(row.span(), blank).add(row, batch)
}

spec fn Row.is_about(self, clinic: Text, item: Item) -> Bool {
  unicode.name_key(clinic) == unicode.name_key(@clinic) and item.is_named(@medicine, @strength)
}

fn Row.batch_of(self, item: Item, catalog: Catalog) -> Batch? {
  claim if @batch is some(name) {
    if catalog.batch(item, name) returns batch { succeeds and result == batch } else { fails }
  } else {
    succeeds and result is none
  }

  catalog.batch(item, try @batch)
}

spec fn Row.has_possible_period(self) -> Bool {
  @first_day <= @last_day and @days_empty <= @last_day.day_number() - @first_day.day_number() + 1
}

// Returns a report for the row's period, with no batches in it yet.
fn Row.blank_report(self, line: Int) -> Report {
  claim succeeds == @has_possible_period()
  claim if succeeds {
    (result.line, result.first_day, result.last_day) == (line, @first_day, @last_day)
      and result.period.days_empty == @days_empty
      and result.period.used == 0
      and result.lots.is_empty()
      and result.expiries.is_empty()
  }

  if @first_day > @last_day { fail BadRow { message: "the period ends before it begins" } }
  days = time.days_between(@first_day, @last_day) + 1
  if @days_empty > days {
    fail BadRow { message: "days_empty is more than the period's {days.with_noun("day", "days")}" }
  }

  period = Period { days, days_empty: @days_empty, used: 0 }
  Report { line, first_day: @first_day, last_day: @last_day, period }
}

// The tablets in a written quantity, or none if it can't be converted. Only the claims use this, so
// that they check `quantity.read` and don't rely on it.
spec fn converted(written: Str, batch: Batch) -> Tablets? {
  if packs.parse_counts(written) returns counts
      and packs.to_tablets(counts, batch.sizes) returns tablets {
    tablets
  } else {
    none
  }
}

// Whether the row can be converted, and contradicts neither itself nor the period's earlier rows.
spec fn Report.can_take(self, row: Row, batch: Batch?) -> Bool {
  if row.days_empty != @period.days_empty { return false }
  some(named) = batch else return is_nothing(row.used) and is_nothing(row.left)
  converted(row.used, named) is some(used)
    and converted(row.left, named) is some(left)
    and (used == 0 or row.days_empty < @period.days)
    and not @lots.has(named.name)
    and @period.used + used <= Int.max_value()
    and @on_hand + left <= Int.max_value()
}

// Whether this has all the tablets of `before`, and the row's, and no others.
spec fn Report.is_sum_of(self, before: Report, row: Row, batch: Batch?) -> Bool {
  some(named) = batch else return identical(self, before)
  converted(row.used, named) is some(used)
    and converted(row.left, named) is some(left)
    and @period.used == before.period.used + used
    and @on_hand == before.on_hand + left
    and @lots.get(named.name)
      == Lot { batch: named.name, expiry: named.expiry, tablets: left, arrives: @last_day }
    and @expiries == before.expiries + if used + left > 0 { [named.expiry] } else { [] }
    and (@line, @first_day, @last_day) == (before.line, before.first_day, before.last_day)
    and @period.days_empty == before.period.days_empty
    and every other: Text {
      other == named.name or @lots.get(other) == before.lots.get(other)
    }
}

fn Report.add(edit self, row: Row, batch: Batch?) {
  claim succeeds == (old self).can_take(row, batch)
  claim if succeeds { @is_sum_of(old self, row, batch) }

  if row.days_empty != @period.days_empty {
    fail BadRow { message: "days_empty differs from line {@line}, for the same item and period" }
  }

  some(named) = batch else {
    if is_nothing(row.used) and is_nothing(row.left) { return }
    fail BadRow { message: "a batch is needed, unless used and left are 0" }
  }

  used = quantity.read("used", row.used, named.sizes)
  left = quantity.read("left", row.left, named.sizes)
  if used > 0 and @period.days_empty == @period.days {
    fail BadRow { message: "some was used, but the shelf was empty on every day" }
  }

  if @lots.has(named.name) {
    fail BadRow { message: "batch {named.name} is reported twice for this period" }
  }

  @period.used = @period.used.checked_add(used) else fail BadRow { message: too_many }
  @on_hand = @on_hand.checked_add(left) else fail BadRow { message: too_many }
  @lots[named.name] = Lot {
    batch: named.name,
    expiry: named.expiry,
    tablets: left,
    arrives: @last_day,
  }

  if used > 0 or left > 0 {
    @expiries = proof_only(@expiries + [named.expiry])
    @last_expiry = max(named.expiry, @last_expiry else named.expiry)
  }
}

fn is_nothing(written: Str) -> Bool {
  claim result
    == (packs.parse_counts(written) returns parts and every part in parts { part.number == 0 })

  counts = packs.parse_counts(written) catch _ { return false }
  counts.all(count => count.number == 0)
}

fn Report.is_in_date(self, lot: Lot) -> Bool { lot.expiry >= @first_day }

// Whether days_empty says that there was stock to give out, and none of the rows shows any.
spec fn Report.shows_no_stock(self) -> Bool {
  @period.used == 0
    and @period.days_empty < @period.days
    and every _, lot in @lots { lot.expiry < @first_day or lot.tablets == 0 }
}

// Whether it lists no batch in date, and used nothing.
spec fn Report.had_nothing(self) -> Bool {
  @period.used == 0 and every _, lot in @lots { lot.expiry < @first_day }
}

spec fn Report.contradicts_itself(self) -> Bool {
  @had_nothing() and @period.days_empty < @period.days
}

fn Report.is_doubtful(self) -> Bool {
  claim result == @shows_no_stock()

  @period.used == 0
    and not @lots.any((_, lot) => @is_in_date(lot) and lot.tablets > 0)
    and @period.days_empty < @period.days
}

// A batch that was in date may have been lost or transferred, so only a doubtful period that lists
// none is sure to be wrong.
fn Report.problem(self) -> Problem? {
  claim (result is not none) == @contradicts_itself()

  if not @is_doubtful() or @lots.any((_, lot) => @is_in_date(lot)) { return none }
  message = "no batch was in date in this period, so days_empty must be {@period.days}"
  Problem { line: @line, message }
}

// Whether the period's last `days` days, and no others, come after the expiry of all that it used
// or left.
spec fn Report.is_out_of_date_for(self, days: Int) -> Bool {
  last_good_day = @last_day.day_number() - days
  0 <= days <= @period.days
    and (days == 0 or every day in @expiries { day.day_number() <= last_good_day })
    and (days == @period.days or any day in @expiries { day.day_number() >= last_good_day })
}

fn Report.days_out_of_date(self) -> Int {
  claim @is_out_of_date_for(result)

  last_expiry = @last_expiry else return @period.days
  time.days_between(last_expiry, @last_day).clamp(0, @period.days)
}

// Whether it claims more days in stock than it had a batch in date. A row of zeros shows no batch.
spec fn Report.outlasts_its_batches(self) -> Bool {
  in_stock = @period.days - @period.days_empty
  in_stock > 0
    and every day in @expiries { day.day_number() - @first_day.day_number() + 1 < in_stock }
}

spec fn Report.needs_warning(self) -> Bool { @shows_no_stock() or @outlasts_its_batches() }

spec fn DaysEmptyWarning.describes(self, report: Report) -> Bool {
  @span == report.span() and match @cause {
    :doubtful => report.shows_no_stock()
    :out_of_date(days) => not report.shows_no_stock() and report.is_out_of_date_for(days)
  }
}

fn Report.days_empty_warning(self) -> DaysEmptyWarning? {
  claim (result is not none) == @needs_warning()
  claim if result is some(warning) { warning.describes(self) }

  days = @days_out_of_date()
  cause: Cause = if @is_doubtful() {
    :doubtful
  } else if days > @period.days_empty {
    :out_of_date(days)
  } else {
    return none
  }

  DaysEmptyWarning { span: @span(), cause }
}

// The days that a period should count for in the rate of use. If it had no batch in date and used
// nothing, there are none, whatever its days_empty says.
spec fn Report.days_to_count(self) -> Int {
  if @had_nothing() { 0 } else { @period.days - @period.days_empty }
}

spec fn are_apart(a: Report, b: Report) -> Bool {
  a.last_day < b.first_day or b.last_day < a.first_day
}

spec fn has_no_overlap(reports: [Report]) -> Bool {
  every j in 0..reports.size {
    every i in 0..j { are_apart(reports[i], reports[j]) }
  }
}

// Returns the reports, earliest first. It fails if any two of them share a day.
fn in_order(history: History) -> List<Report> {
  claim succeeds == has_no_overlap(history.values())
  claim if fails BadSheet(bad) { not bad.problems.is_empty() }
  claim if succeeds { is_permutation(result, history.values()) }
  claim if succeeds {
    every j in 0..result.size {
      every i in 0..j { result[i].last_day < result[j].first_day }
    }
  }

  reports = history.values().sorted_by(report => report.first_day)
  proof permutation_all_pairs(reports, history.values(), (a, b) => are_apart(a, b))
  prove has_no_overlap(reports) == has_no_overlap(history.values())
  for i in 1..reports.size {
    invariant every later in 0..min(i, reports.size) {
      every earlier in 0..later { reports[earlier].last_day < reports[later].first_day }
    }

    if reports[i].first_day <= reports[i - 1].last_day {
      message = "the period overlaps that of line {reports[i - 1].line}, for the same item"
      fail BadSheet { file, problems: [Problem { line: reports[i].line, message }] }
    }
  }

  reports
}

spec fn is_consistent(history: History) -> Bool {
  has_no_overlap(history.values())
    and history.values().sum(report => report.period.used) <= Int.max_value()
    and every report in history.values() { not report.contradicts_itself() }
}

spec fn Stock.has_rate_of(self, history: History, recent_periods: PeriodCount?) -> Bool {
  opaque
  some(count) = recent_periods else return @has_overall_rate_of(history)
  in_order(history) returns reports
    and recent.is_estimate(@rate, reports.map(report => report.period), count)
}

// A period with nothing to give out never lowers the rate, and all the others count in full.
spec fn Stock.has_overall_rate_of(self, history: History) -> Bool {
  days = history.values().sum(report => report.days_to_count())
  some(found) = @rate else return days == 0
  found.days == days and found.tablets == history.values().sum(report => report.period.used)
}

// A days_empty that needs checking never passes in silence, and no other is questioned.
spec fn Stock.has_days_empty_warnings_of(self, history: History) -> Bool {
  (every report in history.values() {
    not report.needs_warning() or any warning in @days_empty_warnings { warning.describes(report) }
  })
    and every warning in @days_empty_warnings {
      any report in history.values() { report.needs_warning() and warning.describes(report) }
    }
}

// A period of more than 366 days never passes in silence, and no other is called long.
spec fn Stock.has_long_periods_of(self, history: History) -> Bool {
  opaque
  (every report in history.values() {
    report.period.days <= 366 or @long_periods.has(report.span())
  })
    and every span in @long_periods {
      any report in history.values() { report.period.days > 366 and span == report.span() }
    }
}

spec fn Stock.has_latest_count_of(self, history: History) -> Bool {
  @adds_up()
    and (every report in history.values() { report.last_day <= @counted })
    and any report in history.values() {
      @period_start == report.first_day
        and @counted == report.last_day
        and @on_hand == report.on_hand
        and is_permutation(@lots, report.lots.values())
    }
}

// Whether this has no row for a lot whose tablets would still be in date after its count.
spec fn Report.drops(self, lot: Lot) -> Bool {
  lot.tablets > 0 and lot.expiry > @last_day and every _, own in @lots { own.batch != lot.batch }
}

// Whether these are all the lots that `latest` drops from `previous`, and no others.
spec fn are_dropped(missing: [MissingLot], previous: Report, latest: Report) -> Bool {
  (every lot in previous.lots.values() {
    not latest.drops(lot) or any found in missing { found.lot == lot }
  })
    and every found in missing {
      found.counted == previous.last_day
        and previous.lots.values().has(found.lot)
        and latest.drops(found.lot)
    }
}

fn missing_lots(previous: Report, latest: Report) -> List<MissingLot> {
  claim are_dropped(result, previous, latest)

  previous.lots.values()
    .filter(
      lot => lot.tablets > 0 and lot.expiry > latest.last_day and not latest.lots.has(lot.batch)
    )
    .sorted_by(lot => (lot.expiry, lot.batch))
    .map(lot => MissingLot { lot, counted: previous.last_day })
}

spec fn are_last_two(previous: Report, latest: Report, history: History) -> Bool {
  previous.last_day < latest.last_day and every other in history.values() {
    other.last_day <= previous.last_day or other.last_day == latest.last_day
  }
}

// The latest period is compared with the one before it, and with no other.
spec fn Stock.has_missing_lots_of(self, history: History) -> Bool {
  (history.size > 1 or @missing_lots.is_empty()) and every previous in history.values() {
    every latest in history.values() {
      not are_last_two(previous, latest, history) or are_dropped(@missing_lots, previous, latest)
    }
  }
}

fn summarize(clinic: Str, item: Item, history: History, recent_periods: PeriodCount?) -> Stock {
  claim succeeds == is_consistent(history)
  claim if fails BadSheet(bad) { not bad.problems.is_empty() }
  claim if succeeds { result.clinic == clinic and result.item == item }
  claim if succeeds { result.has_rate_of(history, recent_periods) }
  claim if succeeds { result.has_days_empty_warnings_of(history) }
  claim if succeeds { result.has_long_periods_of(history) }
  claim if succeeds { result.has_latest_count_of(history) }
  claim if succeeds { result.has_missing_lots_of(history) }

  reports = in_order(history)
  latest = reports.last() else panic("a history begins with a report")
  var problems = reports.filter_map(report => report.problem())
  periods = reports.map(report => report.period)

  // A total that's too large is refused, whichever periods give the rate.
  overall = usage.estimate(periods) catch _ {
    problems.push(Problem { line: latest.line, message: too_many })
    none
  }

  if not problems.is_empty() { fail BadSheet { file, problems } }

  // With no problems, each period counts for just the days that `estimate` gave it.
  prove every report in reports { report.problem() is none }
  prove every report in reports {
    report.days_to_count() == report.period.days - report.period.days_empty
  }

  proof sum_same(
    reports,
    report => report.days_to_count(),
    report => report.period.days - report.period.days_empty,
  )
  proof permutation_sum(reports, history.values(), report => report.days_to_count())
  proof permutation_sum(reports, history.values(), report => report.period.used)

  // Only the last two of the sorted reports can be the last two periods.
  prove every earlier in history.values() {
    every later in history.values() {
      not are_last_two(earlier, later, history)
        or (reports is [.., previous, _]
          and identical(earlier, previous)
          and identical(later, latest))
    }
  }

  lots = latest.lots.values().sorted_by(lot => lot.batch)
  Stock {
    clinic,
    item,
    period_start: latest.first_day,
    counted: latest.last_day,
    lots,
    on_hand: latest.on_hand,
    rate: if recent_periods is some(count) { recent.estimate(periods, count) } else { overall },
    missing_lots: if reports is [.., previous, _] { missing_lots(previous, latest) } else { [] },
    days_empty_warnings: reports.filter_map(report => report.days_empty_warning()),
    long_periods: reports
      .filter(report => report.period.days > max_period_days)
      .map(report => report.span()),
  }
}
