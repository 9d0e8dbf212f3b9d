// Reads reports.csv. It files each row by clinic, item and period, and has each item summed up.
import time { Date }
import ./catalog { Catalog, Item }
import ./deliveries { Calendar }
import ./period_report { Report, Row }
import ./recent { PeriodCount }
import ./sheet { BadRow, BadSheet, Problem }
import ./span { Span }
import ./summary { History, Stock, is_consistent, summarize }

pub const file = "reports.csv"

type Ledger { histories: Map<(Text, Item), History> = Map() }
  claim every _, history in @histories { is_filed_by_period(history) }

spec fn is_filed_by_period(history: History) -> Bool {
  history.size > 0 and every span, report in history { span == report.span() }
}

spec fn Ledger.report(self, key: (Text, Item), span: Span) -> Report? {
  if @histories.get(key) is some(history) { history.get(span) } else { none }
}

pub fn read(
  text: Str,
  catalog: Catalog,
  calendar: Calendar,
  today: Date,
  recent_periods: PeriodCount?,
) -> List<Stock> {
  claim if Ledger.read(text, catalog, calendar, today) returns ledger
      and ledger.stocks(recent_periods) returns stocks {
    succeeds and result == stocks
  } else {
    fails
  }

  // No clinic has an item twice.
  claim if succeeds { result.all_distinct(stock => (stock.clinic, stock.item)) }
  claim if succeeds {
    every stock in result {
      calendar.lists(stock.clinic) and stock.counted <= today and stock.adds_up()
    }
  }

  Ledger.read(text, catalog, calendar, today).stocks(recent_periods)
}

// Whether it has only the calendar's clinics, and only periods that have ended.
spec fn Ledger.is_within(self, calendar: Calendar, today: Date) -> Bool {
  every key, history in @histories {
    calendar.lists(key.0) and every _, report in history { report.last_day <= today }
  }
}

fn Ledger.read(text: Str, catalog: Catalog, calendar: Calendar, today: Date) -> Ledger {
  claim if succeeds { result.is_within(calendar, today) }

  // A row that's refused is never just left out.
  claim if succeeds { Ledger.add never failed }

  var ledger = Ledger {}
  sheet.each_row<Row>(file, text, (row, line) => {
    invariant ledger.is_within(calendar, today)

    if row.last_day > today { fail BadRow { message: "the period ends after {today}" } }
    ledger.add(row, line, catalog, calendar)
  })

  ledger
}

fn Ledger.stocks(self, recent_periods: PeriodCount?) -> List<Stock> {
  claim succeeds == every _, history in @histories { is_consistent(history) }

  // Each item that a clinic reported is summed up once, from its own reports alone.
  claim if succeeds { result.size == @histories.size }
  claim if succeeds {
    every at, entry in @histories.entry_list() {
      result.get(at) is some(stock)
        and (stock.clinic, stock.item) == entry.key
        and stock.has_rate_of(entry.value, recent_periods)
        and stock.has_days_empty_warnings_of(entry.value)
        and stock.has_long_periods_of(entry.value)
        and stock.has_latest_count_of(entry.value)
        and stock.has_missing_lots_of(entry.value)
    }
  }

  var stocks = List<Stock>(), problems = List<Problem>()
  for (clinic, item), history in @histories {
    stock = summarize(clinic, item, history, recent_periods) catch bad {
      problems.extend(bad.problems)
      continue
    }

    stocks.push(stock)
  }

  if not problems.is_empty() { fail BadSheet { file, problems } }
  stocks
}

fn Ledger.add(edit self, row: Row, line: Int, catalog: Catalog, calendar: Calendar) {
  // A row never changes what's recorded for another clinic, medicine or strength.
  claim every key: (Text, Item) {
    row.is_about(key.0, key.1) or identical(@histories.get(key), (old @histories).get(key))
  }

  // Nor for another period.
  claim every key: (Text, Item) {
    every span: Span {
      span == row.span() or identical(@report(key, span), (old self).report(key, span))
    }
  }

  // It's added to its own period, by its own batch's pack sizes. It's refused only if a name is
  // unknown, or the period is impossible or can't take it.
  claim if calendar.clinic_name(row.clinic) returns own_clinic
      and catalog.item(row.medicine, row.strength) returns own_item
      and row.batch_of(own_item, catalog) returns own_batch
      and row.blank_report(line) returns empty {
    before = (old self).report((own_clinic, own_item), row.span()) else empty
    after = @report((own_clinic, own_item), row.span())
    succeeds == before.can_take(row, own_batch)
      and (fails or (after is some(report) and report.is_sum_of(before, row, own_batch)))
  } else {
    fails
  }

  clinic = calendar.clinic_name(row.clinic)
  item = catalog.item(row.medicine, row.strength)
  batch = row.batch_of(item, catalog)
  blank = row.blank_report(line)

  edit history = @histories.get_or_insert((clinic, item), Map())
  history.get_or_insert(row.span(), blank).add(row, batch)
}
