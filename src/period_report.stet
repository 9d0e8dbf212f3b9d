// Records the rows of reports.csv that are about one clinic, item and period.
import csv
import time { Date }
import unicode
import ./catalog { Batch, Catalog, Item }
import ./expiry { Lot }
import ./packs { Tablets }
import ./quantity { too_many }
import ./sheet { BadRow, Name }
import ./span { Span }
import ./usage { Days, Period }

// One batch in one period.
pub data Row {
  clinic: Name,
  medicine: Name,
  strength: Name,
  batch: Text?,
  first_day: Date,
  last_day: Date,
  days_empty: Days,
  used: Text,
  left: Text,
}

Row is csv.Csv { first_day as "from", last_day as "to" }

pub fn Row.span(self) -> Span {
  // Other claims rely on this, so a slip here mustn't pass.
  claim result.first_day == @first_day and result.last_day == @last_day

  Span { first_day: @first_day, last_day: @last_day }
}

// All of a clinic's rows for one item in one period. `line` is the first of them.
pub type Report {
  pub readonly line: Int,
  pub readonly first_day: Date,
  pub readonly last_day: Date,
  pub readonly period: Period,
  pub readonly on_hand: Tablets = 0,
  pub readonly lots: Map<Text, Lot> = Map(),
  // The expiry dates of the batches that were used or left, and the latest of them.
  pub readonly expiries: ProofOnly<List<Date>> = proof_only([]),
  pub readonly last_expiry: Date? = none,
}
  claim @first_day <= @last_day
  claim @period.days == @last_day.day_number() - @first_day.day_number() + 1
  claim @period.used == 0 or @period.days_empty < @period.days
  claim every name, lot in @lots { lot.batch == name }
  claim @on_hand == @lots.values().sum(lot => lot.tablets)
  claim if @last_expiry is some(last) {
    @expiries.has(last) and every day in @expiries { day <= last }
  } else {
    @expiries.is_empty()
  }

pub fn Report.span(self) -> Span {
  // Other claims rely on this, so a slip here mustn't pass.
  claim result.first_day == @first_day and result.last_day == @last_day

  Span { first_day: @first_day, last_day: @last_day }
}

pub spec fn Row.is_about(self, clinic: Text, item: Item) -> Bool {
  unicode.name_key(clinic) == unicode.name_key(@clinic) and item.is_named(@medicine, @strength)
}

pub fn Row.batch_of(self, item: Item, catalog: Catalog) -> Batch? {
  claim if @batch is some(name) {
    if catalog.batch(item, name) returns batch { succeeds and result == batch } else { fails }
  } else {
    succeeds and result is none
  }

  catalog.batch(item, try @batch)
}

pub spec fn Row.has_possible_period(self) -> Bool {
  @first_day <= @last_day and @days_empty <= @last_day.day_number() - @first_day.day_number() + 1
}

// Returns a report for the row's period, with no batches in it yet.
pub fn Row.blank_report(self, line: Int) -> Report {
  claim succeeds == @has_possible_period()
  claim if succeeds {
    (result.line, result.first_day, result.last_day) == (line, @first_day, @last_day)
      and result.period.days_empty == @days_empty
      and result.period.used == 0
      and result.lots.is_empty()
      and result.expiries.is_empty()
  }

  if @first_day > @last_day { fail BadRow { message: "the period ends before it begins" } }
  days = time.days_between(@first_day, @last_day) + 1
  if @days_empty > days {
    fail BadRow { message: "days_empty is more than the period's {days.with_noun("day", "days")}" }
  }

  period = Period { days, days_empty: @days_empty, used: 0 }
  Report { line, first_day: @first_day, last_day: @last_day, period }
}

// The tablets in a written quantity, or none if it can't be converted. Only the claims use this, so
// that they check `quantity.read` and don't rely on it.
spec fn converted(written: Str, batch: Batch) -> Tablets? {
  if packs.parse_counts(written) returns counts
      and packs.to_tablets(counts, batch.sizes) returns tablets {
    tablets
  } else {
    none
  }
}

// Whether the row can be converted, and contradicts neither itself nor the period's earlier rows.
pub spec fn Report.can_take(self, row: Row, batch: Batch?) -> Bool {
  if row.days_empty != @period.days_empty { return false }
  some(named) = batch else return is_nothing(row.used) and is_nothing(row.left)
  converted(row.used, named) is some(used)
    and converted(row.left, named) is some(left)
    and (used == 0 or row.days_empty < @period.days)
    and not @lots.has(named.name)
    and @period.used + used <= Int.max_value()
    and @on_hand + left <= Int.max_value()
}

// Whether this has all the tablets of `before`, and the row's, and no others.
pub spec fn Report.is_sum_of(self, before: Report, row: Row, batch: Batch?) -> Bool {
  some(named) = batch else return identical(self, before)
  converted(row.used, named) is some(used)
    and converted(row.left, named) is some(left)
    and @period.used == before.period.used + used
    and @on_hand == before.on_hand + left
    and @lots.get(named.name)
      == Lot { batch: named.name, expiry: named.expiry, tablets: left, arrives: @last_day }
    and @expiries == before.expiries + if used + left > 0 { [named.expiry] } else { [] }
    and (@line, @first_day, @last_day) == (before.line, before.first_day, before.last_day)
    and @period.days_empty == before.period.days_empty
    and every other: Text {
      other == named.name or @lots.get(other) == before.lots.get(other)
    }
}

pub fn Report.add(edit self, row: Row, batch: Batch?) {
  claim succeeds == (old self).can_take(row, batch)
  claim if succeeds { @is_sum_of(old self, row, batch) }

  if row.days_empty != @period.days_empty {
    fail BadRow { message: "days_empty differs from line {@line}, for the same item and period" }
  }

  some(named) = batch else {
    if is_nothing(row.used) and is_nothing(row.left) { return }
    fail BadRow { message: "a batch is needed, unless used and left are 0" }
  }

  used = quantity.read("used", row.used, named.sizes)
  left = quantity.read("left", row.left, named.sizes)
  if used > 0 and @period.days_empty == @period.days {
    fail BadRow { message: "some was used, but the shelf was empty on every day" }
  }

  if @lots.has(named.name) {
    fail BadRow { message: "batch {named.name} is reported twice for this period" }
  }

  @period.used = @period.used.checked_add(used) else fail BadRow { message: too_many }
  @on_hand = @on_hand.checked_add(left) else fail BadRow { message: too_many }
  @lots[named.name] = Lot {
    batch: named.name,
    expiry: named.expiry,
    tablets: left,
    arrives: @last_day,
  }

  if used > 0 or left > 0 {
    @expiries = proof_only(@expiries + [named.expiry])
    @last_expiry = max(named.expiry, @last_expiry else named.expiry)
  }
}

fn is_nothing(written: Str) -> Bool {
  claim result
    == (packs.parse_counts(written) returns parts and every part in parts { part.number == 0 })

  counts = packs.parse_counts(written) catch _ { return false }
  counts.all(count => count.number == 0)
}
