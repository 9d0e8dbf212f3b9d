// Writes a plan as tables for people to read, or as CSV.
import csv
import printf
import unicode { Align }
import ./expiry { Lot }
import ./plan { ClinicPlan, ItemPlan, Plan }
import ./reports { MissingLot, WeakPeriod }
import ./supply
import ./usage { Rate }

// The cells of an item's row. Each is none if it can't be known.
data Figures { daily_use: Text?, months: Text?, waste: Text?, cartons: Text? }

fn figures(item: ItemPlan) -> Figures {
  // The order and the waste are those that were assessed. An order that's unknown never shows as 0.
  claim if item.supply is some(assessed) {
    result.cartons == "{assessed.cartons}"
      and result.waste is some(waste)
      and waste == signed_decimal(expiry.total_waste(assessed.outcomes))
  } else {
    result.cartons is none
  }

  claim if item.supply is some(assessed) {
    result.months == assessed.days_left.map(days => supply.months(days).text())
  }

  // With no rate of use, months and waste are known only if no tablet expires after the count.
  claim if item.supply is none {
    if any lot in item.stock.lots {
      lot.tablets > 0 and lot.expiry > item.stock.counted and lot.expiry >= lot.arrives
    } {
      result.months is none and result.waste is none
    } else {
      result.months == "0.0" and result.waste == "{item.stock.on_hand}"
    }
  }

  // So a figure for its waste is the one that every rate would give.
  claim every rate: Rate {
    if item.supply is none
        and result.waste is not none
        and item.stock.adds_up()
        and expiry.project(item.stock.lots, item.stock.counted, rate) returns projected {
      expiry.total_waste(projected.outcomes) == item.stock.on_hand
    }
  } by {
    expiry.expired_lots_are_waste(item.stock.lots, item.stock.counted, rate)
  }

  some(found) = item.supply else {
    is_all_waste = expiry.have_all_expired(item.stock.lots, item.stock.counted)
    return Figures {
      daily_use: none,
      months: if is_all_waste { "0.0" } else { none },
      waste: if is_all_waste { "{item.stock.on_hand}" } else { none },
      cartons: none,
    }
  }

  Figures {
    daily_use: item.stock.rate.map(rate => daily_use(rate)),
    months: found.days_left.map(days => supply.months(days).text()),
    waste: "{found.outcomes.sum(outcome => outcome.waste)}",
    cartons: "{found.cartons}",
  }
}

// This rounds up, so that an item that's used at all never shows as 0.00.
fn hundredths_a_day(rate: Rate) -> i128 {
  claim (result - 1) * rate.days < rate.tablets * 100 <= result * rate.days
  claim (result == 0) == (rate.tablets == 0)

  (i128(rate.tablets) * 100 + rate.days - 1) / rate.days
}

fn daily_use(rate: Rate) -> Text {
  hundredths = hundredths_a_day(rate)
  "{hundredths / 100}.{Int(hundredths % 100).zero_pad(2)}"
}

fn notes(item: ItemPlan) -> List<Text> {
  // Whatever was found weak in the reports gets its note, with or without a rate.
  claim if item.old_count_days is some(elapsed) { result.has(old_count_note(elapsed)) }
  claim every dropped in item.stock.missing_lots { result.has(missing_lot_note(dropped)) }
  claim every weak in item.stock.weak_periods { result.has(weak_period_note(weak)) }

  var found = List<Text>()
  if item.supply is some(projected) {
    if projected.days_short > 0 {
      found.push("runs short for {days(projected.days_short)} before the delivery")
    }

    if projected.days_left is none { found.push("none was used, so there's no figure for months") }

    for outcome in projected.outcomes.filter(outcome => outcome.waste > 0) {
      found.push(waste_note(outcome.lot, outcome.waste))
    }
  } else {
    found.push("empty on every reported day, so decide this order by hand")
    if expiry.have_all_expired(item.stock.lots, item.stock.counted) {
      for lot in expiry.by_expiry(item.stock.lots).filter(lot => lot.tablets > 0) {
        found.push(waste_note(lot, lot.tablets))
      }
    }
  }

  if item.uncounted_delivery is some(day) {
    found.push("the delivery of {day} came after the count, so the order may be too large")
  }

  if item.old_count_days is some(age) { found.push(old_count_note(age)) }

  found
    + item.stock.missing_lots.map(missing => missing_lot_note(missing))
    + item.stock.weak_periods.map(period => weak_period_note(period))
}

fn waste_note(lot: Lot, waste: Int) -> Text {
  tablets = waste.with_noun("tablet", "tablets")
  "likely waste of {tablets} in batch {lot.batch}, expiry {lot.expiry}"
}

fn old_count_note(age: Int) -> Text { "the count is {days(age)} old" }

fn missing_lot_note(missing: MissingLot) -> Text {
  tablets = missing.lot.tablets.with_noun("tablet", "tablets")
  "batch {missing.lot.batch} had {tablets} on {missing.counted}, "
    + "and is missing from the latest count"
}

fn weak_period_note(period: WeakPeriod) -> Text {
  span = "from {period.first_day} to {period.last_day}"
  match period.weakness {
    :doubtful => "no usable stock shows {span}, so check days_empty"
    :out_of_date(count) => "{span} no batch was in date for {days(count)}, so check days_empty"
  }
}

fn days(count: Int) -> Text { count.with_noun("day", "days") }

pub fn as_tables(plan: Plan) -> Text { plan.clinics.map(clinic => clinic_table(clinic)).join("\n") }

const headings: List<Text> = [
  "Item", "Counted", "On hand", "Daily use", "Months", "Waste", "Order", "Carton of",
]

const alignments: List<Align> = [:left, :left, :right, :right, :right, :right, :right, :right]

fn clinic_table(clinic: ClinicPlan) -> Text {
  schedule = clinic.schedule
  var rows: List<List<Text>> = [headings], footnotes = ""
  for item in clinic.items {
    stock = item.stock
    shown = figures(item)
    rows.push([
      "{stock.item}",
      "{stock.counted}",
      "{stock.on_hand}",
      shown.daily_use else "?",
      shown.months else "?",
      shown.waste else "?",
      shown.cartons else "?",
      "{stock.item.carton}",
    ])
    for note in notes(item) { footnotes += safe_line("* {stock.item}: {note}") }
  }

  title = "{clinic.name} on {schedule.today}: cartons to deliver on {schedule.delivery}, "
    + "to last until {schedule.following} + {days(schedule.buffer_days)}"
  safe_line(title) + unicode.format_table(rows, alignments) + footnotes
}

// Names come from other people's files, so they mustn't be able to control the terminal.
fn safe_line(text: Str) -> Text { printf.replace_control_chars(text) + "\n" }

const columns: List<Text> = [
  "clinic", "medicine", "strength", "counted", "tablets_on_hand", "daily_use", "months_of_supply",
  "likely_waste", "delivery", "order_cartons", "tablets_per_carton", "notes",
]

// A figure that can't be known is an empty cell. No name can run as a formula in a spreadsheet.
pub fn as_csv(plan: Plan) -> Text {
  var writer = csv.Writer.for_people(',', line_ending: :lf)
  writer.write_row(columns)
  for clinic in plan.clinics {
    for item in clinic.items {
      stock = item.stock
      shown = figures(item)
      writer.write_row([
        clinic.name,
        stock.item.medicine,
        stock.item.strength,
        "{stock.counted}",
        "{stock.on_hand}",
        shown.daily_use else "",
        shown.months else "",
        shown.waste else "",
        "{clinic.schedule.delivery}",
        shown.cartons else "",
        "{stock.item.carton}",
        notes(item).join("; "),
      ])
    }
  }

  safe_csv(writer.take_text())
}

// CSV may go to a terminal too. But programs match its names, so unlike a table it keeps the tabs,
// line breaks and direction marks that someone could have meant.
fn safe_csv(text: Str) -> Text {
  var safe = ""
  for char in text.chars {
    is_control = char is '\u{0}'..='\u{1f}' | '\u{7f}'..='\u{9f}'
    safe.push_char(if is_control and char != '\t' and char != '\n' { '\u{fffd}' } else { char })
  }

  safe
}
