// Writes a plan as tables for people to read, or as CSV.
import csv
import printf
import unicode { Align }
import ./expiry { Lot }
import ./period_checks { DaysEmptyWarning, MissingLot }
import ./plan { ClinicPlan, ItemPlan, Plan, total_tablets }
import ./span { Span }
import ./supply
import ./usage { Rate }

// The cells of an item's row. Each is none if it can't be known.
data Figures { daily_use: Text?, months: Text?, waste: Text?, cartons: Text? }

fn figures(item: ItemPlan) -> Figures {
  // The months and the order are those that were assessed. With no rate of use, the order never
  // shows as 0, and the months are known only if the waste is.
  claim if item.supply is some(assessed) {
    result.cartons == "{assessed.cartons}"
      and result.months == assessed.days_left.map(days => supply.months(days).text())
  } else {
    result.cartons is none
      and if item.waste is none { result.months is none } else { result.months == "0.0" }
  }

  claim if item.waste is some(wasted) {
    result.waste is some(waste) and waste == signed_decimal(total_tablets(wasted))
  } else {
    result.waste is none
  }

  Figures {
    daily_use: item.stock.rate.map(rate => daily_use(rate)),
    months: item.days_left().map(days => supply.months(days).text()),
    waste: item.waste.map(lots => "{tablets_in(lots)}"),
    cartons: item.supply.map(found => "{found.cartons}"),
  }
}

fn tablets_in(lots: [Lot]) -> i128 { lots.sum(lot => i128(lot.tablets)) }

// This rounds up, so that an item that's used at all never shows as 0.00.
fn hundredths_a_day(rate: Rate) -> i128 {
  claim (result - 1) * rate.days < rate.tablets * 100 <= result * rate.days
  claim (result == 0) == (rate.tablets == 0)

  (i128(rate.tablets) * 100 + rate.days - 1) / rate.days
}

fn daily_use(rate: Rate) -> Text {
  hundredths = hundredths_a_day(rate)
  "{hundredths / 100}.{Int(hundredths % 100).zero_pad(2)}"
}

fn notes(item: ItemPlan) -> List<Text> {
  // Whatever was flagged in the reports gets its note, with or without a rate.
  claim if item.old_count_days is some(elapsed) { result.has(old_count_note(elapsed)) }
  claim every dropped in item.stock.missing_lots { result.has(missing_lot_note(dropped)) }
  claim every due in item.missing_shipments { result.has(missing_shipment_note(due)) }
  claim every raised in item.stock.days_empty_warnings { result.has(days_empty_note(raised)) }
  claim every long in item.stock.long_periods { result.has(long_period_note(long)) }

  var found = List<Text>()
  if item.supply is some(projected) {
    if projected.days_short > 0 {
      found.push("runs short for {days(projected.days_short)} before the delivery")
    }

    if projected.days_left is none { found.push("none was used, so there's no figure for months") }
  } else {
    found.push("empty on every reported day, so decide this order by hand")
  }

  if item.waste is some(wasted) { found += waste_notes(wasted) }
  if item.uncounted_delivery is some(day) {
    found.push("the delivery of {day} came after the count, so the order may be too large")
  }

  if item.old_count_days is some(age) { found.push(old_count_note(age)) }

  found
    + item.stock.missing_lots.map(missing => missing_lot_note(missing))
    + item.missing_shipments.map(lot => missing_shipment_note(lot))
    + item.stock.days_empty_warnings.map(warning => days_empty_note(warning))
    + item.stock.long_periods.map(span => long_period_note(span))
}

// Each batch gets one note, for what was counted and what was sent together.
fn waste_notes(wasted: [Lot]) -> List<Text> {
  wasted.chunks_by(lot => lot.batch[..]).map(batch => {
    lot = batch[0]
    waste = tablets_in(batch)
    tablets = if waste == 1 { "1 tablet" } else { "{waste.text().with_commas()} tablets" }
    "likely waste of {tablets} in batch {lot.batch}, expiry {lot.expiry}"
  })
}

fn old_count_note(age: Int) -> Text { "the count is {days(age)} old" }

fn missing_lot_note(missing: MissingLot) -> Text {
  tablets = missing.lot.tablets.with_noun("tablet", "tablets")
  "batch {missing.lot.batch} had {tablets} on {missing.counted}, "
    + "and is missing from the latest count"
}

fn missing_shipment_note(lot: Lot) -> Text {
  "batch {lot.batch} was due on {lot.arrives}, and is missing from the latest count"
}

fn days_empty_note(warning: DaysEmptyWarning) -> Text {
  span = "from {warning.span.first_day} to {warning.span.last_day}"
  match warning.cause {
    :doubtful => "no usable stock shows {span}, so check days_empty"
    :out_of_date(count) => "{span} no batch was in date for {days(count)}, so check days_empty"
  }
}

fn long_period_note(span: Span) -> Text {
  "the period from {span.first_day} to {span.last_day} is over a year long, so check its dates"
}

fn days(count: Int) -> Text { count.with_noun("day", "days") }

table TableColumn | heading: Str | alignment: Align {
  item            | "Item"       | :left
  counted         | "Counted"    | :left
  on_hand         | "On hand"    | :right
  sent            | "Sent"       | :right
  daily_use       | "Daily use"  | :right
  months          | "Months"     | :right
  waste           | "Waste"      | :right
  order           | "Order"      | :right
  carton          | "Carton of"  | :right
}

fn TableColumn.cell(self, item: ItemPlan, shown: Figures) -> Text {
  match self {
    :item => "{item.stock.item}"
    :counted => "{item.stock.counted}"
    :on_hand => "{item.stock.on_hand}"
    :sent => "{item.tablets_sent()}"
    :daily_use => shown.daily_use else "?"
    :months => shown.months else "?"
    :waste => shown.waste else "?"
    :order => shown.cartons else "?"
    :carton => "{item.stock.item.carton}"
  }
}

pub fn as_tables(plan: Plan) -> Text {
  columns = TableColumn.all.filter(column => column != :sent or plan.has_shipments)
  plan.clinics.map(clinic => clinic_table(clinic, columns)).join("\n")
}

fn clinic_table(clinic: ClinicPlan, columns: [TableColumn]) -> Text {
  schedule = clinic.schedule
  var rows: List<List<Text>> = [columns.map(column => "{column.heading}")], footnotes = ""
  for item in clinic.items {
    shown = figures(item)
    rows.push(columns.map(column => column.cell(item, shown)))
    for note in notes(item) { footnotes += safe_line("* {item.stock.item}: {note}") }
  }

  title = "{clinic.name} on {schedule.today}: cartons to deliver on {schedule.delivery}, "
    + "to last until {schedule.following} + {days(schedule.buffer_days)}"
  body = unicode.format_table(rows, columns.map(column => column.alignment))
  safe_line(title) + body + footnotes
}

// Names come from other people's files, so they mustn't be able to control the terminal.
fn safe_line(text: Str) -> Text { printf.replace_control_chars(text) + "\n" }

// Each case's name is the column's heading.
type CsvColumn =
  | clinic
  | medicine
  | strength
  | counted
  | tablets_on_hand
  | tablets_sent
  | daily_use
  | months_of_supply
  | likely_waste
  | delivery
  | order_cartons
  | tablets_per_carton
  | notes

// A figure that can't be known is an empty cell.
fn CsvColumn.cell(self, clinic: ClinicPlan, item: ItemPlan, shown: Figures) -> Text {
  match self {
    :clinic => clinic.name
    :medicine => item.stock.item.medicine
    :strength => item.stock.item.strength
    :counted => "{item.stock.counted}"
    :tablets_on_hand => "{item.stock.on_hand}"
    :tablets_sent => "{item.tablets_sent()}"
    :daily_use => shown.daily_use else ""
    :months_of_supply => shown.months else ""
    :likely_waste => shown.waste else ""
    :delivery => "{clinic.schedule.delivery}"
    :order_cartons => shown.cartons else ""
    :tablets_per_carton => "{item.stock.item.carton}"
    :notes => notes(item).join("; ")
  }
}

// No name can run as a formula in a spreadsheet.
pub fn as_csv(plan: Plan) -> Text {
  columns = CsvColumn.all.filter(column => column != :tablets_sent or plan.has_shipments)
  var writer = csv.Writer.for_people(',', line_ending: :lf)
  writer.write_row(columns.map(column => "{column.name}"))
  for clinic in plan.clinics {
    for item in clinic.items {
      shown = figures(item)
      writer.write_row(columns.map(column => column.cell(clinic, item, shown)))
    }
  }

  safe_csv(writer.take_text())
}

// CSV may go to a terminal too. But programs match its names, so unlike a table it keeps the tabs
// and direction marks that someone could have meant.
fn safe_csv(text: Str) -> Text {
  var safe = ""
  for char in text.chars {
    is_control = char is '\u{0}'..='\u{1f}' | '\u{7f}'..='\u{9f}'
    safe.push_char(if is_control and char != '\t' and char != '\n' { '\u{fffd}' } else { char })
  }

  safe
}
