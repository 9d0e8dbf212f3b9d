// Compares whole plans with a model that lives through each day in turn, and tries each order until
// one is enough. Its days are numbered from the day of the plan, which is day 0.
import csv
import random
import ./output
import ./plan { Inputs }
import ./samples { day }
import ./sheet { Problem }
import ./supply { Supply }

type Few = Int where 0 <= it <= 12
type Gap = Int where 0 <= it <= 14
type Some = Int where 1 <= it <= 40
type Day = Int where -20 <= it <= last_day

const last_day = 120

// These are in the order that they're printed, which isn't that of their bytes.
const clinic_names: List<Text> = ["bay", "Hill", "Lake"]
const item_names: List<(Text, Text)> = [("iron", "10 mg"), ("Zinc", "10 mg"), ("Zinc", "20 mg")]

// Every item names its batches B0, B1 and so on, so that one could be taken for another's.
data Batch { expires: Day, strip: Some, bottle: Some, carton: Some }
data Item { carton: Some, batches: [Batch; 4] }

// One batch's row: the strips that were used, and then what's left.
data Held { strips_used: Few, cartons: Few, bottles: Few, strips: Few, loose: Few }

fn Held.is_left(self) -> Bool { @cartons + @bottles + @strips + @loose > 0 }

// `shelf` is none for a batch that it doesn't list.
data Period { days_in_stock: Few, days_empty: Gap, gap: Gap, shelf: [Held?; 4] }

type Periods = List<Period> where it.size <= 4  // The latest comes first.
type OtherDeliveries = List<Day> where it.size <= 3

type BatchNumber = Int where 0 <= it <= 3
data Shipment { batch: BatchNumber, arrives: Day, cartons: Few, strips: Few }
type Shipments = List<Shipment> where it.size <= 5

data Clinic {
  wait: Some,
  interval: Some,
  others: OtherDeliveries,
  reports: [Periods; 3],
  shipments: [Shipments; 3],
}

type Recent = Int where 1 <= it <= 3

data World {
  items: [Item; 3],
  clinics: [Clinic; 3],
  buffer: Few,
  has_shipments: Bool,
  recent: Recent?,
}

// A period lasts at least a day. Most are short, and two lengths lie either side of the limit for a
// long one.
fn Period.length(self) -> Int {
  match @days_empty {
    13 => 366
    14 => 367
    else => max(@days_in_stock + @days_empty, 1)
  }
}

// The days after a period that aren't reported. Most gaps are short, so that batches expire within
// the periods, and two lie either side of the limit for an old count.
table gap_days(gap: Gap) -> Int {
  13   => 90
  14   => 91
  else => gap
}

// Returns each listed batch's number and row. Nothing is used from a shelf that's always empty.
fn Period.rows(self) -> List<(Int, Held)> {
  var rows = List<(Int, Held)>()
  for number, listed in @shelf {
    held = listed else continue
    rows.push((number, if @days_in_stock == 0 { Held { ..held, strips_used: 0 } } else { held }))
  }

  rows
}

fn Clinic.deliveries(self) -> List<Int> {
  @others.map(other => Int(other)) + [@wait + @interval, @wait]
}

fn Clinic.delivery_after(self, start: Int) -> Int {
  var now = start + 1
  while not @deliveries().has(now) { now += 1 }
  now
}

// An item's rows in shipments.csv, which has at most one for each batch and day.
fn World.shipped(self, clinic: Int, item: Int) -> List<Shipment> {
  if not @has_shipments { return [] }
  Map.of(@clinics[clinic].shipments[item], it => ((it.batch, it.arrives), it)).values()
}

// One clinic's reports on one item.
data History {
  name: Text,
  medicine: Text,
  strength: Text,
  clinic: Clinic,
  item: Item,
  periods: Periods,
  pooled: List<Period>,  // Those that give the daily use.
  shipments: List<Shipment>,
  shipment_days: List<Int>,  // These are of all the clinic's items.
}

fn World.histories(self) -> List<History> {
  var found = List<History>()
  for at, clinic in @clinics {
    shipment_days = [0, 1, 2].flat_map(number => @shipped(at, number)).map(it => Int(it.arrives))
    for number, periods in clinic.reports {
      if periods.is_empty() { continue }
      (medicine, strength) = item_names[number]
      item = @items[number]
      (name, shipments) = (clinic_names[at], @shipped(at, number))
      found.push(History {
        name,
        medicine,
        strength,
        clinic,
        item,
        periods,
        pooled: if @recent is some(count) { item.recent(periods, count) } else { periods },
        shipments,
        shipment_days,
      })
    }
  }

  found
}

fn span_of(periods: [Period], at: Int) -> (Int, Int) {
  last =
    -periods[..at].sum(later => gap_days(later.gap) + later.length()) - gap_days(periods[at].gap)
  (last - periods[at].length() + 1, last)
}

fn Item.used_in(self, period: Period) -> Int {
  period.rows().sum(((number, held)) => held.strips_used * @batches[number].strip)
}

// With under 7 days in stock in the `count` latest periods, all are used if that gives more a day.
fn Item.recent(self, periods: [Period], count: Recent) -> List<Period> {
  latest = @latest(periods, count)
  if periods.first_items(count).sum(period => Int(period.days_in_stock)) >= 7 { return latest }
  if (@daily_use(periods) else -1.0) > (@daily_use(latest) else -1.0) { periods } else { latest }
}

// Returns the `count` latest periods, unless daily use would be higher had an empty one not been
// reported.
fn Item.latest(self, periods: [Period], count: Recent) -> List<Period> {
  var chosen = copy periods.first_items(count)
  for at, period in periods {
    if period.days_in_stock > 0 { continue }
    without = @latest(periods[..at] + periods[at + 1..], count)
    if (@daily_use(without) else -1.0) > (@daily_use(chosen) else -1.0) { chosen = without }
  }

  chosen
}

fn Item.daily_use(self, periods: [Period]) -> F64? {
  days = periods.sum(period => Int(period.days_in_stock))
  if days == 0 { none } else { F64(periods.sum(period => @used_in(period))) / F64(days) }
}

// Whether a period has days in stock, though nothing was used and no batch was in date.
fn Item.is_refused(self, periods: [Period], at: Int) -> Bool {
  periods[at].days_in_stock > 0
    and @used_in(periods[at]) == 0
    and periods[at].rows().all(((number, _)) => @batches[number].expires < span_of(periods, at).0)
}

// Takes the days in stock out of each refused period, which leaves it wholly empty.
fn World.mended(self) -> World {
  var world = copy self
  for edit clinic in world.clinics {
    for number, item in @items {
      edit periods = clinic.reports[number]
      for at in 0..periods.size {
        if item.is_refused(periods, at) { periods[at].days_in_stock = 0 }
      }
    }
  }

  world
}

// A line of reports.csv, with the positions of the history and the period that it's from.
data Row { history: Int, period: Int, text: Text }

fn World.shuffled_rows(self, seed: Int) -> List<Row> {
  var rows = List<Row>()
  for position, history in @histories() {
    names = "{history.name.upper_ascii()},{history.medicine.upper_ascii()},{history.strength}"
    for at, period in history.periods {
      (first, last) = span_of(history.periods, at)
      span = "{day(first)},{day(last)},{period.length() - period.days_in_stock}"
      var lines = period.rows().map(((number, held)) => {
        "b{number},{span},{held.strips_used} strips,{held.cartons} cartons {held.bottles} bottles "
          + "{held.strips} strips {held.loose} tablets"
      })

      if lines.is_empty() { lines.push(",{span},0,0") }
      for line in lines {
        rows.push(Row { history: position, period: at, text: "{names},{line}\n" })
      }
    }
  }

  var rng = random.new(seed)
  rng.shuffle(edit rows)
  rows
}

fn World.shipments_file(self, seed: Int) -> Text? {
  if not @has_shipments { return none }
  var rows = List<Text>()
  for at, clinic in clinic_names {
    for number, (medicine, strength) in item_names {
      names = "{clinic.upper_ascii()},{medicine.upper_ascii()},{strength}"
      for it in @shipped(at, number) {
        quantity = "{it.cartons} cartons + {it.strips} strips"
        rows.push("{names},b{it.batch},{day(it.arrives)},{quantity}\n")
      }
    }
  }

  var rng = random.new(seed)
  rng.shuffle(edit rows)
  samples.shipments_header + rows.join("")
}

fn World.inputs(self, rows: [Row], seed: Int) -> Inputs {
  var inputs = Inputs {
    items: samples.items_header,
    batches: samples.batches_header,
    deliveries: "clinic,date\n",
    reports: samples.reports_header + rows.map(row => row.text).join(""),
    shipments: @shipments_file(seed),
  }

  for at, item in reverse @items {
    name = "{item_names[at].0},{item_names[at].1}"
    inputs.items += "{name},{item.carton}\n"
    for number, batch in item.batches {
      sizes = "{batch.strip},{batch.bottle},{batch.carton}"
      inputs.batches += "{name},B{number},{day(batch.expires)},{sizes}\n"
    }
  }

  for at, clinic in reverse @clinics {
    for date in clinic.deliveries() { inputs.deliveries += "{clinic_names[at]},{day(date)}\n" }
  }

  inputs
}

// Returns the refused periods' problems, item by item and earliest first.
fn World.refusals(self, rows: [Row]) -> List<Problem> {
  histories = @histories()
  var found = List<Problem>()
  for position in Set.of(rows.map(row => row.history)) {
    history = histories[position]
    for at, period in reverse history.periods {
      if not history.item.is_refused(history.periods, at) { continue }
      first_row = rows.find_where(row => row.history == position and row.period == at)
        else panic("each period has a row")
      message = "no batch was in date in this period, so days_empty must be {period.length()}"
      found.push(Problem { line: first_row + 2, message })
    }
  }

  found
}

// The tablets of each batch at a period's count, which by default is the latest.
fn History.shelf(self, at: Int = 0) -> List<Int> {
  var shelf = List.filled(4, 0)
  for (number, held) in @periods[at].rows() {
    batch = @item.batches[number]
    shelf[number] = held.cartons * batch.carton
      + held.bottles * batch.bottle
      + held.strips * batch.strip
      + held.loose
  }

  shelf
}

fn History.counted(self) -> Int { span_of(@periods, 0).1 }
fn History.used(self) -> Int { @pooled.sum(period => @item.used_in(period)) }
fn History.days(self) -> Int { @pooled.sum(period => Int(period.days_in_stock)) }

fn Item.tablets_in(self, shipment: Shipment) -> Int {
  batch = @batches[shipment.batch]
  shipment.cartons * batch.carton + shipment.strips * batch.strip
}

fn History.later_shipments(self) -> List<Shipment> {
  @shipments.filter(it => it.arrives > @counted())
}

fn History.sent(self) -> Int { @later_shipments().sum(it => @item.tablets_in(it)) }

// The tablets of each batch that were counted or sent.
fn History.totals(self) -> List<Int> {
  var totals = @shelf()
  for it in @later_shipments() { totals[it.batch] += @item.tablets_in(it) }
  totals
}

fn Item.by_expiry(self) -> List<Int> {
  List.filled_by(4, number => Int(number)).sorted_by(number => (@batches[number].expires, number))
}

// The days after the plan's on which there isn't enough, and what's left of each batch. Amounts are
// in parts of a tablet, so that a day's use is a whole number.
data Life { short_days: List<Int>, shelf: List<Int> }

// Meets each day's demand from the first batch to expire, and only then from the order.
fn History.live(self, cartons: Int, until: Int) -> Life {
  (daily_use, parts, arrival) = (@used(), @days(), @clinic.delivery_after(0))
  (queue, sent) = (@item.by_expiry(), @later_shipments())
  var shelf = @shelf().map(tablets => tablets * parts), delivered = 0, short_days = List<Int>()
  for now in @counted() + 1..=until {
    if now == arrival { delivered = cartons * @item.carton * parts }
    for it in sent {
      if it.arrives == now { shelf[it.batch] += @item.tablets_in(it) * parts }
    }

    var wanted = daily_use
    for number in queue {
      given = if @item.batches[number].expires >= now { min(wanted, shelf[number]) } else { 0 }
      shelf[number] -= given
      wanted -= given
    }

    if now > 0 and delivered < wanted { short_days.push(now) }
    delivered = max(delivered - wanted, 0)
  }

  Life { short_days, shelf }
}

fn History.short_days(self, cartons: Int, until: Int) -> List<Int> {
  @live(cartons, until).short_days
}

// Returns each batch's waste, from the running totals of the exact use.
fn History.waste(self) -> List<Int> {
  (left, parts) = (@live(0, last_day).shelf, @days())
  var waste = @totals(), used = 0
  for number in @item.by_expiry() {
    before = used
    used += waste[number] * parts - left[number]
    waste[number] -= used / parts - before / parts
  }

  waste
}

// Hands out each whole tablet on the day that it's wanted, from the first batch to expire, and
// returns what's left of each batch. With no shipments, that's another way to find the waste.
fn History.whole_tablets_left(self) -> List<Int> {
  (used, days, counted, queue) = (@used(), @days(), @counted(), @item.by_expiry())
  var shelf = @shelf()
  for now in counted + 1..=last_day {
    var wanted = used * (now - counted) / days - used * (now - counted - 1) / days
    for number in queue {
      given = if @item.batches[number].expires >= now { min(wanted, shelf[number]) } else { 0 }
      shelf[number] -= given
      wanted -= given
    }
  }

  shelf
}

data Answer { waste: Int, days_left: Int?, cartons: i128 }

fn History.answer(self, buffer: Int) -> Answer? {
  if @days() == 0 { return none }
  waste = @waste().sum()
  arrival = @clinic.delivery_after(0)
  until = @clinic.delivery_after(arrival) + buffer - 1

  // Large steps come first, since an order can be for thousands of cartons.
  var too_few = -1
  for step in [10_000, 1000, 100, 10, 1] {
    while @short_days(too_few + step, until).any(now => now >= arrival) { too_few += step }
  }

  days_left = @short_days(0, last_day + 1).first().map(now => now - 1)
  Answer { waste, days_left, cartons: too_few + 1 }
}

fn History.has_stock_in_date(self) -> Bool {
  @item.by_expiry()
      .any(number => @shelf()[number] > 0 and @item.batches[number].expires > @counted())
    or @later_shipments()
      .any(it => @item.tablets_in(it) > 0 and @item.batches[it.batch].expires >= it.arrives)
}

// The cells for daily use, months, waste and the order.
fn History.figures(self, buffer: Int, unknown: Text) -> List<Text> {
  answer = @answer(buffer) else {
    if not @has_stock_in_date() { return [unknown, "0.0", "{@totals().sum()}", unknown] }
    return List.filled(4, unknown)
  }

  daily_use = (F64(@used() * 100) / F64(@days())).ceil() / 100.0
  months = answer.days_left.map(days => "{days / 30}.{days % 30 / 3}")
  [daily_use.to_fixed(2), months else unknown, "{answer.waste}", "{answer.cartons}"]
}

fn History.notes(self) -> List<Text> {
  var notes: List<Text> = if @days() == 0 {
    ["empty on every reported day, so decide this order by hand"]
      + if @has_stock_in_date() { [] } else { @waste_notes(@totals()) }
  } else {
    @supply_notes()
  }

  var next = @clinic.delivery_after(@counted())
  while next <= 0 and @shipment_days.has(next) { next = @clinic.delivery_after(next) }
  if next <= 0 {
    notes.push("the delivery of {day(next)} came after the count, so the order may be too large")
  }

  if @counted() < -90 {
    notes.push("the count is {(-@counted()).with_commas()} days old")
  }

  notes + @missing_notes() + @due_notes() + @period_notes() + @long_notes()
}

fn History.missing_notes(self) -> List<Text> {
  if @periods.size < 2 { return [] }
  var notes = List<Text>()
  for number in @item.by_expiry() {
    left = @shelf(1)[number]
    if left == 0 or @periods[0].shelf[number] is not none { continue }
    if @item.batches[number].expires <= @counted() { continue }
    had = "{left.with_noun("tablet", "tablets")} on {day(span_of(@periods, 1).1)}"
    notes.push("batch B{number} had {had}, and is missing from the latest count")
  }

  notes
}

fn History.due_notes(self) -> List<Text> {
  (first, last) = span_of(@periods, 0)
  var notes = List<Text>()
  for now in first..=last {
    for number, listed in @periods[0].shelf {
      is_due =
        @shipments.any(it => it.batch == number and it.arrives == now and @item.tablets_in(it) > 0)
      if is_due and listed is none {
        notes.push("batch B{number} was due on {day(now)}, and is missing from the latest count")
      }
    }
  }

  notes
}

fn History.period_notes(self) -> List<Text> {
  var notes = List<Text>()
  for at, period in reverse @periods {
    (first, last) = span_of(@periods, at)
    has_usable = period.rows()
      .any(((number, held)) => @item.batches[number].expires >= first and held.is_left())
    had = period.rows().filter(((_, held)) => held.strips_used > 0 or held.is_left())

    var out_of_date = 0
    for now in first..=last {
      if had.all(((number, _)) => @item.batches[number].expires < now) { out_of_date += 1 }
    }

    span = "from {day(first)} to {day(last)}"
    if period.days_in_stock > 0 and @item.used_in(period) == 0 and not has_usable {
      notes.push("no usable stock shows {span}, so check days_empty")
    } else if not period.rows().is_empty()
        and out_of_date > period.length() - period.days_in_stock {
      days = out_of_date.with_noun("day", "days")
      notes.push("{span} no batch was in date for {days}, so check days_empty")
    }
  }

  notes
}

fn History.long_notes(self) -> List<Text> {
  var notes = List<Text>()
  for at, period in reverse @periods {
    if period.length() <= 366 { continue }
    (first, last) = span_of(@periods, at)
    span = "from {day(first)} to {day(last)}"
    notes.push("the period {span} is over a year long, so check its dates")
  }

  notes
}

fn History.supply_notes(self) -> List<Text> {
  short = @short_days(0, @clinic.delivery_after(0) - 1).size
  var notes = List<Text>()
  if short > 0 {
    notes.push("runs short for {short.with_noun("day", "days")} before the delivery")
  }

  if @used() == 0 { notes.push("none was used, so there's no figure for months") }
  notes + @waste_notes(@waste())
}

fn History.waste_notes(self, waste: [Int]) -> List<Text> {
  var notes = List<Text>()
  for number in @item.by_expiry().filter(number => waste[number] > 0) {
    tablets = waste[number].with_noun("tablet", "tablets")
    expiry = day(@item.batches[number].expires)
    notes.push("likely waste of {tablets} in batch B{number}, expiry {expiry}")
  }

  notes
}

fn History.csv_row(self, world: World) -> List<Text> {
  [daily_use, months, waste, cartons] = @figures(world.buffer, "") else panic("there are four")
  delivery = day(@clinic.delivery_after(0))
  count: List<Text> = [@name, @medicine, @strength, "{day(@counted())}", "{@shelf().sum()}"]
  sent: List<Text> = if world.has_shipments { ["{@sent()}"] } else { [] }
  count
    + sent
    + [daily_use, months, waste, "{delivery}", cartons, "{@item.carton}", @notes().join("; ")]
}

fn History.title(self, buffer: Int) -> Text {
  arrival = @clinic.delivery_after(0)
  "{@name} on {day(0)}: cartons to deliver on {day(arrival)}, "
    + "to last until {day(@clinic.delivery_after(arrival))} + {buffer.with_noun("day", "days")}"
}

fn World.unreported_items(self) -> List<Text> {
  var found = List<Text>()
  for at, clinic in @clinics {
    for number, (medicine, strength) in item_names {
      if clinic.reports[number].is_empty() and not @shipped(at, number).is_empty() {
        found.push("{clinic_names[at]} {medicine} {strength}")
      }
    }
  }

  found
}

// The lines of the tables, with one space between cells.
fn World.table_lines(self) -> List<Text> {
  var lines = List<Text>()
  for _, histories in @histories().group_by(history => history.name) {
    if not lines.is_empty() { lines.push("") }
    lines.push(histories[0].title(@buffer))
    stock = if @has_shipments { "On hand Sent" } else { "On hand" }
    lines.push("Item Counted {stock} Daily use Months Waste Order Carton of")
    var notes = List<Text>()
    for history in histories {
      item = "{history.medicine} {history.strength}"
      var count = "{day(history.counted())} {history.shelf().sum()}"
      if @has_shipments { count += " {history.sent()}" }
      lines.push("{item} {count} {history.figures(@buffer, "?").join(" ")} {history.item.carton}")
      notes += history.notes().map(note => "* {item}: {note}")
    }

    lines += notes
  }

  lines
}

fn expect_agreement(world: World, seed: Int) {
  rows = world.shuffled_rows(seed)
  made = plan.make(world.inputs(rows, seed), day(0), world.buffer, world.recent) catch e {
    expect e.problems == world.refusals(rows)
    return
  }

  expect world.refusals(rows) == []
  found = made.clinics.flat_map(clinic => clinic.items).map(item => {
    item.supply.map(it => Answer {
      waste: it.outcomes.sum(outcome => outcome.waste),
      days_left: it.days_left,
      cartons: it.cartons,
    })
  })

  histories = world.histories()
  expect found == histories.map(history => history.answer(world.buffer))
  for history in histories.filter(it => it.days() > 0 and it.sent() == 0) {
    expect history.waste() == history.whole_tablets_left()
  }

  expect made.unreported == clinic_names.filter(name => histories.all(it => it.name != name))
  expect made.unreported_items.map(key => "{key.0} {key.1}") == world.unreported_items()
  expect csv.rows(output.as_csv(made), ',')[1..] == histories.map(it => it.csv_row(world))
  expect output.as_tables(made).lines().map(line => line.words().list().join(" "))
    == world.table_lines()
}

test "every figure and note agrees with a day-by-day model" (world: World, seed: Int) {
  set_time_limit(120s)
  expect_agreement(world, seed)

  // One refusal stops the whole plan, so also try the reports once they're mended.
  mended = world.mended()
  if mended != world { expect_agreement(mended, seed) }
}

fn supplies(world: World) -> List<Supply> {
  made = plan.make(world.inputs(world.shuffled_rows(0), 0), day(0), world.buffer, world.recent)
  made.clinics.flat_map(clinic => clinic.items).filter_map(item => item.supply)
}

test "one more shipment never makes an order larger, or the months fewer" (drawn: World) {
  set_time_limit(120s)
  more = World { ..drawn.mended(), has_shipments: true }
  var fewer = copy more
  for edit clinic in fewer.clinics {
    for edit shipments in clinic.shipments {
      last = shipments.last() else continue
      shipments.retain(it => (it.batch, it.arrives) != (last.batch, last.arrives))
    }
  }

  before = supplies(fewer)
  for at, after in supplies(more) {
    expect after.cartons <= before[at].cartons
    expect (after.days_left else 0) >= (before[at].days_left else 0)
  }
}
