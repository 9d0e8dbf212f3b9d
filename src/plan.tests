import ./samples { date }

fn plan_for(rows: Str, today: Str, calendar: Str = samples.calendar) -> Plan {
  inputs = Inputs {
    items: samples.items,
    batches: samples.batches,
    deliveries: calendar,
    reports: samples.reports_header + rows,
  }

  make(inputs, date(today), 30)
}

const hill_row = "Hill,Amoxicillin,250 mg,A2,2026-12-01,2026-12-31,0,3 bottles,1 bottle\n"

test "a clinic that sent no report is named, unless it has no more deliveries" {
  plan = plan_for(hill_row, "2027-01-07", samples.calendar + "Closed,2026-05-01\n")
  expect plan.clinics.map(clinic => clinic.name) == ["Hill"]
  expect plan.unreported == ["Lake"]
}

test "a calendar that ends too soon is refused" {
  message = "Hill needs two deliveries after 2027-01-15, to say how long an order must last"
  expect plan_for(hill_row, "2027-01-15") fails BadSheet {
    file: "deliveries.csv",
    problems: [Problem { line: 2, message }],
  }
}

fn is_uncounted(delivery: Str) -> Bool {
  plan = plan_for(hill_row, "2027-01-07", samples.calendar + "Hill,{delivery}\n")
  plan.clinics[0].items[0].uncounted_delivery == date(delivery)
}

test is_uncounted {
  "2026-12-31" => false
  "2027-01-01" => true
  "2027-01-07" => true
  "2027-01-08" => false
}

// The rest of this file compares the plan with a model that lives through each day in turn, and
// tries each order until one is enough. Its days are numbered from the last count, which is day 0.
type Few = Int where 0 <= it <= 12
type Some = Int where 1 <= it <= 40
type Expiry = Int where -5 <= it <= 120

data ModelBatch {
  expires: Expiry,
  strip: Some,
  carton: Some,
  cartons: Few,
  strips: Few,
  loose: Few,
}

data ModelPeriod { days_in_stock: Few, days_empty: Few, gap: Few, strips_used: Few }
type ModelBatches = List<ModelBatch> where 1 <= it.size <= 4
type ModelPeriods = List<ModelPeriod> where 1 <= it.size <= 3  // The latest comes first.
data ModelItem { carton: Some, batches: ModelBatches, periods: ModelPeriods }
data ModelDates { today: Few, wait: Some, interval: Some, buffer: Few }

fn day(number: Int) -> Date {
  date("2027-01-01").plus_days(number) else panic("it's a date")
}

// A period lasts at least a day, and nothing is used from a shelf that's always empty.
fn ModelPeriod.length(self) -> Int { max(@days_in_stock + @days_empty, 1) }

fn ModelPeriod.used(self) -> Int {
  if @days_in_stock == 0 { 0 } else { @strips_used }
}

fn ModelItem.write(self, strength: Str, edit inputs: Inputs) {
  inputs.items += "Zinc,{strength},{@carton}\n"
  for name, batch in @batches {
    inputs.batches += "Zinc,{strength},{name},{day(batch.expires)},{batch.strip},,{batch.carton}\n"
    var last = 0
    for period in @periods {
      first = last - period.length() + 1
      inputs.reports += "Hill,Zinc,{strength},{name},{day(first)},{day(last)},"
        + "{period.length() - period.days_in_stock},{period.used()} strips,"
        + if last < 0 {
          "9 cartons\n"
        } else {
          "{batch.cartons} cartons {batch.strips} strips {batch.loose} tablets\n"
        }

      last = first - 1 - period.gap
    }
  }
}

// Returns the problem of each period that has days in stock, though nothing was used and no batch
// was in date, earliest first.
fn ModelItem.refusals(self) -> List<Text> {
  var found = List<Text>(), last = 0
  for period in @periods {
    first = last - period.length() + 1
    had_nothing = period.used() == 0 and @batches.all(batch => batch.expires < first)
    if had_nothing and period.days_in_stock > 0 {
      found.push("no batch was in date in this period, so days_empty must be {period.length()}")
    }

    last = first - 1 - period.gap
  }

  found.reversed()
}

data Answer { waste: Int, days_left: Int?, cartons: i128 }

fn ModelItem.answer(self, dates: ModelDates) -> Answer? {
  days = @periods.sum(period => Int(period.days_in_stock))
  if days == 0 { return none }
  used = @periods.sum(period => period.used()) * @batches.sum(batch => Int(batch.strip))

  // Hand out each tablet on the day that it's wanted, from the first batch to expire.
  var shelf = @batches.map(b => b.cartons * b.carton + b.strips * b.strip + b.loose)
  var wanted = 0, given = 0
  for now in 1..=120 {
    while (wanted + 1) * days <= used * now {
      wanted += 1
      good =
        List.filled_by(shelf.size, i => i).filter(i => shelf[i] > 0 and @batches[i].expires >= now)
      if good.min_by(i => @batches[i].expires) is some(i) {
        shelf[i] -= 1
        given += 1
      }
    }
  }

  var last_covered = 0, cartons = 0
  while used > 0 and (last_covered + 1) * used <= given * days { last_covered += 1 }
  while runs_short(given * days, cartons * @carton * days, used, dates) { cartons += 1 }
  days_left: Int? = if used == 0 { none } else { max(last_covered - dates.today, 0) }
  Answer { waste: shelf.sum(), days_left, cartons }
}

// The amounts are in parts of a tablet, so that a day's use is a whole number.
fn runs_short(stock: Int, order: Int, daily_use: Int, dates: ModelDates) -> Bool {
  arrival = dates.today + dates.wait
  var left = stock
  for now in 1..arrival + dates.interval + dates.buffer {
    if now == arrival { left += order }
    if now >= arrival and left < daily_use { return true }
    left = max(left - daily_use, 0)
  }

  false
}

test "the plan agrees with a day-by-day model" (
  weak: ModelItem,
  strong: ModelItem,
  dates: ModelDates,
) {
  set_time_limit(120s)
  arrival = dates.today + dates.wait
  var inputs = Inputs {
    items: samples.items_header,
    batches: samples.batches_header,
    deliveries: "clinic,date\nHill,{day(arrival + dates.interval)}\nHill,{day(arrival)}\n",
    reports: samples.reports_header,
  }

  strong.write("20 mg", edit inputs)
  weak.write("10 mg", edit inputs)

  refusals = strong.refusals() + weak.refusals()
  plan = make(inputs, day(dates.today), dates.buffer) catch e {
    expect e.problems.map(problem => problem.message) == refusals
    return
  }

  expect refusals == []
  found = plan.clinics[0].items.map(item => {
    item.supply.map(it => Answer {
      waste: it.outcomes.sum(outcome => outcome.waste),
      days_left: it.days_left,
      cartons: it.cartons,
    })
  })

  expect found == [weak.answer(dates), strong.answer(dates)]
}
