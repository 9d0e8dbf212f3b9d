// Puts the reports and the calendar together into a plan for each clinic. It uses no ports.
import time { Date }
import unicode
import ./catalog { Catalog, Item }
import ./deliveries { Calendar, Clinic }
import ./expiry { Lot }
import ./recent { PeriodCount }
import ./reports
import ./sheet { BadSheet, Problem }
import ./shipments { Shipments }
import ./summary { Stock }
import ./supply { Schedule, Supply }
import ./usage { Days, Rate }

// A count that's older than this gets a note.
const max_count_age_days = 90

// The text of each input file. There needn't be one of shipments.
pub data Inputs {
  items: Text,
  batches: Text,
  deliveries: Text,
  reports: Text,
  shipments: Text? = none,
}

pub data Plan {
  clinics: List<ClinicPlan>,
  unreported: List<Text>,                // Clinics that have a delivery to come, and no reports.
  unreported_items: List<(Text, Item)>,  // Each clinic's items that have shipments, and no reports.
  has_shipments: Bool,                   // Whether there's a file of them, even with no rows.
}

pub data ClinicPlan { name: Text, schedule: Schedule, items: List<ItemPlan> }

pub data ItemPlan {
  stock: Stock,
  sent: List<Lot>,               // The shipments that arrive after the count.
  missing_shipments: List<Lot>,  // These go by date, and then by name.
  supply: Supply?,               // This is none if there's no rate of use.
  waste: List<Lot>?,             // What won't be used of each lot, or none if that can't be known.
  uncounted_delivery: Date?,     // The first that has come since the count, and has no shipment.
  old_count_days: Int?,          // The count's age, if it's old enough for a note.
}

// Returns all that counts, whether it's on hand or sent.
pub fn ItemPlan.lots(self) -> List<Lot> { @stock.lots + @sent }

// Each shipment fits in an Int, but their total needn't.
pub fn ItemPlan.tablets_sent(self) -> i128 { @sent.sum(lot => i128(lot.tablets)) }

// With no rate of use, the waste is known only if nothing is usable, and then no day is supplied.
pub fn ItemPlan.days_left(self) -> Size? {
  if @supply is some(found) { found.days_left } else if @waste is none { none } else { 0 }
}

pub fn make(
  inputs: Inputs,
  today: Date,
  buffer_days: Days,
  recent_periods: PeriodCount? = none,
) -> Plan {
  // If the files can be read, the plan is for just what they hold. Otherwise there's none.
  claim if Catalog.read(inputs.items, inputs.batches) returns listed
      and Calendar.read(inputs.deliveries) returns dates
      and reports.read(inputs.reports, listed, dates, today, recent_periods) returns reported
      and Shipments.read(inputs.shipments, listed, dates) returns received {
    succeeds == can_schedule(reported, dates, today)
      and (fails
        or (result.has_each_once(reported) and result.follows(dates, received, today, buffer_days)))
  } else {
    fails
  }

  known = Catalog.read(inputs.items, inputs.batches)
  calendar = Calendar.read(inputs.deliveries)
  stocks = reports.read(inputs.reports, known, calendar, today, recent_periods)
  shipments = Shipments.read(inputs.shipments, known, calendar)
  plan_clinics(stocks, calendar, shipments, today, buffer_days)
}

spec fn can_schedule(stocks: [Stock], calendar: Calendar, today: Date) -> Bool {
  every clinic in calendar.clinics.values() {
    clinic.has_two_deliveries_after(today) or every stock in stocks { stock.clinic != clinic.name }
  }
}

// Whether each clinic that has stocks is in the plan once, with its own stocks and no others.
spec fn Plan.has_each_once(self, stocks: [Stock]) -> Bool {
  @clinics.all_distinct(part => part.name)
    and (every stock in stocks {
      any part in @clinics { part.name == stock.clinic }
    })
    and every part in @clinics {
      part.has_just(stocks.filter(stock => stock.clinic == part.name))
    }
}

spec fn ClinicPlan.has_just(self, stocks: [Stock]) -> Bool {
  is_permutation(@items.map(item => item.stock), stocks)
}

// Whether each clinic's items are assessed against its own shipments and next two deliveries.
spec fn Plan.follows(
  self,
  calendar: Calendar,
  shipments: Shipments,
  today: Date,
  buffer_days: Days,
) -> Bool {
  every part in @clinics {
    any clinic in calendar.clinics.values() { part.is_for(clinic, shipments, today, buffer_days) }
  }
}

spec fn ClinicPlan.is_for(
  self,
  clinic: Clinic,
  shipments: Shipments,
  today: Date,
  buffer_days: Days,
) -> Bool {
  @name == clinic.name
    and clinic.schedule(today, buffer_days) == @schedule
    and @is_assessed(clinic, shipments)
}

spec fn ClinicPlan.is_assessed(self, clinic: Clinic, shipments: Shipments) -> Bool {
  every item in @items { item == plan_item(item.stock, clinic, shipments, @schedule) }
}

fn plan_clinics(
  stocks: [Stock],
  calendar: Calendar,
  shipments: Shipments,
  today: Date,
  buffer_days: Days,
) -> Plan {
  proved require every stock in stocks { calendar.lists(stock.clinic) }
  claim succeeds == can_schedule(stocks, calendar, today)
  claim if succeeds { result.has_each_once(stocks) }
  claim if succeeds { result.follows(calendar, shipments, today, buffer_days) }

  by_clinic = stocks.group_by(stock => stock.clinic)
  clinics = by_name(calendar)

  var plan = Plan {
    clinics: [],
    unreported: [],
    unreported_items: unreported_items(stocks, shipments),
    has_shipments: shipments.has_file,
  }

  var problems = List<Problem>()
  for at, clinic in clinics {
    invariant problems.is_empty() == every i in 0..at {
      clinics[i].has_two_deliveries_after(today) or not by_clinic.has(clinics[i].name)
    }

    invariant plan.clinics.all_distinct(part => part.name)
    invariant every part in plan.clinics {
      any i in 0..at { part.is_for(clinics[i], shipments, today, buffer_days) }
    }

    invariant every part in plan.clinics {
      by_clinic.get(part.name) is some(own) and part.has_just(own)
    }

    invariant not problems.is_empty() or every i in 0..at {
      not by_clinic.has(clinics[i].name)
        or any part in plan.clinics { part.name == clinics[i].name }
    }

    own = by_clinic.get(clinic.name) else {
      if clinic.first_delivery_after(today) is not none { plan.unreported.push(clinic.name) }
      continue
    }

    schedule = clinic.schedule(today, buffer_days) else {
      message =
        "{clinic.name} needs two deliveries after {today}, to say how long an order must last"
      problems.push(Problem { line: clinic.line, message })
      continue
    }

    plan.clinics.push(plan_clinic(own, clinic, shipments, schedule))
  }

  if not problems.is_empty() { fail BadSheet { file: deliveries.file, problems } }
  plan
}

fn unreported_items(stocks: [Stock], shipments: Shipments) -> List<(Text, Item)> {
  reported = Set.of(stocks.map(stock => (stock.clinic, stock.item)))
  shipments.items()
    .filter(key => not reported.has(key))
    .sorted_by(
      ((clinic, item)) => (unicode.name_key(clinic), unicode.name_key(item.medicine), item.strength)
    )
}

fn by_name(calendar: Calendar) -> List<Clinic> {
  claim is_permutation(result, calendar.clinics.values())
  claim result.all_distinct(clinic => clinic.name)

  calendar.clinics.values().sorted_by(clinic => unicode.name_key(clinic.name))
}

fn plan_clinic(
  stocks: [Stock],
  clinic: Clinic,
  shipments: Shipments,
  schedule: Schedule,
) -> ClinicPlan {
  claim result.name == clinic.name and result.schedule == schedule
  claim result.has_just(stocks)
  claim result.is_assessed(clinic, shipments)

  sorted = stocks.sorted_by(stock => (unicode.name_key(stock.item.medicine), stock.item.strength))
  items = sorted.map(stock => plan_item(stock, clinic, shipments, schedule))
  prove items.map(item => item.stock) == sorted  // Planning an item keeps its stock.
  ClinicPlan { name: clinic.name, schedule, items }
}

fn plan_item(stock: Stock, clinic: Clinic, shipments: Shipments, schedule: Schedule) -> ItemPlan {
  claim result.stock == stock

  // A shipment that may be in the count is never added to it, and every later one is.
  claim result.sent
    == shipments.of(stock.clinic, stock.item).filter(lot => stock.counted < lot.arrives)
  claim if stock.rate is some(rate) {
    held = stock.lots + result.sent
    held.size <= Size.max_items()
      and supply.assess(held, stock.counted, rate, schedule, stock.item.carton) returns _
      and result.supply == supply.assess(held, stock.counted, rate, schedule, stock.item.carton)
  } else {
    result.supply is none
  }

  // Every tablet that's on hand or sent is either expected to be used, or is likely waste.
  claim if stock.adds_up() and result.supply is some(found) {
    expiry.total_usable(found.outcomes) + expiry.total_waste(found.outcomes)
      == stock.on_hand + result.tablets_sent()
  } by {
    if stock.rate is some(rate) { expiry.outcomes_add_up(result.lots(), stock.counted, rate) }
  }

  // The waste is the one that was assessed. With no rate of use, it's known only if no tablet could
  // be used on any day, and then it's all of them.
  claim if result.supply is some(found) {
    result.waste is some(wasted) and total_tablets(wasted) == expiry.total_waste(found.outcomes)
  } else if any lot in stock.lots + result.sent {
    lot.tablets > 0 and lot.expiry > stock.counted and lot.expiry >= lot.arrives
  } {
    result.waste is none
  } else {
    result.waste is some(wasted)
      and total_tablets(wasted) == total_tablets(stock.lots + result.sent)
  }

  // So with no rate, a known waste is all that's on hand or sent, just as every rate would give.
  claim if stock.adds_up() and result.supply is none and result.waste is some(wasted) {
    total_tablets(wasted) == stock.on_hand + total_tablets(result.sent)
  }

  claim every rate: Rate {
    if result.supply is none
        and result.waste is some(wasted)
        and expiry.project(result.lots(), stock.counted, rate) returns projected {
      expiry.total_waste(projected.outcomes) == total_tablets(wasted)
    }
  } by {
    expiry.unusable_lots_are_waste(result.lots(), stock.counted, rate)
  }

  claim result.missing_shipments == missing_shipments(stock, shipments.of(stock.clinic, stock.item))
  claim (result.uncounted_delivery is not none) == any date in clinic.deliveries {
    stock.counted < date and date <= schedule.today and not shipments.has_day(clinic.name, date)
  }

  spec elapsed = schedule.today.day_number() - stock.counted.day_number()
  claim if elapsed > 90 { result.old_count_days == elapsed } else { result.old_count_days is none }

  own_shipments = shipments.of(stock.clinic, stock.item)
  sent = own_shipments.filter(lot => lot.arrives > stock.counted)
  missing = missing_shipments(stock, own_shipments)

  lots = stock.lots + sent
  assessed = stock.rate.map(rate => {
    supply.assess(lots, stock.counted, rate, schedule, stock.item.carton)
  })

  waste = likely_waste(lots, stock.counted, assessed)
  age = time.days_between(stock.counted, schedule.today)
  ItemPlan {
    stock,
    sent,
    missing_shipments: missing,
    supply: assessed,
    waste,
    uncounted_delivery: clinic.deliveries
      .filter(
        day => stock.counted < day <= schedule.today and not shipments.has_day(clinic.name, day)
      )
      .min(),
    old_count_days: if age > max_count_age_days { age } else { none },
  }
}

pub spec fn total_tablets(lots: [Lot]) -> Int { lots.sum(lot => lot.tablets) }

// Returns the lots that have waste, in their order of use, each with just its wasted tablets.
fn likely_waste(lots: [Lot], counted: Date, assessed: Supply?) -> List<Lot>? {
  claim if assessed is some(known) {
    result is some(wasted) and total_tablets(wasted) == expiry.total_waste(known.outcomes)
  }

  claim if assessed is none and result is some(wasted) {
    total_tablets(wasted) == total_tablets(lots)
  }

  if assessed is some(found) {
    found.outcomes.filter_map(outcome => {
      if outcome.waste > 0 { Lot { ..outcome.lot, tablets: outcome.waste } } else { none }
    })
  } else if expiry.has_nothing_usable(lots, counted) {
    expiry.by_expiry(lots).filter(lot => lot.tablets > 0)
  } else {
    none
  }
}

// One more shipment, wherever its row comes, never makes an order larger or the months fewer.
pub proof fn one_more_shipment_never_harms(
  stock: Stock,
  clinic: Clinic,
  schedule: Schedule,
  fewer: Shipments,
  more: Shipments,
  extra: Lot,
) {
  require stock.counted <= schedule.today
  require is_permutation(
    more.of(stock.clinic, stock.item),
    fewer.of(stock.clinic, stock.item) + [extra],
  )
  claim if plan_item(stock, clinic, fewer, schedule) returns before
      and plan_item(stock, clinic, more, schedule) returns after
      and before.supply is some(was) {
    after.supply is some(now) and now.is_no_worse_than(was)
  }

  if plan_item(stock, clinic, fewer, schedule) returns before
      and plan_item(stock, clinic, more, schedule) returns after
      and stock.rate is some(rate) {
    supply.more_lots_never_cut_the_supply(
      stock.lots + after.sent,
      stock.lots + before.sent,
      stock.counted,
      rate,
      schedule,
      stock.item.carton,
    )
  }
}

// Whether the latest period should have listed a shipment's batch, and doesn't.
spec fn is_missing(shipment: Lot, stock: Stock) -> Bool {
  shipment.tablets > 0
    and stock.period_start <= shipment.arrives
    and shipment.arrives <= stock.counted
    and every lot in stock.lots { lot.batch != shipment.batch }
}

fn missing_shipments(stock: Stock, own_shipments: [Lot]) -> List<Lot> {
  claim every lot in own_shipments { not is_missing(lot, stock) or result.has(lot) }
  claim every lot in result { own_shipments.has(lot) and is_missing(lot, stock) }

  listed = Set.of(stock.lots.map(lot => lot.batch))
  own_shipments
    .filter(
      lot => lot.tablets > 0
        and stock.period_start <= lot.arrives <= stock.counted
        and not listed.has(lot.batch)
    )
    .sorted_by(lot => (lot.arrives, lot.batch))
}
