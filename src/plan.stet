// Puts the reports and the calendar together into a plan for each clinic. It uses no ports.
import time { Date }
import unicode
import ./catalog { Catalog }
import ./deliveries { Calendar, Clinic }
import ./expiry
import ./reports { Stock }
import ./sheet { BadSheet, Problem }
import ./supply { Schedule, Supply }
import ./usage { Days }

// The text of each input file.
pub data Inputs { items: Text, batches: Text, deliveries: Text, reports: Text }

pub data Plan {
  clinics: List<ClinicPlan>,
  unreported: List<Text>,  // Clinics that have a delivery to come, and no reports.
}

pub data ClinicPlan { name: Text, schedule: Schedule, items: List<ItemPlan> }

pub data ItemPlan {
  stock: Stock,
  supply: Supply?,            // This is none if there's no rate of use.
  uncounted_delivery: Date?,  // The first delivery since the count, if it has already come.
}

pub fn make(inputs: Inputs, today: Date, buffer_days: Days) -> Plan {
  known = Catalog.read(inputs.items, inputs.batches)
  calendar = Calendar.read(inputs.deliveries)
  by_clinic = reports.read(inputs.reports, known, calendar, today).group_by(stock => stock.clinic)

  var plan = Plan { clinics: [], unreported: [] }, problems = List<Problem>()
  for clinic in calendar.clinics.values().sorted_by(clinic => unicode.name_key(clinic.name)) {
    stocks = by_clinic.get(clinic.name) else {
      if clinic.first_delivery_after(today) is not none { plan.unreported.push(clinic.name) }
      continue
    }

    schedule = clinic.schedule(today, buffer_days) else {
      message =
        "{clinic.name} needs two deliveries after {today}, to say how long an order must last"
      problems.push(Problem { line: clinic.line, message })
      continue
    }

    items = stocks
      .sorted_by(stock => (unicode.name_key(stock.item.medicine), stock.item.strength))
      .map(stock => plan_item(stock, clinic, schedule))
    plan.clinics.push(ClinicPlan { name: clinic.name, schedule, items })
  }

  if not problems.is_empty() { fail BadSheet { file: deliveries.file, problems } }
  plan
}

fn plan_item(stock: Stock, clinic: Clinic, schedule: Schedule) -> ItemPlan {
  claim result.stock == stock
  claim if stock.rate is some(rate) {
    result.supply == supply.assess(stock.lots, stock.counted, rate, schedule, stock.item.carton)
  } else {
    result.supply is none
  }

  // Every tablet on hand is either expected to be used, or is likely waste.
  claim if stock.adds_up() and result.supply is some(found) {
    expiry.total_usable(found.outcomes) + expiry.total_waste(found.outcomes) == stock.on_hand
  } by {
    if stock.rate is some(rate) { expiry.outcomes_add_up(stock.lots, stock.counted, rate) }
  }

  claim (result.uncounted_delivery is not none)
    == any date in clinic.deliveries { stock.counted < date and date <= schedule.today }

  next = clinic.first_delivery_after(stock.counted)
  ItemPlan {
    stock,
    supply: stock.rate.map(rate => {
      supply.assess(stock.lots, stock.counted, rate, schedule, stock.item.carton)
    }),
    uncounted_delivery: if next is some(day) and day <= schedule.today { day } else { none },
  }
}
