import ./samples { date }

fn plan_for(rows: Str, today: Str, calendar: Str = samples.calendar) -> Plan {
  inputs = Inputs {
    items: samples.items,
    batches: samples.batches,
    deliveries: calendar,
    reports: samples.reports_header + rows,
  }

  make(inputs, date(today), 30)
}

const hill_row = "Hill,Amoxicillin,250 mg,A2,2026-12-01,2026-12-31,0,3 bottles,1 bottle\n"

test "a clinic that sent no report is named, unless it has no more deliveries" {
  plan = plan_for(hill_row, "2027-01-07", samples.calendar + "Closed,2026-05-01\n")
  expect plan.clinics.map(clinic => clinic.name) == ["Hill"]
  expect plan.unreported == ["Lake"]
}

test "a calendar that ends too soon is refused" {
  message = "Hill needs two deliveries after 2027-01-15, to say how long an order must last"
  expect plan_for(hill_row, "2027-01-15") fails BadSheet {
    file: "deliveries.csv",
    problems: [Problem { line: 2, message }],
  }
}

fn is_uncounted(delivery: Str) -> Bool {
  plan = plan_for(hill_row, "2027-01-07", samples.calendar + "Hill,{delivery}\n")
  plan.clinics[0].items[0].uncounted_delivery == date(delivery)
}

test is_uncounted {
  "2026-12-31" => false
  "2027-01-01" => true
  "2027-01-07" => true
  "2027-01-08" => false
}
