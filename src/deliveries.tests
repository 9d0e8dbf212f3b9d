import ./samples { date }

const unsorted = """
  clinic,date
  Hill,2027-03-15
  Lake,2027-01-20
  HILL,2027-01-15
  hill,2027-02-15
  Hill,2027-01-15
  """

fn hill_schedule(today: Str) -> (Date, Date)? {
  hill = Calendar.read(unsorted).clinics.values()[0]
  hill.schedule(date(today), 0).map(schedule => (schedule.delivery, schedule.following))
}

test "the next two deliveries are found, though the rows are unsorted and one is repeated" {
  expect hill_schedule("2027-01-14") == (date("2027-01-15"), date("2027-02-15"))
}

test "today's delivery isn't ordered for" {
  expect hill_schedule("2027-01-15") == (date("2027-02-15"), date("2027-03-15"))
}

test "one delivery isn't enough to say what an order covers" {
  expect hill_schedule("2027-02-15") is none
}

test "a clinic is found in any case" {
  calendar = Calendar.read(unsorted)
  expect calendar.clinic_name("hILL") == "Hill"
  expect calendar.clinic_name("Hil") fails BadRow {
    message: "the clinic Hil isn't in deliveries.csv",
  }
}
