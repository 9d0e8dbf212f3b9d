import ./packs { Tablets }
import ./samples { day, lot }

const ten_a_day = Rate { tablets: 300, days: 30 }

// The count is on day 0. The order arrives on day 11, and has to cover days 11 to 50.
fn supply(lots: [Lot], rate: Rate = ten_a_day, today: Int = 0, carton: PackSize = 100) -> Supply {
  schedule = Schedule { today: day(today), delivery: day(11), following: day(41), buffer_days: 10 }
  assess(lots, day(0), rate, schedule, carton)
}

fn cartons_with(tablets: Tablets) -> i128 { supply([lot(tablets, 999)]).cartons }

test cartons_with {
  900 => 0
  500 => 0
  499 => 1
  400 => 1
  399 => 2
  100 => 4
  0   => 4  // The 100 tablets that were missed before the delivery aren't sent.
}

test "stock that will expire unused isn't cover" {
  found = supply([lot(5000, 20)])
  expect found.days_left == 20
  expect found.cartons == 3
}

test "a batch with tablets to spare lasts to its expiry date, at any rate" {
  rate = Rate { tablets: each(2, 1000, 3650), days: 365 }
  expect supply([lot(5000, 10)], rate).days_left == 10
  expect supply([lot(5000, 50)], rate).cartons == 0
  expect supply([lot(5000, 49)], rate).cartons == 1
}

test "a later batch isn't drawn on while an earlier one has tablets to spare" {
  // The 13 tablets are just enough for days 12 to 50.
  found = supply([lot(5000, 11), lot(13, 999)], Rate { tablets: 1, days: 3 })
  expect found.days_left == 50
  expect found.cartons == 0
}

test "the days since the count are taken off" {
  expect supply([lot(95, 999)], today: 4).days_left == 5
  expect supply([lot(20, 999)], today: 4).days_left == 0
}

test "a rate that isn't a whole number doesn't cost an extra carton" {
  expect supply([], rate: Rate { tablets: 1, days: 4 }, carton: 10).cartons == 1
}

test "an item that isn't used never runs out, and isn't ordered" {
  found = supply([lot(50, 999)], rate: Rate { tablets: 0, days: 30 })
  expect found.days_left is none
  expect found.cartons == 0
}

test "the largest rate doesn't overflow" {
  rate = Rate { tablets: Int.max_value(), days: 1 }
  expect supply([], rate: rate, carton: 1).cartons == i128(Int.max_value()) * 40
}

fn days_short_with(days_covered: Size) -> Size { supply([lot(days_covered * 10, 999)]).days_short }

test days_short_with {
  0  => 10
  9  => 1
  10 => 0  // The delivery can be used on the day that it comes.
  99 => 0
}

test "the supply ends at the first gap after today, and every short day is counted" {
  lots = [lot(25, 999), lot(30, 999, arrives: 5), lot(900, 999, arrives: 10)]
  expect supply(lots).days_left == 2
  expect supply(lots).days_short == 4
  expect supply(lots, today: 3).days_left == 0
  expect supply(lots, today: 4).days_left == 3
  expect supply(lots, today: 4).days_short == 2
}

test "the order fills the gap before a later lot, however large that is" {
  expect supply([lot(5000, 999, arrives: 11)]).cartons == 0
  expect supply([lot(5000, 999, arrives: 21)]).cartons == 1
  expect supply([lot(5000, 999, arrives: 22)]).cartons == 2
  expect supply([lot(5000, 999, arrives: 51)]).cartons == 4
}

test months {
  0  => 0.0
  29 => 0.9
  30 => 1.0
  47 => 1.5
}
