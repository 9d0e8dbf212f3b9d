// Ten days in stock.
fn using(daily: Int) -> Period { Period { days: 10, days_empty: 0, used: 10 * daily } }

const empty = Period { days: 10, days_empty: 10, used: 0 }

fn daily_use(periods: [Period], count: PeriodCount) -> F64? {
  estimate(periods, count).map(rate => F64(rate.tablets) / F64(rate.days))
}

test "the latest periods are pooled, and each counts once however long it is" {
  periods = [using(900), Period { days: 90, days_empty: 30, used: 600 }, using(80)]
  expect daily_use(periods, 1) == 80.0
  expect daily_use(periods, 2) == 20.0
  expect daily_use(periods, each(3, 4, Int.max_value())) == 130.0
}

test "an empty period doesn't push out a busier one, or the only one with stock" {
  expect daily_use([using(900), using(100), using(50), empty], 2) == 75.0
  expect daily_use([using(900), using(100), empty, using(50)], 2) == 75.0
  expect daily_use([using(10), using(50), empty, empty], 1) == 50.0
}

test "with under 7 days in stock, all the periods are pooled if that gives more" {
  expect daily_use([using(900), using(50), empty, empty], 1) == 475.0

  // The days are added up over the latest periods, and an empty one is among them.
  (three, four) = (Period { ..empty, days_empty: 7 }, Period { ..empty, days_empty: 6 })
  expect daily_use([using(80), three, three], 2) == 50.0
  expect daily_use([using(85), three, four], 2) == 0.0
  expect daily_use([using(85), three, empty, four], 2) == 50.0

  // No run between the latest periods and all of them is tried.
  expect daily_use([using(0), using(120), four], 1) == 50.0
}

test "an empty period takes its place if that doesn't lower the rate" {
  expect daily_use([using(50), using(100), empty], 2) == 100.0
}

test "a second empty period doesn't lower the rate that the first one left" {
  expect daily_use([using(50), using(100), empty, empty], 2) == 100.0
  expect daily_use([using(0), using(100), using(50), empty], 3) == 75.0
  expect daily_use([using(0), using(100), using(50), empty, empty], 3) == 75.0
}

test "a shelf that was always empty gives no rate" {
  expect estimate([empty, empty], each(1, 2, 3)) is none
  expect estimate([], 1) is none
}

test "the largest rates are compared exactly" {
  half = Int.max_value() / 2
  periods = [Period { ..using(0), used: half + 1 }, Period { ..using(0), used: half }, empty]
  expect estimate(periods, 2) == Rate { tablets: Int.max_value(), days: 20 }
}

type Few = Int where 0 <= it <= 3
data Drawn { days_empty: Few, used: u8 }

fn Drawn.period(self) -> Period {
  Period { days: 3, days_empty: @days_empty, used: if @days_empty == 3 { 0 } else { @used } }
}

test "an empty shelf never lowers the rate" (earlier: List<Drawn>, later: List<Drawn>, more: Few) {
  (before, after) = (earlier.map(it => it.period()), later.map(it => it.period()))
  unused = Period { ..empty, days_empty: 9 }
  rate = daily_use(before + [empty] + after, 1 + more) else 0.0
  expect rate >= (daily_use(before + after, 1 + more) else 0.0)
  expect rate >= (daily_use(before + [unused] + after, 1 + more) else 0.0)
}
