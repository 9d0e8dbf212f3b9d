import ./samples { day, lot }

const counted = day(0)
const ten_a_day = Rate { tablets: 10, days: 1 }

fn usable_and_waste(lots: [Lot], rate: Rate) -> List<(Int, Int)> {
  project(lots, counted, rate).outcomes.map(outcome => (Int(outcome.usable), Int(outcome.waste)))
}

test "a batch can be used on its expiry date, and not after" {
  expect usable_and_waste([lot(100, 10)], ten_a_day) == [(100, 0)]
  expect usable_and_waste([lot(101, 10)], ten_a_day) == [(100, 1)]
}

test "a batch that had expired by the end of the count is all waste" {
  expect usable_and_waste([lot(100, each(0, -1, -400))], ten_a_day) == [(0, 100)]
}

test "a later batch waits its turn, whatever the order of the rows" {
  expect usable_and_waste([lot(150, 20), lot(150, 10)], ten_a_day) == [(100, 50), (100, 50)]
}

test "batches that expire together share the same days" {
  expect usable_and_waste([lot(70, 10), lot(70, 10)], ten_a_day) == [(70, 0), (30, 40)]
}

test "a slow item isn't rounded to no use" {
  expect usable_and_waste([lot(50, 365)], Rate { tablets: 1, days: 30 }) == [(12, 38)]
}

test "with no use, everything is waste" {
  expect usable_and_waste([lot(50, 365)], Rate { tablets: 0, days: 30 }) == [(0, 50)]
}

test "the largest numbers don't overflow" {
  most = Int.max_value()
  lots = [lot(most, 2_000_000), lot(most, 2_000_000)]
  expect usable_and_waste(lots, Rate { tablets: most, days: 1 }) == [(most, 0), (most, 0)]
}

test "a lot can be used from the day that it arrives, and not before" {
  expect usable_and_waste([lot(100, 10, arrives: 1)], ten_a_day) == [(100, 0)]
  expect usable_and_waste([lot(100, 10, arrives: 2)], ten_a_day) == [(90, 10)]
  expect usable_and_waste([lot(100, 10, arrives: 10)], ten_a_day) == [(10, 90)]
  expect usable_and_waste([lot(100, 10, arrives: 11)], ten_a_day) == [(0, 100)]
}

test "a lot that arrives later goes first if it expires first" {
  expect usable_and_waste([lot(200, 20), lot(40, 10, arrives: 6)], ten_a_day)
    == [(40, 0), (160, 40)]
}
