fn period(days: Days, days_empty: Days, used: Tablets) -> Period {
  Period { days, days_empty, used }
}

test "use is divided by the days that the item was on the shelf" {
  expect estimate([period(30, 20, 100)]) == Rate { tablets: 100, days: 10 }
}

test "a long period counts for more than a short one" {
  expect estimate([period(7, 0, 700), period(93, 0, 300)]) == Rate { tablets: 1000, days: 100 }
}

test "a period with an empty shelf throughout doesn't dilute the others" {
  expect estimate([period(30, 0, 300), period(60, 60, 0)]) == Rate { tablets: 300, days: 30 }
}

test "a shelf that was always empty gives no rate, which isn't the same as no use" {
  expect estimate([period(30, 30, 0)]) is none
  expect estimate([]) is none
  expect estimate([period(30, 0, 0)]) == Rate { tablets: 0, days: 30 }
}

test "a total that's too large is refused" {
  expect estimate([period(1, 0, Int.max_value()), period(1, 0, 1)]) fails TooMuchUse {}
}
