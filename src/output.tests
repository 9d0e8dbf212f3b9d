fn shown_rate(tablets: Size, days: Int) -> Text { daily_use(Rate { tablets, days }) }

test shown_rate {
  0, 30     => "0.00"
  1, 365    => "0.01"
  61, 20    => "3.05"
  999, 1000 => "1.00"
}
