import ./quantity { too_many }
import ./samples { date, verdict }
import ./usage { Rate }

// Each row is Hill's, and begins with a strength of amoxicillin.
fn read_rows(rows: [Str]) -> List<Stock> { read_recent(rows, none) }

fn read_recent(rows: [Str], recent_periods: PeriodCount?) -> List<Stock> {
  text = samples.reports_header + rows.map(row => "Hill,Amoxicillin,{row}\n").join("")
  known = Catalog.read(samples.items, samples.batches)
  read(text, known, Calendar.read(samples.calendar), date("2027-01-07"), recent_periods)
}

test "each batch is converted by its own pack sizes, and the latest period gives the stock" {
  stocks = read_rows([
    "250 mg,A2,2026-12-01,2026-12-31,1,2 strips,1 bottle + 1 strip",
    "250 mg,A1,2026-10-01,2026-10-10,0,1 carton,5 cartons",
    "250 mg,A1,2026-12-01,2026-12-31,1,2 strips,3 tablets",
  ])
  expect stocks.size == 1
  expect stocks[0].rate == Rate { tablets: 248, days: 40 }
  expect stocks[0].counted == date("2026-12-31")
  expect stocks[0].lots.map(lot => "{lot.batch} {lot.tablets}") == ["A1 3", "A2 114"]
  expect stocks[0].on_hand == 117
}

test "strengths are kept apart" {
  stocks = read_rows([
    "250 mg,A1,2026-12-01,2026-12-31,0,1 strip,1 carton",
    "500 mg,A1,2026-12-01,2026-12-31,5,1 strip,1 carton",
  ])
  expect stocks.map(stock => "{stock.item}: {stock.on_hand}")
    == ["Amoxicillin 250 mg: 200", "Amoxicillin 500 mg: 70"]
  expect stocks[0].rate == Rate { tablets: 10, days: 31 }
  expect stocks[1].rate == Rate { tablets: 7, days: 26 }
}

test "an empty shelf needs no batch, and keeps the rate from before" {
  stocks = read_rows([
    "250 mg,A1,2026-11-01,2026-11-30,0,3 cartons,1 strip",
    "250 mg,,2026-12-01,2026-12-31,31,0,0",
  ])
  expect stocks[0].rate == Rate { tablets: 600, days: 30 }
  expect stocks[0].lots == []
}

fn problem_with(row: Str) -> Text { verdict(read_rows, ["250 mg,{row}"]) }

test problem_with {
  "A1,2027-01-07,2027-01-07,0,0,0"        => "accepted"
  "A1,2027-01-07,2027-01-08,0,0,0"        => "2: the period ends after 2027-01-07"
  "A1,2026-12-02,2026-12-01,0,0,0"        => "2: the period ends before it begins"
  "A1,2026-12-01,2026-12-02,3,0,0"        => "2: days_empty is more than the period's 2 days"
  "A1,2026-12-01,2026-12-02,2,1 strip,0"  => "2: some was used, but the shelf was empty on every day"
  ",2026-12-01,2026-12-02,0,0,1 tablet"   => "2: a batch is needed, unless used and left are 0"
  ",2026-12-01,2026-12-02,0,1 strip,0"    => "2: a batch is needed, unless used and left are 0"
  ",2026-12-01,2026-12-02,0,0,12"         => "2: a batch is needed, unless used and left are 0"
  "B9,2026-12-01,2026-12-02,0,0,0"        => "2: batch B9 of Amoxicillin 250 mg isn't in batches.csv"
  "A1,2026-12-01,2026-12-02,0,0,1 bottle" => "2: left: batches.csv has no tablets_per_bottle for this batch"
}

test "rows that contradict each other are refused" {
  first = "250 mg,A1,2026-12-01,2026-12-10,0,0,0"
  expect verdict(read_rows, [first, first]) == "3: batch A1 is reported twice for this period"
  expect verdict(read_rows, [first, "250 mg,A2,2026-12-01,2026-12-10,1,0,0"])
    == "3: days_empty differs from line 2, for the same item and period"
  span = each("2026-12-10,2026-12-20", "2026-12-01,2026-12-11", "2026-12-03,2026-12-04")
  expect verdict(read_rows, [first, "250 mg,A2,{span},0,0,0"])
    == "3: the period overlaps that of line 2, for the same item"
  expect verdict(read_rows, [first, "250 mg,A1,2026-12-11,2026-12-20,0,0,0"]) == "accepted"
}

fn no_batch_in_date(line: Int, days: Int) -> Text {
  "{line}: no batch was in date in this period, so days_empty must be {days}"
}

test "periods with no batch in date are all listed, unless their item's periods overlap" {
  rows = [
    "250 mg,,2026-11-01,2026-11-30,0,0,0",
    "250 mg,,2026-12-01,2026-12-31,30,0,0",
    "500 mg,,2026-12-01,2026-12-01,0,0,0",
  ]
  expect verdict(read_rows, rows)
    == [no_batch_in_date(2, 30), no_batch_in_date(3, 31), no_batch_in_date(4, 1)].join("; ")
  expect verdict(read_rows, [rows[0], rows[1], rows[2], "250 mg,,2026-12-31,2027-01-01,0,0,0"])
    == "5: the period overlaps that of line 3, for the same item; {no_batch_in_date(4, 1)}"
}

test "a bad row is listed before any period is judged" {
  expect verdict(read_rows, [
    "250 mg,,2026-11-01,2026-11-30,0,0,0",
    "500 mg,,2026-11-02,2026-11-01,0,0,0",
  ]) == "3: the period ends before it begins"
}

test "another strength's stock doesn't excuse a period" {
  expect verdict(read_rows, [
    "500 mg,A1,2026-12-01,2026-12-31,0,1 strip,1 strip",
    "250 mg,,2026-12-01,2026-12-31,0,0,0",
  ]) == no_batch_in_date(3, 31)
}

test "a total that's too large doesn't hide a period with no batch in date" {
  expect verdict(read_rows, [
    "250 mg,,2026-10-01,2026-10-31,0,0,0",
    "250 mg,A1,2026-11-01,2026-11-30,0,{Int.max_value()} tablets,0",
    "250 mg,A1,2026-12-01,2026-12-31,0,1 tablet,0",
  ]) == "{no_batch_in_date(2, 31)}; 4: there are too many tablets to count"
}

test "totals that are too large are refused" {
  most = "{Int.max_value()} tablets"
  first = "250 mg,A1,2026-12-01,2026-12-10,0,{most},{most}"
  second = each(
    "A2,2026-12-01,2026-12-10,0,1 tablet,0",
    "A2,2026-12-01,2026-12-10,0,0,1 tablet",
    "A1,2026-12-11,2026-12-20,0,1 tablet,0",
  )
  expect verdict(read_rows, [first, "250 mg,{second}"]) == "3: there are too many tablets to count"
  expect problem_with("A1,2026-12-01,2026-12-10,0,0,{Int.max_value()} strips")
    == "2: left: there are too many tablets to count"
}

test "a total that's too large is refused, even if the latest periods' isn't" {
  rows = [
    "250 mg,A1,2026-11-01,2026-11-30,0,{Int.max_value()} tablets,0",
    "250 mg,A1,2026-12-01,2026-12-31,0,1 tablet,0",
  ]
  expect read_recent(rows, 1) fails BadSheet {
    file,
    problems: [Problem { line: 3, message: too_many }],
  }
}

test "a period can span the whole calendar" {
  expect problem_with("A1,0000-01-01,2027-01-07,0,1 strip,0") == "accepted"
}
