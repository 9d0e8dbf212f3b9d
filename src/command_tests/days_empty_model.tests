// Draws up to four weeks of reports, in any order, and works out from the README's rules which of
// them the command should refuse, and which should get a note on days_empty.
import random
import time { Date }
import server/scenarios { write_file }
import ../main { example_deliveries, with_example }
import ../samples
import ./harness { amox_250, no_batch_in_date, refused, run_plan, write_reports }

type Few = Int where 0 <= it <= 2
type DaysEmpty = Int where 0 <= it <= 7

// The days from a week's first day to a batch's expiry date.
table Life       | days: Int {
  long_expired   | -40
  just_expired   | -1
  first_day_only | 0
  part_of_it     | 3
  long           | 400
}

data Held { life: Life, is_used: Bool, is_left: Bool }
type Shelf = List<Held> where it.size <= 3
data Week { days_empty: DaysEmpty, shelf: Shelf, blank_rows: Few }
type Weeks = List<Week> where 1 <= it.size <= 4

fn week_day(week: Int, day: Int) -> Date {
  samples.date("2026-12-01").plus_days(7 * week + day) else panic("it's a date")
}

// Nothing is used from a shelf that's always empty.
fn Week.used(self, held: Held) -> Int {
  if held.is_used and @days_empty < 7 { 1 } else { 0 }
}

fn Week.total_used(self) -> Int { @shelf.sum(held => @used(held)) }

fn Week.in_date(self) -> List<Held> { @shelf.filter(held => held.life.days >= 0) }

fn Week.is_doubtful(self) -> Bool {
  @total_used() == 0 and @in_date().all(held => not held.is_left) and @days_empty < 7
}

fn Week.days_in_date(self) -> Int {
  had = @shelf.filter(held => @used(held) > 0 or held.is_left)
  [0, 1, 2, 3, 4, 5, 6].count(day => had.any(held => held.life.days >= day))
}

// Writes the weeks' batches and their shuffled rows, and returns the week of each row.
fn write_weeks(weeks: [Week], seed: Int) -> List<Int> {
  var listed: Text = samples.batches_header, rows = List<(Int, Text)>()
  for at, week in weeks {
    span = "{week_day(at, 0)},{week_day(at, 6)},{week.days_empty}"
    for number, held in week.shelf {
      name = "B{at}-{number}"
      listed += "{amox_250},{name},{week_day(at, held.life.days)},,,\n"
      left = if held.is_left { 1 } else { 0 }
      rows.push((at, "{name},{span},{week.used(held)} tablets,{left} tablets"))
    }

    // A week needs at least one row to be reported at all.
    for _ in 0..max(week.blank_rows, 1 - week.shelf.size) { rows.push((at, ",{span},0,0")) }
  }

  var rng = random.new(seed)
  rng.shuffle(edit rows)
  write_file("in/batches.csv", listed)
  write_reports(rows.map(row => "Hillside,{amox_250},{row.1}"))
  rows.map(row => row.0)
}

fn expect_doubts_raised(weeks: [Week], seed: Int) {
  week_of_row = write_weeks(weeks, seed)
  var problems = List<Text>(), notes = List<Text>()
  for at, week in weeks {
    span = "from {week_day(at, 0)} to {week_day(at, 6)}"
    if week.is_doubtful() and week.in_date().is_empty() {
      first_row = week_of_row.find(at) else panic("each week has a row")
      problems.push(no_batch_in_date(first_row + 2, 7))
    } else if week.is_doubtful() {
      notes.push("no usable stock shows {span}, so check days_empty")
    } else if 7 - week.days_empty > week.days_in_date() {
      days = (7 - week.days_in_date()).with_noun("day", "days")
      notes.push("{span} no batch was in date for {days}, so check days_empty")
    }
  }

  tables = run_plan()
  as_csv = run_plan("--csv")
  if not problems.is_empty() {
    expect tables == refused(problems)
    expect as_csv == tables
    return
  }

  for ran in [tables, as_csv] {
    expect ran.exit_code == 0 and ran.stdout.count("check days_empty") == notes.size
  }

  expect tables.stdout.ends_with(notes.map(note => "* Amoxicillin 250 mg: {note}\n").join(""))
  expect notes.is_empty() or as_csv.stdout.ends_with(notes.join("; ") + "\"\n")
}

test "just the periods with a suspect days_empty are refused or noted" (weeks: Weeks, seed: Int)
    with scenarios {
  set_time_limit(120s)
  with_example(() => {
    // This delivery comes after every count, so its note has to go before those on the weeks.
    write_file("in/deliveries.csv", example_deliveries + "Hillside,2027-01-01\n")
    expect_doubts_raised(weeks, seed)

    // Doing as the problems say always gives a plan, which shows the notes that they held back.
    mended = weeks.map(week => {
      is_refused = week.is_doubtful() and week.in_date().is_empty()
      Week { ..week, days_empty: if is_refused { 7 } else { week.days_empty } }
    })

    expect_doubts_raised(mended, seed)
  })
}
