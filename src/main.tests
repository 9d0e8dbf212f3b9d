// These tests run the real main on a simulated machine.
import random
import server/scenarios { CommandResult, main_host, run_command, start_command, write_file }
import ./samples

const items: Str = embed "../example/items.csv"
const batches: Str = embed "../example/batches.csv"
pub const example_deliveries: Str = embed "../example/deliveries.csv"
const clinic_reports: Str = embed "../example/reports.csv"
const expected_tables: Str = embed "../example/plan.txt"
const expected_csv: Str = embed "../example/plan.csv"

// Runs the scene on a machine whose folder `in` holds the README's example.
pub fn with_example(scene: fn()) {
  scenarios.run(
    main,
    autostart: false,
    files: [
      ("in/items.csv", items),
      ("in/batches.csv", batches),
      ("in/deliveries.csv", example_deliveries),
      ("in/reports.csv", clinic_reports),
    ],
    scene,
  )
}

fn write_reports(rows: Str) { write_file("in/reports.csv", samples.reports_header + rows) }

test "the example gives its plan" with scenarios {
  with_example(() => {
    expect run_command("in --on 2027-01-07") == CommandResult { stdout: expected_tables }
    expect run_command("in --on 2027-01-07 --csv") == CommandResult { stdout: expected_csv }
  })
}

test "the buffer changes the order" with scenarios {
  with_example(() => {
    lines = run_command("in --on 2027-01-07 --buffer-days 0").stdout.lines().map(line => "{line}")
    expect lines[0].ends_with("to last until 2027-02-15 + 0 days")
    expect lines[3].ends_with("0.0      0      2        500")
  })
}

test "with no date, the plan is for today, and warns of what it doesn't know" with scenarios {
  with_example(() => {
    write_file(
      "in/deliveries.csv",
      example_deliveries + "Hillside,2027-03-15\nHillside,2027-04-15\n",
    )
    write_reports("Hillside,Zinc sulfate,20 mg,Z9,2027-02-01,2027-02-10,0,0,1 tablet\n")
    expect run_command("in") == CommandResult {
      stdout: """
        Hillside on 2027-03-01: cartons to deliver on 2027-03-15, to last until 2027-04-15 + 30 days
        Item                Counted     On hand  Daily use  Months  Waste  Order  Carton of
        Zinc sulfate 20 mg  2027-02-10        1       0.00       ?      1      0        100
        * Zinc sulfate 20 mg: none was used, so there's no figure for months
        * Zinc sulfate 20 mg: likely waste of 1 tablet in batch Z9, expiry 2027-11-30
        * Zinc sulfate 20 mg: the delivery of 2027-02-15 came after the count, so the order may be too large

        """,
      stderr: "stock-months: Lakeview has no reports, and so no order\n",
    }
  })
}

test "bad rows are all listed, and no plan is printed" with scenarios {
  with_example(() => {
    write_reports(
      "Hillside,Amoxicillin,125 mg,AX41,2026-12-01,2026-12-31,0,0,0\n"
        + "Hillside,Amoxicillin,250 mg,AX41,2026-12-01,2026-12-31,0,12,0\n"
    )
    expect run_command("in --on 2027-01-07") == CommandResult {
      exit_code: 1,
      stderr: "stock-months: reports.csv:2: Amoxicillin 125 mg isn't in items.csv\n"
        + "stock-months: reports.csv:3: used: expected 0, or whole tablets, strips, bottles or "
        + "cartons, as in 2 cartons + 3 strips\n",
    }
  })
}

test "a missing file or a bad option exits with 2" with scenarios {
  with_example(() => {
    expect run_command("x") == CommandResult {
      exit_code: 2,
      stderr: "stock-months: \"x/items.csv\": no such file or folder\n",
    }

    expect run_command("in --on 2027-02-30").exit_code == 2
    expect run_command("in --buffer-days -1").exit_code == 2
  })
}

test "a name can't run as a formula" with scenarios {
  with_example(() => {
    write_file("in/deliveries.csv", example_deliveries.replace("Lakeview", "=A1"))
    write_file("in/reports.csv", clinic_reports.replace("Lakeview", "=A1"))
    expect run_command("in --on 2027-01-07 --csv").stdout.contains("'=A1")
  })
}

test "a name can't control the terminal" with scenarios {
  with_example(() => {
    for (name, text) in [
      ("items", items),
      ("batches", batches),
      ("deliveries", example_deliveries),
      ("reports", clinic_reports),
    ] {
      write_file("in/{name}.csv", text.replace("Zinc", "\u{1b}[2J").replace("Lake", "\u{1b}[2J"))
    }

    for command in ["in --on 2027-01-07", "in --on 2027-01-07 --csv"] {
      ran = run_command(command)
      expect ran.exit_code == 0 and not ran.stdout.contains("\u{1b}")
    }
  })
}

test "a reader that goes away ends the tool with 141" with scenarios {
  with_example(() => {
    process = start_command("in --on 2027-01-07")
    process.close_output()
    expect process.wait_for_exit(1m) == 141
  })
}

fn no_batch_in_date(line: Int, days: Int) -> Text {
  "stock-months: reports.csv:{line}: "
    + "no batch was in date in this period, so days_empty must be {days}\n"
}

// The rest of this file draws up to four weeks of reports, in any order, and works out from the
// README's rules what the command should say of them.
type Few = Int where 0 <= it <= 2
type DaysEmpty = Int where 0 <= it <= 7

// The days from a week's first day to a batch's expiry date.
table Life       | days: Int {
  long_expired   | -40
  just_expired   | -1
  first_day_only | 0
  part_of_it     | 3
  long           | 400
}

data Held { life: Life, is_used: Bool, is_left: Bool }
type Shelf = List<Held> where it.size <= 3
data Week { days_empty: DaysEmpty, shelf: Shelf, blank_rows: Few }
type Weeks = List<Week> where 1 <= it.size <= 4

fn week_day(week: Int, day: Int) -> Date {
  samples.date("2026-12-01").plus_days(7 * week + day) else panic("it's a date")
}

// Nothing is used from a shelf that's always empty.
fn Week.used(self, held: Held) -> Int {
  if held.is_used and @days_empty < 7 { 1 } else { 0 }
}

fn Week.total_used(self) -> Int { @shelf.sum(held => @used(held)) }
fn Week.in_date(self) -> List<Held> { @shelf.filter(held => held.life.days >= 0) }

fn Week.is_doubtful(self) -> Bool {
  @total_used() == 0 and @in_date().all(held => not held.is_left) and @days_empty < 7
}

fn Week.days_in_date(self) -> Int {
  had = @shelf.filter(held => @used(held) > 0 or held.is_left)
  [0, 1, 2, 3, 4, 5, 6].count(day => had.any(held => held.life.days >= day))
}

// Writes the weeks' batches and their shuffled rows, and returns the week of each row.
fn write_weeks(weeks: [Week], seed: Int) -> List<Int> {
  var listed: Text = samples.batches_header, rows = List<(Int, Text)>()
  for at, week in weeks {
    span = "{week_day(at, 0)},{week_day(at, 6)},{week.days_empty}"
    for number, held in week.shelf {
      name = "B{at}-{number}"
      listed += "Amoxicillin,250 mg,{name},{week_day(at, held.life.days)},,,\n"
      left = if held.is_left { 1 } else { 0 }
      rows.push((at, "{name},{span},{week.used(held)} tablets,{left} tablets"))
    }

    // A week needs at least one row to be reported at all.
    for _ in 0..max(week.blank_rows, 1 - week.shelf.size) { rows.push((at, ",{span},0,0")) }
  }

  var rng = random.new(seed)
  rng.shuffle(edit rows)
  write_file("in/batches.csv", listed)
  write_reports(rows.map(row => "Hillside,Amoxicillin,250 mg,{row.1}\n").join(""))
  rows.map(row => row.0)
}

fn expect_doubts_raised(weeks: [Week], seed: Int) {
  week_of_row = write_weeks(weeks, seed)
  var problems = "", notes = List<Text>()
  for at, week in weeks {
    span = "from {week_day(at, 0)} to {week_day(at, 6)}"
    if week.is_doubtful() and week.in_date().is_empty() {
      first_row = week_of_row.find(at) else panic("each week has a row")
      problems += no_batch_in_date(first_row + 2, 7)
    } else if week.is_doubtful() {
      notes.push("no usable stock shows {span}, so check days_empty")
    } else if 7 - week.days_empty > week.days_in_date() {
      days = (7 - week.days_in_date()).with_noun("day", "days")
      notes.push("{span} no batch was in date for {days}, so check days_empty")
    }
  }

  tables = run_command("in --on 2027-01-07")
  as_csv = run_command("in --on 2027-01-07 --csv")
  if not problems.is_empty() {
    expect tables == CommandResult { exit_code: 1, stderr: problems }
    expect as_csv == tables
    return
  }

  for ran in [tables, as_csv] {
    expect ran.exit_code == 0 and ran.stdout.count("check days_empty") == notes.size
  }

  expect tables.stdout.ends_with(notes.map(note => "* Amoxicillin 250 mg: {note}\n").join(""))
  expect notes.is_empty() or as_csv.stdout.ends_with(notes.join("; ") + "\"\n")
}

test "each weak period is refused or noted, and no other is" (weeks: Weeks, seed: Int)
    with scenarios {
  set_time_limit(120s)
  with_example(() => {
    // This delivery comes after every count, so its note has to go before those on the weeks.
    write_file("in/deliveries.csv", example_deliveries + "Hillside,2027-01-01\n")
    expect_doubts_raised(weeks, seed)

    // Doing as the problems say always gives a plan, which shows the notes that they held back.
    mended = weeks.map(week => {
      is_refused = week.is_doubtful() and week.in_date().is_empty()
      Week { ..week, days_empty: if is_refused { 7 } else { week.days_empty } }
    })

    expect_doubts_raised(mended, seed)
  })
}
