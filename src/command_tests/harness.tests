// What the tests of the whole command share: one warehouse, one way to write its files, and one way
// to build or read a plan. Every row is written just as it would be in its file.
import csv
import server/scenarios { CommandResult, run_command, write_file }
import ../samples

pub const amox_250 = "Amoxicillin,250 mg"
pub const amox_500 = "Amoxicillin,500 mg"
pub const zinc = "Zinc sulfate,20 mg"

const items = samples.items_header + "{amox_250},1000\n{amox_500},500\n{zinc},100\n"

// A batch that expires near the day of the plan is named for its expiry date. The others last over
// a year more and come first by name, so that a test can tell the two orders apart.
const batches = samples.batches_header
  + "{amox_250},NEW,2028-06,10,,1000\n"
  + "{amox_250},NEW-TWIN,2028-06-30,10,,\n"
  + "{amox_250},NEXT,2028-09-30,10,,\n"
  + "{amox_250},TO-SEP29,2026-09-29,10,,\n"
  + "{amox_250},TO-OCT20,2026-10-20,10,,\n"
  + "{amox_250},TO-NOV30,2026-11,10,,\n"
  + "{amox_250},TO-DEC01,2026-12-01,10,,\n"
  + "{amox_250},TO-DEC05,2026-12-05,10,,\n"
  + "{amox_250},TO-DEC20,2026-12-20,10,,\n"
  + "{amox_250},TO-DEC31,2026-12-31,10,,\n"
  + "{amox_250},TO-JAN01,2027-01-01,10,,\n"
  + "{amox_250},TO-JAN20,2027-01-20,14,,700\n"
  + "{amox_500},NEW,2028-06,8,,400\n"
  + "{amox_500},TO-DEC20,2026-12-20,10,,\n"
  + "{zinc},A,2029-06-30,10,50,100\n"
  + "{zinc},B,2029-09-30,10,,100\n"
  + "{zinc},TO-DEC05,2026-12-05,10,,100\n"
  + "{zinc},TO-JAN31,2027-01,14,30,280\n"

// A report with nothing wrong, for tests that are about something else.
pub const ten_a_day = "Hillside,{zinc},A,2026-12-01,2026-12-31,0,31 strips,2 cartons"

pub fn write_rows(file: Str, header: Str, rows: [Text]) {
  write_file("in/{file}", header + rows.map(row => "{row}\n").join(""))
}

pub fn write_reports(rows: [Text]) { write_rows("reports.csv", samples.reports_header, rows) }
pub fn write_shipments(rows: [Text]) { write_rows("shipments.csv", samples.shipments_header, rows) }

// Each clinic that reports gets deliveries on 15 January and 15 February, and `delivered` has any
// other rows of deliveries.csv. shipments.csv is written only if `sent` is given.
pub fn write_folder(reported: [Text], sent: [Text]? = none, delivered: [Text] = []) {
  write_file("in/items.csv", items)
  write_file("in/batches.csv", batches)
  var calendar = "clinic,date\n" + delivered.map(row => "{row}\n").join("")
  for clinic in Set.of(reported.map(row => "{row.cut(',').0}")) {
    calendar += "{clinic},2027-01-15\n{clinic},2027-02-15\n"
  }

  write_file("in/deliveries.csv", calendar)
  write_reports(reported)
  if sent is some(rows) { write_shipments(rows) }
}

// Plans from whatever the folder holds.
pub fn run_plan(options: Str = "") -> CommandResult {
  run_command("in --on 2027-01-07 {options}".trim())
}

// An item's line in a table, and its notes.
pub data TableRow { line: Text, notes: List<Text> }

pub fn row(line: Str, notes: [Str] = []) -> TableRow {
  TableRow { line, notes: notes.map(note => "{note}") }
}

pub fn printed_table(clinic: Str, rows: [TableRow], has_sent: Bool = false) -> CommandResult {
  sent = if has_sent { "  Sent" } else { "" }
  var stdout = "{clinic} on 2027-01-07: cartons to deliver on 2027-01-15, "
    + "to last until 2027-02-15 + 30 days\n"
    + "Item                Counted     On hand{sent}  Daily use  Months  Waste  Order  Carton of\n"
  for shown in rows { stdout += "{shown.line}\n" }
  for shown in rows {
    (item, _) = shown.line.cut_text("  ")
    for note in shown.notes { stdout += "* {item}: {note}\n" }
  }

  CommandResult { stdout }
}

pub fn printed_tables(tables: [CommandResult]) -> CommandResult {
  CommandResult { stdout: tables.map(printed => printed.stdout).join("\n") }
}

pub fn printed_csv(rows: [Text], has_sent: Bool = false) -> CommandResult {
  sent = if has_sent { ",tablets_sent" } else { "" }
  header = "clinic,medicine,strength,counted,tablets_on_hand{sent},daily_use,months_of_supply,"
    + "likely_waste,delivery,order_cartons,tablets_per_carton,notes\n"
  CommandResult { stdout: header + rows.map(line => "{line}\n").join("") }
}

pub fn refused(problems: [Text]) -> CommandResult {
  lines = problems.map(problem => "stock-months: {problem}\n")
  CommandResult { exit_code: 1, stderr: lines.join("") }
}

// Returns a cell of the first item, from a run with --csv.
pub fn cell(ran: CommandResult, column: Str) -> Text {
  rows = csv.rows(ran.stdout, ',')
  at = rows[0].find_where(name => name == column) else panic("the header has the column")
  rows[1][at]
}

// Returns the first item's notes that have these words in them, from a run with --csv.
pub fn notes_with(ran: CommandResult, words: Str) -> List<Text> {
  cell(ran, "notes").split_text("; ").map(note => "{note}").filter(note => note.contains(words))
}

pub const no_rate = "empty on every reported day, so decide this order by hand"
pub const runs_short = "runs short for 7 days before the delivery"

pub fn no_batch_in_date(line: Int, days: Int) -> Text {
  "reports.csv:{line}: no batch was in date in this period, so days_empty must be {days}"
}

pub fn not_counted(clinic: Str, item: Str) -> Text {
  "stock-months: {clinic} has no reports of {item}, so its shipments aren't counted\n"
}
