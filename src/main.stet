// The command, which reads the input files and prints the plan.
import cli
import io
import system
import time { Date }
import zone
import ./catalog
import ./deliveries
import ./output
import ./plan { Inputs }
import ./recent { PeriodCount }
import ./reports
import ./sheet { BadSheet }
import ./shipments
import ./usage { Days }

// Prints months of supply, likely waste and an order in whole cartons for each clinic.
data Options {
  // holds items.csv, batches.csv, deliveries.csv, reports.csv and any shipments.csv
  folder: cli.File,
  on: Date?,                       // plan as of the end of this day, and not today
  buffer_days: Days = 30,          // days of extra stock to order
  recent_periods: RecentPeriods?,  // take daily use from each item's N latest periods
  csv: Bool,                       // print CSV, with a row for each clinic and item
}

Options is cli.Cli {
  folder as "FOLDER",
  on as "--on DATE",
  buffer_days as "--buffer-days DAYS",
  recent_periods as "--recent-periods N"
}

// Any whole number from 1 up, even one that's too large for an Int.
data RecentPeriods { count: PeriodCount }

RecentPeriods is Shown {
  fn text(self) -> Text { "{@count}" }
}

RecentPeriods is FromText {
  misfit = "must be a whole number, 1 or more"

  fn read(text: Str) -> RecentPeriods? {
    // No list is longer than the largest Size, so any larger number gives the same plan.
    number = try text.trim_prefix("+").bytes.parse_size_clamped()
    RecentPeriods { count: try PeriodCount.of(number) }
  }
}

const bad_input: u8 = 1
const could_not_start: u8 = 2
const output_lost: u8 = 3

fn read_inputs(folder: Path) -> Inputs {
  Inputs {
    items: io.read_text("{folder}/{catalog.items_file}"),
    batches: io.read_text("{folder}/{catalog.batches_file}"),
    deliveries: io.read_text("{folder}/{deliveries.file}"),
    reports: io.read_text("{folder}/{reports.file}"),
    shipments: read_shipments(folder),
  }
}

// The entries that look like the file of shipments, when that isn't found.
data UnreadShipments { names: List<Text> }

UnreadShipments is Shown {
  fn text(self) -> Text {
    "the folder has {@names.join(" and ")}, but shipments can only be read from "
      + "{shipments.file}, in lower case and not a broken link"
  }
}

// Returns none only if nothing in the folder has the file's name, in any letter case.
fn read_shipments(folder: Path) -> Text? {
  io.read_text("{folder}/{shipments.file}") catch io.Error { reason: :missing, .. } {
    names = io.list_names(folder).filter(name => name.equals_no_case_ascii(shipments.file))
    if not names.is_empty() { fail UnreadShipments { names } }
    none
  }
}

fn local_date() -> Date { zone.local(system.time_zone()).to_local(Clock.now()).date }

fn report(exit_code: u8, message: Str) -> u8 {
  io.report(exit_code, "stock-months: {system.unquoted_line(message)}")
}

fn report_problems(bad: BadSheet) -> u8 {
  for problem in bad.problems {
    _ = report(bad_input, "{bad.file}:{problem.line}: {problem.message}")
  }

  bad_input
}

fn main() -> u8 {
  options = cli.read<Options>("stock-months") catch e { return cli.report(e) }
  today = options.on else (local_date() catch _ {
    return report(could_not_start, "the time zone is unknown, so give the date with --on")
  })

  inputs = read_inputs(options.folder.path()) catch e { return report(could_not_start, "{e}") }
  made = plan.make(inputs, today, options.buffer_days, options.recent_periods?.count) catch e {
    return report_problems(e)
  }

  text = if options.csv { output.as_csv(made) } else { output.as_tables(made) }
  io.with_stdout(add => add(text)) catch e {
    return report(output_lost, "the output is incomplete: {e}")
  }

  for clinic in made.unreported { _ = report(0, "{clinic} has no reports, and so no order") }
  for (clinic, item) in made.unreported_items {
    _ = report(0, "{clinic} has no reports of {item}, so its shipments aren't counted")
  }

  0
}
