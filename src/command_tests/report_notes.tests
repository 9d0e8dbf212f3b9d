// The notes on missing batches, old counts and long periods, and the order of an item's notes.
import server/scenarios
import ../main { with_example }
import ./harness {
  amox_250, cell, notes_with, printed_csv, printed_table, printed_tables, row, run_plan, runs_short,
  write_folder, zinc,
}

test "a batch that the latest count leaves out is gone, and gets a note" with scenarios {
  with_example(() => {
    rows = [
      "Hillside,{amox_250},NEXT,2026-12-01,2026-12-31,0,620 tablets,400 tablets",
      "Hillside,{amox_250},NEW,2026-11-01,2026-11-30,0,600 tablets,5000 tablets",
    ]
    note = "batch NEW had 5,000 tablets on 2026-11-30, and is missing from the latest count"
    write_folder(rows)
    expect run_plan("--csv") == printed_csv([
      "Hillside,{amox_250},2026-12-31,400,20.00,0.4,0,2027-01-15,2,1000,\"{note}\"",
    ])
  })
}

test "a batch isn't missing if it ran out, or had expired by the end of the count" with scenarios {
  with_example(() => {
    write_folder([
      "Hillside,{amox_250},TO-DEC31,2026-11-01,2026-11-30,0,300 tablets,50 tablets",
      "Hillside,{amox_250},NEW,2026-11-01,2026-11-30,0,300 tablets,0",
      "Hillside,{amox_250},TO-DEC05,2026-12-01,2026-12-31,26,100 tablets,400 tablets",
    ])
    expect run_plan() == printed_table("Hillside", [
      row("Amoxicillin 250 mg  2026-12-31      400      20.00     0.0    400      2       1000", [
        runs_short,
        "likely waste of 400 tablets in batch TO-DEC05, expiry 2026-12-05",
      ]),
    ])
  })
}

test "a batch isn't missing if it has a row of zeros, or dropped out earlier" with scenarios {
  with_example(() => {
    write_folder([
      "Hillside,{amox_250},TO-JAN01,2026-10-01,2026-10-31,0,620 tablets,90 tablets",
      "Hillside,{amox_250},NEW,2026-11-01,2026-11-30,0,600 tablets,5000 tablets",
      "Hillside,{amox_250},{each("NEW", "new")},2026-12-01,2026-12-31,0,0,0",
      "Hillside,{amox_250},NEXT,2026-12-01,2026-12-31,0,620 tablets,400 tablets",
    ])
    expect run_plan() == printed_table("Hillside", [
      row("Amoxicillin 250 mg  2026-12-31      400      20.00     0.4      0      2       1000"),
    ])
  })
}

test "missing batches go by expiry and then by name, even after a gap" with scenarios {
  with_example(() => {
    rows = [
      "Hillside,{amox_250},NEW-TWIN,2026-10-01,2026-10-31,0,0,3 tablets",
      "Hillside,{amox_250},,2026-12-01,2026-12-31,31,0,0",
      "Hillside,{amox_250},NEW,2026-10-01,2026-10-31,0,0,2 tablets",
      "Hillside,{amox_250},TO-JAN01,2026-10-01,2026-10-31,0,0,1 tablet",
    ]
    write_folder(rows)
    expect notes_with(run_plan("--csv"), "missing") == [
      "batch TO-JAN01 had 1 tablet on 2026-10-31, and is missing from the latest count",
      "batch NEW had 2 tablets on 2026-10-31, and is missing from the latest count",
      "batch NEW-TWIN had 3 tablets on 2026-10-31, and is missing from the latest count",
    ]
  })
}

test "a count gets a note once it's more than 90 days old" with scenarios {
  with_example(() => {
    write_folder(["Hillside,{amox_250},NEW,2026-09-30,2026-10-09,0,200 tablets,3000 tablets"])
    expect run_plan() == printed_table("Hillside", [
      row("Amoxicillin 250 mg  2026-10-09     3000      20.00     2.0      0      1       1000"),
    ])

    write_folder(["Hillside,{amox_250},NEW,2026-09-29,2026-10-08,0,200 tablets,3000 tablets"])
    expect notes_with(run_plan("--csv"), "count") == ["the count is 91 days old"]
    write_folder(["Hillside,{amox_250},,2024-01-08,2024-01-08,1,0,0"])
    expect notes_with(run_plan("--csv"), "count") == ["the count is 1,095 days old"]
  })
}

fn over_a_year(first_day: Str, last_day: Str) -> Text {
  "the period from {first_day} to {last_day} is over a year long, so check its dates"
}

test "a period of more than 366 days keeps its figures, and gets a note" with scenarios {
  with_example(() => {
    write_folder([
      "Hillside,{zinc},A,2025-12-01,2026-12-31,0,31 strips,2 cartons",
      "Lakeview,{zinc},A,2025-12-31,2026-12-31,0,366 strips,2 cartons",
      "Moorside,{zinc},A,2025-12-30,2026-12-31,0,367 strips,0",
    ])
    tables = [
      printed_table("Hillside", [
        row("Zinc sulfate 20 mg  2026-12-31      200       0.79     8.2      0      0        100", [
          over_a_year("2025-12-01", "2026-12-31"),
        ]),
      ]),
      printed_table("Lakeview", [
        row("Zinc sulfate 20 mg  2026-12-31      200      10.00     0.4      0      6        100"),
      ]),
      printed_table("Moorside", [
        row("Zinc sulfate 20 mg  2026-12-31        0      10.00     0.0      0      7        100", [
          runs_short,
          over_a_year("2025-12-30", "2026-12-31"),
        ]),
      ]),
    ]
    expect run_plan() == printed_tables(tables)
  })
}

test "the notes that question a report come in order" with scenarios {
  with_example(() => {
    rows = [
      "Hillside,{amox_250},NEXT,2026-10-07,2026-10-08,0,40 tablets,2000 tablets",
      "Hillside,{amox_250},NEW,2026-10-01,2026-10-06,0,120 tablets,30 tablets",
      "Hillside,{amox_250},TO-JAN01,2026-10-01,2026-10-06,0,0,1 tablets",
      "Hillside,{amox_250},TO-SEP29,2026-09-21,2026-09-30,0,240 tablets,0",
      "Hillside,{amox_250},NEW,2026-09-19,2026-09-20,0,0,0",
    ]
    notes = [
      "the delivery of 2026-12-15 came after the count, so the order may be too large",
      "the count is 91 days old",
      "batch TO-JAN01 had 1 tablet on 2026-10-06, and is missing from the latest count",
      "batch NEW had 30 tablets on 2026-10-06, and is missing from the latest count",
      "no usable stock shows from 2026-09-19 to 2026-09-20, so check days_empty",
      "from 2026-09-21 to 2026-09-30 no batch was in date for 1 day, so check days_empty",
    ]
    write_folder(rows, delivered: ["Hillside,2026-12-15"])
    expect run_plan() == printed_table("Hillside", [
      row(
        "Amoxicillin 250 mg  2026-10-08     2000      20.00     0.3      0      2       1000",
        notes,
      ),
    ])
  })
}

test "the notes on long periods come last, earliest first, however old or empty" with scenarios {
  with_example(() => {
    rows = [
      "Hillside,{amox_250},NEW,2026-12-01,2026-12-31,0,0,0",
      "Hillside,{amox_250},NEW,2024-01-01,2025-06-30,0,0,0",
      "Hillside,{amox_250},,2020-01-01,2021-01-01,367,0,0",
    ]
    notes = [
      "no usable stock shows from 2024-01-01 to 2025-06-30, so check days_empty",
      "no usable stock shows from 2026-12-01 to 2026-12-31, so check days_empty",
      over_a_year("2020-01-01", "2021-01-01"),
      over_a_year("2024-01-01", "2025-06-30"),
    ]
    write_folder(rows)
    for options in ["--csv", "--csv --recent-periods 1"] {
      expect cell(run_plan(options), "notes").ends_with(notes.join("; "))
    }
  })
}
