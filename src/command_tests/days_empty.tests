// When a period's days_empty is believed, questioned or refused.
import csv
import server/scenarios { CommandResult }
import ../main { with_example }
import ./harness {
  amox_250, no_batch_in_date, notes_with, printed_csv, printed_table, printed_tables, refused, row,
  run_plan, runs_short, write_folder, zinc,
}

const ran_out = "Hillside,{amox_250},NEW,2026-11-01,2026-11-30,0,600 tablets,0"

const left_to_expire =
  "Hillside,{amox_250},TO-NOV30,2026-11-01,2026-11-30,0,600 tablets,500 tablets"

test "a period with no batch in date is refused, unless every day is empty" with scenarios {
  with_example(() => {
    write_folder([ran_out, "Hillside,{amox_250},,2026-12-01,2026-12-31,0,0,0"])
    expect run_plan("--csv") == refused([no_batch_in_date(3, 31)])

    write_folder([
      left_to_expire,
      "Hillside,{amox_250},TO-NOV30,2026-12-01,2026-12-31,0,0,500 tablets",
    ])
    expect run_plan("--csv") == refused([no_batch_in_date(3, 31)])

    write_folder(["Hillside,{amox_250},,2026-11-01,2026-11-30,29,0,0"])
    expect run_plan("--csv") == refused([no_batch_in_date(2, 30)])

    write_folder([
      left_to_expire,
      "Hillside,{amox_250},TO-NOV30,2026-12-01,2026-12-31,31,0,500 tablets",
    ])
    expect run_plan() == printed_table("Hillside", [
      row("Amoxicillin 250 mg  2026-12-31      500      20.00     0.0    500      2       1000", [
        runs_short,
        "likely waste of 500 tablets in batch TO-NOV30, expiry 2026-11-30",
      ]),
    ])
  })
}

test "a doubtful period with a batch in date keeps its figures, and gets a note" with scenarios {
  with_example(() => {
    rows = [ran_out, "Hillside,{amox_250},NEW,2026-12-01,2026-12-31,0,0,0"]
    note = "no usable stock shows from 2026-12-01 to 2026-12-31, so check days_empty"
    write_folder(rows)
    expect run_plan() == printed_table("Hillside", [
      row("Amoxicillin 250 mg  2026-12-31        0       9.84     0.0      0      1       1000", [
        runs_short,
        note,
      ]),
    ])

    // The writer may quote more cells than it needs to, so this compares what's read back.
    ran = run_plan("--csv")
    wanted = printed_csv([
      "Hillside,{amox_250},2026-12-31,0,9.84,0.0,0,2027-01-15,1,1000,\"{runs_short}; {note}\"",
    ])
    expect ran.exit_code == 0 and ran.stderr == ""
    expect csv.rows(ran.stdout, ',') == csv.rows(wanted.stdout, ',')
  })
}

// The writer quotes every cell of a row that has several notes.
fn quoted_csv(cells: Str, notes: [Str]) -> CommandResult {
  quoted = "{cells},".replace(",", "\",\"")
  printed_csv(["\"{quoted}{notes.join("; ")}\""])
}

test "days_empty is believed if stock in date is left, or any was used" with scenarios {
  with_example(() => {
    write_folder([
      ran_out,
      "Hillside,{amox_250},,2026-12-01,2026-12-31,30,0,0",
      "Hillside,{amox_250},TO-DEC01,2026-12-01,2026-12-31,30,0,5 tablets",
    ])
    expect run_plan() == printed_table("Hillside", [
      row("Amoxicillin 250 mg  2026-12-31        5      19.36     0.0      5      2       1000", [
        runs_short,
        "likely waste of 5 tablets in batch TO-DEC01, expiry 2026-12-01",
      ]),
    ])

    write_folder([ran_out, "Hillside,{amox_250},TO-NOV30,2026-12-01,2026-12-31,0,620 tablets,0"])
    expect run_plan("--csv")
      == quoted_csv("Hillside,{amox_250},2026-12-31,0,20.00,0.0,0,2027-01-15,2,1000", [
        runs_short,
        "from 2026-12-01 to 2026-12-31 no batch was in date for 31 days, so check days_empty",
      ])
  })
}

test "a period whose last batch expired gets a note, unless days_empty allows for it"
    with scenarios {
  with_example(() => {
    waste = "likely waste of 400 tablets in batch TO-DEC05, expiry 2026-12-05"
    note = "from 2026-12-01 to 2026-12-31 no batch was in date for 26 days, so check days_empty"
    write_folder(["Hillside,{amox_250},TO-DEC05,2026-12-01,2026-12-31,0,100 tablets,400 tablets"])
    expect run_plan() == printed_table("Hillside", [
      row("Amoxicillin 250 mg  2026-12-31      400       3.23     0.0    400      1       1000", [
        runs_short,
        waste,
        note,
      ]),
    ])

    write_folder(["Hillside,{amox_250},TO-DEC05,2026-12-01,2026-12-31,25,100 tablets,400 tablets"])
    expect run_plan() == printed_table("Hillside", [
      row("Amoxicillin 250 mg  2026-12-31      400      16.67     0.0    400      2       1000", [
        runs_short,
        waste,
        note,
      ]),
    ])

    write_folder(["Hillside,{amox_250},TO-DEC05,2026-12-01,2026-12-31,26,100 tablets,400 tablets"])
    expect run_plan() == printed_table("Hillside", [
      row("Amoxicillin 250 mg  2026-12-31      400      20.00     0.0    400      2       1000", [
        runs_short,
        waste,
      ]),
    ])
  })
}

test "a batch counts towards a period's latest expiry only if some was used or left"
    with scenarios {
  with_example(() => {
    expired = "Hillside,{amox_250},TO-DEC05,2026-12-01,2026-12-06,0,100 tablets,0"
    for amounts in ["1 tablet,0", "0,1 tablet"] {
      write_folder([expired, "Hillside,{amox_250},NEW,2026-12-01,2026-12-06,0,{amounts}"])
      expect notes_with(run_plan("--csv"), "days_empty") == []
    }

    for batch in ["NEW", ""] {
      write_folder([expired, "Hillside,{amox_250},{batch},2026-12-01,2026-12-06,0,0,0"])
      expect notes_with(run_plan("--csv"), "days_empty")
        == ["from 2026-12-01 to 2026-12-06 no batch was in date for 1 day, so check days_empty"]
    }
  })
}

test "a row of zeros doesn't silence the note that no batch was in date" with scenarios {
  with_example(() => {
    write_folder([
      "Hillside,{zinc},TO-DEC05,2026-12-01,2026-12-31,0,5 cartons,2 cartons",
      "Hillside,{zinc},A,2026-12-01,2026-12-31,0,0,0",
      "Lakeview,{zinc},TO-DEC05,2026-12-01,2026-12-31,0,5 cartons,2 cartons",
      "Lakeview,{zinc},A,2026-12-01,2026-12-31,0,12 strips,0",
    ])
    waste = "likely waste of 200 tablets in batch TO-DEC05, expiry 2026-12-05"
    note = "from 2026-12-01 to 2026-12-31 no batch was in date for 26 days, so check days_empty"
    tables = [
      printed_table("Hillside", [
        row("Zinc sulfate 20 mg  2026-12-31      200      16.13     0.0    200     10        100", [
          runs_short,
          waste,
          note,
        ]),
      ]),
      printed_table("Lakeview", [
        row("Zinc sulfate 20 mg  2026-12-31      200      20.00     0.0    200     13        100", [
          runs_short,
          waste,
        ]),
      ]),
    ]
    expect run_plan() == printed_tables(tables)
  })
}
