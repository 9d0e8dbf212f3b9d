// These tests run the real main on a simulated machine. They try the example, the exit codes and
// unsafe names. command_tests/ has a file for each other subject.
import server/scenarios { CommandResult, run_command, start_command, write_file }
import ./command_tests/harness { run_plan, write_reports }

const example_items: Str = embed "../example/items.csv"
const example_batches: Str = embed "../example/batches.csv"
pub const example_deliveries: Str = embed "../example/deliveries.csv"
const example_reports: Str = embed "../example/reports.csv"
const expected_tables: Str = embed "../example/plan.txt"
const expected_csv: Str = embed "../example/plan.csv"

// Runs the scene on a machine whose folder `in` holds the README's example.
pub fn with_example(scene: fn()) {
  scenarios.run(
    main,
    autostart: false,
    files: [
      ("in/items.csv", example_items),
      ("in/batches.csv", example_batches),
      ("in/deliveries.csv", example_deliveries),
      ("in/reports.csv", example_reports),
    ],
    scene,
  )
}

test "the example gives its plan" with scenarios {
  with_example(() => {
    expect run_plan() == CommandResult { stdout: expected_tables }
    expect run_plan("--csv") == CommandResult { stdout: expected_csv }
  })
}

test "the buffer changes the order" with scenarios {
  with_example(() => {
    lines = run_plan("--buffer-days 0").stdout.lines().map(line => "{line}")
    expect lines[0].ends_with("to last until 2027-02-15 + 0 days")
    expect lines[3].ends_with("0.0      0      2        500")
  })
}

test "with no date, the plan is for today, and warns of what it doesn't know" with scenarios {
  with_example(() => {
    write_file(
      "in/deliveries.csv",
      example_deliveries + "Hillside,2027-03-15\nHillside,2027-04-15\n",
    )
    write_reports(["Hillside,Zinc sulfate,20 mg,Z9,2027-02-01,2027-02-10,0,0,1 tablet"])
    expect run_command("in") == CommandResult {
      stdout: """
        Hillside on 2027-03-01: cartons to deliver on 2027-03-15, to last until 2027-04-15 + 30 days
        Item                Counted     On hand  Daily use  Months  Waste  Order  Carton of
        Zinc sulfate 20 mg  2027-02-10        1       0.00       ?      1      0        100
        * Zinc sulfate 20 mg: none was used, so there's no figure for months
        * Zinc sulfate 20 mg: likely waste of 1 tablet in batch Z9, expiry 2027-11-30
        * Zinc sulfate 20 mg: the delivery of 2027-02-15 came after the count, so the order may be too large

        """,
      stderr: "stock-months: Lakeview has no reports, and so no order\n",
    }
  })
}

test "bad rows are all listed, and no plan is printed" with scenarios {
  with_example(() => {
    write_reports([
      "Hillside,Amoxicillin,125 mg,AX41,2026-12-01,2026-12-31,0,0,0",
      "Hillside,Amoxicillin,250 mg,AX41,2026-12-01,2026-12-31,0,12,0",
    ])
    expect run_plan() == CommandResult {
      exit_code: 1,
      stderr: "stock-months: reports.csv:2: Amoxicillin 125 mg isn't in items.csv\n"
        + "stock-months: reports.csv:3: used: expected 0, or whole tablets, strips, bottles or "
        + "cartons, as in 2 cartons + 3 strips\n",
    }
  })
}

test "a missing file or a bad option exits with 2" with scenarios {
  with_example(() => {
    expect run_command("x") == CommandResult {
      exit_code: 2,
      stderr: "stock-months: \"x/items.csv\": no such file or folder\n",
    }

    expect run_command("in --on 2027-02-30").exit_code == 2
    expect run_command("in --buffer-days -1").exit_code == 2
  })
}

test "a name can't run as a formula" with scenarios {
  with_example(() => {
    write_file("in/deliveries.csv", example_deliveries.replace("Lakeview", "=A1"))
    write_file("in/reports.csv", example_reports.replace("Lakeview", "=A1"))
    expect run_plan("--csv").stdout.contains("'=A1")
  })
}

test "a name can't control the terminal" with scenarios {
  with_example(() => {
    for (name, text) in [
      ("items", example_items),
      ("batches", example_batches),
      ("deliveries", example_deliveries),
      ("reports", example_reports),
    ] {
      write_file("in/{name}.csv", text.replace("Zinc", "\u{1b}[2J").replace("Lake", "\u{1b}[2J"))
    }

    for options in ["", "--csv"] {
      ran = run_plan(options)
      expect ran.exit_code == 0 and not ran.stdout.contains("\u{1b}")
    }
  })
}

test "a reader that goes away ends the tool with 141" with scenarios {
  with_example(() => {
    process = start_command("in --on 2027-01-07")
    process.close_output()
    expect process.wait_for_exit(1m) == 141
  })
}
