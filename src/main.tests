// These tests run the real main on a simulated machine.
import csv
import file_details
import random
import server/scenarios { CommandResult, main_host, run_command, start_command, write_file }
import ./samples

const items: Str = embed "../example/items.csv"
const batches: Str = embed "../example/batches.csv"
pub const example_deliveries: Str = embed "../example/deliveries.csv"
const clinic_reports: Str = embed "../example/reports.csv"
const expected_tables: Str = embed "../example/plan.txt"
const expected_csv: Str = embed "../example/plan.csv"

// Runs the scene on a machine whose folder `in` holds the README's example.
pub fn with_example(scene: fn()) {
  scenarios.run(
    main,
    autostart: false,
    files: [
      ("in/items.csv", items),
      ("in/batches.csv", batches),
      ("in/deliveries.csv", example_deliveries),
      ("in/reports.csv", clinic_reports),
    ],
    scene,
  )
}

fn write_reports(rows: Str) { write_file("in/reports.csv", samples.reports_header + rows) }

test "the example gives its plan" with scenarios {
  with_example(() => {
    expect run_command("in --on 2027-01-07") == CommandResult { stdout: expected_tables }
    expect run_command("in --on 2027-01-07 --csv") == CommandResult { stdout: expected_csv }
  })
}

test "the buffer changes the order" with scenarios {
  with_example(() => {
    lines = run_command("in --on 2027-01-07 --buffer-days 0").stdout.lines().map(line => "{line}")
    expect lines[0].ends_with("to last until 2027-02-15 + 0 days")
    expect lines[3].ends_with("0.0      0      2        500")
  })
}

test "with no date, the plan is for today, and warns of what it doesn't know" with scenarios {
  with_example(() => {
    write_file(
      "in/deliveries.csv",
      example_deliveries + "Hillside,2027-03-15\nHillside,2027-04-15\n",
    )
    write_reports("Hillside,Zinc sulfate,20 mg,Z9,2027-02-01,2027-02-10,0,0,1 tablet\n")
    expect run_command("in") == CommandResult {
      stdout: """
        Hillside on 2027-03-01: cartons to deliver on 2027-03-15, to last until 2027-04-15 + 30 days
        Item                Counted     On hand  Daily use  Months  Waste  Order  Carton of
        Zinc sulfate 20 mg  2027-02-10        1       0.00       ?      1      0        100
        * Zinc sulfate 20 mg: none was used, so there's no figure for months
        * Zinc sulfate 20 mg: likely waste of 1 tablet in batch Z9, expiry 2027-11-30
        * Zinc sulfate 20 mg: the delivery of 2027-02-15 came after the count, so the order may be too large

        """,
      stderr: "stock-months: Lakeview has no reports, and so no order\n",
    }
  })
}

test "bad rows are all listed, and no plan is printed" with scenarios {
  with_example(() => {
    write_reports(
      "Hillside,Amoxicillin,125 mg,AX41,2026-12-01,2026-12-31,0,0,0\n"
        + "Hillside,Amoxicillin,250 mg,AX41,2026-12-01,2026-12-31,0,12,0\n"
    )
    expect run_command("in --on 2027-01-07") == CommandResult {
      exit_code: 1,
      stderr: "stock-months: reports.csv:2: Amoxicillin 125 mg isn't in items.csv\n"
        + "stock-months: reports.csv:3: used: expected 0, or whole tablets, strips, bottles or "
        + "cartons, as in 2 cartons + 3 strips\n",
    }
  })
}

test "a missing file or a bad option exits with 2" with scenarios {
  with_example(() => {
    expect run_command("x") == CommandResult {
      exit_code: 2,
      stderr: "stock-months: \"x/items.csv\": no such file or folder\n",
    }

    expect run_command("in --on 2027-02-30").exit_code == 2
    expect run_command("in --buffer-days -1").exit_code == 2
  })
}

test "a name can't run as a formula" with scenarios {
  with_example(() => {
    write_file("in/deliveries.csv", example_deliveries.replace("Lakeview", "=A1"))
    write_file("in/reports.csv", clinic_reports.replace("Lakeview", "=A1"))
    expect run_command("in --on 2027-01-07 --csv").stdout.contains("'=A1")
  })
}

test "a name can't control the terminal" with scenarios {
  with_example(() => {
    for (name, text) in [
      ("items", items),
      ("batches", batches),
      ("deliveries", example_deliveries),
      ("reports", clinic_reports),
    ] {
      write_file("in/{name}.csv", text.replace("Zinc", "\u{1b}[2J").replace("Lake", "\u{1b}[2J"))
    }

    for command in ["in --on 2027-01-07", "in --on 2027-01-07 --csv"] {
      ran = run_command(command)
      expect ran.exit_code == 0 and not ran.stdout.contains("\u{1b}")
    }
  })
}

test "a reader that goes away ends the tool with 141" with scenarios {
  with_example(() => {
    process = start_command("in --on 2027-01-07")
    process.close_output()
    expect process.wait_for_exit(1m) == 141
  })
}

// Plans for Hillside's amoxicillin. Each row begins with its batch, and `delivered` has the dates
// of past deliveries.
fn run_hillside(rows: [Str], options: Str = "", delivered: [Str] = []) -> CommandResult {
  write_file("in/items.csv", samples.items)
  write_file(
    "in/batches.csv",
    samples.batches_header
      + "Amoxicillin,250 mg,NEW,2028-06,10,,\n"
      + "Amoxicillin,250 mg,OLD,2026-11,10,,\n"
      + "Amoxicillin,250 mg,EDGE,2026-12-01,10,,\n"
      + "Amoxicillin,250 mg,SEP,2026-09-29,10,,\n"
      + "Amoxicillin,250 mg,MID,2026-12-05,10,,\n"
      + "Amoxicillin,250 mg,END,2026-12-31,10,,\n"
      + "Amoxicillin,250 mg,SOON,2027-01-01,10,,\n"
      + "Amoxicillin,250 mg,TWIN,2028-06-30,10,,\n"
      + "Amoxicillin,250 mg,NEXT,2028-09-30,10,,\n",
  )
  past = delivered.map(date => "Hillside,{date}\n").join("")
  write_file("in/deliveries.csv", "clinic,date\n{past}Hillside,2027-01-15\nHillside,2027-02-15\n")
  write_reports(rows.map(row => "Hillside,Amoxicillin,250 mg,{row}\n").join(""))
  run_command("in --on 2027-01-07 {options}".trim())
}

fn no_batch_in_date(line: Int, days: Int) -> Text {
  "stock-months: reports.csv:{line}: "
    + "no batch was in date in this period, so days_empty must be {days}\n"
}

const runs_short = "runs short for 7 days before the delivery"

// Plans for Hillside with shipments. Each row of either file begins with its medicine, and
// `delivered` has the dates of past deliveries.
fn run_with_shipments(
  reported: [Str],
  sent: [Str],
  options: Str = "",
  delivered: [Str] = ["2026-12-15"],
) -> CommandResult {
  write_file("in/items.csv", samples.items + "Zinc,20 mg,100\n")
  write_file(
    "in/batches.csv",
    samples.batches_header
      + "Amoxicillin,250 mg,NEW,2028-06-30,10,,1000\n"
      + "Amoxicillin,250 mg,SOON,2027-01-20,14,,700\n"
      + "Amoxicillin,250 mg,OLD,2026-12-20,10,,\n"
      + "Amoxicillin,500 mg,NEW,2028-03-31,8,,400\n"
      + "Amoxicillin,500 mg,OLD,2026-12-20,10,,\n"
      + "Zinc,20 mg,Z9,2027-11-30,10,,100\n",
  )
  past = delivered.map(date => "Hillside,{date}\n").join("")
  write_file("in/deliveries.csv", "clinic,date\n{past}Hillside,2027-01-15\nHillside,2027-02-15\n")
  write_reports(reported.map(row => "Hillside,{row}\n").join(""))
  write_shipments(sent.map(row => "Hillside,{row}\n").join(""))
  run_command("in --on 2027-01-07 {options}".trim())
}

fn write_shipments(rows: Str) {
  write_file("in/shipments.csv", samples.shipments_header + rows)
}

fn refused(problem: Str) -> CommandResult {
  CommandResult { exit_code: 1, stderr: "stock-months: {problem}\n" }
}

fn not_counted(clinic: Str, item: Str) -> Text {
  "stock-months: {clinic} has no reports of {item}, so its shipments aren't counted\n"
}

const november = "Amoxicillin,250 mg,NEW,2026-11-01,2026-11-30,0,3 cartons,1500 tablets"
const six_cartons = "Amoxicillin,250 mg,NEW,2026-12-15,6 cartons"

test "a bad shipment stops the plan, even if it would add nothing" with scenarios {
  with_example(() => {
    expect run_with_shipments(
      [november],
      [
        six_cartons,
        "Amoxicillin,500 mg,NEW,2026-12-15,1 carton",
        "Amoxicillin,250 mg,new,2026-12-15,6 cartons",
      ],
    ) == refused("shipments.csv:4: batch NEW is sent twice to this clinic on 2026-12-15")
    expect run_with_shipments(
      [november],
      [six_cartons, "Amoxicillin,250 mg,NEW,2026-10-15,2 bottles"],
    ) == refused("shipments.csv:3: quantity: batches.csv has no tablets_per_bottle for this batch")
  })
}

test "shipments are checked after the reports, and before the deliveries to come" with scenarios {
  with_example(() => {
    write_shipments("Nowhere,Amoxicillin,250 mg,AX41,2027-01-02,0\n")
    expect run_command("in --on 2027-02-01")
      == refused("shipments.csv:2: the clinic Nowhere isn't in deliveries.csv")
    write_reports("Hillside,Amoxicillin,250 mg,,2026-12-01,2026-12-31,0,0,0\n")
    expect run_command("in --on 2027-02-01")
      == CommandResult { exit_code: 1, stderr: no_batch_in_date(2, 31) }
  })
}

test "a file of shipments that's empty or can't be read isn't taken for none" with scenarios {
  with_example(() => {
    write_file("in/shipments.csv", "")
    expect run_command("in --on 2027-01-07") == refused(
      "shipments.csv:1: the header lacks clinic, medicine, strength, batch, arrives, quantity"
    )
    not_text: List<u8> = [0xff]
    write_file("in/shipments.csv", not_text)
    ran = run_command("in --on 2027-01-07")
    expect ran.exit_code == 2 and ran.stdout == "" and ran.stderr.contains("in/shipments.csv")
  })
}

// Each row begins with a strength of amoxicillin, and each note with the strength that it's about.
fn sent_table(rows: [Str], notes: [Str] = []) -> CommandResult {
  CommandResult {
    stdout: "Hillside on 2027-01-07: cartons to deliver on 2027-01-15, "
      + "to last until 2027-02-15 + 30 days\n"
      + "Item                Counted     On hand  Sent  Daily use  Months  Waste  Order  Carton of\n"
      + rows.map(row => "Amoxicillin {row}\n").join("")
      + notes.map(note => "* Amoxicillin {note}\n").join(""),
  }
}

const sent_columns = "clinic,medicine,strength,counted,tablets_on_hand,tablets_sent,daily_use,"
  + "months_of_supply,likely_waste,delivery,order_cartons,tablets_per_carton,notes\n"

test "the example with the README's shipment gives the README's table" with scenarios {
  with_example(() => {
    write_shipments("Hillside,Amoxicillin,500 mg,AY08,2027-01-04,3 cartons\n")
    ran = run_command("in --on 2027-01-07")
    expect ran.stdout.lines()[1..5] == [
      "Item                Counted     On hand  Sent  Daily use  Months  Waste  Order  Carton of",
      "Amoxicillin 250 mg  2026-12-31     2760     0      20.00     1.7   1580      1       1000",
      "Amoxicillin 500 mg  2026-12-31       95  1500      30.00     1.5      0      2        500",
      "Paracetamol 500 mg  2026-12-31     6000     0      50.00     3.7      0      0       2000",
    ]
    expect not ran.stdout.contains("runs short")
  })
}

test "a file of shipments with no rows still adds its column" with scenarios {
  with_example(() => {
    expect run_with_shipments([november], [], delivered: []) == sent_table(
      ["250 mg  2026-11-30     1500     0     100.00     0.0      0      7       1000"],
      ["250 mg: {runs_short}"],
    )
    expect run_with_shipments([], [], "--csv").stdout == sent_columns
  })
}

test "stock that was sent since the count adds to the months, and cuts the order" with scenarios {
  with_example(() => {
    expect run_with_shipments([november], [six_cartons]) == sent_table([
      "250 mg  2026-11-30     1500  6000     100.00     1.2      0      4       1000",
    ])
  })
}

test "a shipment counts only if it arrives after the count, and from its own day" with scenarios {
  with_example(() => {
    reported = [
      "Amoxicillin,250 mg,NEW,2026-12-01,2026-12-31,0,3100 tablets,1 carton",
      "Amoxicillin,500 mg,NEW,2026-12-01,2026-12-31,0,310 tablets,100 tablets",
    ]
    sent = [
      "Amoxicillin,250 mg,NEW,2026-12-31,2 cartons",
      "Amoxicillin,250 mg,new,2027-01-01,5 strips",
      "Amoxicillin,500 mg,NEW,2027-01-15,1 carton + 5 strips",
    ]
    short = "runs short for 4 days before the delivery"
    expect run_with_shipments(reported, sent, "--csv") == CommandResult {
      stdout: sent_columns
        + "Hillside,Amoxicillin,250 mg,2026-12-31,1000,50,100.00,0.1,0,2027-01-15,7,1000,{short}\n"
        + "Hillside,Amoxicillin,500 mg,2026-12-31,100,440,10.00,0.1,0,2027-01-15,1,500,{short}\n",
    }
  })
}

test "stock that comes after a gap adds no months, and doesn't fill the gap" with scenarios {
  with_example(() => {
    reported = ["Amoxicillin,250 mg,NEW,2026-11-01,2026-11-30,0,3 cartons,500 tablets"]
    sent = [
      "Amoxicillin,250 mg,NEW,2027-03-12,7 cartons",
      "Amoxicillin,250 mg,NEW,2027-01-12,15 strips",
      "Amoxicillin,250 mg,NEW,2026-12-15,2 cartons + 70 strips",
    ]
    expect run_with_shipments(reported, sent) == sent_table(
      ["250 mg  2026-11-30      500  9850     100.00     0.1      0      6       1000"],
      ["250 mg: runs short for 3 days before the delivery"],
    )
  })
}

test "a batch's waste is for what was counted and sent together" with scenarios {
  with_example(() => {
    reported = [
      "Amoxicillin,250 mg,NEW,2026-12-01,2026-12-31,0,0,2 cartons",
      "Amoxicillin,250 mg,SOON,2026-12-01,2026-12-31,0,3100 tablets,300 tablets",
    ]
    sent = [
      "Amoxicillin,250 mg,SOON,2027-01-11,2 cartons",
      "Amoxicillin,250 mg,OLD,2027-01-02,5 strips",
    ]
    expect run_with_shipments(reported, sent) == sent_table(
      ["250 mg  2026-12-31     2300  1450     100.00     0.8    450      5       1000"],
      [
        "250 mg: likely waste of 50 tablets in batch OLD, expiry 2026-12-20",
        "250 mg: likely waste of 400 tablets in batch SOON, expiry 2027-01-20",
      ],
    )
  })
}

test "the largest shipments add up exactly, with or without a rate" with scenarios {
  with_example(() => {
    most = "{Int.max_value()} tablets"
    reported = ["Amoxicillin,250 mg,OLD,2026-12-01,2026-12-31,{each("31,0", "0,{most}")},{most}"]
    sent = ["Amoxicillin,250 mg,OLD,2027-01-01,{most}", "Amoxicillin,250 mg,OLD,9999-12-31,{most}"]
    cells = csv.rows(run_with_shipments(reported, sent, "--csv").stdout, ',')[1]
    expect cells[5] == "18446744073709551614" and cells[8] == "27670116110564327421"
    expect cells[12].contains("likely waste of 27,670,116,110,564,327,421 tablets in batch OLD")
  })
}

test "the note on a delivery skips those that its clinic has a row for" with scenarios {
  with_example(() => {
    delivered: [Str] = ["2027-01-05", "2026-12-15", "2026-12-20"]
    ran = run_with_shipments([november], ["Zinc,20 mg,Z9,2026-12-15,0"], delivered: delivered)
    expect ran.stdout.count("the delivery of") == 1
    expect ran.stdout.contains("the delivery of 2026-12-20 came after the count")

    write_file("in/deliveries.csv", example_deliveries + "Hillside,2026-12-15\n")
    write_shipments("Lakeview,{six_cartons}\n")
    expect run_command("in --on 2027-01-07").stdout.contains("the delivery of 2026-12-15 came")
  })
}

test "a shipment that the latest period should list gets a note, and adds nothing" with scenarios {
  with_example(() => {
    reported = [
      "Amoxicillin,250 mg,OLD,2026-11-01,2026-11-30,0,100 tablets,100 tablets",
      "Amoxicillin,500 mg,NEW,2026-11-01,2026-11-30,0,300 tablets,3 cartons",
    ]
    sent = [
      "Amoxicillin,250 mg,NEW,2026-11-29,1 carton",
      "Amoxicillin,250 mg,SOON,2026-12-15,10 strips",
    ]
    uncounted = "the delivery of 2027-01-05 came after the count, so the order may be too large"
    expect run_with_shipments(reported, sent, delivered: ["2026-12-15", "2027-01-05"])
      == sent_table(
        [
          "250 mg  2026-11-30      100   140       3.34     0.4     70      1       1000",
          "500 mg  2026-11-30     1200     0      10.00     2.7      0      0        500",
        ],
        [
          "250 mg: likely waste of 34 tablets in batch OLD, expiry 2026-12-20",
          "250 mg: likely waste of 36 tablets in batch SOON, expiry 2027-01-20",
          "250 mg: {uncounted}",
          "250 mg: batch NEW was due on 2026-11-29, and is missing from the latest count",
          "500 mg: {uncounted}",
        ],
      )
  })
}

test "missing shipments go by date and then by name, after the missing batches" with scenarios {
  with_example(() => {
    write_shipments(
      [
        "NEW,2026-12-31,1 strip",
        "OLD,2026-12-01,1 strip",
        "NEXT,2026-12-01,1 strip",
        "NEW,2026-12-01,1 strip",
        "NEW,2026-11-30,1 strip",  // It's before the period.
        "NEW,2026-12-10,0",
        "end,2026-12-10,1 strip",  // A row of zeros lists it.
      ]
        .map(row => "Hillside,Amoxicillin,250 mg,{row}\n")
        .join("")
    )
    rows = ["TWIN,2026-11-01,2026-11-30,0,0,1 tablet", "END,2026-12-01,2026-12-31,0,0,0"]
    missing = "and is missing from the latest count"
    expect csv.rows(run_hillside(rows, "--csv").stdout, ',')[1][12].ends_with(
      [
        "batch TWIN had 1 tablet on 2026-11-30, {missing}",
        "batch NEW was due on 2026-12-01, {missing}",
        "batch NEXT was due on 2026-12-01, {missing}",
        "batch OLD was due on 2026-12-01, {missing}",
        "batch NEW was due on 2026-12-31, {missing}",
        "no usable stock shows from 2026-12-01 to 2026-12-31, so check days_empty",
      ].join("; ")
    )
  })
}

test "an item that was sent and never reported is named once, and gets no row" with scenarios {
  with_example(() => {
    write_reports("Hillside,Amoxicillin,250 mg,AX41,2026-12-01,2026-12-31,0,1 strip,0\n")
    write_shipments(
      "Lakeview,Amoxicillin,250 mg,AX41,2020-01-01,0\n"
        + "HILLSIDE,zinc sulfate,20 mg,Z9,2027-01-02,1 strip\n"
        + "Hillside,Zinc sulfate,20 mg,Z9,2027-01-03,1 strip\n"
    )
    ran = run_command("in --on 2027-01-07")
    expect ran.exit_code == 0 and not ran.stdout.contains("Zinc")
    expect ran.stderr
      == "stock-months: Lakeview has no reports, and so no order\n"
        + not_counted("Hillside", "Zinc sulfate 20 mg")
        + not_counted("Lakeview", "Amoxicillin 250 mg")
  })
}

const hillside = "Hillside,Amoxicillin,250 mg"

// Writes the files for an item that comes in cartons of 100. Each row has its clinic, and then the
// cells from its batch on.
fn write_small_cartons(rows: [Str], more_columns: Str = "") {
  write_file("in/items.csv", samples.items_header + "Amoxicillin,250 mg,100\n")
  write_file(
    "in/batches.csv",
    samples.batches_header
      + "Amoxicillin,250 mg,A,2029-06-30,10,,100\n"
      + "Amoxicillin,250 mg,B,2029-09-30,10,,100\n"
      + "Amoxicillin,250 mg,OLD,2026-12-05,10,,100\n",
  )
  var dates = "clinic,date\n", reported = "{samples.reports_header.trim()}{more_columns}\n"
  for clinic, own in rows.group_by(row => "{row.cut(',').0}") {
    dates += "{clinic},2027-01-15\n{clinic},2027-02-15\n"
    for row in own {
      reported += "{clinic},Amoxicillin,250 mg{row.trim_prefix(clinic)}\n"
    }
  }

  write_file("in/deliveries.csv", dates)
  write_file("in/reports.csv", reported)
}

const ten_a_day = "Hillside,A,2026-12-01,2026-12-31,0,31 strips,2 cartons"

fn unclosed(file: Str, lines: [Int]) -> CommandResult {
  problems = lines.map(line => "stock-months: {file}:{line}: a quote isn't closed on this line\n")
  CommandResult { exit_code: 1, stderr: problems.join("") }
}

test "ditto marks never hide a report" with scenarios {
  with_example(() => {
    write_small_cartons(
      [
        "Hillside,A,2026-10-01,2026-10-31,0,31 strips,53 cartons,nurse,clerk,ok",
        `Hillside,A,2026-11-01,2026-11-30,0,30 strips,50 cartons,",","`,
        `Hillside,A,2026-12-01,2026-12-31,0,50 cartons,0,",","`,
      ],
      ",counted_by,checked_by,remarks",
    )
    expect run_command("in --on 2027-01-07") == unclosed("reports.csv", [3, 4])

    // The second row lacks its days_empty too.
    write_small_cartons(
      ["{ten_a_day},\"", `Hillside,B,2026-12-01,2026-12-31,,0,50 cartons,"`],
      ",remarks",
    )
    expect run_command("in --on 2027-01-07") == unclosed("reports.csv", [2, 3])
  })
}

test "ditto marks never hide a shipment or a delivery" with scenarios {
  with_example(() => {
    marks = `,",","` + "\n"
    write_small_cartons([ten_a_day])
    write_file(
      "in/shipments.csv",
      "{samples.shipments_header.trim()},a,b,c\n"
        + "{hillside},A,2027-01-04,1 carton{marks}{hillside},B,2027-01-04,5 cartons{marks}",
    )
    expect run_command("in --on 2027-01-07") == unclosed("shipments.csv", [2, 3])

    write_file(
      "in/deliveries.csv",
      "clinic,date,a,b,c\nHillside,2026-12-15{marks}Hillside,2027-01-15{marks}"
        + "Hillside,2027-02-15,,,\nHillside,2027-03-15,,,\n",
    )
    expect run_command("in --on 2027-01-07") == unclosed("deliveries.csv", [2, 3])
  })
}

test "a cell of two lines is refused" with scenarios {
  with_example(() => {
    write_small_cartons([ten_a_day])
    write_file(
      "in/deliveries.csv",
      "clinic,date,remarks\nHillside,2027-01-15,\"late\nagain\"\nHillside,2027-02-15,\n",
    )
    first = unclosed("deliveries.csv", [2])
    second = "stock-months: deliveries.csv:3: {csv.ErrorKind.bare_quote.message()}\n"
    expect run_command("in --on 2027-01-07")
      == CommandResult { ..first, stderr: first.stderr + second }
  })
}

const three_cartons = samples.shipments_header + "{hillside},A,2027-01-04,3 cartons\n"

fn write_broken_link(name: Str) {
  main_host().run_function(() => file_details.make_symlink("gone.csv", "in/{name}"))
}

fn overlooked(names: Str) -> CommandResult {
  CommandResult {
    exit_code: 2,
    stderr: "stock-months: the folder has {names}, but shipments can only be read from "
      + "shipments.csv, in lower case and not a broken link\n",
  }
}

test "shipments in another letter case, or behind a broken link, stop the plan" with scenarios {
  with_example(() => {
    write_small_cartons([ten_a_day])
    if each(true, false) {
      write_file("in/Shipments.csv", three_cartons)
      expect run_command("in --on 2027-01-07") == overlooked("Shipments.csv")
    } else {
      write_broken_link("shipments.csv")
      expect run_command("in --on 2027-01-07") == overlooked("shipments.csv")
    }
  })
}

type EntryKind = file | folder | broken_link
type Letter = Int where 0 <= it < 13

// An entry that's named shipments.csv or shipments.csv.bak, with some letters in capitals.
data Entry { capitals: List<Letter>, is_backup: Bool, kind: EntryKind }
type Entries = List<Entry> where it.size <= 3

fn Entry.name(self) -> Text {
  var name = copy "shipments.csv".bytes
  for at in @capitals { name[at] = "SHIPMENTS.CSV"[at] }
  "{name.utf8_lossy()}{if @is_backup { ".bak" } else { "" }}"
}

test "whatever is named like the shipments, they're counted or there's no plan" (entries: Entries)
    with scenarios {
  set_time_limit(120s)
  with_example(() => {
    write_small_cartons([ten_a_day])
    without = run_command("in --on 2027-01-07")
    kinds = Map.of(entries, entry => (entry.name(), entry.kind))
    for name, kind in kinds {
      match kind {
        :file => write_file("in/{name}", three_cartons)
        :folder => write_file("in/{name}/inside", three_cartons)
        :broken_link => write_broken_link(name)
      }
    }

    ran = run_command("in --on 2027-01-07")
    names = kinds.keys().filter(name => not name.ends_with(".bak")).sorted()
    match kinds.get("shipments.csv") {
      some(:file) => expect ran == sent_table([
        "250 mg  2026-12-31      200   300      10.00     1.4      0      3        100",
      ])
      some(:folder) =>
        expect ran.exit_code == 2 and ran.stdout == "" and ran.stderr.contains("in/shipments.csv")
      else => expect ran == if names.is_empty() { without } else { overlooked(names.join(" and ")) }
    }
  })
}

test "a folder that can't be listed isn't taken to have no shipments" with scenarios {
  with_example(() => {
    write_small_cartons([ten_a_day])
    main_host()
      .run_function(() => file_details.set_metadata(io.Folder.open_to_edit("in"), mode: 0o300))
    ran = run_command("in --on 2027-01-07")
    expect ran.exit_code == 2 and ran.stdout == "" and ran.stderr.contains(`"in": `)
    write_shipments("")
    expect run_command("in --on 2027-01-07").exit_code == 0
  })
}

// The rest of this file draws up to four weeks of reports, in any order, and works out from the
// README's rules what the command should say of them.
type Few = Int where 0 <= it <= 2
type DaysEmpty = Int where 0 <= it <= 7

// The days from a week's first day to a batch's expiry date.
table Life       | days: Int {
  long_expired   | -40
  just_expired   | -1
  first_day_only | 0
  part_of_it     | 3
  long           | 400
}

data Held { life: Life, is_used: Bool, is_left: Bool }
type Shelf = List<Held> where it.size <= 3
data Week { days_empty: DaysEmpty, shelf: Shelf, blank_rows: Few }
type Weeks = List<Week> where 1 <= it.size <= 4

fn week_day(week: Int, day: Int) -> Date {
  samples.date("2026-12-01").plus_days(7 * week + day) else panic("it's a date")
}

// Nothing is used from a shelf that's always empty.
fn Week.used(self, held: Held) -> Int {
  if held.is_used and @days_empty < 7 { 1 } else { 0 }
}

fn Week.total_used(self) -> Int { @shelf.sum(held => @used(held)) }
fn Week.in_date(self) -> List<Held> { @shelf.filter(held => held.life.days >= 0) }

fn Week.is_doubtful(self) -> Bool {
  @total_used() == 0 and @in_date().all(held => not held.is_left) and @days_empty < 7
}

fn Week.days_in_date(self) -> Int {
  had = @shelf.filter(held => @used(held) > 0 or held.is_left)
  [0, 1, 2, 3, 4, 5, 6].count(day => had.any(held => held.life.days >= day))
}

// Writes the weeks' batches and their shuffled rows, and returns the week of each row.
fn write_weeks(weeks: [Week], seed: Int) -> List<Int> {
  var listed: Text = samples.batches_header, rows = List<(Int, Text)>()
  for at, week in weeks {
    span = "{week_day(at, 0)},{week_day(at, 6)},{week.days_empty}"
    for number, held in week.shelf {
      name = "B{at}-{number}"
      listed += "Amoxicillin,250 mg,{name},{week_day(at, held.life.days)},,,\n"
      left = if held.is_left { 1 } else { 0 }
      rows.push((at, "{name},{span},{week.used(held)} tablets,{left} tablets"))
    }

    // A week needs at least one row to be reported at all.
    for _ in 0..max(week.blank_rows, 1 - week.shelf.size) { rows.push((at, ",{span},0,0")) }
  }

  var rng = random.new(seed)
  rng.shuffle(edit rows)
  write_file("in/batches.csv", listed)
  write_reports(rows.map(row => "Hillside,Amoxicillin,250 mg,{row.1}\n").join(""))
  rows.map(row => row.0)
}

fn expect_doubts_raised(weeks: [Week], seed: Int) {
  week_of_row = write_weeks(weeks, seed)
  var problems = "", notes = List<Text>()
  for at, week in weeks {
    span = "from {week_day(at, 0)} to {week_day(at, 6)}"
    if week.is_doubtful() and week.in_date().is_empty() {
      first_row = week_of_row.find(at) else panic("each week has a row")
      problems += no_batch_in_date(first_row + 2, 7)
    } else if week.is_doubtful() {
      notes.push("no usable stock shows {span}, so check days_empty")
    } else if 7 - week.days_empty > week.days_in_date() {
      days = (7 - week.days_in_date()).with_noun("day", "days")
      notes.push("{span} no batch was in date for {days}, so check days_empty")
    }
  }

  tables = run_command("in --on 2027-01-07")
  as_csv = run_command("in --on 2027-01-07 --csv")
  if not problems.is_empty() {
    expect tables == CommandResult { exit_code: 1, stderr: problems }
    expect as_csv == tables
    return
  }

  for ran in [tables, as_csv] {
    expect ran.exit_code == 0 and ran.stdout.count("check days_empty") == notes.size
  }

  expect tables.stdout.ends_with(notes.map(note => "* Amoxicillin 250 mg: {note}\n").join(""))
  expect notes.is_empty() or as_csv.stdout.ends_with(notes.join("; ") + "\"\n")
}

test "each weak period is refused or noted, and no other is" (weeks: Weeks, seed: Int)
    with scenarios {
  set_time_limit(120s)
  with_example(() => {
    // This delivery comes after every count, so its note has to go before those on the weeks.
    write_file("in/deliveries.csv", example_deliveries + "Hillside,2027-01-01\n")
    expect_doubts_raised(weeks, seed)

    // Doing as the problems say always gives a plan, which shows the notes that they held back.
    mended = weeks.map(week => {
      is_refused = week.is_doubtful() and week.in_date().is_empty()
      Week { ..week, days_empty: if is_refused { 7 } else { week.days_empty } }
    })

    expect_doubts_raised(mended, seed)
  })
}
