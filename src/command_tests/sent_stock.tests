// What the rows of shipments.csv do to a plan, and to its notes.
import server/scenarios { run_command, write_file }
import ../main { example_deliveries, with_example }
import ./harness {
  amox_250, amox_500, cell, no_batch_in_date, not_counted, printed_csv, printed_table, refused, row,
  run_plan, runs_short, write_folder, write_reports, write_shipments, zinc,
}

const november = "Hillside,{amox_250},NEW,2026-11-01,2026-11-30,0,3 cartons,1500 tablets"
const six_cartons = "Hillside,{amox_250},NEW,2026-12-15,6 cartons"
const december: List<Text> = ["Hillside,2026-12-15"]  // The delivery that brought the six cartons.

test "the example with the README's shipment gives the README's order" with scenarios {
  with_example(() => {
    write_shipments(["Hillside,{amox_500},AY08,2027-01-04,3 cartons"])
    ran = run_plan()
    expect ran.stdout.lines()[1..5] == [
      "Item                Counted     On hand  Sent  Daily use  Months  Waste  Order  Carton of",
      "Amoxicillin 250 mg  2026-12-31     2760     0      20.00     1.7   1580      1       1000",
      "Amoxicillin 500 mg  2026-12-31       95  1500      30.00     1.5      0      2        500",
      "Paracetamol 500 mg  2026-12-31     6000     0      50.00     3.7      0      0       2000",
    ]
    expect not ran.stdout.contains("runs short")
  })
}

test "a file of shipments with no rows still adds its column" with scenarios {
  with_example(() => {
    write_folder([november], sent: [])
    expect run_plan() == printed_table(
      "Hillside",
      [
        row(
          "Amoxicillin 250 mg  2026-11-30     1500     0     100.00     0.0      0      7       1000",
          [runs_short],
        ),
      ],
      has_sent: true,
    )

    write_folder([], sent: [], delivered: december)
    expect run_plan("--csv") == printed_csv([], has_sent: true)
  })
}

test "stock that was sent since the count adds to the months, and cuts the order" with scenarios {
  with_example(() => {
    write_folder([november], sent: [six_cartons], delivered: december)
    expect run_plan() == printed_table(
      "Hillside",
      [
        row(
          "Amoxicillin 250 mg  2026-11-30     1500  6000     100.00     1.2      0      4       1000"
        ),
      ],
      has_sent: true,
    )
  })
}

test "a shipment counts only if it arrives after the count, and from its own day" with scenarios {
  with_example(() => {
    reported = [
      "Hillside,{amox_250},NEW,2026-12-01,2026-12-31,0,3100 tablets,1 carton",
      "Hillside,{amox_500},NEW,2026-12-01,2026-12-31,0,310 tablets,100 tablets",
    ]
    sent = [
      "Hillside,{amox_250},NEW,2026-12-31,2 cartons",
      "Hillside,{amox_250},new,2027-01-01,5 strips",
      "Hillside,{amox_500},NEW,2027-01-15,1 carton + 5 strips",
    ]
    short = "runs short for 4 days before the delivery"
    write_folder(reported, sent, delivered: december)
    expect run_plan("--csv") == printed_csv(
      [
        "Hillside,{amox_250},2026-12-31,1000,50,100.00,0.1,0,2027-01-15,7,1000,{short}",
        "Hillside,{amox_500},2026-12-31,100,440,10.00,0.1,0,2027-01-15,1,500,{short}",
      ],
      has_sent: true,
    )
  })
}

test "stock that comes after a gap adds no months, and doesn't fill the gap" with scenarios {
  with_example(() => {
    reported = ["Hillside,{amox_250},NEW,2026-11-01,2026-11-30,0,3 cartons,500 tablets"]
    sent = [
      "Hillside,{amox_250},NEW,2027-03-12,7 cartons",
      "Hillside,{amox_250},NEW,2027-01-12,15 strips",
      "Hillside,{amox_250},NEW,2026-12-15,2 cartons + 70 strips",
    ]
    write_folder(reported, sent, delivered: december)
    expect run_plan() == printed_table(
      "Hillside",
      [
        row(
          "Amoxicillin 250 mg  2026-11-30      500  9850     100.00     0.1      0      6       1000",
          ["runs short for 3 days before the delivery"],
        ),
      ],
      has_sent: true,
    )
  })
}

test "a batch's waste is for what was counted and sent together" with scenarios {
  with_example(() => {
    reported = [
      "Hillside,{amox_250},NEW,2026-12-01,2026-12-31,0,0,2 cartons",
      "Hillside,{amox_250},TO-JAN20,2026-12-01,2026-12-31,0,3100 tablets,300 tablets",
    ]
    sent = [
      "Hillside,{amox_250},TO-JAN20,2027-01-11,2 cartons",
      "Hillside,{amox_250},TO-DEC20,2027-01-02,5 strips",
    ]
    write_folder(reported, sent, delivered: december)
    expect run_plan() == printed_table(
      "Hillside",
      [
        row(
          "Amoxicillin 250 mg  2026-12-31     2300  1450     100.00     0.8    450      5       1000",
          [
            "likely waste of 50 tablets in batch TO-DEC20, expiry 2026-12-20",
            "likely waste of 400 tablets in batch TO-JAN20, expiry 2027-01-20",
          ],
        ),
      ],
      has_sent: true,
    )
  })
}

test "the largest shipments add up exactly, with or without a rate" with scenarios {
  with_example(() => {
    most = "{Int.max_value()} tablets"
    reported = [
      "Hillside,{amox_250},TO-DEC20,2026-12-01,2026-12-31,{each("31,0", "0,{most}")},{most}",
    ]
    sent = [
      "Hillside,{amox_250},TO-DEC20,2027-01-01,{most}",
      "Hillside,{amox_250},TO-DEC20,9999-12-31,{most}",
    ]
    write_folder(reported, sent, delivered: december)
    ran = run_plan("--csv")
    expect cell(ran, "tablets_sent") == "18446744073709551614"
    expect cell(ran, "likely_waste") == "27670116110564327421"
    expect cell(ran, "notes")
      .contains("likely waste of 27,670,116,110,564,327,421 tablets in batch TO-DEC20")
  })
}

test "the note on a delivery skips those that its clinic has a row for" with scenarios {
  with_example(() => {
    delivered: List<Text> = ["Hillside,2027-01-05", "Hillside,2026-12-15", "Hillside,2026-12-20"]
    write_folder([november], sent: ["Hillside,{zinc},A,2026-12-15,0"], delivered: delivered)
    ran = run_plan()
    expect ran.stdout.count("the delivery of") == 1
    expect ran.stdout.contains("the delivery of 2026-12-20 came after the count")

    write_file("in/deliveries.csv", example_deliveries + "Hillside,2026-12-15\n")
    write_shipments(["Lakeview,{amox_250},NEW,2026-12-15,6 cartons"])
    expect run_plan().stdout.contains("the delivery of 2026-12-15 came")
  })
}

test "a shipment that the latest period should list gets a note, and adds nothing" with scenarios {
  with_example(() => {
    reported = [
      "Hillside,{amox_250},TO-DEC20,2026-11-01,2026-11-30,0,100 tablets,100 tablets",
      "Hillside,{amox_500},NEW,2026-11-01,2026-11-30,0,300 tablets,3 cartons",
    ]
    sent = [
      "Hillside,{amox_250},NEW,2026-11-29,1 carton",
      "Hillside,{amox_250},TO-JAN20,2026-12-15,10 strips",
    ]
    uncounted = "the delivery of 2027-01-05 came after the count, so the order may be too large"
    write_folder(reported, sent, delivered: ["Hillside,2026-12-15", "Hillside,2027-01-05"])
    expect run_plan() == printed_table(
      "Hillside",
      [
        row(
          "Amoxicillin 250 mg  2026-11-30      100   140       3.34     0.4     70      1       1000",
          [
            "likely waste of 34 tablets in batch TO-DEC20, expiry 2026-12-20",
            "likely waste of 36 tablets in batch TO-JAN20, expiry 2027-01-20",
            uncounted,
            "batch NEW was due on 2026-11-29, and is missing from the latest count",
          ],
        ),
        row(
          "Amoxicillin 500 mg  2026-11-30     1200     0      10.00     2.7      0      0        500",
          [uncounted],
        ),
      ],
      has_sent: true,
    )
  })
}

test "missing shipments go by date and then by name, after the missing batches" with scenarios {
  with_example(() => {
    sent = [
      "Hillside,{amox_250},NEW,2026-12-31,1 strip",
      "Hillside,{amox_250},TO-NOV30,2026-12-01,1 strip",
      "Hillside,{amox_250},NEXT,2026-12-01,1 strip",
      "Hillside,{amox_250},NEW,2026-12-01,1 strip",
      "Hillside,{amox_250},NEW,2026-11-30,1 strip",  // It's before the period.
      "Hillside,{amox_250},NEW,2026-12-10,0",
      "Hillside,{amox_250},to-dec31,2026-12-10,1 strip",  // A row of zeros lists it.
    ]
    rows = [
      "Hillside,{amox_250},NEW-TWIN,2026-11-01,2026-11-30,0,0,1 tablet",
      "Hillside,{amox_250},TO-DEC31,2026-12-01,2026-12-31,0,0,0",
    ]
    missing = "and is missing from the latest count"
    write_folder(rows, sent)
    expect cell(run_plan("--csv"), "notes").ends_with(
      [
        "batch NEW-TWIN had 1 tablet on 2026-11-30, {missing}",
        "batch NEW was due on 2026-12-01, {missing}",
        "batch NEXT was due on 2026-12-01, {missing}",
        "batch TO-NOV30 was due on 2026-12-01, {missing}",
        "batch NEW was due on 2026-12-31, {missing}",
        "no usable stock shows from 2026-12-01 to 2026-12-31, so check days_empty",
      ].join("; ")
    )
  })
}

test "an item that was sent and never reported is named once, and gets no row" with scenarios {
  with_example(() => {
    write_reports(["Hillside,{amox_250},AX41,2026-12-01,2026-12-31,0,1 strip,0"])
    write_shipments([
      "Lakeview,{amox_250},AX41,2020-01-01,0",
      "HILLSIDE,zinc sulfate,20 mg,Z9,2027-01-02,1 strip",
      "Hillside,Zinc sulfate,20 mg,Z9,2027-01-03,1 strip",
    ])
    ran = run_plan()
    expect ran.exit_code == 0 and not ran.stdout.contains("Zinc")
    expect ran.stderr
      == "stock-months: Lakeview has no reports, and so no order\n"
        + not_counted("Hillside", "Zinc sulfate 20 mg")
        + not_counted("Lakeview", "Amoxicillin 250 mg")
  })
}

test "a bad shipment stops the plan, even if it would add nothing" with scenarios {
  with_example(() => {
    write_folder(
      [november],
      sent: [
        six_cartons,
        "Hillside,{amox_500},NEW,2026-12-15,1 carton",
        "Hillside,{amox_250},new,2026-12-15,6 cartons",
      ],
      delivered: december,
    )
    expect run_plan()
      == refused(["shipments.csv:4: batch NEW is sent twice to this clinic on 2026-12-15"])

    write_folder(
      [november],
      sent: [six_cartons, "Hillside,{amox_250},NEW,2026-10-15,2 bottles"],
      delivered: december,
    )
    expect run_plan() == refused([
      "shipments.csv:3: quantity: batches.csv has no tablets_per_bottle for this batch",
    ])
  })
}

test "shipments are checked after the reports, and before the deliveries to come" with scenarios {
  with_example(() => {
    write_shipments(["Nowhere,{amox_250},AX41,2027-01-02,0"])
    expect run_command("in --on 2027-02-01")
      == refused(["shipments.csv:2: the clinic Nowhere isn't in deliveries.csv"])
    write_reports(["Hillside,{amox_250},,2026-12-01,2026-12-31,0,0,0"])
    expect run_command("in --on 2027-02-01") == refused([no_batch_in_date(2, 31)])
  })
}
