// The option --recent-periods.
import server/scenarios { CommandResult, run_command, write_file }
import ../main { example_deliveries, with_example }
import ../samples
import ./harness {
  amox_250, amox_500, printed_csv, printed_table, refused, row, run_plan, runs_short, write_folder,
  write_rows, zinc,
}

const busier_since_october: List<Text> = [
  "Hillside,{amox_250},NEW,2026-01-01,2026-09-30,0,13650 tablets,4 cartons",
  "Hillside,{amox_250},NEW,2026-10-01,2026-10-31,0,3100 tablets,4 cartons",
  "Hillside,{amox_250},NEW,2026-11-01,2026-11-30,0,3 cartons,4 cartons",
  "Hillside,{amox_250},NEW,2026-12-01,2026-12-31,0,3100 tablets,4 cartons",
]

test "daily use follows the latest periods, or all of them if there are no more" with scenarios {
  with_example(() => {
    write_folder(busier_since_october)
    for count in ["3", "+3", "03"] {
      expect run_plan("--recent-periods {count}") == printed_table("Hillside", [
        row("Amoxicillin 250 mg  2026-12-31     4000     100.00     1.1      0      4       1000"),
      ])
    }

    whole_year = printed_table("Hillside", [
      row("Amoxicillin 250 mg  2026-12-31     4000      62.61     1.8      0      1       1000"),
    ])
    expect run_plan() == whole_year
    for count in ["4", "5", "99999999999999999999"] {
      expect run_plan("--recent-periods {count}") == whole_year
    }
  })
}

test "the latest periods go by date, and one with several batches counts once" with scenarios {
  with_example(() => {
    rows = [
      "Hillside,{amox_250},NEW,2026-12-18,2026-12-31,4,46 strips,2 cartons",
      "Hillside,{amox_250},NEW,2026-10-01,2026-11-29,0,3 cartons,1 carton",
      "Hillside,{amox_250},TO-JAN20,2026-12-18,2026-12-31,4,1 carton + 10 strips,0",
      "Hillside,{amox_250},NEW,2026-09-01,2026-09-30,0,9 cartons,1 carton",
    ]
    write_folder(rows)
    expect run_plan("--recent-periods 2 --csv")
      == printed_csv(["Hillside,{amox_250},2026-12-31,2000,61.43,0.8,0,2027-01-15,3,1000,"])
  })
}

test "each item at each clinic goes by its own latest periods" with scenarios {
  with_example(() => {
    rows = [
      "Hillside,{amox_250},NEW,2026-10-01,2026-10-31,0,310 tablets,1 carton",
      "Hillside,{amox_250},NEW,2026-11-01,2026-11-30,0,1200 tablets,1 carton",
      "Hillside,{amox_250},NEW,2026-12-01,2026-12-31,0,1240 tablets,1 carton",
      "Hillside,{amox_500},NEW,2026-12-22,2026-12-31,0,25 strips,1 carton",
      "Lakeview,{amox_250},NEW,2026-09-01,2026-09-30,0,3 cartons,2 cartons",
      "Lakeview,{amox_250},NEW,2026-10-01,2026-10-31,0,620 tablets,2 cartons",
      "Lakeview,{amox_250},NEW,2026-11-01,2026-11-30,0,1210 tablets,2 cartons",
    ]
    write_folder(rows)
    write_file("in/deliveries.csv", example_deliveries)
    expect run_plan("--recent-periods 2 --csv") == printed_csv([
      "Hillside,{amox_250},2026-12-31,1000,40.00,0.6,0,2027-01-15,2,1000,",
      "Hillside,{amox_500},2026-12-31,400,20.00,0.4,0,2027-01-15,3,500,",
      "Lakeview,{amox_250},2026-11-30,2000,30.00,0.9,0,2027-01-20,3,1000,",
    ])
  })
}

test "months and waste follow the latest periods, with shipments too" with scenarios {
  with_example(() => {
    rows = [
      "Hillside,{amox_250},TO-JAN20,2026-11-01,2026-11-30,0,6000 tablets,3 cartons",
      "Hillside,{amox_250},TO-JAN20,2026-12-01,2026-12-31,0,620 tablets,1480 tablets",
    ]
    write_folder(rows, sent: ["Hillside,{amox_250},NEW,2027-01-04,1 carton"])
    expect run_plan("--recent-periods 1") == printed_table(
      "Hillside",
      [
        row(
          "Amoxicillin 250 mg  2026-12-31     1480  1000      20.00     2.1   1080      1       1000",
          ["likely waste of 1,080 tablets in batch TO-JAN20, expiry 2027-01-20"],
        ),
      ],
      has_sent: true,
    )
  })
}

test "periods before the latest still get their notes, and are still checked" with scenarios {
  with_example(() => {
    questionable = [
      "Hillside,{amox_250},TO-OCT20,2026-10-01,2026-10-31,0,200 tablets,0",
      "Hillside,{amox_250},NEW,2026-11-01,2026-11-30,0,900 tablets,5 cartons",
      "Hillside,{amox_250},TO-JAN20,2026-12-01,2026-12-31,0,1550 tablets,500 tablets",
    ]
    write_folder(questionable)
    expect run_plan("--recent-periods 1") == printed_table("Hillside", [
      row("Amoxicillin 250 mg  2026-12-31      500      50.00     0.1      0      4       1000", [
        "runs short for 4 days before the delivery",
        "batch NEW had 5,000 tablets on 2026-11-30, and is missing from the latest count",
        "from 2026-10-01 to 2026-10-31 no batch was in date for 11 days, so check days_empty",
      ]),
    ])

    overlapping = [
      "Hillside,{amox_250},NEW,2026-09-01,2026-09-30,0,1 carton,1 carton",
      "Hillside,{amox_250},NEW,2026-09-30,2026-10-31,0,1 carton,1 carton",
      "Hillside,{amox_250},NEW,2026-12-01,2026-12-31,0,3100 tablets,4 cartons",
    ]
    write_folder(overlapping)
    expect run_plan("--recent-periods 1")
      == refused(["reports.csv:3: the period overlaps that of line 2, for the same item"])
  })
}

test "a clinic whose latest periods were empty still gets its order" with scenarios {
  with_example(() => {
    rows = [
      "Hillside,{amox_250},NEW,2026-10-01,2026-10-31,0,9 cartons,1 carton",
      "Hillside,{amox_250},NEW,2026-11-01,2026-11-30,0,600 tablets,0",
      "Hillside,{amox_250},{each("", "TO-OCT20", "NEW")},2026-12-01,2026-12-31,31,0,0",
    ]
    write_folder(rows)
    expect run_plan("--recent-periods 1") == printed_table("Hillside", [
      row("Amoxicillin 250 mg  2026-12-31        0     157.38     0.0      0     10       1000", [
        runs_short,
      ]),
    ])

    write_folder([rows[0].replace("9 cartons", "9 strips"), rows[1], rows[2]])
    expect run_plan("--recent-periods 1") == printed_table("Hillside", [
      row("Amoxicillin 250 mg  2026-12-31        0      20.00     0.0      0      2       1000", [
        runs_short,
      ]),
    ])
  })
}

test "one day in stock doesn't set the order" with scenarios {
  with_example(() => {
    rows: List<Text> = [
      `Hillside,Zinc sulfate,20 mg,A,2026-10-01,2026-10-31,0,31 cartons,30 cartons,"late, again"`,
      `Hillside,Zinc sulfate,20 mg,A,2026-11-01,2026-11-30,0,30 cartons,0,""""`,
      `Hillside,Zinc sulfate,20 mg,A,2026-12-01,2026-12-31,30,0,"10 cartons",`,
    ]
    write_folder(rows)
    write_rows("reports.csv", "{samples.reports_header.trim()},remarks\n", rows)
    expect run_plan("--recent-periods 1") == printed_table("Hillside", [
      row("Zinc sulfate 20 mg  2026-12-31     1000      98.39     0.1      0     61        100", [
        "runs short for 4 days before the delivery",
      ]),
    ])
  })
}

test "under 7 days in stock, daily use is at least that of all periods" with scenarios {
  with_example(() => {
    write_folder([
      "Empty,{zinc},A,2026-10-01,2026-10-31,0,31 cartons,15 cartons",
      "Empty,{zinc},A,2026-11-01,2026-11-30,0,15 cartons,0",
      "Empty,{zinc},A,2026-12-01,2026-12-31,31,0,0",
      "Faster,{zinc},A,2026-11-01,2026-11-30,0,30 cartons,4 cartons",
      "Faster,{zinc},A,2026-12-01,2026-12-31,29,4 cartons,0",
      "Seven,{zinc},A,2026-11-01,2026-11-30,0,30 cartons,7 strips",
      "Seven,{zinc},A,2026-12-01,2026-12-31,24,7 strips,0",
      "Six,{zinc},A,2026-11-01,2026-11-30,0,30 cartons,6 strips",
      "Six,{zinc},A,2026-12-01,2026-12-31,25,6 strips,0",
    ])
    var wanted = List<Text>()
    for (clinic, daily_use, cartons) in [
      ("Empty", "75.41", 46),
      ("Faster", "200.00", 122),
      ("Seven", "10.00", 7),
      ("Six", "85.00", 52),
    ] {
      wanted.push(
        "{clinic},{zinc},2026-12-31,0,{daily_use},0.0,0,2027-01-15,{cartons},100,{runs_short}"
      )
    }

    expect run_plan("--recent-periods 1 --csv") == printed_csv(wanted)
  })
}

test "the number of periods has to be a whole number, 1 or more" with scenarios {
  with_example(() => {
    write_folder(busier_since_october)
    for count in ["0", "1.5", "-1", "-99999999999999999999", "three", "1e3", "+", "++3"] {
      expect run_plan("--recent-periods {count}") == CommandResult {
        exit_code: 2,
        stderr: "stock-months: --recent-periods must be a whole number, 1 or more (see --help)\n",
      }
    }

    missing = run_plan("--recent-periods")
    expect missing.exit_code == 2 and missing.stdout == ""
    expect missing.stderr.contains("--recent-periods needs a value")
    expect run_command("--help").stdout.contains("--recent-periods N")
  })
}
