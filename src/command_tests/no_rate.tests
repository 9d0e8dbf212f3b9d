// Items that were empty on every reported day, and so have no rate of use.
import server/scenarios { CommandResult }
import ../main { with_example }
import ./harness {
  amox_250, amox_500, no_rate, not_counted, printed_table, row, run_plan, write_folder,
  write_reports, zinc,
}

test "stock in date with no rate of use gets no figures, and not zeros" with scenarios {
  with_example(() => {
    write_reports(["Hillside,{zinc},Z9,2026-12-01,2026-12-31,31,0,1 strip"])
    expect run_plan().stdout
      .contains("2026-12-31       10          ?       ?      ?      ?        100\n")
    expect run_plan("--csv").stdout.contains(",2026-12-31,10,,,,2027-01-15,,100,")
  })
}

test "a listed batch with nothing left has no supply or waste, even with no rate" with scenarios {
  with_example(() => {
    write_reports(["Hillside,{zinc},Z9,2026-12-01,2026-12-31,31,0,0"])
    expect run_plan("--csv").stdout.contains(",2026-12-31,0,,0.0,0,2027-01-15,,100,")
  })
}

test "with no rate, stock that had all expired by the count is waste" with scenarios {
  with_example(() => {
    write_folder([
      "Hillside,{amox_250},TO-DEC31,2026-12-01,2026-12-31,31,0,20 tablets",
      "Hillside,{amox_250},TO-SEP29,2026-12-01,2026-12-31,31,0,1500 tablets",
      "Hillside,{amox_250},NEW,2026-12-01,2026-12-31,31,0,0",
    ])
    expect run_plan() == printed_table("Hillside", [
      row("Amoxicillin 250 mg  2026-12-31     1520          ?     0.0   1520      ?       1000", [
        no_rate,
        "likely waste of 1,500 tablets in batch TO-SEP29, expiry 2026-09-29",
        "likely waste of 20 tablets in batch TO-DEC31, expiry 2026-12-31",
      ]),
    ])
  })
}

test "with no rate, waste is unknown if any tablet outlasted the count" with scenarios {
  with_example(() => {
    write_folder([
      "Hillside,{amox_250},NEW,2026-11-01,2026-11-30,30,0,200 tablets",
      "Hillside,{amox_250},TO-JAN01,2026-12-01,2026-12-31,31,0,20 tablets",
      "Hillside,{amox_250},TO-SEP29,2026-12-01,2026-12-31,31,0,1500 tablets",
    ])
    expect run_plan() == printed_table("Hillside", [
      row("Amoxicillin 250 mg  2026-12-31     1520          ?       ?      ?      ?       1000", [
        no_rate,
        "batch NEW had 200 tablets on 2026-11-30, and is missing from the latest count",
      ]),
    ])
  })
}

test "with no rate, shipments are waste only if none could be used on any day" with scenarios {
  with_example(() => {
    reported = [
      "Hillside,{amox_250},,2026-12-01,2026-12-31,31,0,0",
      "Hillside,{amox_500},,2026-12-01,2026-12-31,31,0,0",
    ]
    sent = [
      "Hillside,{amox_250},TO-JAN20,2027-01-20,1 strip",
      "Hillside,{amox_500},TO-DEC20,2027-01-03,3 strips",
      "Hillside,{zinc},A,2027-01-03,2 cartons",
    ]
    wanted = printed_table(
      "Hillside",
      [
        row(
          "Amoxicillin 250 mg  2026-12-31        0    14          ?       ?      ?      ?       1000",
          [no_rate],
        ),
        row(
          "Amoxicillin 500 mg  2026-12-31        0    30          ?     0.0     30      ?        500",
          [no_rate, "likely waste of 30 tablets in batch TO-DEC20, expiry 2026-12-20"],
        ),
      ],
      has_sent: true,
    )
    write_folder(reported, sent, delivered: ["Hillside,2026-12-15"])
    expect run_plan()
      == CommandResult { ..wanted, stderr: not_counted("Hillside", "Zinc sulfate 20 mg") }

    write_folder(
      reported[..1],
      sent: ["Hillside,{amox_250},TO-JAN20,2027-01-21,1 strip"],
      delivered: ["Hillside,2026-12-15"],
    )
    expect run_plan() == printed_table(
      "Hillside",
      [
        row(
          "Amoxicillin 250 mg  2026-12-31        0    14          ?     0.0     14      ?       1000",
          [no_rate, "likely waste of 14 tablets in batch TO-JAN20, expiry 2027-01-20"],
        ),
      ],
      has_sent: true,
    )
  })
}
