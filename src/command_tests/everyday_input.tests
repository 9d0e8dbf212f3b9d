// Whole runs on what a warehouse meets every day: mixed packs, exports from spreadsheets, items
// that hardly move, and common slips.
import io
import server/scenarios { CommandResult, main_host, write_file }
import ../main { with_example }
import ./harness {
  printed_csv, printed_table, refused, row, run_plan, ten_a_day, write_folder, write_rows, zinc,
}

test "every kind of pack is converted by its own batch's size" with scenarios {
  with_example(() => {
    write_folder([
      "Hillside,{zinc},A,2026-12-01,2026-12-31,1,"
        + "1 carton + 2 bottles + 3 strips + 4 tablets,1 bottle + 5 strips",
      "Hillside,{zinc},TO-JAN31,2026-12-01,2026-12-31,1,"
        + "1 carton + 1 bottle + 4 strips,2 cartons + 3 bottles + 1 strip + 1 tablet",
    ])
    expect run_plan("--buffer-days 0") == CommandResult {
      stdout: """
        Hillside on 2027-01-07: cartons to deliver on 2027-01-15, to last until 2027-02-15 + 0 days
        Item                Counted     On hand  Daily use  Months  Waste  Order  Carton of
        Zinc sulfate 20 mg  2026-12-31      765      20.00     0.9     45      2        100
        * Zinc sulfate 20 mg: likely waste of 45 tablets in batch TO-JAN31, expiry 2027-01-31

        """,
    }
  })
}

test "each file may have its own separator, letter case and order of columns" with scenarios {
  with_example(() => {
    write_folder([])
    write_rows("deliveries.csv", "date\tclinic\n", [
      "2027-02-15\tHillside, East",
      "2027-01-15\tHillside, East",
    ])
    write_file(
      "in/reports.csv",
      "\u{feff}Left;Used;Remarks;Clinic;Medicine;Strength;Batch;From;To;Days_Empty\r\n"
        + ";;;;;;;;;\r\n"
        + "1 Carton 2 Bottles;31 strips;\"late; again\";HILLSIDE, EAST;zinc sulfate;20 mg;a;"
        + "2026-12-01;2026-12-31;0\r\n\r\n",
    )
    expect run_plan("--csv")
      == printed_csv(["\"Hillside, East\",{zinc},2026-12-31,200,10.00,0.4,0,2027-01-15,6,100,"])
  })
}

test "an unused item is all waste, and a clinic with no reports is named" with scenarios {
  with_example(() => {
    write_folder(["Hillside,{zinc},A,2026-12-01,2026-12-31,0,0,12 cartons"], delivered: [
      "Lakeview,2027-01-20",
    ])
    wanted = printed_table("Hillside", [
      row("Zinc sulfate 20 mg  2026-12-31     1200       0.00       ?   1200      0        100", [
        "none was used, so there's no figure for months",
        "likely waste of 1,200 tablets in batch A, expiry 2029-06-30",
      ]),
    ])
    stderr = "stock-months: Lakeview has no reports, and so no order\n"
    expect run_plan() == CommandResult { ..wanted, stderr }
  })
}

test "an item that won't use a whole tablet is all waste, and lasts until it expires"
    with scenarios {
  with_example(() => {
    write_folder(["Hillside,{zinc},TO-JAN31,2026-01-01,2026-12-31,0,2 tablets,1 strip"])
    expect run_plan() == printed_table("Hillside", [
      row("Zinc sulfate 20 mg  2026-12-31       14       0.01     0.8     14      1        100", [
        "likely waste of 14 tablets in batch TO-JAN31, expiry 2027-01-31",
      ]),
    ])
  })
}

test "a name that looks like a formula is marked, and its whole row is quoted" with scenarios {
  with_example(() => {
    write_folder(["=A1,{zinc},A,2026-12-01,2026-12-31,0,31 strips,2 cartons"])
    expect run_plan("--csv") == printed_csv([
      `"'=A1","Zinc sulfate","20 mg","2026-12-31","200","10.00","0.4","0","2027-01-15","6","100",""`,
    ])
  })
}

test "neither today's delivery nor a repeated one makes a second to come" with scenarios {
  with_example(() => {
    write_folder([ten_a_day])
    write_rows("deliveries.csv", "clinic,date\n", [
      "Hillside,2027-01-07",
      "Hillside,2027-01-15",
      "Hillside,2027-01-15",
    ])
    expect run_plan() == refused([
      "deliveries.csv:2: Hillside needs two deliveries after 2027-01-07, "
        + "to say how long an order must last",
    ])
  })
}

test "a number with no unit and a strength with no space are both refused" with scenarios {
  with_example(() => {
    write_folder([
      "Hillside,{zinc},A,2026-12-01,2026-12-31,0,310,2 cartons",
      "Hillside,Zinc sulfate,20mg,TO-JAN31,2026-12-01,2026-12-31,0,0,1 strip",
    ])
    expect run_plan() == refused([
      "reports.csv:2: used: expected 0, or whole tablets, strips, bottles or cartons, "
        + "as in 2 cartons + 3 strips",
      "reports.csv:3: Zinc sulfate 20mg isn't in items.csv",
    ])
  })
}

test "a folder with no batches.csv gets no plan" with scenarios {
  with_example(() => {
    write_folder([ten_a_day])
    main_host().run_function(() => io.remove("in/batches.csv"))
    expect run_plan() == CommandResult {
      exit_code: 2,
      stderr: "stock-months: \"in/batches.csv\": no such file or folder\n",
    }
  })
}
