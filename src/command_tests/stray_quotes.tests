// A quote that isn't closed never hides a row of any file.
import csv
import server/scenarios { write_file }
import ../main { with_example }
import ../samples
import ./harness { refused, run_plan, ten_a_day, write_folder, write_rows, zinc }

fn unclosed(file: Str, line: Int) -> Text { "{file}:{line}: a quote isn't closed on this line" }

test "ditto marks never hide a report" with scenarios {
  with_example(() => {
    write_folder([ten_a_day])
    write_rows("reports.csv", "{samples.reports_header.trim()},counted_by,checked_by,remarks\n", [
      "Hillside,{zinc},A,2026-10-01,2026-10-31,0,31 strips,53 cartons,nurse,clerk,ok",
      `Hillside,Zinc sulfate,20 mg,A,2026-11-01,2026-11-30,0,30 strips,50 cartons,",","`,
      `Hillside,Zinc sulfate,20 mg,A,2026-12-01,2026-12-31,0,50 cartons,0,",","`,
    ])
    expect run_plan() == refused([unclosed("reports.csv", 3), unclosed("reports.csv", 4)])

    // The second row lacks its days_empty too.
    write_rows("reports.csv", "{samples.reports_header.trim()},remarks\n", [
      "{ten_a_day},\"",
      `Hillside,Zinc sulfate,20 mg,B,2026-12-01,2026-12-31,,0,50 cartons,"`,
    ])
    expect run_plan() == refused([unclosed("reports.csv", 2), unclosed("reports.csv", 3)])
  })
}

test "ditto marks never hide a shipment or a delivery" with scenarios {
  with_example(() => {
    marks = `,",","` + "\n"
    write_folder([ten_a_day])
    write_file(
      "in/shipments.csv",
      "{samples.shipments_header.trim()},a,b,c\n"
        + "Hillside,{zinc},A,2027-01-04,1 carton{marks}Hillside,{zinc},B,2027-01-04,5 cartons{marks}",
    )
    expect run_plan() == refused([unclosed("shipments.csv", 2), unclosed("shipments.csv", 3)])

    write_file(
      "in/deliveries.csv",
      "clinic,date,a,b,c\nHillside,2026-12-15{marks}Hillside,2027-01-15{marks}"
        + "Hillside,2027-02-15,,,\nHillside,2027-03-15,,,\n",
    )
    expect run_plan() == refused([unclosed("deliveries.csv", 2), unclosed("deliveries.csv", 3)])
  })
}

test "a cell of two lines is refused" with scenarios {
  with_example(() => {
    write_folder([ten_a_day])
    write_file(
      "in/deliveries.csv",
      "clinic,date,remarks\nHillside,2027-01-15,\"late\nagain\"\nHillside,2027-02-15,\n",
    )
    bare_quote = "deliveries.csv:3: {csv.ErrorKind.bare_quote.message()}"
    expect run_plan() == refused([unclosed("deliveries.csv", 2), bare_quote])
  })
}
