import ./plan { Inputs }
import ./samples
import ./sheet { BadSheet }

fn shown_rate(tablets: Size, days: Int) -> Text { daily_use(Rate { tablets, days }) }

test shown_rate {
  0, 30     => "0.00"
  1, 365    => "0.01"
  61, 20    => "3.05"
  999, 1000 => "1.00"
}

// Every name in it is the same, and the batch's is in a note.
fn plan_naming(name: Str) -> Plan {
  cell = "\"{name.replace("\"", "\"\"")}\""
  inputs = Inputs {
    items: samples.items_header + "{cell},{cell},100",
    batches: samples.batches_header + "{cell},{cell},{cell},2027-01,,,",
    deliveries: "clinic,date\n{cell},2027-01-15\n{cell},2027-02-15",
    reports: samples.reports_header
      + "{cell},{cell},{cell},{cell},2026-12-01,2026-12-31,0,1 tablet,9 tablets",
  }

  plan.make(inputs, samples.date("2027-01-07"), 30)
}

test "no name puts a control character in the output, but for CSV's tabs" {
  name = "a{Char(u8(each(0..256)))}b"
  if name == "a\nb" {
    expect plan_naming(name) fails BadSheet { .. }
    return
  }

  made = plan_naming(name)
  expect not as_tables(made).replace("\n", "").has_controls()
  expect not as_csv(made).replace("\n", "").replace("\t", "").has_controls()
}

test "CSV keeps a name that someone could mean" {
  name = each("Saint-Andr\u{e9}", "a, \"b\"", "a\tb", "\u{5d0}\u{200f}1")
  expect csv.rows(as_csv(plan_naming(name)), ',')[1][0] == name
}
