import ./samples { verdict }

fn read_rows(rows: [Str]) -> Shipments {
  text = samples.shipments_header + rows.join("\n")
  known = Catalog.read(samples.items, samples.batches)
  Shipments.read(text, known, Calendar.read(samples.calendar))
}

test "each shipment goes to its own clinic and strength, by its own batch's pack sizes" {
  shipments = read_rows([
    "HILL,amoxicillin,250 mg,a1,2027-01-02,1 carton + 1 strip",
    "Hill,Amoxicillin,500 mg,A1,2027-01-02,1 carton + 1 strip",
    "Lake,Amoxicillin,250 mg,A1,2027-01-02,3 tablets",
    "Hill,Amoxicillin,250 mg,A2,2027-01-02,1 strip",
    "Hill,Amoxicillin,250 mg,A1,2027-01-03,0",
  ])
  item = Item { medicine: "Amoxicillin", strength: "250 mg", carton: 1000 }
  expect shipments.of("Hill", item).map(lot => "{lot.batch} {lot.arrives} {lot.tablets}")
    == ["A1 2027-01-02 210", "A2 2027-01-02 14", "A1 2027-01-03 0"]
}

fn problem_with(row: Str) -> Text { verdict(read_rows, ["Hill,Amoxicillin,250 mg,{row}"]) }

test problem_with {
  "A1,0000-01-01,1 strip"                    => "accepted"
  "A1,9999-12-31,1 strip"                    => "accepted"
  ",2027-01-02,0"                            => "2: batch: can't be blank"
  "B9,2027-01-02,0"                          => "2: batch B9 of Amoxicillin 250 mg isn't in batches.csv"
  "A1,2020-01-02,1 bottle"                   => "2: quantity: batches.csv has no tablets_per_bottle for this batch"
  "A1,2027-01-02,9223372036854775807 strips" => "2: quantity: there are too many tablets to count"
}

test "a bad date or quantity is refused" {
  expect problem_with("A1,{each("", "2027-01", "2027-02-30")},0").starts_with("2: arrives: ")
  expect problem_with("A1,2027-01-02,{each("", "12", "-1 strips")}").starts_with("2: quantity: ")
}

test "unknown names and repeated rows are all listed" {
  expect verdict(read_rows, [
    "Hil,Amoxicillin,250 mg,A1,2027-01-02,0",
    "Hill,Amoxicillin,250mg,A1,2027-01-02,0",
    "Hill,Amoxicillin,250 mg,A1,2027-01-02,0",
    "hill,AMOXICILLIN,250 mg,a1,2027-01-02,1 strip",
  ])
    == "2: the clinic Hil isn't in deliveries.csv; 3: Amoxicillin 250mg isn't in items.csv; "
      + "5: batch A1 is sent twice to this clinic on 2027-01-02"
}
