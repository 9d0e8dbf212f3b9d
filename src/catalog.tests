import ./samples { batches, batches_header, date, items, items_header }

fn problems_in(items_text: Str, batches_text: Str) -> List<Text> {
  _ = Catalog.read(items_text, batches_text) catch e {
    return e.problems.map(problem => "{e.file}:{problem.line}: {problem.message}")
  }

  []
}

test "each strength has its own batches, even if they share a name" {
  catalog = Catalog.read(items, batches)
  expect catalog.batch(catalog.item("AMOXICILLIN", "250 mg"), "a1")
    == Batch { name: "A1", expiry: date("2027-02-28"), sizes: PackSizes { strip: 10, carton: 200 } }
  expect catalog.batch(catalog.item("Amoxicillin", "500 mg"), "A1").sizes.strip == 7
  expect catalog.batch(catalog.item("Amoxicillin", "500 mg"), "A2") fails BadRow {
    message: "batch A2 of Amoxicillin 500 mg isn't in batches.csv",
  }
}

test "a strength that's written another way isn't guessed at" {
  strength = each("250mg", "250 MG", "0.25 g", "25 mg", "")
  expect Catalog.read(items, batches).item("Amoxicillin", strength) fails BadRow { .. }
}

test "bad items are refused" {
  expect problems_in(items_header + "Zinc,20 mg,100\nzinc,20 mg,50\nIron,,10\nIron,1 mg,0\n", "")
    == [
      "items.csv:3: zinc 20 mg is listed twice",
      "items.csv:4: strength: can't be blank",
      "items.csv:5: tablets_per_carton: must be at least 1",
    ]
}

test "bad batches are refused" {
  rows = "Amoxicillin,250 mg,A1,2027-02,10,,\nAmoxicillin,250 mg,a1,2027-03,10,,\n"
    + "Amoxicillin,125 mg,B,2027-02,10,,\nAmoxicillin,250 mg,C,2027-02-30,10,,\n"
    + "Amoxicillin,250 mg,D,2027-02,0,,\n"
  expect problems_in(items, batches_header + rows) == [
    "batches.csv:3: batch a1 of Amoxicillin 250 mg is listed twice",
    "batches.csv:4: Amoxicillin 125 mg isn't in items.csv",
    "batches.csv:5: expiry: expected YYYY-MM-DD or YYYY-MM",
    "batches.csv:6: tablets_per_strip: must be at least 1",
  ]
}

// The claims on batches call parse_expiry themselves, so only these cases check it.
fn expiry_of(text: Str) -> Text { "{parse_expiry(text) catch _ { return "refused" }}" }

test expiry_of {
  "2027-01-15" => "2027-01-15"
  "2027-12"    => "2027-12-31"
  "2028-02"    => "2028-02-29"
  "2027-13"    => "refused"
  "2027"       => "refused"
  "27-01"      => "refused"
  "01/02/2027" => "refused"
  ""           => "refused"
}

test "a pack size with a thousands separator is refused, and never read as 1" {
  separator = each(",", ";")
  size = each("1.000", "\"1,000\"", "1 000")
  start = (batches_header + "Amoxicillin,250 mg,A1,2027-02,10,,").replace(",", separator)
  expect problems_in(items, start + size)
    == ["batches.csv:2: tablets_per_carton: must be a whole number"]
}
