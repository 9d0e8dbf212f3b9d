const every_pack = PackSizes { strip: 14, bottle: 100, carton: 280 }

fn convert(text: Str) -> Tablets { to_tablets(parse_counts(text), every_pack) }

test convert {
  "0"                           => 0
  "0 strips"                    => 0
  "1 tablet"                    => 1
  "2 cartons + 1 bottle + 3 strips + 5 tablets" => 707
  " 2 Cartons  3 STRIPS "       => 602
  "1 strip+1 strip"             => 28
  "9223372036854775807 tablets" => 9223372036854775807
}

test "a quantity that could be misread is refused" {
  text = each(
    "",
    "12",
    "strips",
    "1.5 strips",
    "-1 strips",
    "1,000 tablets",
    "1 000 tablets",
    "2 boxes",
    "2 cartons 3",
    "2 cartons +",
    "2 + cartons",
  )
  expect convert(text) fails :malformed
}

test "a pack that the batch doesn't come in is refused" {
  expect to_tablets(parse_counts("1 strip 2 bottles"), PackSizes { strip: 10 }) fails :no_pack_size(
    :bottle
  )
}

test "a total that's too large is refused, and doesn't wrap" {
  text = each(
    "9223372036854775808 tablets",
    "9223372036854775807 strips",
    "9223372036854775807 tablets 1 tablet",
  )
  expect convert(text) fails :too_large
}

table plural(unit: Unit) -> Str {
  :tablet => "tablets"
  :strip  => "strips"
  :bottle => "bottles"
  :carton => "cartons"
}

test "written counts read back the same" (first: Count, rest: List<Count>, has_plus: Bool) {
  counts = [first] + rest
  parts = counts.map(count => "{count.number} {plural(count.unit)}")
  expect parse_counts(parts.join(if has_plus { " + " } else { " " })) == counts
}
