data Row { name: Name, count: Int }
Row is csv.Csv

fn read_names(text: Str) -> List<Text> {
  var names = List<Text>()
  each_row<Row>("rows.csv", text, (row, _) => {
    if row.count == 13 { fail BadRow { message: "unlucky" } }
    names.push(row.name)
  })

  names
}

fn problems_in(text: Str) -> List<Text> {
  _ = read_names(text) catch e {
    return e.problems.map(found => "{found.line}: {found.message}")
  }

  []
}

test "a spreadsheet's export is read" {
  text = "\u{feff}Count;Remarks; Name \r\n1;late; a \r\n;;\r\n2;;\"b; c\"\r\n"
  expect read_names(text) == ["a", "b; c"]
}

test "every bad row is reported, with its line" {
  expect problems_in("name,count\na,13\nb,1\n,2\nc,x\nd\n") == [
    "2: unlucky",
    "4: name: can't be blank",
    "5: count: must be a whole number",
    "6: a row has a different number of cells than the header",
  ]
}

test "a missing column is reported once, even with no rows" {
  expect problems_in("name\na\nb\n") == ["1: the header lacks count"]
  expect problems_in("") == ["1: the header lacks name, count"]
}
