data Row { name: Name, count: Int }
Row is csv.Csv

fn read_names(text: Str) -> List<Text> {
  var names = List<Text>()
  each_row<Row>("rows.csv", text, (row, _) => {
    if row.count == 13 { fail BadRow { message: "unlucky" } }
    names.push(row.name)
  })

  names
}

fn problems_in(text: Str) -> List<Text> {
  _ = read_names(text) catch e {
    return e.problems.map(found => "{found.line}: {found.message}")
  }

  []
}

test "a spreadsheet's export is read" {
  text = "\u{feff}Count;Remarks; Name \r\n1;late; a \r\n;;\r\n2;;\"b; c\"\r\n"
  expect read_names(text) == ["a", "b; c"]
}

test "every bad row is reported, with its line" {
  expect problems_in("name,count\na,13\nb,1\n,2\nc,x\nd\n") == [
    "2: unlucky",
    "4: name: can't be blank",
    "5: count: must be a whole number",
    "6: a row has a different number of cells than the header",
  ]
}

test "a missing column is reported once, even with no rows" {
  expect problems_in("name\na\nb\n") == ["1: the header lacks count"]
  expect problems_in("") == ["1: the header lacks name, count"]
}

test "a row that can't be split into cells doesn't hide the bad rows after it" {
  ragged = "a row has a different number of cells than the header"
  expect problems_in("name,count\na,1,000\nb\nc,13\n")
    == ["2: {ragged}", "3: {ragged}", "4: unlucky"]
}

test "a blank row is ignored, wherever it is and however many cells it has" {
  blank = each("", "  ", ",", " , ,,")
  expect read_names("{blank}\nname,count\n{blank}\na,1\n{blank}") == ["a"]
  expect problems_in("{blank}\nname,count\n{blank}\na,13\n") == ["4: unlucky"]
}

test "a short row of empty quoted cells is blank" {
  expect read_names("name,count,remarks\n\"\",\"\"\na,1,\n") == ["a"]
}

test "blank rows before the header don't hide the separator" {
  expect read_names(" \nname|count\na|1\n") == ["a"]
  expect read_names(" \n".repeat(20) + "name;count\na;1\n") == ["a"]
}

test "a column may be repeated only if it isn't used" {
  expect read_names("remarks,name,remarks,count\nx,a,y,1\n") == ["a"]
  expect problems_in("name,count,Count\na,1,2\nb,1,2\n") == ["1: two columns have the same name"]
}

const unclosed = "a quote isn't closed on this line"
const bare_quote = "{csv.ErrorKind.bare_quote.message()}"

test "a quote that isn't closed never swallows rows in silence" {
  expect problems_in("name,count,remarks\na,1,\"late\nb,2,\n") == ["2: {unclosed}"]
}

test "a header that ends inside quotes ends the checking, with any separator" {
  header = each(`name,count,"remarks`, `"name","count","remarks`, `name,"remarks,count`, `"`)
  text = "\n{header}\na,13,\"\nb,13,\n".replace(",", each(",", ";", "\t", "|"))
  expect problems_in(text) == ["2: {unclosed}"]
}

test "another separator inside a header's quotes doesn't leave them open" {
  expect problems_in("name,\"remarks;\"\na,late\n") == ["1: the header lacks count"]
}

test "two ditto marks never swallow rows in silence" {
  expect problems_in("name,count,remarks\na,1,late\nb,2,\"\nc,3,\"\nd,13,\n")
    == ["3: {unclosed}", "4: {unclosed}", "5: unlucky"]
}

test "a line of nothing but ditto marks isn't blank" {
  expect problems_in("name,count\na,1\n\"\n\",\"\n")
    == ["3: {unclosed}", "4: a row has a different number of cells than the header"]
}

test "a remark of two lines is refused quickly in a sheet with all of Excel's columns" {
  unused = ",".repeat(16_384 - 3)
  text = "name,count,remarks{unused}\n" + "a,1,\"very\nlate\"{unused}\n".repeat(20)
  expect problems_in(text).size == 40
  expect read_names(text.replace("very\n", "very ")).size == 20
}

test "each line of a quoted cell is checked as a row of its own" {
  expect problems_in("name,count,remarks\na,13,\"very\n\nlate\"\nb,13,\n")
    == ["2: {unclosed}", "4: {bare_quote}", "5: unlucky"]
  expect problems_in("name,count,\"any\nremarks\"\nb,13,\n") == ["1: {unclosed}"]
}

// What someone might put in a column that isn't used.
table Remark       | cell: Str                                 | is_refused: Bool {
  plain            | "late"                                    | false
  quoted           | "\"late, again\""                         | false
  two_lines        | "\"late, again, sorry\nvan, road, rain\"" | true
  ends_in_a_word   | "\"late\nagain\""                         | true
  ditto            | "\""                                      | true
  opens            | "\"late"                                  | true
  opens_with_comma | "\"late, again"                           | true
  inches           | "box of 5\""                              | true
}

type Remarks = List<Remark> where 1 <= it.size <= 6  // The first is in the header.
type Column = Int where 0 <= it <= 2

test "every row is read or the file is refused, whatever the remarks" (
  remarks: Remarks,
  column: Column,
) {
  var text = "", names = List<Text>()
  for at, remark in remarks {
    var cells: List<Text> = if at == 0 { ["name", "count"] } else { ["row {at}", "{at}"] }
    if at > 0 { names.push(cells[0]) }
    cells.insert(column, remark.cell)
    text += cells.join(",") + "\n"
  }

  if remarks.any(remark => remark.is_refused) {
    expect read_names(text) fails BadSheet { .. }
  } else {
    expect read_names(text) == names
  }
}

table BlankCell | cell: Str {
  empty         | ""
  spaces        | "  "
  quoted        | "\"\""
  quoted_space  | "\" \""
}

type BlankCells = List<BlankCell> where it.size <= 4
type Copies = Int where 0 <= it <= 30
data BlankRows { cells: BlankCells, copies: Copies }

test "blank rows change nothing but line numbers, with any separator" (gaps: [BlankRows; 3]) {
  for separator in [",", ";", "\t", "|"] {
    blanks =
      gaps.map(gap => (gap.cells.map(it => it.cell).join(separator) + "\n").repeat(gap.copies))
    text = "{blanks[0]}name{separator}count\n{blanks[1]}a{separator}1\n{blanks[2]}"
    expect read_names(text) == ["a"]
    expect problems_in(text + "b{separator}13") == ["{text.count("\n") + 1}: unlucky"]
  }
}

// A line may begin with a name and a count, and has any cells after them.
type Cell = remark(Remark) | blank(BlankCell)
type Cells = List<Cell> where it.size <= 3
data Line { is_named: Bool, others: Cells }
type Lines = List<Line> where it.size <= 5

fn Line.text(self, separator: Str) -> Text {
  var cells: List<Text> = if @is_named { ["a", "1"] } else { [] }
  for other in @others {
    cells.push(match other {
      :remark(remark) => remark.cell.replace("\n", " ")
      :blank(blank) => blank.cell
    })
  }

  cells.join(separator)
}

fn Line.is_blank(self) -> Bool { not @is_named and @others.all(other => other is :blank(_)) }

// A quote opens a cell only at its start. Inside one, a quote closes it unless it's doubled.
fn ends_inside_quotes(line: Str, separator: u8) -> Bool {
  var is_inside = false, may_open = true
  for byte in line.bytes {
    was_inside = is_inside
    if byte == '"' { is_inside = not is_inside and may_open }
    may_open = byte == separator or was_inside
  }

  is_inside
}

// Returns the line of each row that's read or refused, and why it was refused.
fn outcomes(text: Str) -> List<Problem> {
  each_row<Row>("rows.csv", text, (_, _) => fail BadRow { message: "read" }) catch e {
    return e.problems
  }

  []
}

test "each nonblank line is read or refused, just as it would be alone" (lines: Lines) {
  for separator in [",", ";", "\t", "|"] {
    header = "name,count,a,b,c\n".replace(",", separator)
    found = outcomes(header + lines.map(line => line.text(separator)).join("\n"))
    for at, line in lines {
      text = line.text(separator)
      own = found.filter(it => it.line == at + 2).map(it => it.message)
      expect own.size == if line.is_blank() { 0 } else { 1 }
      expect own == outcomes(header + text).map(it => it.message)
      expect own.has(unclosed) == ends_inside_quotes(text, separator[0])
    }
  }
}
