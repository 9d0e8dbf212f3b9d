// Reads the rows of a CSV file, and gathers all that's wrong with them.
import csv
import system
import unicode

// The reason that one row is refused.
pub data BadRow { message: Text }

pub data Problem { line: Int, message: Text }
pub data BadSheet { file: Text, problems: List<Problem> }

// Passes each row to `handle`, with its line number. It carries on after a bad row, so that the
// user can mend them all at once, and then fails if there were any.
pub fn each_row<T: csv.Csv + Owned>(file: Str, text: Str, handle: fn(T, Int) fails BadRow) {
  lines = text.lines()
  separator = find_separator<T>(lines) else csv.guess_separator(text)
  header = read_header<T>(lines, separator) catch bad { fail bad.in_file(file) }
  var rows = rows_after(header, lines, separator) catch bad { fail bad.in_file(file) }

  var problems = List<Problem>()
  while rows.advance() {
    handle(rows.decode<T>(), rows.line) catch e {
      problems.push(Problem { line: rows.line, message: e.message })
    }
  }

  if not problems.is_empty() { fail BadSheet { file, problems } }
}

const separators: List<csv.Separator> = [',', ';', '\t', '|']

// Returns the first separator with which the header can be read. Only the header decides, since
// blank or bad rows can mislead a guess.
//
// If there's none, and the header has a quote with no partner, it returns a separator that leaves
// that quote open. The user is then told of the open quote, and not of some other fault that the
// wrong separator would cause. Quotes are counted because a wrong one can also split a proper pair.
fn find_separator<T: csv.Csv + Owned>(lines: [Str]) -> csv.Separator? {
  var fallback: csv.Separator? = none
  for separator in separators {
    _ = read_header<T>(lines, separator) catch bad {
      if bad.fault is :invalid(:unclosed_quote) and lines[bad.line - 1].count("\"") % 2 == 1 {
        fallback = separator
      }

      continue
    }

    return separator
  }

  fallback
}

// `names` has each column's name as the row's type spells it, or a blank if that doesn't use it.
data Header { names: List<Text>, line: Size }

data BadHeader { line: Size, fault: HeaderFault }
type HeaderFault = invalid(csv.ErrorKind) | lacks(columns: List<Text>)

fn BadHeader.in_file(self, file: Str) -> BadSheet {
  message = match @fault {
    :invalid(kind) => explain(kind)
    :lacks(columns) => "the header lacks {columns.join(", ")}"
  }

  BadSheet { file, problems: [Problem { line: @line, message }] }
}

fn read_header<T: csv.Csv + Owned>(lines: [Str], separator: csv.Separator) -> Header {
  wanted = csv.column_names<T>()
  var rows = Rows { lines, separator, reader: csv.line_reader(separator) }
  if not rows.advance() { fail BadHeader { line: 1, fault: :lacks(wanted) } }
  if rows.fault is some(kind) { fail BadHeader { line: rows.line, fault: :invalid(kind) } }

  names = rows.reader.row.map(name => unicode.name_key(name))
  missing = wanted.filter(name => not names.has(name))
  if not missing.is_empty() { fail BadHeader { line: rows.line, fault: :lacks(missing) } }

  Header { names: names.map(name => if wanted.has(name) { name } else { "" }), line: rows.line }
}

// To decode rows, csv's reader has to take their names from the first line that it's given. It
// matches those exactly, and refuses any repeat but a blank. A user's header may be in any letter
// case, and may repeat a column that isn't used. So this reader gets a tidied header in its place.
fn rows_after(header: Header, lines: [Str], separator: csv.Separator) -> Rows {
  var reader = csv.named_line_reader(separator)
  reader.max_row_bytes = system.no_limit
  if reader.add_line(header.names.join("{Char(separator)}")) is :invalid(kind) {
    fail BadHeader { line: header.line, fault: :invalid(kind) }
  }

  Rows { lines, separator, reader, line: header.line }
}

// Steps through a file's nonblank lines. The reader holds the current row's cells, unless it has a
// fault.
unique type Rows {
  lines: [Str],
  separator: csv.Separator,
  reader: csv.LineReader,
  line: Size = 0,  // The number of the last line that was read, counting from 1.
  fault: csv.ErrorKind? = none,
}

// Moves to the next row that isn't blank, or returns false if there's none.
fn Rows.advance(edit self) -> Bool {
  while @lines.get(@line) is some(text) {
    @line += 1
    step = read_line(edit @reader, text)
    if @is_blank(text, step) { continue }

    @fault = if step is :invalid(kind) { kind } else { none }
    return true
  }

  false
}

// A row ends with its line, even inside quotes. Otherwise two stray quotes, such as ditto marks,
// would make one cell of all the rows between them.
fn read_line(edit reader: csv.LineReader, line: Str) -> csv.LineResult {
  step = reader.add_line(line)
  if reader.is_mid_row() and reader.end() is :invalid(kind) { :invalid(kind) } else { step }
}

// A blank row may have the wrong number of cells, and then only its text is known.
fn Rows.is_blank(self, text: Str, step: csv.LineResult) -> Bool {
  match step {
    :need_input => true
    :row => @reader.row.all(cell => cell.is_blank())
    :invalid(_) => text.split(@separator).all(cell => without_quotes(cell.trim()).is_blank())
  }
}

fn without_quotes(cell: Str) -> Str { cell.strip_prefix("\"")?.strip_suffix("\"") else cell }

fn explain(kind: csv.ErrorKind) -> Text {
  if kind is :unclosed_quote { "a quote isn't closed on this line" } else { "{kind.message()}" }
}

const trimmed = csv.RecordOptions { trim_cells: true }

fn Rows.decode<T: csv.Csv + Owned>(self) -> T {
  if @fault is some(kind) { fail BadRow { message: explain(kind) } }
  @reader.decode<T>(trimmed) catch e { fail BadRow { message: "{e.column}: {e.message}" } }
}

pub type Name = Text where not it.is_blank(), "can't be blank"
