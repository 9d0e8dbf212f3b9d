// Reads the rows of a CSV file, and gathers all that's wrong with them.
import csv
import system
import unicode

// The reason that one row is refused.
pub data BadRow { message: Text }

pub data Problem { line: Int, message: Text }
pub data BadSheet { file: Text, problems: List<Problem> }

// Passes each row to `handle`, with its line number. It carries on after a bad row, so that the
// user can mend them all at once, and then fails if there were any.
pub fn each_row<T: csv.Csv + Owned>(file: Str, text: Str, handle: fn(T, Int) fails BadRow) {
  lines = text.lines()
  separator = find_separator<T>(lines) else csv.guess_separator(text)
  header = read_header<T>(lines, separator) catch problem {
    fail BadSheet { file, problems: [problem] }
  }

  var reader = csv.named_line_reader(separator), problems = List<Problem>()
  reader.max_row_bytes = system.no_limit
  if reader.add_line(header.text) is :invalid(kind) {
    fail BadSheet { file, problems: [Problem { line: header.line, message: "{kind.message()}" }] }
  }

  for at in header.last_line..lines.size + 1 {
    step = read_line(edit reader, lines.get(at))
    if step is :need_input or is_blank(reader, step, separator) { continue }

    line = reader.line + header.last_line - 1  // The reader was given the header as one line.
    has_several_lines = step is :row and line <= at
    if has_several_lines and count_rows<T>(lines[line - 1..at + 1], header) > 1 {
      problems.push(Problem { line, message: stray_quote })
      continue
    }

    handle(decode<T>(reader, step), line) catch e {
      problems.push(Problem { line, message: e.message })
    }
  }

  if not problems.is_empty() { fail BadSheet { file, problems } }
}

const separators: List<csv.Separator> = [',', ';', '\t', '|']

// Only the header decides, since blank or bad rows can mislead a guess.
fn find_separator<T: csv.Csv + Owned>(lines: [Str]) -> csv.Separator? {
  for separator in separators {
    _ = read_header<T>(lines, separator) catch _ { continue }
    return separator
  }

  none
}

// `text` has the wanted names in lower case, and the others left blank.
data Header { text: Text, columns: Size, separator: csv.Separator, line: Int, last_line: Size }

fn read_header<T: csv.Csv + Owned>(lines: [Str], separator: csv.Separator) -> Header {
  var reader = csv.line_reader(separator), names = List<Text>(), used = 0
  while names.is_empty() and used <= lines.size {
    step = read_line(edit reader, lines.get(used))
    used += 1
    if step is :invalid(kind) {
      fail Problem { line: reader.line, message: "{kind.message()}" }
    }

    if step is :row and not is_blank(reader, step, separator) {
      names = reader.row.map(name => unicode.name_key(name))
    }
  }

  line = if names.is_empty() { 1 } else { reader.line }
  wanted = csv.column_names<T>()
  missing = wanted.filter(name => not names.has(name))
  if not missing.is_empty() {
    fail Problem { line, message: "the header lacks {missing.join(", ")}" }
  }

  text = names.map(name => if wanted.has(name) { name } else { "" }).join("{Char(separator)}")
  header = Header { text, columns: names.size, separator, line, last_line: used }
  if count_rows<T>(lines[line - 1..used], header) > 0 {
    fail Problem { line, message: stray_quote }
  }

  header
}

const stray_quote = "a stray quote joins this row to a later one"

// Counts the lines that could each have been meant as a row. Two stray quotes, such as ditto marks,
// make valid CSV in which all the rows between them are one cell.
fn count_rows<T: csv.Csv + Owned>(lines: [Str], header: Header) -> Int {
  lines.count(line => {
    is_row<T>(without_first_quote(line), header)
      or (with_quote_closed(line, header) is some(closed) and is_row<T>(closed, header))
  })
}

fn is_row<T: csv.Csv + Owned>(line: Str, header: Header) -> Bool {
  rows = csv.decode<T>("{header.text}\n{line}", header.separator, trimmed) catch _ { return false }
  not rows.is_empty()
}

fn without_first_quote(line: Str) -> Text {
  (before, after) = line.cut('"')
  before + (after else "")
}

// Closes a quote that the line leaves open, at the place that gives it the header's number of
// cells.
fn with_quote_closed(line: Str, header: Header) -> Text? {
  rows = csv.rows("{line}\"", header.separator) catch _ { return none }
  cells = try rows.first()
  var start = line
  for _ in cells.size..header.columns { start = start.cut_last(header.separator).0 }
  "{start}\"{line[start.size..]}"
}

// `line` is none at the end of the file.
fn read_line(edit reader: csv.LineReader, line: Str?) -> csv.LineResult {
  if line is some(text) { reader.add_line(text) } else { reader.end() }
}

// A blank row may have the wrong number of cells, and then only its text is known.
fn is_blank(reader: csv.LineReader, step: csv.LineResult, separator: csv.Separator) -> Bool {
  if step is :row { return reader.row.all(cell => cell.is_blank()) }
  reader.raw_lines().all(byte => byte == separator or byte == '"' or byte.is_space())
}

const trimmed = csv.RecordOptions { trim_cells: true }

fn decode<T: csv.Csv + Owned>(reader: csv.LineReader, step: csv.LineResult) -> T {
  if step is :invalid(kind) { fail BadRow { message: "{kind.message()}" } }
  reader.decode<T>(trimmed) catch e { fail BadRow { message: "{e.column}: {e.message}" } }
}

pub type Name = Text where not it.is_blank(), "can't be blank"
