// Reads the rows of a CSV file, and gathers all that's wrong with them.
import csv
import system
import unicode

// The reason that one row is refused.
pub data BadRow { message: Text }

pub data Problem { line: Int, message: Text }
pub data BadSheet { file: Text, problems: List<Problem> }

// Passes each row to `handle`, with its line number. It carries on after a bad row, so that the
// user can mend them all at once, and then fails if there were any.
pub fn each_row<T: csv.Csv + Owned>(file: Str, text: Str, handle: fn(T, Int) fails BadRow) {
  lines = text.lines()
  separator = find_separator<T>(lines) else csv.guess_separator(text)
  header = read_header<T>(lines, separator) catch problem {
    fail BadSheet { file, problems: [problem] }
  }

  var reader = csv.named_line_reader(separator), problems = List<Problem>()
  reader.max_row_bytes = system.no_limit
  if reader.add_line(header.text) is :invalid(kind) {
    fail BadSheet { file, problems: [Problem { line: header.line, message: explain(kind) }] }
  }

  for at in header.line..lines.size {
    step = read_line(edit reader, lines[at])
    if is_blank(lines[at], reader, step, separator) { continue }

    line = at + 1
    handle(decode<T>(reader, step), line) catch e {
      problems.push(Problem { line, message: e.message })
    }
  }

  if not problems.is_empty() { fail BadSheet { file, problems } }
}

const separators: List<csv.Separator> = [',', ';', '\t', '|']

// Only the header decides, since blank or bad rows can mislead a guess. If it can't be read, and
// has a quote with no partner, this returns the separator that leaves that quote open.
fn find_separator<T: csv.Csv + Owned>(lines: [Str]) -> csv.Separator? {
  var fallback: csv.Separator? = none
  for separator in separators {
    _ = read_header<T>(lines, separator) catch problem {
      if problem.message == unclosed_quote and lines[problem.line - 1].count("\"") % 2 == 1 {
        fallback = separator
      }

      continue
    }

    return separator
  }

  fallback
}

// `text` has the wanted names in lower case, and the others left blank.
data Header { text: Text, line: Size }

fn read_header<T: csv.Csv + Owned>(lines: [Str], separator: csv.Separator) -> Header {
  var reader = csv.line_reader(separator), names = List<Text>(), line: Size = 1
  for at, written in lines {
    step = read_line(edit reader, written)
    if is_blank(written, reader, step, separator) { continue }

    line = at + 1
    if step is :invalid(kind) { fail Problem { line, message: explain(kind) } }
    names = reader.row.map(name => unicode.name_key(name))
    break
  }

  wanted = csv.column_names<T>()
  missing = wanted.filter(name => not names.has(name))
  if not missing.is_empty() {
    fail Problem { line, message: "the header lacks {missing.join(", ")}" }
  }

  text = names.map(name => if wanted.has(name) { name } else { "" }).join("{Char(separator)}")
  Header { text, line }
}

// A row ends with its line, even inside quotes. Otherwise two stray quotes, such as ditto marks,
// would make one cell of all the rows between them.
fn read_line(edit reader: csv.LineReader, line: Str) -> csv.LineResult {
  step = reader.add_line(line)
  if reader.is_mid_row() and reader.end() is :invalid(kind) { :invalid(kind) } else { step }
}

// A blank row may have the wrong number of cells, and then only its text is known.
fn is_blank(
  line: Str,
  reader: csv.LineReader,
  step: csv.LineResult,
  separator: csv.Separator,
) -> Bool {
  match step {
    :need_input => true
    :row => reader.row.all(cell => cell.is_blank())
    :invalid(_) => line.split(separator).all(cell => without_quotes(cell.trim()).is_blank())
  }
}

fn without_quotes(cell: Str) -> Str { cell.strip_prefix("\"")?.strip_suffix("\"") else cell }

const unclosed_quote = "a quote isn't closed on this line"

fn explain(kind: csv.ErrorKind) -> Text {
  if kind is :unclosed_quote { unclosed_quote } else { "{kind.message()}" }
}

const trimmed = csv.RecordOptions { trim_cells: true }

fn decode<T: csv.Csv + Owned>(reader: csv.LineReader, step: csv.LineResult) -> T {
  if step is :invalid(kind) { fail BadRow { message: explain(kind) } }
  reader.decode<T>(trimmed) catch e { fail BadRow { message: "{e.column}: {e.message}" } }
}

pub type Name = Text where not it.is_blank(), "can't be blank"
