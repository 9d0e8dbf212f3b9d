// Reads the rows of a CSV file, and gathers all that's wrong with them.
import csv
import unicode

// The reason that one row is refused.
pub data BadRow { message: Text }

pub data Problem { line: Int, message: Text }
pub data BadSheet { file: Text, problems: List<Problem> }

// Passes each row to `handle`, with its line number. It carries on after a bad row, so that the
// user can mend them all at once, and then fails if there were any.
pub fn each_row<T: csv.Csv + Owned>(file: Str, text: Str, handle: fn(T, Int) fails BadRow) {
  var problems = List<Problem>()
  _ = read_rows<T>(text, edit problems, handle) catch e {
    problems.push(Problem { line: e.line, message: "{e.kind.message()}" })
  }

  if not problems.is_empty() { fail BadSheet { file, problems } }
}

fn read_rows<T: csv.Csv + Owned>(
  text: Str,
  edit problems: List<Problem>,
  handle: fn(T, Int) fails BadRow,
) {
  var reader = csv.named_reader(text, csv.guess_separator(text))
  reader.rename_columns(name => unicode.name_key(name))
  missing = csv.column_names<T>().filter(name => not reader.names.has(name))
  if not missing.is_empty() {
    problems.push(Problem { line: 1, message: "the header lacks {missing.join(", ")}" })
    return
  }

  while reader.next() {
    if reader.row.all(cell => cell.is_blank()) { continue }
    row = reader.decode<T>(csv.RecordOptions { trim_cells: true }) catch e {
      problems.push(Problem { line: reader.line, message: "{e.column}: {e.message}" })
      continue
    }

    handle(row, reader.line) catch e {
      problems.push(Problem { line: reader.line, message: e.message })
    }
  }
}

pub type Name = Text where not it.is_blank(), "can't be blank"
