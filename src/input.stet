// What the readers of the CSV files have in common.
import csv
import io
import system
import ./spelling
import ./units { Amount, Resource, Rounding }

// `line` is none if the fault lies with the file as a whole.
pub data BadInput { line: Int? = none, message: Text }

pub BadInput is Shown {
  fn text(self) -> Text {
    if @line is some(line) { "line {line}: {@message}" } else { @message }
  }
}

pub fn next_row(edit reader: csv.Reader) -> Bool {
  reader.next() catch e {
    fail BadInput { line: e.line, message: "{e.kind.message()}" }
  }
}

// Where the wanted columns are, and how many cells each row has.
pub data Header<n> { columns: [Size; n], width: Size }

pub fn column_name(heading: Str) -> Text { heading.trim().lower_ascii() }

// Lists headings for a message.
pub fn quoted(headings: [Text]) -> Text {
  headings.map(heading => "\"{spelling.revealed(heading.trim())}\"").join(", ")
}

// Reads no further than a file's header, and returns no headings if it hasn't one. This is for a
// file that's about to be replaced, so it forgives slips that the other readers refuse.
pub fn read_headings(edit file: io.Reader) -> List<Text> {
  var rows = csv.line_reader_with(csv.Options {
    leniency: csv.Leniency { quotes: :allow_stray, trim_around_quotes: true },
    max_row_bytes: system.no_limit,
  })

  while file.read_line() is some(bytes) {
    for line in bytes.split('\r') {
      match rows.add_line(line.utf8_lossy()) {
        :row => return rows.row
        :need_input => {}
        :invalid(_) => return []
      }
    }
  }

  []
}

// The reader has to be on the header's row.
pub fn find_column(reader: csv.Reader, name: Str) -> Size? {
  found = reader.row.map(heading => column_name(heading))
  if found.count(cell => cell == name) > 1 {
    fail BadInput { line: reader.line, message: "two columns are named {name}" }
  }

  found.find_where(cell => cell == name)
}

pub fn read_header<n>(edit reader: csv.Reader, names: [Str; n]) -> Header<n> {
  if not next_row(edit reader) { fail BadInput { message: "the file is empty" } }
  var columns: [Size; n] = [0; n]
  for at, name in names {
    columns[at] = find_column(reader, name)
      else fail BadInput { line: reader.line, message: "there's no column named {name}" }
  }

  Header { columns, width: reader.row.size }
}

// Moves to the next row, which has to be as wide as the header.
pub fn Header.next_row(self, edit reader: csv.Reader) -> Bool {
  if not next_row(edit reader) { return false }
  if reader.row.size != @width {
    fail BadInput {
      line: reader.line,
      message: "expected {@width} cells, but found {reader.row.size}",
    }
  }

  true
}

pub fn read_amount(cell: Str, resource: Resource, rounding: Rounding, line: Int) -> Amount {
  units.parse_amount(cell.trim(), rounding) else fail BadInput {
    line,
    message: "{resource.name} must be from 0 to 1000000 {resource.unit}, written like 2.5, not \"{cell}\"",
  }
}
