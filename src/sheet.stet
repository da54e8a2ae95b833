// Reads the rows and cells of the exporter's CSV files.
import zone { Zone }
import ./csv_lines { CsvLines }
import ./times { parse_earliest_time, parse_time }
import ./units {
  Celsius, Days, Hours, Hundredths, Instant, Rate, TenThousandths, Thousandths, read_rounded,
}

// These are the columns that each file has to have.
pub table Sheet | columns: Str {
  places        | "place,kind"
  aging         | "flower,celsius,rate"
  routes        | "route,hours_before_due,place,celsius"
  orders        | "order,customer,due,promised_days,delivered"
  boxes         | "box,flower,packed,vase_days,order"
  scans         | "time,item,into"
  temperatures  | "time,place,celsius"
}

pub fn Sheet.file_name(self) -> Text { "{@name}.csv" }

pub data Problem { sheet: Sheet, line: Int? = none, message: Text }

pub fn Problem.describe(self) -> Text {
  place = if @line is some(number) { " line {number}" } else { "" }
  "{@sheet.file_name()}{place}: {@message}"
}

// What's wrong with one row.
pub data BadRow { message: Text }

// A file's last row may have no line break, and then its last cell may be only partly written.
pub type Row {
  cells: [Text],
  positions: [(Text, Size)],
  pub readonly line: Int,
  pub readonly has_line_break: Bool,
}

pub const half_written = "it has no line break yet, so it may be half written"

// A file whose header has been read. `positions` has the columns that are used.
pub unique type SheetReader {
  sheet: Sheet,
  lines: CsvLines,
  headings: List<Text>,
  positions: List<(Text, Size)> = [],
}

// Fails if the header can't be read, or lacks one of the sheet's columns.
pub fn SheetReader.new(sheet: Sheet, contents: [u8]) -> SheetReader {
  var lines = CsvLines.new(contents)
  headings = match lines.advance() {
    some(:cells) => lines.cells().map(cell => cell.trim().lower_ascii())
    some(:malformed(line, message)) => fail Problem { sheet, line, message }
    none => fail Problem { sheet, message: "it needs the header {sheet.columns}" }
  }

  var reader = SheetReader { sheet, lines, headings }
  for column in sheet.columns.split(',') {
    if not reader.use_column(column) {
      fail Problem { sheet, message: "its header has no column called {column}" }
    }
  }

  reader
}

// Lets the rows be read by this column too. Returns false if the header doesn't have it.
pub fn SheetReader.use_column(edit self, column: Str) -> Bool {
  at = @headings.find_where(heading => heading == column) else return false
  if @headings.count(heading => heading == column) > 1 {
    fail Problem { sheet: @sheet, message: "its header has two columns called {column}" }
  }

  @positions.push((column, at))
  true
}

// Passes each row to `handle`. Returns the problems of those that were skipped, because they're
// malformed or `handle` refused them.
pub fn SheetReader.each_row_or_skip(take self, handle: fn(Row) fails BadRow) -> List<Problem> {
  var skipped = List<Problem>()
  while @lines.advance() is some(parsed) {
    match parsed {
      :malformed(line, message) => skipped.push(Problem { sheet: @sheet, line, message })
      :cells => handle(@row()) catch bad {
        skipped.push(Problem { sheet: @sheet, line: @lines.number(), message: bad.message })
      }
    }
  }

  skipped
}

// The same, but no row may be skipped. It fails with the first problem.
pub fn SheetReader.each_row_or_fail(take self, handle: fn(Row) fails BadRow) {
  if @each_row_or_skip(handle).first() is some(problem) { fail copy problem }
}

// Returns the present line as a row, if it fits the header.
inline fn SheetReader.row(self) -> Row {
  if @lines.not_utf8.any(cell => @positions.any(((_, at)) => at == cell)) {
    fail BadRow { message: "the data isn't valid UTF-8" }
  }

  cells = @lines.cells()
  if cells.size != @headings.size {
    count = cells.size.with_noun("cell", "cells")
    fail BadRow { message: "it has {count}, but the header has {@headings.size}" }
  }

  Row { cells, positions: @positions, line: @lines.number(), has_line_break: @lines.has_line_break }
}

pub fn Row.text(self, column: Str) -> Str {
  (_, at) =
    @positions.first_where(((name, _)) => name == column) else panic("the sheet has that column")
  @cells[at].trim()
}

fn Row.refusal(self, column: Str, expected: Str) -> BadRow {
  BadRow { message: "{column} is \"{@text(column)}\", which isn't {expected}" }
}

pub fn Row.name(self, column: Str) -> Str {
  name = @text(column)
  if name.is_empty() { fail BadRow { message: "{column} is empty" } }
  name
}

pub fn Row.days(self, column: Str) -> Days {
  if Hundredths.read(@text(column)) is some(number) and Days.of(number) is some(days) {
    return days
  }

  fail @refusal(column, "a number from 0 to 1000 with at most 2 decimals")
}

// Hours have the same range and decimals as days.
pub fn Row.hours(self, column: Str) -> Hours { @days(column) }

pub fn Row.rate(self, column: Str) -> Rate {
  if Thousandths.read(@text(column)) is some(number) and Rate.of(number) is some(rate) {
    return rate
  }

  fail @refusal(column, "a number from 0 to 1000 with at most 3 decimals")
}

pub fn Row.celsius(self, column: Str) -> Celsius {
  if TenThousandths.read(@text(column)) is some(number) and Celsius.of(number) is some(celsius) {
    return celsius
  }

  fail @refusal(column, "a number from -273.15 to 1000 with at most 4 decimals")
}

// A thermometer may give any number of decimals.
pub fn Row.rounded_celsius(self, column: Str) -> Celsius {
  if read_rounded(@text(column)) is some(number) and Celsius.of(number) is some(celsius) {
    return celsius
  }

  fail @refusal(column, "a number from -273.15 to 1000")
}

pub fn Row.time(self, column: Str, local: Zone) -> Instant {
  parse_time(@text(column), local) catch e { fail @refusal(column, e.expected) }
}

pub fn Row.earliest_time(self, column: Str, local: Zone) -> (Instant, Bool) {
  parse_earliest_time(@text(column), local) catch e { fail @refusal(column, e.expected) }
}
