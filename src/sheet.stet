// Reads the rows and cells of the exporter's CSV files.
import csv
import zone { Zone }
import ./times { parse_earliest_time, parse_time }
import ./units {
  Celsius, Days, Hours, Hundredths, Instant, Rate, TenThousandths, Thousandths, read_rounded,
}

pub table Sheet | columns: Str {
  places        | "place,kind"
  aging         | "flower,celsius,rate"
  routes        | "route,hours_before_due,place,celsius"
  orders        | "order,customer,due,promised_days,delivered"
  boxes         | "box,flower,packed,vase_days,order"
  scans         | "time,item,into"
  temperatures  | "time,place,celsius"
}

// The columns that a header may have, beyond those that it must.
table optional_columns(sheet: Sheet) -> List<Str> {
  :orders => ["route"]
  else    => []
}

pub fn Sheet.file_name(self) -> Text { "{@name}.csv" }

pub data Problem { sheet: Sheet, line: Int? = none, message: Text }

pub fn Problem.describe(self) -> Text {
  place = if @line is some(number) { " line {number}" } else { "" }
  "{@sheet.file_name()}{place}: {@message}"
}

// What's wrong with one row.
pub data BadRow { message: Text }

// A file's last row may have no line break, and then its last cell may be only partly written.
pub type Row {
  cells: [Text],
  positions: [(Text, Size)],
  pub readonly line: Int,
  pub readonly has_line_break: Bool,
}

pub const half_written = "it has no line break yet, so it may be half written"

// Which of a sheet's columns its file has, and the problems of the rows that were refused.
pub data Report { columns: List<Text>, problems: List<Problem> }

// Passes each row that the parser accepts to `handle`. It fails if the header can't be read.
pub fn each_row(sheet: Sheet, contents: [u8], handle: fn(Row) fails BadRow) -> Report {
  var reader = csv.line_reader(','), problems = List<Problem>()
  var positions = List<(Text, Size)>(), width = 0, rest = contents
  while not rest.is_empty() {
    end = min(rest.find_or_end('\n') + 1, rest.size)
    var not_utf8 = Set<Size>()
    var outcome = if rest[..end].utf8() is none {
      reader.add_line(masked(rest[..end], edit not_utf8))
    } else {
      reader.add_line(rest[..end])
    }

    has_line_break = rest[end - 1] == '\n'
    rest = rest[end..]

    // A row ends with its line, so that an open quote can't swallow the rows after it.
    if reader.is_mid_row() {
      // A row that was just refused as too long isn't refused again here.
      ending = reader.end()
      if outcome is :need_input { outcome = ending }
    }

    match outcome {
      :need_input => {}
      :invalid(reason) =>
        problems.push(Problem { sheet, line: reader.error_line(), message: "{reason.message()}" })
      // The parser lets a lone CR through between quotes, though some programs end a row with it.
      :row if reader.row.any(cell => cell.has('\r')) =>
        problems.push(Problem { sheet, line: reader.line, message: "a cell has a line break" })
      :row if reader.row.all(cell => cell.is_blank()) => {}
      :row if positions.is_empty() =>
        (positions, width) = (find_columns(sheet, reader.row), reader.row.size)
      :row if positions.any(((_, at)) => not_utf8.has(at)) =>
        problems.push(Problem { sheet, line: reader.line, message: "the data isn't valid UTF-8" })
      :row if reader.row.size != width => {
        message = "it has {reader.row.size.with_noun("cell", "cells")}, but the header has {width}"
        problems.push(Problem { sheet, line: reader.line, message })
      }
      :row => handle(Row {
        cells: reader.row,
        positions,
        line: reader.line,
        has_line_break,
      }) catch bad {
        problems.push(Problem { sheet, line: reader.line, message: bad.message })
      }
    }

    if positions.is_empty() and problems.pop() is some(in_header) { fail in_header }
  }

  if positions.is_empty() {
    fail Problem { sheet, message: "it needs the header {sheet.columns}" }
  }

  Report { columns: positions.map(((name, _)) => copy name), problems }
}

// The parser refuses a whole line for one byte that isn't UTF-8, even in a column that's ignored.
// So this puts a ? in place of each, and adds the position of its cell to `cells`.
fn masked(line: [u8], edit cells: Set<Size>) -> List<u8> {
  var bytes = copy line, at = 0, cell: Size = 0, is_quoted = false
  while at < line.size {
    if line.decode_char(at) is some((char, size)) {
      if char == '"' { is_quoted = not is_quoted }
      if char == ',' and not is_quoted { cell += 1 }
      at += size
    } else {
      bytes[at] = '?'
      cells.add(cell)
      at += 1
    }
  }

  bytes
}

fn find_columns(sheet: Sheet, header: [Text]) -> List<(Text, Size)> {
  names = header.map(cell => cell.trim().lower_ascii())
  var positions = List<(Text, Size)>()
  optional = optional_columns(sheet)
  for column in sheet.columns.split(',').list() + optional {
    at = names.find_where(name => name == column) else {
      if optional.has(column) { continue }
      fail Problem { sheet, message: "its header has no column called {column}" }
    }

    if names.count(name => name == column) > 1 {
      fail Problem { sheet, message: "its header has two columns called {column}" }
    }

    positions.push((column, at))
  }

  positions
}

pub fn Row.text(self, column: Str) -> Str {
  (_, at) =
    @positions.first_where(((name, _)) => name == column) else panic("the sheet has that column")
  @cells[at].trim()
}

// Returns none if the cell is empty, or its column is an optional one that the file doesn't have.
pub fn Row.optional_name(self, column: Str) -> Str? {
  if not @positions.any(((name, _)) => name == column) or @text(column).is_empty() { return none }
  @text(column)
}

fn Row.refusal(self, column: Str, expected: Str) -> BadRow {
  BadRow { message: "{column} is \"{@text(column)}\", which isn't {expected}" }
}

pub fn Row.name(self, column: Str) -> Str {
  name = @text(column)
  if name.is_empty() { fail BadRow { message: "{column} is empty" } }
  name
}

pub fn Row.days(self, column: Str) -> Days {
  if Hundredths.read(@text(column)) is some(number) and Days.of(number) is some(days) {
    return days
  }

  fail @refusal(column, "a number from 0 to 1000 with at most 2 decimals")
}

// Hours have the same range and decimals as days.
pub fn Row.hours(self, column: Str) -> Hours { @days(column) }

pub fn Row.rate(self, column: Str) -> Rate {
  if Thousandths.read(@text(column)) is some(number) and Rate.of(number) is some(rate) {
    return rate
  }

  fail @refusal(column, "a number from 0 to 1000 with at most 3 decimals")
}

pub fn Row.celsius(self, column: Str) -> Celsius {
  if TenThousandths.read(@text(column)) is some(number) and Celsius.of(number) is some(celsius) {
    return celsius
  }

  fail @refusal(column, "a number from -273.15 to 1000 with at most 4 decimals")
}

// A thermometer may give any number of decimals.
pub fn Row.rounded_celsius(self, column: Str) -> Celsius {
  if read_rounded(@text(column)) is some(number) and Celsius.of(number) is some(celsius) {
    return celsius
  }

  fail @refusal(column, "a number from -273.15 to 1000")
}

pub fn Row.time(self, column: Str, local: Zone) -> Instant {
  parse_time(@text(column), local) catch e { fail @refusal(column, e.expected) }
}

pub fn Row.earliest_time(self, column: Str, local: Zone) -> (Instant, Bool) {
  parse_earliest_time(@text(column), local) catch e { fail @refusal(column, e.expected) }
}
