// Splits a CSV file into lines, and each line into cells. No line can affect another.
import csv

// `not_utf8` has the positions of the present line's cells that weren't UTF-8.
pub unique type CsvLines {
  rest: [u8],
  parser: csv.LineReader,
  pub readonly not_utf8: Set<Size> = Set(),
  pub readonly has_line_break: Bool = true,
}

// A line that's malformed has its number, and what's wrong with it.
pub type Parsed = cells | malformed(Int, Text)

pub fn CsvLines.new(contents: [u8]) -> CsvLines {
  CsvLines { rest: contents, parser: csv.line_reader(',') }
}

pub fn CsvLines.cells(self) -> [Text] { @parser.row }

pub fn CsvLines.number(self) -> Int { @parser.line }

// Moves to the next line that has text in any cell. Returns none at the end of the file.
pub fn CsvLines.advance(edit self) -> Parsed? {
  while not @rest.is_empty() {
    rest = @rest
    end = min(rest.find_or_end('\n') + 1, rest.size)
    @rest = rest[end..]
    match @parse(rest[..end]) {
      :need_input => {}
      :invalid(reason) => return :malformed(@parser.error_line(), "{reason.message()}")
      // The parser lets a lone CR through between quotes, though some programs end a row with it.
      :row if @cells().any(cell => cell.has('\r')) =>
        return :malformed(@number(), "a cell has a line break")
      :row if @cells().all(cell => cell.is_blank()) => {}
      :row => return :cells
    }
  }

  none
}

fn CsvLines.parse(edit self, line: [u8]) -> csv.LineResult {
  @has_line_break = line.last() == '\n'
  @not_utf8.clear()
  outcome = if line.utf8() is none {
    @parser.add_line(masked(line, edit @not_utf8))
  } else {
    @parser.add_line(line)
  }

  if not @parser.is_mid_row() { return outcome }

  // A row ends with its line, so that an open quote can't swallow the rows after it. One that was
  // just refused as too long isn't refused again.
  ending = @parser.end()
  if outcome is :need_input { ending } else { outcome }
}

// The parser refuses a whole line for one byte that isn't UTF-8, even in a column that's ignored.
// So this puts a ? in place of each, and adds the position of its cell to `cells`.
fn masked(line: [u8], edit cells: Set<Size>) -> List<u8> {
  var bytes = copy line, at = 0, cell: Size = 0, is_quoted = false
  while at < line.size {
    if line.decode_char(at) is some((char, size)) {
      if char == '"' { is_quoted = not is_quoted }
      if char == ',' and not is_quoted { cell += 1 }
      at += size
    } else {
      bytes[at] = '?'
      cells.add(cell)
      at += 1
    }
  }

  bytes
}
