// Returns each reading as "place=celsius", followed by the problems.
fn read_log(contents: [u8]) -> List<Text> {
  var found = List<Text>()
  problems = SheetReader.new(:temperatures, contents).each_row_or_skip(row => {
    found.push(
      "{row.name("place")}={row.rounded_celsius("celsius").text().without_trailing_zeros()}"
    )
  })

  found + problems.map(problem => problem.describe())
}

test "columns are found by name, in a file as a spreadsheet saves it" {
  expect read_log(
    "\u{feff}Celsius,note, Place ,time\r\n 4.0625 ,x,\"Hall, east\",\r\n\r\n,,,\r\n-1,,Van,"
  ) == ["Hall, east=4.0625", "Van=-1"]
}

test "a bad line in a log is reported, and costs only itself" {
  contents = concat(["time,place,celsius\n,\"A,1\n,B,ERR\n,C,4,5\n,,6\n,D", [0xff], ",1\n,E,7\n"])
  expect read_log(contents) == [
    "E=7",
    "temperatures.csv line 2: a quote isn't closed",
    `temperatures.csv line 3: celsius is "ERR", which isn't a number from -273.15 to 1000`,
    "temperatures.csv line 4: it has 4 cells, but the header has 3",
    "temperatures.csv line 5: place is empty",
    "temperatures.csv line 6: the data isn't valid UTF-8",
  ]
}

test "no cell may have a line break, and the line where its quote opens is reported" {
  var names = List<Text>()
  contents = "place,kind,note\nA,room,\"one\ntwo\"\nB,room,\"\rC,room,\"\nD,room,\nE,room,\"open"
  problems =
    SheetReader.new(:places, contents).each_row_or_skip(row => names.push(row.name("place")))
  expect names == ["D"]
  expect problems.map(problem => problem.describe()) == [
    "places.csv line 2: a quote isn't closed",
    "places.csv line 3: an unquoted cell contains a quote",
    "places.csv line 4: a cell has a line break",
    "places.csv line 6: a quote isn't closed",
  ]
}

test "no header may have a line break either" {
  sheet = each(Sheet.all)
  contents = "\n{sheet.columns},\"one{each("\n", "\r\n", "\r")}two\"\n"
  expect SheetReader.new(sheet, contents) fails Problem { line: some(2), .. }
}

test "a file without its header is refused" {
  expect read_log("") fails Problem { message: "it needs the header time,place,celsius", .. }
  expect read_log("time,place\n") fails Problem {
    message: "its header has no column called celsius",
    ..,
  }

  expect read_log("time,place,celsius,place\n") fails Problem {
    message: "its header has two columns called place",
    ..,
  }
}

test "no bytes make the reader panic" (bytes: List<u8>) {
  _ = read_log(concat(["time,place,celsius\n", bytes]))
}

table Piece | text: Str {
  good      | ",A,1"
  comma     | ","
  quote     | "\""
  word      | "x"
  space     | " "
  cr        | "\r"
  lf        | "\n"
  mark      | "\u{feff}"
}

// Returns how many of a log's rows were taken, and the lines of its problems.
fn tally(body: Str) -> (Int, List<Int?>) {
  var taken = 0
  problems = SheetReader.new(:temperatures, "time,place,celsius\n{body}").each_row_or_skip(row => {
    _ = row.rounded_celsius("celsius")
    taken += 1
  })

  (taken, problems.map(problem => problem.line))
}

const punctuation = ascii_set(`,"`)

test "each line of a log is taken or reported, once, whatever is around it" (pieces: List<Piece>) {
  body = pieces.map(piece => copy piece.text).join("")
  lines = body.split('\n').list()
  var all_taken = 0, all_reported = List<Int?>()
  for at, line in lines {
    (taken, reported) = tally(if at + 1 < lines.size { "{line}\n" } else { "{line}" })
    all_taken += taken
    if not reported.is_empty() { all_reported.push(at + 2) }

    // Only a line that has nothing in its cells may be neither.
    is_empty = line.split_in(punctuation).all(part => part.is_blank())
    expect taken + reported.size == 1 or (is_empty and taken + reported.size == 0)
  }

  expect tally(body) == (all_taken, all_reported)
}

test "a line that's too long for the parser is reported, and costs only itself" {
  opening = each("", "\"")
  found = read_log("time,place,celsius\n,{opening}{"A".repeat(1 << 20)},1\n,B,2\n")
  expect found.size == 2 and found[0] == "B=2" and found[1].starts_with("temperatures.csv line 2: ")
}

test "a header that can't be parsed is refused, so a file with only CRs isn't taken for empty" {
  expect read_log("time,place,celsius,note\r,A,1,\r") fails Problem { line: some(1), .. }
}

table Note | text: Str {
  empty    | ""
  word     | "tall"
  quoted   | `"tall, ""red"""`
  ditto    | `"`
  opening  | `"tall`
  closing  | `tall"`
}

// The parser only counts a line at an LF.
table Break | text: Str {
  lf        | "\n"
  crlf      | "\r\n"
  cr        | "\r"
}

test "in any file, every row is taken or its line is reported, whatever the notes say" (
  sheet: Sheet,
  header: (Note, Break),
  rows: List<(Note, Break)>,
) {
  columns = sheet.columns.split(',').list()
  var contents = "{sheet.columns},{header.0.text}{header.1.text}", lines = List<Int>()
  for number, (note, ending) in rows {
    lines.push(contents.count("\n") + 1)
    contents.add("{"{number},".repeat(columns.size)}{note.text}{ending.text}")
  }

  var taken = List<Text>()
  reader = SheetReader.new(sheet, contents) catch problem {
    expect problem.line == 1 and (header.0 is :ditto | :opening | :closing or header.1 is :cr)
    return
  }

  problems = reader.each_row_or_skip(row => taken.push(row.text(columns[0])))
  for number, line in lines {
    expect taken.has("{number}") != problems.any(problem => problem.line == line)
  }
}

// Any byte but a line break can be in a cell. These are likelier to matter than most.
type Stuff = comma | quote | accent | latin_1 | cut_short | replacement | other(u8)

fn bytes_of(stuff: [Stuff]) -> List<u8> {
  stuff.flat_map(piece => match piece {
    :comma => concat([","])
    :quote => concat(["\""])
    :accent => concat(["é"])
    :latin_1 => [0xe9]
    :cut_short => [0xf0, 0x9f]
    :replacement => concat(["\u{fffd}"])
    :other('\r' | '\n') => []
    :other(byte) => [byte]
  })
}

fn well_formed(cell: [u8]) -> List<u8> {
  if cell.has(',') or cell.has('"') {
    concat(["\"", cell.replace("\"", "\"\""), "\""])
  } else {
    copy cell
  }
}

test "in any file, a row is read by its used cells alone, and only those have to be UTF-8" (
  sheet: Sheet,
  position: u8,
  heading: List<Stuff>,
  rows: List<(u8, List<Stuff>, List<Stuff>)>,
) {
  optional: List<Str> = if sheet is :orders { ["route"] } else { [] }
  columns = sheet.columns.split(',').list() + optional
  ignored = position % (columns.size + 1)
  var header = columns.map(name => concat([name]))
  header.insert(ignored, well_formed(concat(["#", bytes_of(heading)])))
  var contents = concat([header.join(","), "\n"])
  var expected = List<List<Text>>(), refused = List<Problem>()
  for number, (column, used, note) in rows {
    var cells = columns.map(name => concat([name]))
    cells[column % columns.size] = concat(["<", bytes_of(used), ">"])
    if cells.all(cell => cell.utf8() is not none) {
      expected.push(cells.map(cell => cell.utf8_lossy()))
    } else {
      refused.push(Problem { sheet, line: number + 2, message: "the data isn't valid UTF-8" })
    }

    cells.insert(ignored, bytes_of(note))
    contents.extend(concat([cells.map(cell => well_formed(cell)).join(","), "\n"]))
  }

  var taken = List<List<Text>>()
  var reader = SheetReader.new(sheet, contents)
  for column in optional { expect reader.use_column(column) }
  problems = reader.each_row_or_skip(row => taken.push(columns.map(name => copy row.text(name))))
  expect taken == expected and problems == refused
}

test "in a column that's ignored, a Latin-1 letter is like any other, even in a bad line" {
  line = each<Text>(
    `,A,1,"x`,
    `,A,1,x"`,
    `,A,1,""x`,
    ",A,1,\"x\r\"",
    ",A,1,x\rx",
    ",A,1,x,x",
    ",,,x",
    ",A,1,{"x".repeat(1_000_000)}",
    ",A,1,{"x".repeat(1 << 20)}",
  )
  contents = concat(["time,place,celsius,note\n{line}\n,B,2,\n"])
  expect read_log(contents.replace("x", [0xe9])) == read_log(contents)
}

test "a row that has only a note isn't passed over as blank" {
  expect read_log("time,place,celsius,note\n,,,\n,,,Hall 25\n")
    == ["temperatures.csv line 3: place is empty"]
}
