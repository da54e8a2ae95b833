const utc = Zone.new_utc()

// Returns each reading as "place=celsius", followed by the problems.
fn read_log(contents: [u8]) -> List<Text> {
  var found = List<Text>()
  report = each_row(:temperatures, contents, row => {
    found.push(
      "{row.name("place")}={row.rounded_celsius("celsius").text().without_trailing_zeros()}"
    )
  })

  found + report.problems.map(problem => problem.describe())
}

test "columns are found by name, in a file as a spreadsheet saves it" {
  expect read_log(
    "\u{feff}Celsius,note, Place ,time\r\n 4.0625 ,x,\"Hall, east\",\r\n\r\n,,,\r\n-1,,Van,"
  ) == ["Hall, east=4.0625", "Van=-1"]
}

test "a bad line in a log is reported, and costs only itself" {
  contents = concat(["time,place,celsius\n,\"A,1\n,B,ERR\n,C,4,5\n,,6\n,D", [0xff], ",1\n,E,7\n"])
  expect read_log(contents) == [
    "E=7",
    "temperatures.csv line 2: a quote isn't closed",
    `temperatures.csv line 3: celsius is "ERR", which isn't a number from -273.15 to 1000`,
    "temperatures.csv line 4: it has 4 cells, but the header has 3",
    "temperatures.csv line 5: place is empty",
    "temperatures.csv line 6: the data isn't valid UTF-8",
  ]
}

test "no cell may have a line break, and the line where its quote opens is reported" {
  var names = List<Text>()
  contents = "place,kind,note\nA,room,\"one\ntwo\"\nB,room,\"\rC,room,\"\nD,room,\nE,room,\"open"
  problems = each_row(:places, contents, row => names.push(row.name("place"))).problems
  expect names == ["D"]
  expect problems.map(problem => problem.describe()) == [
    "places.csv line 2: a quote isn't closed",
    "places.csv line 3: an unquoted cell contains a quote",
    "places.csv line 4: a cell has a line break",
    "places.csv line 6: a quote isn't closed",
  ]
}

test "no header may have a line break either" {
  sheet = each(Sheet.all)
  contents = "\n{sheet.columns},\"one{each("\n", "\r\n", "\r")}two\"\n"
  expect each_row(sheet, contents, _ => {}) fails Problem { line: some(2), .. }
}

test "a file without its header is refused" {
  expect read_log("") fails Problem { message: "it needs the header time,place,celsius", .. }
  expect read_log("time,place\n") fails Problem {
    message: "its header has no column called celsius",
    ..,
  }

  expect read_log("time,place,celsius,place\n") fails Problem {
    message: "its header has two columns called place",
    ..,
  }
}

test "a time is local unless it has an offset" {
  amsterdam = zone.parse_posix("CET-1CEST,M3.5.0,M10.5.0/3") else panic("that's a zone")
  expect parse_time("1970-01-01 01:01", amsterdam) == 60
  expect parse_time("1970-01-01T03:00:05.9+03:00", amsterdam) == 5
  expect parse_time("2026-10-25 02:30", amsterdam) fails BadTime.clock_change
  expect parse_time("2026-03-29 02:30", amsterdam) fails BadTime.clock_change
  expect parse_time("2026-10-25T02:30+01:00", amsterdam) == parse_time("2026-10-25 01:30", utc)
  expect parse_time(
    each("", "2027-01-07", "2027-02-30 10:00", "10:00"),
    utc,
  ) fails BadTime.unreadable
}

test "no bytes make the reader panic" (bytes: List<u8>) {
  _ = read_log(concat(["time,place,celsius\n", bytes]))
}

table Piece | text: Str {
  good      | ",A,1"
  comma     | ","
  quote     | "\""
  word      | "x"
  space     | " "
  cr        | "\r"
  lf        | "\n"
  mark      | "\u{feff}"
}

// Returns how many of a log's rows were taken, and the lines of its problems.
fn tally(body: Str) -> (Int, List<Int?>) {
  var taken = 0
  report = each_row(:temperatures, "time,place,celsius\n{body}", row => {
    _ = row.rounded_celsius("celsius")
    taken += 1
  })

  (taken, report.problems.map(problem => problem.line))
}

const punctuation = ascii_set(`,"`)

test "each line of a log is taken or reported, once, whatever is around it" (pieces: List<Piece>) {
  body = pieces.map(piece => copy piece.text).join("")
  lines = body.split('\n').list()
  var all_taken = 0, all_reported = List<Int?>()
  for at, line in lines {
    (taken, reported) = tally(if at + 1 < lines.size { "{line}\n" } else { "{line}" })
    all_taken += taken
    if not reported.is_empty() { all_reported.push(at + 2) }

    // Only a line that has nothing in its cells may be neither.
    is_empty = line.split_in(punctuation).all(part => part.is_blank())
    expect taken + reported.size == 1 or (is_empty and taken + reported.size == 0)
  }

  expect tally(body) == (all_taken, all_reported)
}

test "a line that's too long for the parser is reported, and costs only itself" {
  opening = each("", "\"")
  found = read_log("time,place,celsius\n,{opening}{"A".repeat(1 << 20)},1\n,B,2\n")
  expect found.size == 2 and found[0] == "B=2" and found[1].starts_with("temperatures.csv line 2: ")
}

test "a header that can't be parsed is refused, so a file with only CRs isn't taken for empty" {
  expect read_log("time,place,celsius,note\r,A,1,\r") fails Problem { line: some(1), .. }
}

table Note | text: Str {
  empty    | ""
  word     | "tall"
  quoted   | `"tall, ""red"""`
  ditto    | `"`
  opening  | `"tall`
  closing  | `tall"`
}

// The parser only counts a line at an LF.
table Break | text: Str {
  lf        | "\n"
  crlf      | "\r\n"
  cr        | "\r"
}

test "in any file, every row is taken or its line is reported, whatever the notes say" (
  sheet: Sheet,
  header: (Note, Break),
  rows: List<(Note, Break)>,
) {
  columns = sheet.columns.split(',').list()
  var contents = "{sheet.columns},{header.0.text}{header.1.text}", lines = List<Int>()
  for number, (note, ending) in rows {
    lines.push(contents.count("\n") + 1)
    contents.add("{"{number},".repeat(columns.size)}{note.text}{ending.text}")
  }

  var taken = List<Text>()
  report = each_row(sheet, contents, row => taken.push(row.text(columns[0]))) catch problem {
    expect problem.line == 1 and (header.0 is :ditto | :opening | :closing or header.1 is :cr)
    return
  }

  for number, line in lines {
    expect taken.has("{number}") != report.problems.any(problem => problem.line == line)
  }
}
