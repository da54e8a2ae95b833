import ./records { Records }
import ./samples {
  Target, after_noon, at, at_noon, complaints, conditions_at_noon, files_with, records_with,
  snapshot_of, utc,
}
import ./scans { Location }

test "of two scans in one second the later line counts, and a repeat is no conflict" {
  records = records_with([(:scans, "2027-01-01 00:00,T1,Hall"), (:scans, "2027-01-01 00:00,B1,T1")])
  expect conditions_at_noon(records, "B1").location.site == "Hall"
  expect complaints(records)
    == ["scans.csv: T1 went to two places at 2027-01-01 00:00:00, so the later line counts"]
}

test "a box's two scans in one second are listed too" {
  records = records_with([(:scans, "2027-01-01 00:00,B1,T2")])
  expect conditions_at_noon(records, "B1").location.trolley == "T2"
  expect complaints(records)
    == ["scans.csv: B1 went to two places at 2027-01-01 00:00:00, so the later line counts"]
}

// These all have the same time, and arrive either before or after an unloading of T1 that does too.
fn with_tie(scans: [Str], is_unloaded_first: Bool) -> Records {
  lines = if is_unloaded_first { ["T1,unloaded"] + scans } else { scans + ["T1,unloaded"] }
  records_with([(:scans, lines.map(line => "2027-01-01 06:00,{line}").join("\n"))])
}

test "a trolley that's unloaded as it moves takes its boxes along, and is listed once" {
  records = with_tie(["T1,Hall"], each(true, false))
  expect conditions_at_noon(records, "B1").location == Location { site: "Hall" }
  expect complaints(records)
    == ["scans.csv: T1 was unloaded as it moved at 2027-01-01 06:00:00, so its boxes moved too"]
}

test "a box that's scanned on as the trolley is unloaded stays on, and is listed" {
  box = each("B1", "B3")
  records = with_tie(["{box},T1"], each(true, false))
  expect conditions_at_noon(records, box).location == Location { trolley: "T1", site: "Store" }
  expect conditions_at_noon(records, "B2").location == Location { site: "Store" }
  expect complaints(records) == [
    "scans.csv: T1 was unloaded as {box} went on at 2027-01-01 06:00:00, so {box} counts as on it",
  ]
}

test "a tie with an unloading isn't listed if either order would leave each box in the same place" {
  (scans, site) = each<(List<Str>, Str)>(
    (["T1,unloaded"], "Store"),
    (["T1,Store"], "Store"),
    (["B1,Hall"], "Hall"),
    (["B1,Hall", "B2,T2", "T1,Truck"], "Hall"),
  )
  records = with_tie(scans, each(true, false))
  expect conditions_at_noon(records, "B1").location == Location { site }
    and records.problems.is_empty()
}

test "an unloading doesn't hide two moves in its second" {
  lines = ["T1,Hall", "T1,unloaded", "T1,Store"].map(line => "2027-01-01 06:00,{line}")
  expect complaints(records_with([(:scans, lines.join("\n"))]))
    == ["scans.csv: T1 went to two places at 2027-01-01 06:00:00, so the later line counts"]
}

test "an empty trolley that's unloaded as it moves is no problem" {
  time = "2027-01-01 06:00"
  records = records_with([(:places, "T3,trolley"), (:scans, "{time},T3,Hall\n{time},T3,unloaded")])
  expect records.problems.is_empty()
}

test "a tie with an unloading is listed even in the first or the last seconds there are" {
  (loaded, time, early_lines) = each<(Str, Str, List<Int>)>(
    ("0000-01-01 00:00:00", "0000-01-01 00:00:01", [7, 8, 9]),
    ("9999-12-31 23:59:58", "9999-12-31 23:59:59", []),
  )
  early = early_lines.map(
    line => "scans.csv line {line}: it's dated more than 180 days before any box was packed"
  )
  expect complaints(records_with([(:scans, "{loaded},B1,T2\n{time},T2,Hall\n{time},T2,unloaded")]))
    == early + ["scans.csv: T2 was unloaded as it moved at {time}, so its boxes moved too"]
}

test "a line from the future doesn't count, and is a problem unless a clock is just a little fast" {
  snapshot = at_noon([
    (:scans, "2072-01-01 06:00,T1,Hall\n2027-01-01 12:05,T2,Hall\n2027-01-01 12:06,B3,Hall"),
    (:temperatures, "9999-12-31 23:59:59,Store,20"),
  ])
  expect snapshot.boxes == at_noon([]).boxes
  expect snapshot.problems.map(problem => problem.describe()) == [
    "scans.csv: B3 has a line that's dated in the future, and doesn't count yet",
    "scans.csv: T1 has a line that's dated in the future, and doesn't count yet",
    "temperatures.csv: Store has a line that's dated in the future, and doesn't count yet",
  ]
}

test "an unloading from the future doesn't count either, and its trolley is listed once" {
  move = each("", "\n2072-01-01 07:00,T1,Hall")
  snapshot = at_noon([(:scans, "2027-01-01 12:05,T2,unloaded\n2027-01-01 12:06,T1,unloaded{move}")])
  expect snapshot.boxes == at_noon([]).boxes
  expect snapshot.problems.map(problem => problem.describe())
    == ["scans.csv: T1 has a line that's dated in the future, and doesn't count yet"]
}

test "a packing time that's far ahead is listed in local time, even in the last year there is" {
  nairobi = zone.parse_posix("EAT-3") else panic("that's a zone")
  (packed, shown) = each(
    ("2028-01-01T00:00Z", "2028-01-01 03:00:00"),
    ("9999-12-31 23:59:59", "9999-12-31 23:59:59"),
    ("9999-12-31T23:59:59Z", "9999-12-31 23:59:59"),  // Local times end there.
  )
  files = files_with([(:boxes, "B4,Rose,{packed},9,"), (:scans, "2027-01-01 00:00,B4,T1")])
  snapshot = snapshot_of(Records.read(files, nairobi))
  expect snapshot.problems.map(problem => problem.describe())
    == ["boxes.csv: B4 has been scanned, but isn't packed until {shown}"]
}

type Nudge = Int where -2 <= it <= 2

table Lead | seconds: Int {
  just_now | 0
  a_day    | 86_400
  a_year   | 31_536_000
  ages     | 250_000_000_000
}

// Each scan is within a few seconds of now.
data Planned { lead: Lead, nudge: Nudge, scans: List<(Nudge, Target)>, has_order: Bool }

test "a box is listed once if its scans count over a day before it's packed, and else never" (
  boxes: [Planned; 3],
) {
  var lines = List<(Sheet, Text)>(), expected = List<Text>()
  for number, box in boxes {
    (name, ahead) = ("C{number}", box.lead.seconds + box.nudge)
    lines.push(
      (:boxes, "{name},Rose,{after_noon(ahead)},9,{if box.has_order { "O1" } else { "" }}")
    )
    for (nudge, target) in box.scans {
      lines.push((:scans, "{after_noon(nudge)},{name},{target.name_in_scan}"))
    }

    if ahead > 24 * 3600 and box.scans.any(((nudge, _)) => nudge <= 0) {
      expected.push("{name} has been scanned, but isn't packed until {after_noon(ahead)}")
    }
  }

  problems = at_noon(lines.map(line => (line.0, line.1[..]))).problems
  expect problems.filter(problem => problem.sheet is :boxes).map(problem => copy problem.message)
    == expected
}

table Heading | text: Str  | is_route: Bool {
  exact       | "route"    | true
  spaced      | " Route "  | true
  plural      | "routes"   | false
  longer      | "route id" | false
  blank       | ""         | false
}

table Plans | contents: Str? | has_leg: Bool {
  missing   | none           | false
  no_legs   | "route,hours_before_due,place,celsius\n,,,\n" | false
  one_route | "route,hours_before_due,place,celsius\nR,0,,\n" | true
  several   | "route,hours_before_due,place,celsius\nR,0,,\nQ,0,,\n" | true
}

test "an order gets the route that's written for it, or else a problem says why not" (
  heading: Heading?,
  plans: Plans,
  is_routed: List<Bool>,
) {
  var files = files_with([])
  if plans.contents is some(contents) { files[:routes] = concat([contents]) }
  files[:boxes] = concat([Sheet.boxes.columns])
  files[:scans] = concat([Sheet.scans.columns])
  files[:orders] =
    concat([Sheet.orders.columns, heading.map(known => ",{known.text}") else "", "\n"])
  cells = is_routed.map(has_route => if has_route and plans.has_leg { ",R" } else { "," })
  for number, cell in cells {
    files[:orders].extend(
      "O{number},,2027-01-03 00:00,8,{if heading is none { "" } else { cell }}\n"
    )
  }

  records = Records.read(files, utc)
  has_column = heading?.is_route else false
  expect records.catalog.orders.map((_, order) => order.route is not none)
    == cells.map(cell => has_column and cell == ",R")
  expect complaints(records)
    == if has_column or not plans.has_leg {
      []
    } else {
      ["orders.csv: its header has no column called route, so routes.csv isn't used"]
    }
}

test "an unloading that has no line break is listed, and counts" {
  var files = files_with([])
  files[:scans].extend("2027-01-01 06:00,T1,unloaded")
  records = Records.read(files, utc)
  expect conditions_at_noon(records, "B1").location == Location { site: "Store" }
  expect complaints(records)
    == ["scans.csv line 7: it has no line break yet, so it may be half written, but it counts"]
}

// A time is this many seconds before the sample's first day, give or take a nudge.
table Age   | seconds: Int {
  next_year | -365 * 86_400
  same_day  | 0
  half_year | 180 * 86_400
  twice     | 360 * 86_400
  last_year | 365 * 86_400
  reset     | 1_798_761_600
}

type SmallNudge = Int where -1 <= it <= 1
data Dated { age: Age, nudge: SmallNudge }

fn Dated.time(self) -> Int { at("00:00") - @age.seconds + @nudge }

fn Dated.text(self) -> Text { utc.format("%F %T", Moment.from_seconds(@time())) }

table Move  | cells: Str    | is_sound: Bool {
  loading   | "C0,T1"       | true
  put_down  | "C0,Hall"     | true
  push      | "T1,Hall"     | true
  departure | "T1,"         | true
  unloading | "T1,unloaded" | true
  mistyped  | "T1,Hal"      | false
}

test "any scan is listed once if it's over 180 days before every box is packed, and still counts" (
  packings: List<Dated>,
  scans: List<(Dated, Move)>,
) {
  var files = files_with([])
  files[:boxes] = concat([Sheet.boxes.columns, "\n"])
  files[:scans] = concat([Sheet.scans.columns, "\n"])
  for number, packed in packings { files[:boxes].extend("C{number},Rose,{packed.text()},9,\n") }
  for (dated, move) in scans { files[:scans].extend("{dated.text()},{move.cells}\n") }
  records = Records.read(files, utc)

  for number, (dated, move) in scans {
    listed = records.problems.filter(problem => problem.line == number + 2)
    if packings.is_empty() and move is :loading | :put_down {
      expect listed.map(problem => copy problem.message) == ["C0 isn't a known box or trolley"]
      continue
    }

    is_early =
      not packings.is_empty() and packings.all(packed => packed.time() - dated.time() > 15_552_000)
    expect listed.size == if is_early or not move.is_sound { 1 } else { 0 }
    expect listed.any(problem => problem.message.contains("more than 180 days")) == is_early
    expect listed.any(problem => problem.message.contains("became unknown")) != move.is_sound

    counted = match move {
      :loading | :put_down => records.scans.of_boxes["C0"].next_after(dated.time() - 1)
      :unloading => records.scans.next_unloading("T1", dated.time() - 1)
      else => records.scans.of_trolleys["T1"].next_after(dated.time() - 1)
    }

    expect counted == dated.time()
  }
}
