import ./samples { at, complaints, conditions_at_noon, files_with, records_with, sample, utc }
import ./scans { Location }
import ./times { parse_time }

fn refusal(sheet: Sheet, line: Str) -> Text {
  _ = records_with([(sheet, line)]) catch problem { return problem.describe() }
  "accepted"
}

test "the sample is read whole" {
  records = records_with([])
  expect records.problems.is_empty() and records.catalog.boxes.size == 3
  expect conditions_at_noon(records, "B1").location == Location { trolley: "T1", site: "Store" }
  expect conditions_at_noon(records, "B1").temperature == 2
}

test "a mistake in the catalog is refused, with its line" {
  expect refusal(:places, "T1,room") == "places.csv line 7: T1 is listed twice"
  expect refusal(:places, "S,ship") == "places.csv line 7: kind has to be trolley, room or truck"
  expect refusal(:aging, "Rose,2.0,1") == "aging.csv line 4: Rose at 2.0 °C is listed twice"
  expect refusal(:aging, "Rose,5,-1").starts_with(`aging.csv line 4: rate is "-1"`)
  expect refusal(:orders, "O1,Cy,2027-01-03 00:00,8,") == "orders.csv line 4: O1 is listed twice"
  expect refusal(:orders, "O3,Cy,soon,8,").starts_with(`orders.csv line 4: due is "soon"`)
  expect refusal(:boxes, "B1,Rose,2027-01-01 00:00,9,") == "boxes.csv line 5: B1 is listed twice"
  expect refusal(:boxes, "T1,Rose,2027-01-01 00:00,9,")
    == "boxes.csv line 5: T1 is also the name of a place"
  expect refusal(:boxes, "B4,Lily,2027-01-01 00:00,9,")
    == "boxes.csv line 5: Lily isn't in aging.csv"
  expect refusal(:boxes, "B4,Rose,2027-01-01 00:00,9,O9")
    == "boxes.csv line 5: O9 isn't in orders.csv"
  expect refusal(:boxes, "B4,Rose,2027-01-01 00:00,9,") == "accepted"
}

test "a box can't be packed after its order was delivered" {
  expect records_with([
    (:orders, "O3,Cy,2027-01-03 00:00,8,2027-01-01 00:00"),
    (:boxes, "B4,Rose,2027-01-01 00:01,9,O3"),
  ]) fails Problem { message: "B4 was packed after O3 was delivered", .. }
}

test "a scan into nothing takes an item out" {
  records = records_with([(:scans, "2027-01-01 06:00,B1,"), (:scans, "2027-01-01 06:00,T2,")])
  expect records.problems.is_empty()
  expect conditions_at_noon(records, "B1").location == Location {}
  expect conditions_at_noon(records, "B3").location == Location { trolley: "T2" }
}

test "a scan into a place that can't hold it doesn't leave a trolley in the cold" {
  into = each("Stor", "T1", "T2", "B1", "Unloaded", "unload")
  records = records_with([(:scans, "2027-01-01 06:00,T1,{into}")])
  expect conditions_at_noon(records, "B1").location == Location { trolley: "T1" }
  expect complaints(records)
    == ["scans.csv line 7: {into} isn't a known place for T1, so its location became unknown"]
}

test "only a trolley can be unloaded, and only a place can't have that word as its name" {
  records = records_with([
    (:places, "Unloaded,room"),
    (:boxes, "unloaded,Rose,2027-01-01 00:00,9,"),
    (:scans, "2027-01-01 05:00,unloaded,T1\n2027-01-01 06:00,T1, unloaded "),
    (:scans, "2027-01-01 06:00,T2,Unloaded\n2027-01-01 06:00,Truck,unloaded"),
  ])
  expect conditions_at_noon(records, "unloaded").location == Location { site: "Store" }
  expect conditions_at_noon(records, "B3").location == Location { trolley: "T2", site: "Unloaded" }
  expect complaints(records) == ["scans.csv line 10: Truck isn't a known box or trolley"]
}

test "a line about something unknown is listed" {
  records = records_with([
    (:scans, "2027-01-01 06:00,Truck,Hall"),
    (:scans, "2027-01-01 06:00,B1,B2"),
    (:temperatures, "2027-01-01 06:00,T1,4"),
  ])
  expect complaints(records) == [
    "scans.csv line 7: Truck isn't a known box or trolley",
    "scans.csv line 8: B2 isn't a known place for B1, so its location became unknown",
    "temperatures.csv line 4: T1 isn't a known room or truck",
  ]
}

test "of two readings in one second the warmer counts" {
  expect conditions_at_noon(
    records_with([(:temperatures, "2027-01-01 00:00,Store,1")]),
    "B1",
  ).temperature == 2
  expect conditions_at_noon(
    records_with([(:temperatures, "2027-01-01 00:00,Store,3")]),
    "B1",
  ).temperature == 3
}

test "a bad time, name or temperature in a log is listed, and changes nothing" {
  (sheet, line) = each<(Sheet, Str)>(
    (:scans, "2027-01-01,T1,Hall"),
    (:scans, "9999-12-31 23:59-05:00,T1,Hall"),
    (:scans, "2027-01-01 06:00,,Hall"),
    (:scans, "2027-01-01 06:00,t1,Hall"),
    (:temperatures, "06:00,Store,9"),
    (:temperatures, "2027-01-01 06:00,Store,"),
    (:temperatures, "2027-01-01 06:00,Store,-273.1501"),
    (:temperatures, "2027-01-01 06:00,Store,1000.0001"),
    (:temperatures, "2027-01-01 06:00,Store,-273.150051"),
    (:temperatures, "2027-01-01 06:00,Store,1000.00005"),
  )
  records = records_with([(sheet, line)])
  expect records.problems.map(problem => (problem.sheet, problem.line))
    == [(sheet, sample(sheet).lines().size + 1)]
  expect conditions_at_noon(records, "B1") == conditions_at_noon(records_with([]), "B1")
}

test "a cell that can't be read in the catalog is refused, and never given a default" {
  days = each("", "x", "-0.01", "1000.01", "8.001")
  expect refusal(:orders, "O3,Cy,2027-01-03 00:00,{days},").contains("promised_days is")
  expect refusal(:boxes, "B4,Rose,2027-01-01 00:00,{days},").contains("vase_days is")
  expect refusal(:orders, "O3,Cy,2027-01-03 00:00,8,yes").contains("delivered is")
  expect refusal(:boxes, "B4,Rose,2027-01-01,8,").contains("packed is")
  expect refusal(:aging, "Rose,5,0.0001").contains("rate is")
  expect refusal(:aging, "Rose,5.00001,1").ends_with("with at most 4 decimals")
  expect refusal(:boxes, "B4,Rose,2027-01-01 00:00,8").contains("it has 4 cells")
}

test "the ends of each range are accepted" {
  expect records_with([
    (:aging, "Rose,-273.15,0\nRose,1000,1000"),
    (:orders, "O3,Cy,9999-12-31 23:59:59,1000,2027-01-01 00:00"),
    (:boxes, "B4,Rose,2027-01-01 00:00,0,O3"),
  ]).catalog.boxes.size == 4
}

test "every file needs its header, even a log" {
  sheet = each(Sheet.all)
  var files = files_with([])
  files[sheet] = concat([each("", sample(sheet).cut('\n').1 else "")])
  refused: Sheet? = {
    _ = Records.read(files, utc)
    none
  } catch problem {
    problem.sheet
  }

  expect refused == sheet
}

test "a last box whose line is too long, with an open quote, isn't left out in silence" {
  expect refusal(:boxes, "B4,Rose,2027-01-01 00:00,1,\"{"O".repeat(1 << 20)}")
    .starts_with("boxes.csv line 5: ")
}

test "a last line that has no line break is listed, and only a scan counts" {
  var files = files_with([])
  files[:scans].extend("2027-01-01 06:00,T1,Hall")
  files[:temperatures].extend("2027-01-01 06:00,Hall,2")
  records = Records.read(files, utc)
  expect conditions_at_noon(records, "B1").location.site == "Hall"
    and conditions_at_noon(records, "B1").temperature == 20
  expect complaints(records) == [
    "scans.csv line 7: it has no line break yet, so it may be half written, but it counts",
    "temperatures.csv line 4: it has no line break yet, so it may be half written, and doesn't count",
  ]
}

// A line of a log, whose columns are rotated so that any of them may come last.
data Entry { second: u8, hundredths: i16, rotation: u8, has_crlf: Bool }

fn Entry.line(self, cells: [Str; 3]) -> Text {
  rotated = List.filled_by(3, at => "{cells[(at + @rotation) % 3]}")
  "{rotated.join(",")}{if @has_crlf { "\r\n" } else { "\n" }}"
}

// Returns the log's header and its one line. Each name in it begins with another that's known.
fn Entry.log(self, sheet: Sheet) -> (Text, Text) {
  time = "2027-01-01 06:00:{(@second % 60).zero_pad(2)}"
  if sheet is :scans {
    return (@line(["time", "item", "into"]), @line([time, "T12", "Hall 2"]))
  }

  celsius = "{units.Hundredths.units(Int(@hundredths) % 10_000)}"
  (@line(["time", "place", "celsius"]), @line([time, "Hall 2", celsius]))
}

test "wherever a log's last line is cut, it's listed, and gives no reading" (entry: Entry) {
  var files = files_with([(:places, "Hall 2,room\nT12,trolley")])
  for sheet in [Sheet.scans, Sheet.temperatures] {
    (header, line) = entry.log(sheet)
    for size in 1..=line.size {
      files[sheet] = concat([header, line[..size]])
      records = Records.read(files, utc)
      is_whole = size == line.size
      expect records.problems.map(problem => (problem.sheet, problem.line))
        == if is_whole { [] } else { [(sheet, 2)] }
      if sheet is :temperatures {
        expect records.readings.keys() == if is_whole { ["Hall 2"] } else { [] }
      }
    }
  }
}

// In ten-thousandths of a degree, to just beyond each end of the range.
type Rounded = Int where -2_731_502 <= it <= 10_000_002

// Eleven more decimals, from half a ten-thousandth colder to just under half warmer.
type Excess = Int where -50_000_000_000 <= it <= 49_999_999_999
type Exponent = Int where -15 <= it <= 15

// Writes a number that has 15 decimals, with its point moved to suit the exponent.
fn spelled(number: Int, exponent: Exponent?) -> Text {
  digits = number.abs().zero_pad(31)
  point = 16 - (exponent else 0)
  ending = if exponent is some(power) { "e{power}" } else { "" }
  "{if number < 0 { "-" } else { "" }}{digits[..point]}.{digits[point..]}{ending}"
}

test "a reading with extra decimals is read as that reading rounded, however it's written" (
  rounded: Rounded,
  excess: Excess,
  exponent: Exponent?,
) {
  text = spelled(rounded * 100_000_000_000 + excess, exponent)
  records = records_with([(:temperatures, "2027-01-01 06:00,Store,{text}")])
  if -2_731_500 <= rounded <= 10_000_000 {
    expect conditions_at_noon(records, "B1").temperature?.units == rounded
      and records.problems.is_empty()
  } else {
    expect conditions_at_noon(records, "B1").temperature == 2 and records.problems.size == 1
  }
}

// Each zone's clocks go back by this many seconds, at this time.
table Region | rules: Str                             | shift: Int | change: Str {
  amsterdam  | "CET-1CEST,M3.5.0,M10.5.0/3"           | 3600       | "2027-10-31T01:00Z"
  santiago   | "<-04>4<-03>,M9.1.6/24,M4.1.6/24"      | 3600       | "2027-04-04T03:00Z"
  lord_howe  | "<+1030>-10:30<+11>-11,M10.1.0,M4.1.0" | 1800       | "2027-04-03T15:00Z"
}

fn Region.zone(self) -> Zone { zone.parse_posix(@rules) else panic("that's a zone") }

type Seconds = Int where -4000 <= it <= 4000

test "a scan counts at the first moment that its clock showed, and says so if there were two" (
  region: Region,
  since_change: Seconds,
  has_offset: Bool,
  is_whole: Bool,
) {
  (item, into) = each(("B1", "Hall"), ("T1", "Hall"), ("T1", "Hal"), ("T1", ""))
  scanned = parse_time(region.change, utc) + since_change
  time =
    region.zone().format(if has_offset { "%FT%T%z" } else { "%F %T" }, Moment.from_seconds(scanned))
  var files = files_with([])
  files[:scans].extend("{time},{item},{into}{if is_whole { "\n" } else { "" }}")
  records = Records.read(files, region.zone())

  is_repeated = not has_offset and -region.shift <= since_change < region.shift
  counted = if is_repeated and since_change >= 0 { scanned - region.shift } else { scanned }
  expect records.scans.locate("B1", counted - 1, counted + 1)
    == (Location { trolley: "T1", site: "Store" }, counted)
  expect records.scans.locate("B1", counted, counted + 1).0.site != "Store"

  // The line is listed once, and a repeated time doesn't hide what else is wrong with it.
  listed = complaints(records).join("\n")
  expect records.problems.size == if is_repeated or into == "Hal" or not is_whole { 1 } else { 0 }
  expect listed.contains("taken as the earlier") == is_repeated
  expect listed.contains("became unknown") == (into == "Hal")
  expect listed.contains("half written") == (into != "Hal" and not is_whole)
}

test "a time that the clocks skip is refused, and so is a repeated one that isn't a scan's" {
  (sheet, line) = each<(Sheet, Str)>(
    (:scans, "2027-03-28 02:30,T1,Hall"),
    (:temperatures, "2027-10-31 02:30,Store,9"),
    (:orders, "O3,Cy,2027-10-31 02:30,8,"),
    (:orders, "O3,Cy,2027-11-01 00:00,8,2027-10-31 02:30"),
    (:boxes, "B4,Rose,2027-10-31 02:30,9,"),
  )
  refused = {
    records = Records.read(files_with([(sheet, line)]), Region.amsterdam.zone())
    expect records.scans.of_trolleys["T1"].events.size == 1
    expect records.readings["Store"].events.size == 1
    complaints(records).join("\n")
  } catch problem {
    problem.describe()
  }

  expect refused.starts_with(sheet.file_name()) and refused.contains("isn't a single moment")
}

test "a mistake in a route is refused, though no order uses it" {
  expect refusal(:routes, "R,1,Stor,2") == "routes.csv line 5: Stor isn't a known room or truck"
  expect refusal(:routes, "R,1,T1,2") == "routes.csv line 5: T1 isn't a known room or truck"
  expect refusal(:routes, "R,18.00,,") == "routes.csv line 5: R has two legs that end at 18.00"
  expect refusal(:routes, "Q,0.01,,") == "routes.csv: Q has no leg that ends at 0"
  expect refusal(:routes, ",0,,") == "routes.csv line 5: route is empty"
  expect refusal(:routes, "R,{each("", "x", "-0.01", "1000.01", "1.001")},,")
    .starts_with("routes.csv line 5: hours_before_due is")
  expect refusal(:routes, "R,1,,{each("warm", "2.00001", "-273.1501", "1000.0001")}")
    .starts_with("routes.csv line 5: celsius is")
  expect refusal(:routes, "Q,0,,\nQ,18,Hall,-273.15\nQ,1000,Truck,1000") == "accepted"
}

fn with_orders(orders: Str) -> Records {
  var files = files_with([(:routes, "Q,0,,\nR,0.25,,-1.5")])
  files[:orders] = concat([orders])
  Records.read(files, utc)
}

test "each order has the route that it names, with the legs in the order that they're traveled" {
  orders = with_orders("""
     Route ,order,customer,due,promised_days,delivered
    R,O1,,2027-01-03 00:00,8,
    ,O2,,2027-01-03 00:00,8,
     Q ,O3,,2027-01-03 00:00,8,
    R,O4,,2027-01-04 00:00,8,
    """).catalog.orders
  expect orders.map((_, order) => copy (order.route?.name else "-")) == ["R", "-", "Q", "R"]
  expect orders["O3"].route?.legs == [Leg { hours_before_due: 0 }]
  expect orders["O4"].route?.legs == [
    Leg { hours_before_due: 24, place: "Store", celsius: 2 },
    Leg { hours_before_due: 18, place: "Hall", celsius: 20 },
    Leg { hours_before_due: 0.25, celsius: -1.5 },
    Leg { hours_before_due: 0, place: "Truck", celsius: 2 },
  ]
}

test "the column of routes may be left out, but not repeated" {
  expect records_with([]).catalog.orders.all((_, order) => order.route is none)
  expect with_orders("{Sheet.orders.columns},route,route") fails Problem {
    message: "its header has two columns called route",
    ..,
  }
}
