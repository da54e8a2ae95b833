import zone
import ./samples { at, at_noon, snapshot_of, utc }
import ./sheet { Sheet }
import ./units { days_of }

fn Snapshot.days_left(self) -> List<Text> {
  @boxes.map(line => "{line.box.name} {days_of(line.account.left)}")
}

fn Snapshot.statuses(self) -> List<(Text, Status)> {
  @orders.map(line => (copy line.order.name, line.status))
}

fn Snapshot.names_in(self, line: OrderLine) -> List<Text> {
  line.boxes.map(at => copy @boxes[at].box.name)
}

test "the weakest boxes and the orders that are due soonest come first" {
  expect at_noon([]).days_left() == ["B3 8.75", "B1 9.75", "B2 10.75"]
  expect at_noon([]).statuses() == [("O2", :on_track), ("O1", :on_track)]
}

test "a late scan recharges the boxes that were on the trolley, and puts their order first" {
  snapshot = at_noon([(:scans, "2027-01-01 09:00,B2,T2"), (:scans, "2027-01-01 06:00,T1,Hall")])
  expect snapshot.days_left() == ["B3 8.75", "B1 8.87", "B2 10.31"]
  expect snapshot.statuses() == [("O1", :at_risk), ("O2", :on_track)]
}

test "the order of arrival decides between two scans in one second, and that's listed" {
  (hall, store) = ("2027-01-01 06:00,T1,Hall", "2027-01-01 06:00,T1,Store")
  (cold, warm) = (at_noon([(:scans, "{hall}\n{store}")]), at_noon([(:scans, "{store}\n{hall}")]))
  expect cold.days_left() == ["B3 8.75", "B1 9.75", "B2 10.75"] and cold.problems.size == 1
  expect warm.days_left() == ["B3 8.75", "B1 8.87", "B2 9.87"] and warm.problems.size == 1
}

test "two flowers on one trolley each age by their own table" {
  snapshot = at_noon([
    (:aging, "Lily,2,1.5"),
    (:boxes, "B4,Lily,2027-01-01 00:00,10,"),
    (:scans, "2027-01-01 00:00,B4,T1"),
  ])
  expect snapshot.days_left() == ["B3 8.75", "B4 9.25", "B1 9.75", "B2 10.75"]
}

test "an order's figures are estimated even if only a stronger box's are" {
  snapshot = at_noon([(:scans, "2027-01-01 11:00,B2,")])
  expect snapshot.orders[0].left == Figure { life: units.life_of(9.75), is_estimated: true }
}

test "an order lists just its own boxes, with the lowest forecast first" {
  // B2 has a day more than B1 now, but it has just gone into the hall.
  snapshot =
    at_noon([(:scans, "2027-01-01 12:00,B2,Hall"), (:boxes, "B4,Rose,2027-01-01 00:00,5,")])
  expect snapshot.orders.map(line => snapshot.names_in(line)) == [["B2", "B1"], ["B3"]]
}

test "a delivered box is starred for a move before its delivery, and not for one after" {
  delivered: List<(Sheet, Str)> = [
    (:orders, "O3,Cy,2027-01-02 00:00,8,2027-01-01 06:00"),
    (:boxes, "B4,Rose,2027-01-01 00:00,10,O3"),
    (:scans, "2027-01-01 00:00,B4,T2"),
  ]
  earlier = at_noon(delivered)
  expect at_noon(delivered + [(:scans, "2027-01-01 05:59:59,T2,Hall")]).rerouted_since(earlier)
    == Set.of<Text>(["B3", "B4"])
  expect at_noon(delivered + [(:scans, "2027-01-01 06:00,T2,Hall")]).rerouted_since(earlier)
    == Set.of<Text>(["B3"])
}

test "a line from the future doesn't count, and is a problem unless a clock is just a little fast" {
  snapshot = at_noon([
    (:scans, "2072-01-01 06:00,T1,Hall\n2027-01-01 12:05,T2,Hall\n2027-01-01 12:06,B3,Hall"),
    (:temperatures, "9999-12-31 23:59:59,Store,20"),
  ])
  expect snapshot.days_left() == at_noon([]).days_left()
  expect snapshot.problems.map(problem => problem.describe()) == [
    "scans.csv: B3 has a line that's dated in the future, and doesn't count yet",
    "scans.csv: T1 has a line that's dated in the future, and doesn't count yet",
    "temperatures.csv: Store has a line that's dated in the future, and doesn't count yet",
  ]
}

test "an unloading from the future doesn't count either, and its trolley is listed once" {
  move = each("", "\n2072-01-01 07:00,T1,Hall")
  snapshot = at_noon([(:scans, "2027-01-01 12:05,T2,unloaded\n2027-01-01 12:06,T1,unloaded{move}")])
  expect snapshot.boxes == at_noon([]).boxes
  expect snapshot.problems.map(problem => problem.describe())
    == ["scans.csv: T1 has a line that's dated in the future, and doesn't count yet"]
}

test "a packing time that's far ahead is listed in local time, even in the last year there is" {
  nairobi = zone.parse_posix("EAT-3") else panic("that's a zone")
  (packed, shown) = each(
    ("2028-01-01T00:00Z", "2028-01-01 03:00:00"),
    ("9999-12-31 23:59:59", "9999-12-31 23:59:59"),
    ("9999-12-31T23:59:59Z", "9999-12-31 23:59:59"),  // Local times end there.
  )
  files = samples.files_with([(:boxes, "B4,Rose,{packed},9,"), (:scans, "2027-01-01 00:00,B4,T1")])
  snapshot = snapshot_of(Records.read(files, nairobi))
  expect snapshot.problems.map(problem => problem.describe())
    == ["boxes.csv: B4 has been scanned, but isn't packed until {shown}"]
}

type Nudge = Int where -2 <= it <= 2

table Lead | seconds: Int {
  just_now | 0
  a_day    | 86_400
  a_year   | 31_536_000
  ages     | 250_000_000_000
}

table Target | name_in_scan: Str {
  trolley    | "T1"
  room       | "Hall"
  mistyped   | "Hal"
  nowhere    | ""
}

// Each scan is within a few seconds of now.
data Planned { lead: Lead, nudge: Nudge, scans: List<(Nudge, Target)>, has_order: Bool }

fn after_noon(seconds: Int) -> Text {
  utc.format("%F %T", Moment.from_seconds(at("12:00") + seconds))
}

test "a box is listed once if its scans count over a day before it's packed, and else never" (
  boxes: [Planned; 3],
) {
  var lines = List<(Sheet, Text)>(), expected = List<Text>()
  for number, box in boxes {
    (name, ahead) = ("C{number}", box.lead.seconds + box.nudge)
    lines.push(
      (:boxes, "{name},Rose,{after_noon(ahead)},9,{if box.has_order { "O1" } else { "" }}")
    )
    for (nudge, target) in box.scans {
      lines.push((:scans, "{after_noon(nudge)},{name},{target.name_in_scan}"))
    }

    if ahead > 24 * 3600 and box.scans.any(((nudge, _)) => nudge <= 0) {
      expected.push("{name} has been scanned, but isn't packed until {after_noon(ahead)}")
    }
  }

  problems = at_noon(lines.map(line => (line.0, line.1[..]))).problems
  expect problems.filter(problem => problem.sheet is :boxes).map(problem => copy problem.message)
    == expected
}

type Second = Int where 0 <= it < 1200
type Degrees = Int where -1 <= it <= 21
type Period = Int where 1 <= it <= 4

// The store is as warm as its latest change. If there's a period, its thermometer also repeats
// that.
fn store_readings(changes: [(Second, Degrees)], period: Period?) -> Text {
  by_second = Map.of_pairs(changes)
  var lines = "", degrees: Degrees = 2
  for second in 1..1200 {
    degrees = by_second.get(second) else degrees
    if by_second.has(second) or (period is some(seconds) and second % seconds == 0) {
      lines.add("{after_noon(second - 1200)},Store,{degrees}\n")
    }
  }

  lines
}

test "a thermometer that repeats itself changes no figure" (
  changes: List<(Second, Degrees)>,
  period: Period,
  packed: Second,
  moves: [(Second, Target); 2],
) {
  box = "B4,Rose,{after_noon(packed - 1200)},9,O2"
  scans = moves.map(((second, into)) => "{after_noon(second - 1200)},B4,{into.name_in_scan}")
  lines: List<(Sheet, Str)> =
    [(:boxes, box), (:scans, "2027-01-01 00:00,B4,T2")] + scans.map(scan => (Sheet.scans, scan[..]))
  seldom = at_noon(lines + [(:temperatures, store_readings(changes, none))])
  often = at_noon(lines + [(:temperatures, store_readings(changes, period))])
  expect often.boxes == seldom.boxes and often.orders == seldom.orders
}
