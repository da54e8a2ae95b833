import ./samples { Target, after_noon, at_noon }
import ./sheet { Sheet }

type Second = Int where 0 <= it < 1200
type Degrees = Int where -1 <= it <= 21
type Period = Int where 1 <= it <= 4

// The store is as warm as its latest change. If there's a period, its thermometer also repeats
// that.
fn store_readings(changes: [(Second, Degrees)], period: Period?) -> Text {
  by_second = Map.of_pairs(changes)
  var lines = "", degrees: Degrees = 2
  for second in 1..1200 {
    degrees = by_second.get(second) else degrees
    if by_second.has(second) or (period is some(seconds) and second % seconds == 0) {
      lines.add("{after_noon(second - 1200)},Store,{degrees}\n")
    }
  }

  lines
}

test "a thermometer that repeats itself changes no figure" (
  changes: List<(Second, Degrees)>,
  period: Period,
  packed: Second,
  moves: [(Second, Target); 2],
) {
  box = "B4,Rose,{after_noon(packed - 1200)},9,O2"
  scans = moves.map(((second, into)) => "{after_noon(second - 1200)},B4,{into.name_in_scan}")
  lines: List<(Sheet, Str)> =
    [(:boxes, box), (:scans, "2027-01-01 00:00,B4,T2")] + scans.map(scan => (Sheet.scans, scan[..]))
  seldom = at_noon(lines + [(:temperatures, store_readings(changes, none))])
  often = at_noon(lines + [(:temperatures, store_readings(changes, period))])
  expect often.boxes == seldom.boxes and often.orders == seldom.orders
}
