// The checks behind Problems. Each lists something that could be read, but may be a mistake. None
// of them changes a figure. A row that can't be read is refused by the code that reads it.
import zone { Zone }
import ./catalog { Catalog }
import ./ledger { Readings }
import ./scan_line { ScanLine }
import ./scans { Scans }
import ./sheet { Problem, Row, Sheet, half_written }
import ./timeline { Timeline }
import ./units { Instant }

// A line may be this far ahead of our clock without being a problem. It counts once its time comes.
const clock_drift_seconds = 300

// A box may be scanned this long before its packing time without being a problem.
const early_scan_seconds = 24 * 3600

// A scan may be this long before the first box was packed without being a problem.
const old_scan_days = 180

fn written(time: Instant, local: Zone) -> Text { local.format("%F %T", Moment.from_seconds(time)) }

// The column is optional, so a misnamed one would otherwise turn every route off in silence.
pub fn unused_routes(has_routes: Bool, has_route_column: Bool) -> List<Problem> {
  if not has_routes or has_route_column { return [] }
  message = "its header has no column called route, so routes.csv isn't used"
  [Problem { sheet: :orders, message }]
}

// Lists a scan once, with every doubt about it. It counts all the same.
pub fn doubtful_scan(row: Row, scan: ScanLine, first_packed: Instant?) -> Problem? {
  var doubts = List<Text>()
  if scan.is_time_repeated {
    doubts.push("the clocks repeat its time, so it was taken as the earlier")
  }

  // With the wrong year it comes before its item's other scans, and so does nothing.
  if first_packed is some(packed) and scan.time < packed - old_scan_days * 24 * 3600 {
    doubts.push("it's dated more than {old_scan_days} days before any box was packed")
  }

  if scan.has_wrong_place() {
    doubts.push("{scan.into} isn't a known place for {scan.item}, so its location became unknown")
  } else if not row.has_line_break {
    // Unlike a reading it counts, since it shows that the item left, and may have been typed.
    doubts.push("{half_written}, but it counts")
  }

  if doubts.is_empty() { return none }
  Problem { sheet: :scans, line: row.line, message: doubts.join("; ") }
}

// Lists the scans that share a second, where their order decides where an item is.
pub fn ties(scans: Scans, local: Zone) -> List<Problem> {
  conflicts(scans.of_boxes, local)
    + conflicts(scans.of_trolleys, local)
    + unloading_ties(scans, local)
}

fn conflicts<T: Equal>(scans: Map<Text, Timeline<T>>, local: Zone) -> List<Problem> {
  var problems = List<Problem>()
  for item, timeline in scans {
    for at in 1..timeline.events.size {
      time = timeline.events[at].time
      if timeline.events[at - 1].time == time
          and timeline.events[at - 1].value != timeline.events[at].value {
        when = written(time, local)
        message = "{item} went to two places at {when}, so the later line counts"
        problems.push(Problem { sheet: :scans, message })
      }
    }
  }

  problems
}

// The order of two scans in one second isn't known, so this lists the unloadings where that decides
// where a box is.
fn unloading_ties(scans: Scans, local: Zone) -> List<Problem> {
  var messages = Set<Text>()
  for box, timeline in scans.of_boxes {
    for at, scan in timeline.events {
      :trolley(trolley) = scan.value else continue
      next_scan = timeline.events.get(at + 1)?.time else Int.max_value()
      if scan.time < next_scan and scans.next_unloading(trolley, scan.time - 1) == scan.time {
        when = written(scan.time, local)
        messages.add("{trolley} was unloaded as {box} went on at {when}, so {box} counts as on it")
      }

      if scans.next_unloading(trolley, scan.time) is some(time)
          and time < next_scan
          and scans.locate(box, time - 1, time).0.site != scans.locate(box, time, time + 1).0.site {
        when = written(time, local)
        messages.add("{trolley} was unloaded as it moved at {when}, so its boxes moved too")
      }
    }
  }

  messages.map(message => Problem { sheet: :scans, message })
}

// Lists what's dated too far after `now`. Unlike the other checks, this is made for each snapshot.
pub fn future_dates(
  catalog: Catalog,
  scans: Scans,
  readings: Readings,
  local: Zone,
  now: Instant,
) -> List<Problem> {
  packed_ahead(catalog, scans, local, now)
    + dated_ahead(:scans, scans.of_boxes, now)
    + trolleys_dated_ahead(scans, now)
    + dated_ahead(:temperatures, readings, now)
}

// A box whose year is mistyped would otherwise just seem not to be packed, and keep all its days.
fn packed_ahead(catalog: Catalog, scans: Scans, local: Zone, now: Instant) -> List<Problem> {
  catalog.boxes.filter_map((name, box) => {
    if box.packed <= now + early_scan_seconds { return none }
    own_scans = try scans.of_boxes.get(name)
    if (try own_scans.events.first()).time > now { return none }
    when = written(box.packed, local)
    Problem { sheet: :boxes, message: "{name} has been scanned, but isn't packed until {when}" }
  })
}

// A scanner with the wrong year or time zone would otherwise just seem to be silent.
fn dated_ahead<T: Copy + Owned>(
  sheet: Sheet,
  timelines: Map<Text, Timeline<T>>,
  now: Instant,
) -> List<Problem> {
  timelines.filter_map((name, timeline) => {
    latest = try timeline.events.last()
    if latest.time <= now + clock_drift_seconds { return none }
    Problem {
      sheet,
      message: "{name} has a line that's dated in the future, and doesn't count yet",
    }
  })
}

// A trolley is listed once, even if it has both a move and an unloading ahead.
fn trolleys_dated_ahead(scans: Scans, now: Instant) -> List<Problem> {
  moves = dated_ahead(:scans, scans.of_trolleys, now)
  Set.of(moves + dated_ahead(:scans, scans.unloadings, now)).keys()
}
