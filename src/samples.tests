// A small exporter, for the tests of several modules.
import system { FakeDisk }
import zone { Zone }
import ./ledger { Conditions, Policy }
import ./records { Files, Records }
import ./sheet { Sheet }
import ./snapshot { Snapshot }
import ./timeline { Event, Timeline }
import ./times { parse_time }
import ./units { Instant }

pub const utc = Zone.new_utc()

pub const policy = Policy {
  cautious_rate: 6,
  reading_lasts_seconds: 24 * 3600,
  leeway_seconds: 2 * 3600,
}

// A rose loses half a day each day in the store, and 4 in the hall. B1 and B2 ride on T1, and B3 on
// T2. Both trolleys are in the store.
pub table sample(sheet: Sheet) -> Str {
  :places       => """
    place,kind
    Store,room
    Hall,room
    Truck,truck
    T1,trolley
    T2,trolley
    """
  :aging        => """
    flower,celsius,rate
    Rose,20,4
    Rose,2,0.5
    """
  :routes       => """
    route,hours_before_due,place,celsius
    R,0,Truck,2
    R,24,Store,2
    R,18,Hall,20
    """
  :orders       => """
    order,customer,due,promised_days,delivered
    O1,Ann,2027-01-03 00:00,8,
    O2,Bo,2027-01-02 12:00,7,
    """
  :boxes        => """
    box,flower,packed,vase_days,order
    B1,Rose,2027-01-01 00:00,10,O1
    B2,Rose,2027-01-01 00:00,11,O1
    B3,Rose,2027-01-01 00:00,9,O2
    """
  :scans        => """
    time,item,into
    2027-01-01 00:00,B1,T1
    2027-01-01 00:00,B2,T1
    2027-01-01 00:00,B3,T2
    2027-01-01 00:00,T1,Store
    2027-01-01 00:00,T2,Store
    """
  :temperatures => """
    time,place,celsius
    2027-01-01 00:00,Store,2
    2027-01-01 00:00,Hall,20
    """
}

fn sample_file(sheet: Sheet) -> List<u8> { concat([sample(sheet), "\n"]) }

// Returns the sample's files, with these lines added. No order can name a route, so there's only a
// routes.csv if a line is added to it.
pub fn files_with(lines: [(Sheet, Str)]) -> Files {
  required = Sheet.all.filter(sheet => sheet is not :routes)
  var files: Files = Map.of(required, sheet => (sheet, sample_file(sheet)))
  for (sheet, line) in lines {
    files.get_or_insert(sheet, sample_file(sheet)).extend("{line}\n")
  }

  files
}

// The same, but O1 is on the route R, and an order that's added has a last cell for its route.
pub fn routed_files_with(lines: [(Sheet, Str)]) -> Files {
  var files = files_with(lines)
  if not files.has(:routes) { files[:routes] = sample_file(:routes) }
  files[:orders] = concat([
    "{Sheet.orders.columns},route\nO1,Ann,2027-01-03 00:00,8,,R\nO2,Bo,2027-01-02 12:00,7,,\n",
    lines.filter(line => line.0 is :orders).map(line => "{line.1}\n").join(""),
  ])
  files
}

pub fn records_with(lines: [(Sheet, Str)]) -> Records { Records.read(files_with(lines), utc) }

// Takes a time on the sample's first day, such as "12:00".
pub fn at(time: Str) -> Instant {
  parse_time("2027-01-01 {time}", utc) catch _ { panic("that's a time") }
}

pub fn conditions_at_noon(records: Records, name: Str) -> Conditions {
  box = records.catalog.boxes.get(name) else panic("it's in the sample")
  records.journey(box, policy).conditions(at("12:00"))
}

pub fn complaints(records: Records) -> List<Text> {
  records.problems.map(problem => problem.describe())
}

pub fn snapshot_of(take records: Records, time: Str = "12:00", rules: Policy = policy) -> Snapshot {
  Snapshot.new(Frozen.of(records), rules, 0.5, at(time))
}

pub fn at_noon(lines: [(Sheet, Str)]) -> Snapshot { snapshot_of(records_with(lines)) }

pub fn routed_at_noon(lines: [(Sheet, Str)]) -> Snapshot {
  snapshot_of(Records.read(routed_files_with(lines), utc))
}

// The sample's files are in the folder "data".
pub fn sample_disk() -> FakeDisk {
  var disk = FakeDisk.new()
  for sheet, contents in files_with([]) { disk.files["data/{sheet.file_name()}"] = contents }
  disk
}

pub fn events<T: Copy + Owned>(pairs: [(Instant, T)]) -> Timeline<T> {
  Timeline.new(pairs.map(((time, value)) => Event { time, value }))
}

pub fn after_noon(seconds: Int) -> Text {
  utc.format("%F %T", Moment.from_seconds(at("12:00") + seconds))
}

// What a box may be scanned into.
pub table Target | name_in_scan: Str {
  trolley        | "T1"
  room           | "Hall"
  mistyped       | "Hal"
  nowhere        | ""
}
