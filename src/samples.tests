// A small exporter, for the tests of several modules.
import zone { Zone }
import ./ledger { Policy }
import ./records { Files, Records }
import ./sheet { Sheet, parse_time }
import ./units { Instant }

pub const utc = Zone.new_utc()

pub const policy = Policy {
  cautious_rate: 6,
  reading_lasts_seconds: 24 * 3600,
  leeway_seconds: 2 * 3600,
}

// A rose loses half a day each day in the store, and 4 in the hall. B1 and B2 ride on T1, and B3 on
// T2. Both trolleys are in the store.
pub table sample(sheet: Sheet) -> Str {
  :places       => """
    place,kind
    Store,room
    Hall,room
    Truck,truck
    T1,trolley
    T2,trolley
    """
  :aging        => """
    flower,celsius,rate
    Rose,20,4
    Rose,2,0.5
    """
  :routes       => """
    route,hours_before_due,place,celsius
    R,0,Truck,2
    R,24,Store,2
    R,18,Hall,20
    """
  :orders       => """
    order,customer,due,promised_days,delivered
    O1,Ann,2027-01-03 00:00,8,
    O2,Bo,2027-01-02 12:00,7,
    """
  :boxes        => """
    box,flower,packed,vase_days,order
    B1,Rose,2027-01-01 00:00,10,O1
    B2,Rose,2027-01-01 00:00,11,O1
    B3,Rose,2027-01-01 00:00,9,O2
    """
  :scans        => """
    time,item,into
    2027-01-01 00:00,B1,T1
    2027-01-01 00:00,B2,T1
    2027-01-01 00:00,B3,T2
    2027-01-01 00:00,T1,Store
    2027-01-01 00:00,T2,Store
    """
  :temperatures => """
    time,place,celsius
    2027-01-01 00:00,Store,2
    2027-01-01 00:00,Hall,20
    """
}

fn every_file_with(lines: [(Sheet, Str)]) -> Files {
  var files: Files = Map.of(Sheet.all, sheet => (sheet, concat([sample(sheet), "\n"])))
  for (sheet, line) in lines { files.get_or_insert(sheet, []).extend("{line}\n") }
  files
}

// Returns the sample's files, with these lines added. No order can name a route, so routes.csv is
// left out unless a line is added to it.
pub fn files_with(lines: [(Sheet, Str)]) -> Files {
  var files = every_file_with(lines)
  files.retain((sheet, _) => sheet is not :routes or lines.any(line => line.0 is :routes))
  files
}

// The same, but O1 is on the route R, and an order that's added has a last cell for its route.
pub fn routed_files_with(lines: [(Sheet, Str)]) -> Files {
  var files = every_file_with(lines)
  files[:orders] = concat([
    "{Sheet.orders.columns},route\nO1,Ann,2027-01-03 00:00,8,,R\nO2,Bo,2027-01-02 12:00,7,,\n",
    lines.filter(line => line.0 is :orders).map(line => "{line.1}\n").join(""),
  ])
  files
}

pub fn records_with(lines: [(Sheet, Str)]) -> Records { Records.read(files_with(lines), utc) }

// Takes a time on the sample's first day, such as "12:00".
pub fn at(time: Str) -> Instant {
  parse_time("2027-01-01 {time}", utc) catch _ { panic("that's a time") }
}
