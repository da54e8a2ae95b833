// Turns the files into the catalog, the scans and the readings.
import zone { Zone }
import ./aging { AgingRow, AgingTable }
import ./catalog { Catalog, FlowerBox, Order, PlaceKind }
import ./checks
import ./ledger { Journey, Policy, Readings }
import ./route { Leg, Route }
import ./scan_line { ScanLine, unloading_word }
import ./scans { Holder, Scans, Unloading }
import ./sheet { BadRow, Problem, Row, Sheet, SheetReader, half_written }
import ./timeline { Event, Timeline }
import ./units { Celsius, Hours, Instant }

// The contents of every file. Only routes.csv may be absent.
pub type Files = Map<Sheet, List<u8>>

// `local` is the zone that the files' times were read in.
pub data Records {
  catalog: Catalog,
  scans: Scans,
  readings: Readings,
  problems: List<Problem>,
  local: Zone,
}

// A bad line in a log is only listed, since the next one may be good. Anywhere else it's a failure,
// because a box that's left out could make its order look safe.
pub fn Records.read(files: Files, local: Zone) -> Records {
  (catalog, catalog_problems) = read_catalog(files, local)
  (scans, scan_problems) = read_scans(files, catalog, local)
  (readings, reading_problems) = read_readings(files, catalog, local)
  problems = catalog_problems + scan_problems + reading_problems
  Records { catalog, scans, readings, problems, local }
}

// A box goes by its own scans, and ages by its own flower's table.
pub spec fn Records.own_journey(self, box: FlowerBox, policy: Policy) -> Journey? {
  aging = try @catalog.tables.get(box.flower)
  Journey { box: box.name, aging, scans: @scans, readings: @readings, policy }
}

pub fn Records.journey(self, box: FlowerBox, policy: Policy) -> Journey {
  claim @own_journey(box, policy) is some(own) and identical(result, own)

  aging = @catalog.tables.get(box.flower) else panic("a box is only read if its flower has a table")
  Journey { box: box.name, aging, scans: @scans, readings: @readings, policy }
}

// Some lines are only a problem until their time comes.
pub fn Records.problems_at(self, now: Instant) -> List<Problem> {
  @problems + checks.future_dates(@catalog, @scans, @readings, @local, now)
}

pub fn Records.order_of(self, box: FlowerBox) -> read Order? { @catalog.orders.get(try box.order) }

fn reader(files: Files, sheet: Sheet) -> SheetReader {
  SheetReader.new(sheet, files.get(sheet) else panic("every file was read"))
}

fn unlisted(name: Str, sheet: Sheet) -> BadRow {
  BadRow { message: "{name} isn't in {sheet.file_name()}" }
}

fn repeated(name: Str) -> BadRow { BadRow { message: "{name} is listed twice" } }

fn read_catalog(files: Files, local: Zone) -> (Catalog, List<Problem>) {
  var catalog = Catalog.new()
  reader(files, :places).each_row_or_fail(row => add_place(edit catalog, row))
  reader(files, :aging).each_row_or_fail(row => add_rate(edit catalog, row))
  routes = read_routes(files, catalog)
  problems = read_orders(edit catalog, files, routes, local)
  reader(files, :boxes).each_row_or_fail(row => add_box(edit catalog, row, local))
  (catalog, problems)
}

fn add_place(edit catalog: Catalog, row: Row) {
  name = row.name("place")
  if catalog.places.has(name) { fail repeated(name) }
  if name == unloading_word {
    fail BadRow { message: "a place can't be called {name}, since that word unloads a trolley" }
  }

  catalog.places[name] = PlaceKind.from_name(row.text("kind").lower_ascii())
    else fail BadRow { message: "kind has to be trolley, room or truck" }
}

fn add_rate(edit catalog: Catalog, row: Row) {
  flower = row.name("flower")
  rate = AgingRow { celsius: row.celsius("celsius"), rate: row.rate("rate") }
  if edit catalog.tables.get(flower) is some(known) {
    if not known.add(rate) { fail repeated("{flower} at {row.text("celsius")} °C") }
  } else {
    catalog.tables[flower] = AgingTable.new(rate)
  }
}

type Routes = Map<Text, Frozen<Route>>

fn read_routes(files: Files, catalog: Catalog) -> Routes {
  var legs = Map<Text, Map<Hours, Leg>>(), routes: Routes = Map()
  if not files.has(:routes) { return routes }
  reader(files, :routes).each_row_or_fail(row => {
    (name, leg) = (row.name("route"), read_leg(catalog, row))
    edit by_end = legs.get_or_insert(name, Map())
    if by_end.has(leg.hours_before_due) {
      fail BadRow { message: "{name} has two legs that end at {row.text("hours_before_due")}" }
    }

    by_end[leg.hours_before_due] = leg
  })

  for name, by_end in legs {
    route = Route.of(name, by_end.values())
      else fail Problem { sheet: :routes, message: "{name} has no leg that ends at 0" }
    routes[name] = Frozen.of(route)
  }

  routes
}

fn read_leg(catalog: Catalog, row: Row) -> Leg {
  var leg = Leg { hours_before_due: row.hours("hours_before_due") }
  place = row.text("place")
  if not place.is_empty() {
    check_site(catalog, place)
    leg.place = place
  }

  if not row.text("celsius").is_empty() { leg.celsius = row.celsius("celsius") }
  leg
}

fn check_site(catalog: Catalog, name: Str) {
  if catalog.places.get(name) is not some(:room | :truck) {
    fail BadRow { message: "{name} isn't a known room or truck" }
  }
}

// Only orders.csv has a column that may be left out.
fn read_orders(edit catalog: Catalog, files: Files, routes: Routes, local: Zone) -> List<Problem> {
  var orders = reader(files, :orders)
  has_route_column = orders.use_column("route")
  orders.each_row_or_fail(row => {
    route_name = if has_route_column { row.text("route") } else { "" }
    add_order(edit catalog, row, route_name, routes, local)
  })

  checks.unused_routes(not routes.is_empty(), has_route_column)
}

fn add_order(edit catalog: Catalog, row: Row, route_name: Str, routes: Routes, local: Zone) {
  name = row.name("order")
  if catalog.orders.has(name) { fail repeated(name) }
  var route: Frozen<Route>? = none
  if not route_name.is_empty() {
    route = routes.get(route_name) else fail unlisted(route_name, :routes)
  }

  catalog.add_order(Order {
    name,
    customer: row.text("customer"),
    due: row.time("due", local),
    promised: row.days("promised_days"),
    delivered: if row.text("delivered").is_empty() { none } else { row.time("delivered", local) },
    route,
  })
}

fn add_box(edit catalog: Catalog, row: Row, local: Zone) {
  var box = FlowerBox {
    name: row.name("box"),
    flower: row.name("flower"),
    packed: row.time("packed", local),
    vase_days: row.days("vase_days"),
  }

  if catalog.boxes.has(box.name) { fail repeated(box.name) }
  if catalog.places.has(box.name) {
    fail BadRow { message: "{box.name} is also the name of a place" }
  }

  if not catalog.tables.has(box.flower) { fail unlisted(box.flower, :aging) }

  order_name = row.text("order")
  if not order_name.is_empty() {
    order = catalog.orders.get(order_name) else fail unlisted(order_name, :orders)
    if order.delivered is some(time) and time < box.packed {
      fail BadRow { message: "{box.name} was packed after {order.name} was delivered" }
    }

    box.order = order.name
  }

  catalog.add_box(box)
}

fn read_scans(files: Files, catalog: Catalog, local: Zone) -> (Scans, List<Problem>) {
  var log = ScanLog {}, doubted = List<Problem>()
  first_packed = catalog.boxes.map((_, box) => box.packed).min()
  skipped = reader(files, :scans).each_row_or_skip(row => {
    scan = ScanLine.read(row, catalog, local)
    if checks.doubtful_scan(row, scan, first_packed) is some(problem) { doubted.push(problem) }
    log.add(scan)
  })

  scans = log.into_scans()
  var by_line = skipped + doubted
  by_line.sort_by_int(problem => problem.line else panic("a row's problem has its line"))
  (scans, by_line + checks.ties(scans, local))
}

// Each item's scans, in the order of their lines.
type ScanLog {
  of_boxes: Map<Text, List<Event<Holder>>> = Map(),
  of_trolleys: Map<Text, List<Event<Text?>>> = Map(),
  unloadings: Map<Text, List<Event<Unloading>>> = Map(),
}

fn ScanLog.add(edit self, take scan: ScanLine) {
  (item, time) = (scan.item, scan.time)
  match take scan.action {
    :move_box(holder) => @of_boxes.get_or_insert(item, []).push(Event { time, value: holder })
    :move_trolley(site) => @of_trolleys.get_or_insert(item, []).push(Event { time, value: site })
    :unload_trolley => @unloadings.get_or_insert(item, []).push(Event { time, value: Unloading {} })
  }
}

fn ScanLog.into_scans(take self) -> Scans {
  ScanLog { of_boxes, of_trolleys, unloadings } = take self
  Scans {
    of_boxes: timelines(of_boxes),
    of_trolleys: timelines(of_trolleys),
    unloadings: timelines(unloadings),
  }
}

fn timelines<T: Copy + Owned>(take events: Map<Text, List<Event<T>>>) -> Map<Text, Timeline<T>> {
  var by_name = Map<Text, Timeline<T>>()
  for name, list in take events { by_name[name] = Timeline.new(list) }
  by_name
}

fn read_readings(files: Files, catalog: Catalog, local: Zone) -> (Readings, List<Problem>) {
  var by_site = Map<Text, List<Event<Celsius>>>()
  skipped = reader(files, :temperatures).each_row_or_skip(row => {
    // 25 °C would pass for 2.
    if not row.has_line_break { fail BadRow { message: "{half_written}, and doesn't count" } }
    site = row.name("place")
    check_site(catalog, site)
    reading = Event { time: row.time("time", local), value: row.rounded_celsius("celsius") }
    by_site.get_or_insert(site, []).push(reading)
  })

  // Of a site's readings in one second, this puts the warmest last, and so in force.
  for _, edit readings in by_site { readings.sort_by_int(reading => reading.value.units) }
  (timelines(by_site), skipped)
}
