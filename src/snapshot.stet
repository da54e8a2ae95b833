// The whole ledger at one moment, with the most urgent orders and boxes first.
import parallel
import ./catalog { FlowerBox, Order }
import ./freshness { Account, Status, account, status }
import ./ledger { Policy }
import ./records { Records }
import ./scans { Scans }
import ./sheet { Problem, Sheet }
import ./timeline { Timeline }
import ./units { Days, Instant, Life }

// A line may be this far ahead of our clock without being a problem. It counts once its time comes.
const clock_drift_seconds = 300

// `status` is what its order's would be with this box alone. It's none for a box with no order.
pub data BoxLine { box: FlowerBox, account: Account, status: Status? }

// Vase life, and whether any of what was charged to reach it is a guess.
pub data Figure { life: Life, is_estimated: Bool }

// `boxes` are positions in the snapshot's, lowest forecast first. The figures are the lowest of
// theirs, and are estimated if any of theirs is, since that box may really be the weakest.
pub data OrderLine {
  order: Order,
  status: Status,
  boxes: List<Size>,
  left: Figure?,
  forecast: Figure?,
}

pub data Snapshot {
  records: Frozen<Records>,
  policy: Policy,
  now: Instant,
  boxes: List<BoxLine>,
  orders: List<OrderLine>,
  problems: List<Problem>,
}

// Nothing is carried over from an earlier snapshot, so it can't matter when a line arrived.
pub fn Snapshot.new(
  records: Frozen<Records>,
  policy: Policy,
  margin: Days,
  now: Instant,
) -> Snapshot {
  current = records.value
  var boxes =
    parallel.map(current.catalog.boxes.values(), box => box_line(current, box, policy, margin, now))
  boxes.sort_by(line => (line.account.stage is :delivered, line.account.left))

  var members = Map<Text, List<Size>>()
  for at, line in boxes {
    if line.box.order is some(name) { members.get_or_insert(name, []).push(at) }
  }

  var orders = records.catalog.orders.map((name, order) => {
    order_line(order, members.swap_remove(name) else [], boxes, margin, now)
  })

  orders.sort_by(line => (Int(line.status), line.order.due))
  problems = records.problems
    + dated_ahead(:scans, records.scans.of_boxes, now)
    + dated_ahead(:scans, records.scans.of_trolleys, now)
    + dated_ahead(:temperatures, records.readings, now)
  Snapshot { records, policy, now, boxes, orders, problems }
}

// A scanner with the wrong year or time zone would otherwise just seem to be silent.
fn dated_ahead<T: Copy + Owned>(
  sheet: Sheet,
  timelines: Map<Text, Timeline<T>>,
  now: Instant,
) -> List<Problem> {
  timelines.filter_map((name, timeline) => {
    latest = try timeline.events.last()
    if latest.time <= now + clock_drift_seconds { return none }
    Problem {
      sheet,
      message: "{name} has a line that's dated in the future, and doesn't count yet",
    }
  })
}

fn box_line(
  records: Records,
  box: FlowerBox,
  policy: Policy,
  margin: Days,
  now: Instant,
) -> BoxLine {
  order = records.order_of(box)
  charged = account(records.journey(box, policy), box, order, now)
  BoxLine {
    box,
    account: charged,
    status: order.map(known => status(known, [charged], margin, now)),
  }
}

fn order_line(
  order: Order,
  take members: List<Size>,
  boxes: [BoxLine],
  margin: Days,
  now: Instant,
) -> OrderLine {
  members.sort_by_int(at => boxes[at].account.forecast)
  accounts = members.map(at => copy boxes[at].account)
  OrderLine {
    order,
    status: status(order, accounts, margin, now),
    boxes: members,
    left: lowest(accounts.map(each => left(each))),
    forecast: lowest(accounts.map(each => forecast(each))),
  }
}

pub fn left(box: Account) -> Figure { Figure { life: box.left, is_estimated: box.is_estimated } }

pub fn forecast(box: Account) -> Figure {
  Figure { life: box.forecast, is_estimated: box.is_forecast_estimated }
}

fn lowest(figures: [Figure]) -> Figure? {
  weakest = try figures.min_by(figure => figure.life)
  Figure { life: weakest.life, is_estimated: figures.any(figure => figure.is_estimated) }
}

pub fn Snapshot.find_order(self, name: Str) -> read OrderLine? {
  @orders.first_where(line => line.order.name == name)
}

pub fn Snapshot.find_box(self, name: Str) -> read BoxLine? {
  @boxes.first_where(line => line.box.name == name)
}

// Returns the names of the boxes whose past is different here than by the `earlier` scans.
pub fn Snapshot.rerouted_since(self, earlier: Scans) -> Set<Text> {
  var names = Set<Text>()
  for line in @boxes {
    if @records.scans.disagrees(earlier, line.box.name, line.box.packed, line.account.until) {
      names.add(line.box.name)
    }
  }

  names
}
