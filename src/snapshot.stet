// The whole ledger at one moment, with the most urgent orders and boxes first.
import parallel
import ./catalog { Catalog, FlowerBox, Order }
import ./figure { Figure }
import ./freshness { Account, Status, account, status }
import ./ledger { Policy }
import ./meter { Meters, meters_by_flower, meters_match_flower }
import ./records { Records }
import ./sheet { Problem }
import ./units { Days, Instant }

// `status` is what its order's would be with this box alone. It's none for a box with no order.
pub data BoxLine { box: FlowerBox, account: Account, status: Status? }

// `boxes` are positions in the snapshot's, lowest forecast first. The figures are the lowest of
// theirs, and are estimated if any of theirs is, since that box may really be the weakest.
pub data OrderLine {
  order: Order,
  status: Status,
  boxes: List<Size>,
  left: Figure?,
  forecast: Figure?,
}

pub data Snapshot {
  records: Frozen<Records>,
  policy: Policy,
  now: Instant,
  boxes: List<BoxLine>,
  orders: List<OrderLine>,
  problems: List<Problem>,
}

// The box is charged for its own journey, until its own order is delivered.
pub spec fn BoxLine.is_true(self, records: Records, policy: Policy, now: Instant) -> Bool {
  journey = records.own_journey(@box, policy) else return false
  name = @box.order else return @account.is_true(journey, @box, none, now)
  @account.is_true(journey, @box, records.catalog.orders.get(name), now)
}

// These are the positions of all the boxes that are meant for this order, once each.
pub spec fn are_members(positions: [Size], boxes: [BoxLine], order: Text) -> Bool {
  (every at in positions { at < boxes.size }) and every at in 0..boxes.size {
    positions.count_of(at) == if boxes[at].box.order == order { 1 } else { 0 }
  }
}

// The figure has the lowest of their lives, and is marked if any of them is.
pub spec fn is_lowest(figure: Figure?, figures: [Figure]) -> Bool {
  known = figure else return figures.is_empty()
  (any each in figures { each.life == known.life })
    and (every each in figures { known.life <= each.life })
    and known.is_estimated == any each in figures { each.is_estimated }
}

pub spec fn OrderLine.sums_up(self, boxes: [BoxLine]) -> Bool {
  if not (every at in @boxes { at < boxes.size }) { return false }
  own = @boxes.map(at => boxes[at].account)
  is_lowest(@left, own.map(box => box.left))
    and is_lowest(@forecast, own.map(box => box.forecast))
    and every i in 1..own.size { own[i - 1].forecast.life <= own[i].forecast.life }
}

// The most urgent status comes first, and within a status the order that's due soonest.
pub spec fn is_ranked(orders: [OrderLine]) -> Bool {
  every i in 1..orders.size {
    Int(orders[i - 1].status) < Int(orders[i].status)
      or (orders[i - 1].status == orders[i].status
        and orders[i - 1].order.due <= orders[i].order.due)
  }
}

// Nothing is carried over from an earlier snapshot, so it can't matter when a line arrived.
pub fn Snapshot.new(
  records: Frozen<Records>,
  policy: Policy,
  margin: Days,
  now: Instant,
) -> Snapshot {
  spec catalog = records.catalog

  // Every box is listed once, with the account that it should have.
  claim is_permutation(result.boxes.map(line => line.box), catalog.boxes.values())
  claim every line in result.boxes { line.is_true(records.value, policy, now) }

  // Every order is listed once, and is judged by all of its own boxes and no others.
  claim is_permutation(result.orders.map(line => line.order), catalog.orders.values())
  claim every line in result.orders { are_members(line.boxes, result.boxes, line.order.name) }
  claim every line in result.orders {
    line.status == status(line.order, accounts_at(line.boxes, result.boxes), margin, now)
  }

  claim every line in result.orders { line.sums_up(result.boxes) }
  claim is_ranked(result.orders)
  claim identical(result.records, records) and result.policy == policy and result.now == now

  boxes = box_lines(records.value, policy, margin, now)
  orders = order_lines(records.catalog, boxes, margin, now)
  Snapshot { records, policy, now, boxes, orders, problems: records.value.problems_at(now) }
}

fn box_lines(records: Records, policy: Policy, margin: Days, now: Instant) -> List<BoxLine> {
  claim is_permutation(result.map(line => line.box), records.catalog.boxes.values())
  claim every line in result { line.is_true(records, policy, now) }

  meters = meters_by_flower(records, policy, now)
  var lines = parallel.map(
    records.catalog.boxes.values(),
    box => box_line(records, meters[box.flower], box, policy, margin, now),
  )
  spec unsorted = lines
  prove unsorted.map(line => line.box) == records.catalog.boxes.values()
  lines.sort_by(line => (line.account.stage is :delivered, line.account.left.life))
  lines
}

fn box_line(
  records: Records,
  meters: Meters,
  box: FlowerBox,
  policy: Policy,
  margin: Days,
  now: Instant,
) -> BoxLine {
  proved require meters_match_flower(meters, box.flower, records, policy)
  claim result.box == box and result.is_true(records, policy, now)

  order = records.order_of(box)
  charged = account(records.journey(box, policy), meters, box, order, now)
  BoxLine {
    box,
    account: charged,
    status: order.map(known => status(known, [charged], margin, now)),
  }
}

fn order_lines(catalog: Catalog, boxes: [BoxLine], margin: Days, now: Instant) -> List<OrderLine> {
  claim is_permutation(result.map(line => line.order), catalog.orders.values())
  claim every line in result { are_members(line.boxes, boxes, line.order.name) }
  claim every line in result {
    line.status == status(line.order, accounts_at(line.boxes, boxes), margin, now)
  }

  claim every line in result { line.sums_up(boxes) }
  claim is_ranked(result)

  members = members_by_order(boxes)
  var lines = catalog.orders.map(
    (name, order) => order_line(order, members.get(name) else [], boxes, margin, now)
  )
  spec unsorted = lines
  prove unsorted.map(line => line.order) == catalog.orders.values()
  lines.sort_by(line => (Int(line.status), line.order.due))
  lines
}

fn members_by_order(boxes: [BoxLine]) -> Map<Text, List<Size>> {
  claim every name: Text { are_members(result.get(name) else [], boxes, name) }

  var members = Map<Text, List<Size>>()
  for at, line in boxes {
    invariant every name: Text { are_members(members.get(name) else [], boxes[..at], name) }

    if line.box.order is some(name) { members.get_or_insert(name, []).push(at) }
  }

  members
}

fn accounts_at(positions: [Size], boxes: [BoxLine]) -> List<Account> {
  claim result.size == positions.size
  claim every i, at in positions { at < boxes.size and result[i] == boxes[at].account }

  positions.map(at => copy boxes[at].account)
}

fn order_line(
  order: Order,
  take members: List<Size>,
  boxes: [BoxLine],
  margin: Days,
  now: Instant,
) -> OrderLine {
  proved require are_members(members, boxes, order.name)
  claim result.order == order and are_members(result.boxes, boxes, order.name)
  claim result.status == status(order, accounts_at(result.boxes, boxes), margin, now)
  claim result.sums_up(boxes)

  members.sort_by_int(at => boxes[at].account.forecast.life)
  accounts = accounts_at(members, boxes)
  OrderLine {
    order,
    status: status(order, accounts, margin, now),
    boxes: members,
    left: lowest(accounts.map(each => each.left)),
    forecast: lowest(accounts.map(each => each.forecast)),
  }
}

fn lowest(figures: [Figure]) -> Figure? {
  claim is_lowest(result, figures)

  weakest = try figures.min_by(figure => figure.life)
  Figure { life: weakest.life, is_estimated: figures.any(figure => figure.is_estimated) }
}

pub fn Snapshot.find_order(self, name: Str) -> read OrderLine? {
  @orders.first_where(line => line.order.name == name)
}

pub fn Snapshot.find_box(self, name: Str) -> read BoxLine? {
  @boxes.first_where(line => line.box.name == name)
}

pub fn Snapshot.has_newly_overdue_order(self, later: Instant) -> Bool {
  @orders.any(line => line.order.is_overdue(later) and not line.order.is_overdue(@now))
}

// Returns the names of the boxes that have been somewhere, or are somewhere now, that isn't where
// the scans that counted in `earlier` put them.
pub fn Snapshot.relocated_since(self, earlier: Snapshot) -> Set<Text> {
  claim every name: Text {
    result.has(name) == any line in @boxes {
      end = line.account.until + if line.account.stage is :on_its_way { 1 } else { 0 }
      line.box.name == name
        and @records.scans.relocates_in_some_second(
          earlier.records.scans, earlier.now, name, line.box.packed, end,
        )
    }
  }

  var names = Set<Text>()
  for line in @boxes {
    // The present second hasn't been charged, but the forecast goes by it.
    end = line.account.until + if line.account.stage is :on_its_way { 1 } else { 0 }
    name = line.box.name
    if @records.scans.relocates(earlier.records.scans, earlier.now, name, line.box.packed, end) {
      names.add(name)
    }
  }

  names
}
