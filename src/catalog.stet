// What the exporter has: its places, aging tables, orders and boxes.
import ./aging { AgingTable }
import ./route { Route }
import ./units { Days, Instant }

pub type PlaceKind = trolley | room | truck

// `promised` is the vase days that each box should have left when it's delivered. Orders can share
// a route.
pub data Order {
  name: Text,
  customer: Text,
  due: Instant,
  promised: Days,
  delivered: Instant? = none,
  route: Frozen<Route>? = none,
}

// `vase_days` is what the box had when it was packed.
pub data FlowerBox {
  name: Text,
  flower: Text,
  packed: Instant,
  vase_days: Days,
  order: Text? = none,
}

// Each map's key is a name. Every box's flower has a table.
pub type Catalog {
  pub places: Map<Text, PlaceKind> = Map(),
  pub tables: Map<Text, AgingTable> = Map(),
  pub readonly orders: Map<Text, Order> = Map(),
  pub readonly boxes: Map<Text, FlowerBox> = Map(),
}
  claim every name, order in @orders { order.name == name }
  claim every name, box in @boxes { box.name == name }

  // No box is meant for an order that's missing from the screen.
  claim every _, box in @boxes {
    if box.order is some(name) { @orders.has(name) }
  }

pub fn Catalog.new() -> Catalog { Catalog {} }

pub fn Catalog.add_order(edit self, take order: Order) {
  require not @orders.has(order.name)

  name = copy order.name
  @orders[name] = order
}

pub fn Catalog.add_box(edit self, take box: FlowerBox) {
  require not @boxes.has(box.name)
  require if box.order is some(wanted) { @orders.has(wanted) }

  name = copy box.name
  @boxes[name] = box
}

pub fn Order.is_delivered(self, now: Instant) -> Bool { @delivered is some(time) and time <= now }

pub fn Order.is_overdue(self, now: Instant) -> Bool { @due < now and not @is_delivered(now) }

// A box is charged from its packing until now, or until its order was delivered.
pub fn FlowerBox.charged_until(self, order: Order?, now: Instant) -> Instant {
  max(@packed, min(now, order?.delivered else now))
}
