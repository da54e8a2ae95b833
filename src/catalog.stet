// What the exporter has: its places, aging tables, orders and boxes.
import ./aging { AgingTable }
import ./units { Days, Instant }

pub type PlaceKind = trolley | room | truck

// `promised` is the vase days that each box should have left when it's delivered.
pub data Order {
  name: Text,
  customer: Text,
  due: Instant,
  promised: Days,
  delivered: Instant? = none,
}

// `vase_days` is what the box had when it was packed.
pub data FlowerBox {
  name: Text,
  flower: Text,
  packed: Instant,
  vase_days: Days,
  order: Text? = none,
}

// Each map's key is a name. Every box's flower has a table, and its order is listed.
pub data Catalog {
  places: Map<Text, PlaceKind> = Map(),
  tables: Map<Text, AgingTable> = Map(),
  orders: Map<Text, Order> = Map(),
  boxes: Map<Text, FlowerBox> = Map(),
}

pub fn Order.is_delivered(self, now: Instant) -> Bool { @delivered is some(time) and time <= now }
