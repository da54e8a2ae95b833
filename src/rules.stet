// The rules in NOTES.md, proved of a whole snapshot. They're stated from the records and each
// second's rate alone, so they don't trust the code that finds a box's table or an order's boxes.
import ./catalog { FlowerBox, Order }
import ./ledger { Policy }
import ./records { Records }
import ./snapshot { OrderLine, Snapshot }
import ./units { Days, Instant }

// The box is packed and has the promised days. Unless it has been delivered, it will still have
// them when the order is due, at its present rate.
spec fn keeps_promise(
  records: Records,
  policy: Policy,
  box: FlowerBox,
  order: Order,
  now: Int,
) -> Bool {
  journey = records.own_journey(box, policy) else return false
  spare = (box.vase_days.units - order.promised.units) * 864_000
  if order.delivered is some(time) and time <= now {
    return box.packed <= now and journey.lost_between(box.packed, max(box.packed, time)) <= spare
  }

  to_come = journey.pace_at(now).rate.units * max(order.due - now, 0)
  box.packed <= now and journey.lost_between(box.packed, now) + to_come <= spare
}

// Rule 5. No customer is let down by an order that says "on track" or "delivered".
pub proof fn safe_orders_keep_their_promise(
  records: Frozen<Records>,
  policy: Policy,
  margin: Days,
  now: Instant,
  line: OrderLine,
  name: Text,
) {
  claim if Snapshot.new(records, policy, margin, now) returns snapshot
      and snapshot.orders.has(line)
      and line.status is :on_track | :delivered
      and records.catalog.boxes.get(name) is some(box)
      and box.order == line.order.name {
    keeps_promise(records.value, policy, box, line.order, now)
  }

  if Snapshot.new(records, policy, margin, now) returns snapshot
      and snapshot.orders.has(line)
      and line.status is :on_track | :delivered
      and records.catalog.boxes.get(name) is some(box)
      and box.order == line.order.name {
    prove snapshot.orders.map(each => each.order).has(line.order)
    prove records.catalog.orders.values().has(line.order)
    prove records.catalog.orders.get(line.order.name) == line.order
    prove records.catalog.boxes.values().has(box)
    prove snapshot.boxes.map(each => each.box).has(box)
    prove any each in snapshot.boxes { each.box == box }
    if snapshot.boxes.find_where(each => each.box == box) is some(at) {
      prove line.boxes.count_of(at) == 1
      prove line.boxes.has(at)
      charged = snapshot.boxes[at].account
      prove charged.stage != :not_packed and charged.left >= line.order.promised.units * 864_000
      prove if line.status is :on_track { charged.forecast >= line.order.promised.units * 864_000 }
      prove (line.status is :delivered) == (line.order.delivered is some(time) and time <= now)
      prove keeps_promise(records.value, policy, box, line.order, now)
    }
  }
}
