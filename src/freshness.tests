import ./aging { AgingTable, AgingRow }
import ./ledger { Policy, Readings }
import ./samples { events }
import ./scans { Holder, Scans }
import ./units { days_of }

const day = 86_400

// The box starts with 10 days, in a store where it loses half a day each day. The store's only
// reading runs out after 4 days, and the cautious rate is 2.
fn account_at(now: Instant, order: Order?, packed: Instant = 0) -> Account {
  aging = AgingTable.new(AgingRow { celsius: 4, rate: 0.5 })
  scans = Scans { of_boxes: Map.of_pairs([("B1", events<Holder>([(0, :site("Store"))]))]) }
  readings: Readings = Map.of_pairs([("Store", events<units.Celsius>([(0, 4)]))])
  policy = Policy { cautious_rate: 2, reading_lasts_seconds: 4 * day, leeway_seconds: 1 }
  box = FlowerBox { name: "B1", flower: "Rose", packed, vase_days: 10 }
  account(Journey { box: "B1", aging, scans, readings, policy }, Map(), box, order, now)
}

fn promise(promised: Days, delivered: Instant? = none) -> Order {
  Order { name: "O1", customer: "Ann", due: 6 * day, promised, delivered }
}

fn status_at(now: Instant, order: Order) -> Status {
  status(order, [account_at(now, order)], 0.5, now)
}

test "the forecast carries the present rate on to the due time" {
  measured = account_at(2 * day, promise(7))
  expect days_of(measured.left.life) == 9 and days_of(measured.forecast.life) == 7
  expect not measured.left.is_estimated and not measured.forecast.is_estimated

  just_silent = account_at(4 * day, promise(7))
  expect days_of(just_silent.left.life) == 8 and days_of(just_silent.forecast.life) == 4
  expect not just_silent.left.is_estimated and just_silent.forecast.is_estimated
  expect account_at(4 * day + 1, promise(7)).left.is_estimated
}

test "an overdue order gets no days back" {
  overdue = account_at(7 * day, promise(7))
  expect days_of(overdue.left.life) == 2 and overdue.forecast == overdue.left
}

test "charging stops at delivery, once that has happened" {
  delivered = account_at(9 * day, promise(7, delivered: 2 * day))
  expect delivered.stage == :delivered and days_of(delivered.forecast.life) == 9
  expect account_at(day, promise(7, delivered: 2 * day)).stage == :on_its_way
}

test "each status begins where the one before it ends" {
  expect status_at(2 * day, promise(6.5)) == :on_track
  expect status_at(2 * day, promise(6.51)) == :close
  expect status_at(2 * day, promise(7)) == :close
  expect status_at(2 * day, promise(7.01)) == :at_risk
  expect status_at(2 * day, promise(9)) == :at_risk
  expect status_at(2 * day, promise(9.01)) == :missed
  expect status_at(3 * day, promise(9, delivered: 2 * day)) == :delivered
  expect status_at(3 * day, promise(9.01, delivered: 2 * day)) == :delivered_short
}

test "being overdue overrides close and not packed, but not missed or delivered" {
  late = 6 * day + 1
  expect status_at(late - 1, promise(1)) == :on_track and status_at(late, promise(1)) == :overdue
  expect status_at(late - 1, promise(3.9)) == :close and status_at(late, promise(3.9)) == :overdue
  expect status_at(late, promise(4)) == :missed
  expect status_at(late, promise(1, delivered: late)) == :delivered
  expect status(promise(1), [account_at(late, promise(1), packed: 7 * day)], 0.5, late) == :overdue
}

test "an order isn't safe with no boxes, or with one that's packed in the far future" {
  expect status(promise(1), [], 0.5, day) == :not_packed
  future = account_at(day, promise(1), packed: 253_402_300_799)
  expect status(promise(1), [account_at(day, promise(1)), future], 0.5, day) == :not_packed
}

test "a box that's packed tomorrow raises no alarm just for having no location yet" {
  planned = account_at(-2 * day, promise(7), packed: -day)
  expect status(promise(7), [planned], 0.5, -2 * day) == :not_packed
}
