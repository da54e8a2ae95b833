// How many vase days a box has left, and whether an order will keep its promise.
import ./catalog { FlowerBox, Order }
import ./course { Course, course_at }
import ./ledger { Conditions, Journey }
import ./units { Days, Instant, Life, life_of }

pub type Stage = not_packed | on_its_way | delivered

pub data Account {
  stage: Stage,
  // The box has been charged up to this time, and `conditions` are those at that moment.
  until: Instant,
  conditions: Conditions,
  course: Course,
  left: Life,
  is_estimated: Bool,
  // What it will have when its order is due, if it keeps its present rate. A box that isn't
  // packed has no rate yet, so this is all that it starts with.
  forecast: Life,
  is_forecast_estimated: Bool,
}

// This is the account that the box should have.
pub spec fn Account.is_true(
  self,
  journey: Journey,
  box: FlowerBox,
  order: Order?,
  now: Int,
) -> Bool {
  is_packed = now >= box.packed
  has_arrived = (order?.delivered else now + 1) <= now
  pace = journey.pace_at(now)
  course: Course = if order is some(known) and is_packed and not has_arrived {
    course_at(journey, known, box.packed, now)
  } else {
    :as_planned
  }

  ahead = if is_packed and not has_arrived { max((order?.due else now) - now, 0) } else { 0 }

  @until == max(box.packed, min(now, order?.delivered else now))
    and @left == box.vase_days.units * 864_000 - journey.lost_between(box.packed, @until)
    and @is_estimated == journey.has_estimate(box.packed, @until)
    and @conditions.location == journey.scans.location_at(journey.box, @until)
    and @conditions.pace == journey.pace_at(@until)
    and @course == course
    and (@stage == :not_packed) == (not is_packed)
    and (@stage == :delivered) == (is_packed and has_arrived)
    and @forecast == @left - pace.rate.units * ahead
    and @is_forecast_estimated == (@is_estimated or (ahead > 0 and pace.basis.is_estimated))
}

pub fn account(journey: Journey, box: FlowerBox, order: Order?, now: Instant) -> Account {
  claim result.is_true(journey, box, order, now)

  until = max(box.packed, min(now, order?.delivered else now))
  history = journey.history(box.packed, until)
  left = life_of(box.vase_days) - history.sum(entry => entry.lost)
  is_estimated = history.any(entry => entry.basis.is_estimated)
  conditions = journey.conditions(until)

  stage: Stage = if now < box.packed {
    :not_packed
  } else if order is some(known) and known.is_delivered(now) {
    :delivered
  } else {
    :on_its_way
  }

  course: Course = if order is some(known) and stage is :on_its_way {
    Course.new(journey, known, box.packed, now)
  } else {
    :as_planned
  }

  wait = if order is some(known) and stage is :on_its_way { max(known.due - now, 0) } else { 0 }
  forecast = left - conditions.pace.rate.units * wait
  is_forecast_estimated = is_estimated or (wait > 0 and conditions.pace.basis.is_estimated)
  Account { stage, until, conditions, course, left, is_estimated, forecast, is_forecast_estimated }
}

// The most urgent come first.
pub table Status  | is_safe: Bool {
  missed          | false
  at_risk         | false
  overdue         | false
  off_route       | false
  close           | false
  not_packed      | false
  on_track        | true
  delivered_short | false
  delivered       | true
}

// An order is judged by its weakest box.
pub fn status(order: Order, boxes: [Account], margin: Days, now: Instant) -> Status {
  spec promise = order.promised.units * 864_000
  spec is_open = (order.delivered else now + 1) > now
  spec is_late = is_open and order.due < now
  spec is_below = any box in boxes { box.left < promise }
  spec is_heading_below = any box in boxes { box.forecast < promise }
  spec is_off_route = any box in boxes { box.course is :off_route(_) }
  spec is_near = any box in boxes { box.forecast < promise + margin.units * 864_000 }
  spec is_packed = boxes.size > 0 and every box in boxes { box.stage != :not_packed }
  claim (result == :missed) == (is_open and is_below)
  claim (result == :at_risk) == (is_open and not is_below and is_heading_below)
  claim (result == :overdue) == (is_late and not is_below and not is_heading_below)
  spec is_in_hand = is_open and not is_late and not is_below and not is_heading_below
  claim (result == :off_route) == (is_in_hand and is_off_route)
  claim (result == :close) == (is_in_hand and not is_off_route and is_near)
  claim (result == :on_track) == (is_in_hand and not is_off_route and is_packed and not is_near)
  claim (result == :delivered_short) == (not is_open and is_below)
  claim (result == :delivered) == (not is_open and is_packed and not is_below)

  // No order looks safe with a box that falls short, or with no boxes at all.
  claim if result.is_safe {
    is_packed and not is_below and not (is_open and is_heading_below)
  }

  // Nor does one that should have arrived by now.
  claim if is_late { not result.is_safe }

  promised = life_of(order.promised)
  is_delivered = order.is_delivered(now)
  if boxes.any(box => box.left < promised) {
    return if is_delivered { :delivered_short } else { :missed }
  }

  if not is_delivered {
    if boxes.any(box => box.forecast < promised) { return :at_risk }
    if order.is_overdue(now) { return :overdue }
    if boxes.any(box => box.course is :off_route(_)) { return :off_route }
    if boxes.any(box => box.forecast < promised + life_of(margin)) { return :close }
  }

  if boxes.is_empty() or boxes.any(box => box.stage is :not_packed) { return :not_packed }
  if is_delivered { :delivered } else { :on_track }
}
