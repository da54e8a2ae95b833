// How many vase days a box has left, and whether an order will keep its promise.
import ./catalog { FlowerBox, Order }
import ./course { Course, course_at }
import ./figure { Figure }
import ./ledger { Conditions, Journey }
import ./meter { Meters, meters_match_readings, charge }
import ./outlook { Outlook, Stretch }
import ./units { Days, Instant, life_of }

pub type Stage = not_packed | on_its_way | delivered

pub data Account {
  stage: Stage,
  // The box has been charged up to this time, and `conditions` are those at that moment.
  until: Instant,
  conditions: Conditions,
  course: Course,
  left: Figure,
  // What it will have when its order is due.
  forecast: Figure,
}

// This is what an undelivered box should be forecast by.
pub spec fn outlook_at(journey: Journey, box: FlowerBox, order: Order, now: Instant) -> Outlook {
  is_packed = now >= box.packed
  Outlook {
    aging: journey.aging,
    policy: journey.policy,
    order,
    from: max(now, box.packed),
    present: if is_packed { journey.pace_at(now) } else { none },
    course: if is_packed { course_at(journey, order, box.packed, now) } else { :as_planned },
  }
}

// This is the account that the box should have.
pub spec fn Account.is_true(
  self,
  journey: Journey,
  box: FlowerBox,
  order: Order?,
  now: Instant,
) -> Bool {
  is_packed = now >= box.packed
  has_arrived = (order?.delivered else now + 1) <= now
  is_forecast_true = if order is some(known) and not has_arrived {
    ahead = outlook_at(journey, box, known, now)
    @course == ahead.course
      and @forecast.life == @left.life - ahead.lost_between(ahead.from, ahead.end())
      and @forecast.is_estimated
        == (@left.is_estimated or ahead.has_estimate(ahead.from, ahead.end()))
  } else {
    @course == :as_planned and @forecast == @left
  }

  @until == max(box.packed, min(now, order?.delivered else now))
    and @left.life == box.vase_days.units * 864_000 - journey.lost_between(box.packed, @until)
    and @left.is_estimated == journey.has_estimate(box.packed, @until)
    and @conditions.location == journey.scans.location_at(journey.box, @until)
    and @conditions.pace == journey.pace_at(@until)
    and (@stage == :not_packed) == (not is_packed)
    and (@stage == :delivered) == (is_packed and has_arrived)
    and is_forecast_true
}

pub fn account(
  journey: Journey,
  meters: Meters,
  box: FlowerBox,
  order: Order?,
  now: Instant,
) -> Account {
  proved require meters_match_readings(meters, journey.aging, journey.readings, journey.policy)
  claim result.is_true(journey, box, order, now)

  until = box.charged_until(order, now)
  left = Figure.exact(life_of(box.vase_days)).minus(charge(journey, meters, box.packed, until))
  conditions = journey.conditions(until)

  stage: Stage = if now < box.packed {
    :not_packed
  } else if order is some(known) and known.is_delivered(now) {
    :delivered
  } else {
    :on_its_way
  }

  course: Course = if order is some(known) and stage is :on_its_way {
    Course.new(journey, known, box.packed, now)
  } else {
    :as_planned
  }

  var charged = Account { stage, until, conditions, course, left, forecast: left }
  ahead = charged.stretches_ahead(journey, order, now)
  charged.forecast = left.minus(Figure {
    life: ahead.sum(stretch => stretch.lost),
    is_estimated: ahead.any(stretch => stretch.is_estimated),
  })

  charged
}

pub fn Account.stretches_ahead(
  self,
  journey: Journey,
  order: Order?,
  now: Instant,
) -> List<Stretch> {
  known = order else return []
  if known.is_delivered(now) { return [] }
  outlook = Outlook {
    aging: journey.aging,
    policy: journey.policy,
    order: known,
    from: @until,
    present: if @stage is :on_its_way { @conditions.pace } else { none },
    course: @course,
  }

  outlook.stretches()
}

// The most urgent come first.
pub table Status  | is_safe: Bool {
  missed          | false
  at_risk         | false
  overdue         | false
  off_route       | false
  close           | false
  not_packed      | false
  on_track        | true
  delivered_short | false
  delivered       | true
}

// An order is judged by its weakest box.
pub fn status(order: Order, boxes: [Account], margin: Days, now: Instant) -> Status {
  spec promise = order.promised.units * 864_000
  spec is_open = (order.delivered else now + 1) > now
  spec is_late = is_open and order.due < now
  spec is_below = any box in boxes { box.left.life < promise }
  spec is_heading_below = any box in boxes { box.forecast.life < promise }
  spec is_off_route = any box in boxes { box.course is :off_route(_) }
  spec is_near = any box in boxes { box.forecast.life < promise + margin.units * 864_000 }
  spec is_packed = boxes.size > 0 and every box in boxes { box.stage != :not_packed }
  claim (result == :missed) == (is_open and is_below)
  claim (result == :at_risk) == (is_open and not is_below and is_heading_below)
  claim (result == :overdue) == (is_late and not is_below and not is_heading_below)
  spec is_in_hand = is_open and not is_late and not is_below and not is_heading_below
  claim (result == :off_route) == (is_in_hand and is_off_route)
  claim (result == :close) == (is_in_hand and not is_off_route and is_near)
  claim (result == :on_track) == (is_in_hand and not is_off_route and is_packed and not is_near)
  claim (result == :delivered_short) == (not is_open and is_below)
  claim (result == :delivered) == (not is_open and is_packed and not is_below)

  // No order looks safe with a box that falls short, or with no boxes at all.
  claim if result.is_safe {
    is_packed and not is_below and not (is_open and is_heading_below)
  }

  // Nor does one that should have arrived by now.
  claim if is_late { not result.is_safe }

  promised = life_of(order.promised)
  is_delivered = order.is_delivered(now)
  if boxes.any(box => box.left.life < promised) {
    return if is_delivered { :delivered_short } else { :missed }
  }

  if not is_delivered {
    if boxes.any(box => box.forecast.life < promised) { return :at_risk }
    if order.is_overdue(now) { return :overdue }
    if boxes.any(box => box.course is :off_route(_)) { return :off_route }
    if boxes.any(box => box.forecast.life < promised + life_of(margin)) { return :close }
  }

  if boxes.is_empty() or boxes.any(box => box.stage is :not_packed) { return :not_packed }
  if is_delivered { :delivered } else { :on_track }
}
