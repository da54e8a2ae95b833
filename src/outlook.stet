// What the time from now until its order is due will cost a box.
import ./aging { AgingTable, Pace }
import ./catalog { Order }
import ./course { Course }
import ./figure { Figure }
import ./ledger { Policy }
import ./route { Leg }
import ./sums { adds_up, steady }
import ./units { Instant, Life }

// `from` is now. A box that isn't packed yet starts when it will be, and has no `present` pace.
pub data Outlook {
  aging: read AgingTable,
  policy: Policy,
  order: read Order,
  from: Instant,
  present: Pace?,
  course: Course,
}

pub data Planned { leg: Leg, pace: Pace }

// Time on one leg, or with no route, that's all charged at one rate.
pub data Stretch {
  from: Instant,
  to: Instant,
  planned: Planned?,
  is_at_present_rate: Bool,
  is_estimated: Bool,
  lost: Life,
}

pub fn Stretch.loss(self) -> Figure { Figure { life: @lost, is_estimated: @is_estimated } }

// These say what a box is forecast to be charged, one second at a time.

pub spec fn Outlook.planned_at(self, time: Int) -> Planned? {
  leg = (try @order.route).value.leg_at(@order.due, time)
  Planned { leg, pace: @aging.pace(leg.celsius, @policy.cautious_rate) }
}

// A plan mustn't hide what's happening, so for a while it's compared with the present pace.
pub spec fn Outlook.present_at(self, time: Int) -> Pace? {
  route = @order.route else return @present
  is_compared = match @course {
    :as_planned => time < route.value.leg_at(@order.due, @from).end(@order.due)
    :astray(_) => time < @from + @policy.leeway_seconds
    :off_route(_) => true
  }

  if is_compared { @present } else { none }
}

pub spec fn Outlook.rate_at(self, time: Int) -> Int {
  max(@planned_at(time)?.pace.rate.units else 0, @present_at(time)?.rate.units else 0)
}

spec fn Outlook.is_at_present_rate(self, time: Int) -> Bool {
  present = @present_at(time) else return false
  planned = @planned_at(time) else return true
  present.rate > planned.pace.rate
}

pub spec fn Outlook.is_estimated_at(self, time: Int) -> Bool {
  (@planned_at(time)?.pace.basis.is_estimated else false)
    or (@present_at(time)?.basis.is_estimated else false)
}

pub spec fn Outlook.lost_between(self, from: Int, to: Int) -> Int {
  range_list(from, to).sum(time => @rate_at(time))
}

pub spec fn Outlook.has_estimate(self, from: Int, to: Int) -> Bool {
  any time in from..to { @is_estimated_at(time) }
}

pub spec fn Outlook.end(self) -> Int { max(@from, @order.due) }

pub spec fn Outlook.is_true(self, stretch: Stretch) -> Bool {
  stretch.from < stretch.to
    and stretch.lost == @lost_between(stretch.from, stretch.to)
    and stretch.is_estimated == @has_estimate(stretch.from, stretch.to)
    and every time in stretch.from..stretch.to {
      @planned_at(time) == stretch.planned
        and @is_at_present_rate(time) == stretch.is_at_present_rate
    }
}

// Each second until the order is due is in exactly one stretch.
pub spec fn Outlook.is_covered_by(self, stretches: [Stretch]) -> Bool {
  (stretches.last()?.to else @from) == @end() and every at, stretch in stretches {
    @is_true(stretch) and stretch.from == if at == 0 { @from } else { stretches[at - 1].to }
  }
}

// Returns when the present pace stops being compared with the legs'.
fn Outlook.present_until(self) -> Int {
  require @from < @order.due
  claim every time in @from..@order.due {
    @present_at(time) == if time < result { @present } else { none }
  }

  route = @order.route else return @order.due
  match @course {
    :as_planned => route.value.in_force(@order.due, @from, @order.due).1
    :astray(_) => @from + @policy.leeway_seconds
    :off_route(_) => @order.due
  }
}

// Charges from `from` until the leg ends or the rate changes.
fn Outlook.stretch(self, from: Instant) -> Stretch {
  require @from <= from < @order.due
  claim result.from == from and result.to <= @order.due and @is_true(result)

  var planned: Planned? = none, to = @order.due
  if @order.route is some(route) {
    (leg, leg_end) = route.value.in_force(@order.due, from, @order.due)
    planned = Planned { leg, pace: @aging.pace(leg.celsius, @policy.cautious_rate) }
    to = leg_end
  }

  var rate = planned?.pace.rate.units else 0, is_at_present_rate = false
  var is_estimated = planned?.pace.basis.is_estimated else false
  present_until = @present_until()
  if @present is some(present) and from < present_until {
    is_estimated = is_estimated or present.basis.is_estimated
    if planned is none or present.rate.units > rate {
      (rate, is_at_present_rate) = (present.rate.units, true)
      to = min(to, present_until)
    }
  }

  proof steady(second => @rate_at(second), from, to, rate)
  Stretch { from, to, planned, is_at_present_rate, is_estimated, lost: rate * (to - from) }
}

pub fn Outlook.stretches(self) -> List<Stretch> {
  claim @is_covered_by(result)
  claim result.sum(stretch => stretch.lost) == @lost_between(@from, @end())
  claim result.any(stretch => stretch.is_estimated) == @has_estimate(@from, @end())

  var stretches = List<Stretch>(), time = @from
  while time < @order.due {
    invariant stretches.sum(stretch => stretch.lost) == @lost_between(@from, time)

    next = @stretch(time)
    proof adds_up(second => @rate_at(second), @from, time, next.to)
    time = next.to
    stretches.push(next)
  }

  stretches
}
