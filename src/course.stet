// Whether a box is where its order's route says that it should be.
import ./catalog { Order }
import ./ledger { Journey }
import ./route { Route }
import ./units { Instant }

// A box that's astray or off route has the place where it should be.
pub type Course = as_planned | astray(Text) | off_route(Text)

// The leg names a place, and the box is in another or nowhere known.
pub spec fn is_astray(journey: Journey, route: Route, due: Instant, time: Int) -> Bool {
  place = route.leg_at(due, time).place else return false
  journey.scans.location_at(journey.box, time).site != place
}

// This is the course that a packed, undelivered box should have.
pub spec fn course_at(journey: Journey, order: Order, packed: Int, now: Int) -> Course {
  route = order.route else return :as_planned
  place = route.value.leg_at(order.due, now).place else return :as_planned
  since = now - journey.policy.leeway_seconds
  if not is_astray(journey, route.value, order.due, now) { return :as_planned }
  if packed <= since
      and every time in since..now { is_astray(journey, route.value, order.due, time) } {
    :off_route(place)
  } else {
    :astray(place)
  }
}

pub fn Course.new(journey: Journey, order: Order, packed: Instant, now: Instant) -> Course {
  claim result == course_at(journey, order, packed, now)

  route = order.route else return :as_planned
  place = route.value.in_force(order.due, now, now + 1).0.place else return :as_planned
  if journey.scans.locate(journey.box, now, now + 1).0.site == place { return :as_planned }
  since = now - journey.policy.leeway_seconds
  if packed <= since and stays_astray(journey, route.value, order.due, since, now) {
    :off_route(place)
  } else {
    :astray(place)
  }
}

fn stays_astray(journey: Journey, route: Route, due: Instant, from: Instant, to: Instant) -> Bool {
  claim result == every time in from..to { is_astray(journey, route, due, time) }

  var time = from
  while time < to {
    (leg, leg_end) = route.in_force(due, time, to)
    (location, until) = journey.scans.locate(journey.box, time, leg_end)
    if leg.place is none or location.site == leg.place { return false }
    time = until
  }

  true
}
