// The way that an order is planned to go, as legs that are timed back from when it's due.
import ./units { Celsius, Hours, Instant }

// A leg with no `place` may be spent anywhere, and one with no `celsius` has an unknown warmth.
pub data Leg { hours_before_due: Hours, place: Text? = none, celsius: Celsius? = none }

// The legs are in the order that they're traveled, and the last one ends when the order is due.
pub type Route { pub readonly name: Text, pub readonly legs: List<Leg> }
  claim @legs.size > 0 and @legs[@legs.size - 1].hours_before_due == 0
  claim every i in 0..@legs.size {
    every j in i..@legs.size { @legs[i].hours_before_due >= @legs[j].hours_before_due }
  }

// Returns none if no leg ends at the due time.
pub fn Route.of(name: Str, take legs: List<Leg>) -> Route? {
  claim match result {
    some(route) => is_permutation(route.legs, old legs)
    none => every leg in old legs { leg.hours_before_due != 0 }
  }

  legs.sort_by_int(leg => -leg.hours_before_due.units)
  if (try legs.last()).hours_before_due != 0 { return none }
  Route { name, legs }
}

pub fn Leg.end(self, due: Instant) -> Int {
  claim result * 100 == due * 100 - @hours_before_due.units * 3600

  due - @hours_before_due.units * 36
}

// The first leg covers all earlier time, and the last runs on past the due time.
pub spec fn Route.leg_at(self, due: Instant, time: Int) -> Leg {
  @legs[@legs.find_where(leg => time < leg.end(due)) else @legs.size - 1]
}

// Returns the leg that's planned for `from`, and when the next one begins or else `limit`.
pub fn Route.in_force(self, due: Instant, from: Instant, limit: Int) -> (Leg, Int) {
  require from < limit
  claim from < result.1 <= limit
  claim every time in from..result.1 { @leg_at(due, time) == result.0 }
  claim result.1 == if from < due { min(result.0.end(due), limit) } else { limit }

  at = @legs.partition_point(leg => leg.end(due) <= from)
  if at == @legs.size { return (@legs[at - 1], limit) }
  (@legs[at], min(@legs[at].end(due), limit))
}
