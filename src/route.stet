// The way that an order is planned to go, as legs that are timed back from when it's due.
import ./units { Celsius, Hours }

// A leg with no `place` may be spent anywhere, and one with no `celsius` has an unknown warmth.
pub data Leg { hours_before_due: Hours, place: Text? = none, celsius: Celsius? = none }

// The legs are in the order that they're traveled, and the last one ends when the order is due.
pub type Route { pub readonly name: Text, pub readonly legs: List<Leg> }
  claim @legs.size > 0 and @legs[@legs.size - 1].hours_before_due == 0
  claim every i in 0..@legs.size {
    every j in i..@legs.size { @legs[i].hours_before_due >= @legs[j].hours_before_due }
  }

// Returns none if no leg ends at the due time.
pub fn Route.of(name: Str, take legs: List<Leg>) -> Route? {
  claim match result {
    some(route) => is_permutation(route.legs, old legs)
    none => every leg in old legs { leg.hours_before_due != 0 }
  }

  legs.sort_by_int(leg => -leg.hours_before_due.units)
  if (try legs.last()).hours_before_due != 0 { return none }
  Route { name, legs }
}
