// Rules 2, 5 and 8 to 12 in NOTES.md, proved of a snapshot's lines. They're stated from the records
// and each second's rate alone, so they don't trust the code that finds a box's table or an order's
// boxes.
import ./catalog { FlowerBox, Order }
import ./course { course_at }
import ./freshness { Account, outlook_at }
import ./route { Route }
import ./ledger { Journey, Policy, Readings, same_sites_same_charge }
import ./records { Records }
import ./scans { Location, Scans, late_scans_locate_alike, other_boxes_stay }
import ./snapshot { BoxLine, OrderLine, Snapshot }
import ./sums { steady }
import ./units { Days, Instant }

// These are one box's lines, in snapshots whose records differ only in their scans.
spec fn is_rescanned(
  records: Records,
  scans: Scans,
  policy: Policy,
  now: Instant,
  before: BoxLine,
  after: BoxLine,
) -> Bool {
  before.box == after.box
    and before.is_true(records, policy, now)
    and after.is_true(Records { ..records, scans }, policy, now)
}

spec fn have_same_figures(a: BoxLine, b: BoxLine) -> Bool {
  a.account.left == b.account.left
    and a.account.forecast == b.account.forecast
    and a.account.course == b.account.course
}

// Rule 2. A box's figures don't depend on the order in which its scans and its trolley's arrived.
pub proof fn late_scans_charge_alike(
  records: Records,
  scans: Scans,
  policy: Policy,
  now: Instant,
  on_time: BoxLine,
  late: BoxLine,
) {
  require is_rescanned(records, scans, policy, now, on_time, late)
  require scans.is_reordering_of(records.scans)
  claim have_same_figures(on_time, late)

  box = on_time.box
  prove every time in box.packed..=on_time.account.until {
    scans.location_at(box.name, time) == records.scans.location_at(box.name, time)
  } by {
    late_scans_locate_alike(records.scans, scans, box.name, time)
  }

  same_sites_same_figures(records, scans, policy, now, on_time, late)
}

// Rule 2. A trolley's scans don't touch the figures of a box that was off it at the times they
// change.
pub proof fn other_boxes_keep_their_figures(
  records: Records,
  scans: Scans,
  trolley: Text,
  policy: Policy,
  now: Instant,
  before: BoxLine,
  after: BoxLine,
) {
  require is_rescanned(records, scans, policy, now, before, after)
  require records.scans.differs_only_in(scans, trolley)
  require every time in before.box.packed..=before.account.until {
    records.scans.agrees_on_ride(scans, trolley, before.box.name, time)
  }

  claim have_same_figures(before, after)

  box = before.box
  prove every time in box.packed..=before.account.until {
    scans.location_at(box.name, time) == records.scans.location_at(box.name, time)
  } by {
    other_boxes_stay(records.scans, scans, trolley, box.name, time)
  }

  same_sites_same_figures(records, scans, policy, now, before, after)
}

proof fn same_sites_same_figures(
  records: Records,
  scans: Scans,
  policy: Policy,
  now: Instant,
  before: BoxLine,
  after: BoxLine,
) {
  require is_rescanned(records, scans, policy, now, before, after)
  require every time in before.box.packed..=before.account.until {
    scans.location_at(before.box.name, time).site
      == records.scans.location_at(before.box.name, time).site
  }

  claim have_same_figures(before, after)

  if records.own_journey(before.box, policy) is some(a)
      and Records { ..records, scans }.own_journey(before.box, policy) is some(b) {
    same_sites_same_charge(a, b, before.box.packed, before.account.until)
  }
}

// The box is packed and has the promised days. Unless it has been delivered, it will still have
// them when the order is due, along its route or else at its present rate, and it isn't off route.
spec fn keeps_promise(
  records: Records,
  policy: Policy,
  box: FlowerBox,
  order: Order,
  now: Instant,
) -> Bool {
  journey = records.own_journey(box, policy) else return false
  spare = (box.vase_days.units - order.promised.units) * 864_000
  if order.delivered is some(time) and time <= now {
    return box.packed <= now and journey.lost_between(box.packed, max(box.packed, time)) <= spare
  }

  ahead = outlook_at(journey, box, order, now)
  to_come = if order.route is none {
    journey.pace_at(now).rate.units * max(order.due - now, 0)
  } else {
    ahead.lost_between(now, ahead.end())
  }

  box.packed <= now
    and journey.lost_between(box.packed, now) + to_come <= spare
    and course_at(journey, order, box.packed, now) is not :off_route(_)
}

// Rule 5. No customer is let down by an order that says "on track" or "delivered".
pub proof fn safe_orders_keep_their_promise(
  records: Frozen<Records>,
  policy: Policy,
  margin: Days,
  now: Instant,
  snapshot: Snapshot,
  line: OrderLine,
  box: FlowerBox,
) {
  require identical(snapshot, Snapshot.new(records, policy, margin, now))
  require snapshot.orders.has(line), line.status is :on_track | :delivered
  require records.catalog.boxes.values().has(box), box.order == line.order.name
  claim keeps_promise(records.value, policy, box, line.order, now)

  // The line's order is the one that the box names.
  prove snapshot.orders.map(each => each.order).has(line.order)
  prove records.catalog.orders.get(line.order.name) == line.order

  // The box has a line, which is among those that the order was judged by.
  prove snapshot.boxes.map(each => each.box).has(box)

  if snapshot.boxes.find_where(each => each.box == box) is some(at) {
    prove line.boxes.has(at)
    charged = snapshot.boxes[at].account
    prove charged.stage != :not_packed and charged.left.life >= line.order.promised.units * 864_000
    prove if line.status is :on_track {
      charged.forecast.life >= line.order.promised.units * 864_000
    }

    if line.order.route is none and records.own_journey(box, policy) is some(journey) {
      ahead = outlook_at(journey, box, line.order, now)
      steady(second => ahead.rate_at(second), now, ahead.end(), journey.pace_at(now).rate.units)
    }

    prove keeps_promise(records.value, policy, box, line.order, now)
  }
}

// Rule 8. A customer who's still waiting after the due time never has an order that looks safe.
pub proof fn late_orders_never_look_safe(
  records: Frozen<Records>,
  policy: Policy,
  margin: Days,
  now: Instant,
  snapshot: Snapshot,
  line: OrderLine,
) {
  require identical(snapshot, Snapshot.new(records, policy, margin, now))
  require snapshot.orders.has(line)
  require line.order.due < now, (line.order.delivered else now + 1) > now
  claim line.status is not :on_track | :delivered
}

// Rule 9. Giving an order another route, or none, leaves its box's past and present as they were.
pub proof fn routes_only_change_the_forecast(
  journey: Journey,
  box: FlowerBox,
  order: Order,
  route: Frozen<Route>?,
  now: Instant,
  before: Account,
  after: Account,
) {
  require before.is_true(journey, box, order, now)
  require after.is_true(journey, box, Order { ..order, route }, now)
  claim after.left == before.left
  claim after.conditions.location == before.conditions.location

  // The history is the journey's, from packing until then.
  claim after.until == before.until
}

spec fn leg_rate(journey: Journey, route: Route, due: Instant, time: Int) -> Int {
  journey.aging.pace(route.leg_at(due, time).celsius, journey.policy.cautious_rate).rate.units
}

// Rule 10. Being somewhere cold now never makes a warm leg ahead look any cheaper.
pub proof fn no_leg_is_undercharged(
  journey: Journey,
  box: FlowerBox,
  order: Order,
  route: Frozen<Route>,
  now: Instant,
  account: Account,
) {
  require account.is_true(journey, box, order, now)
  require identical(order.route, route), not order.is_delivered(now)

  spec ahead = outlook_at(journey, box, order, now)
  spec seconds = range_list(ahead.from, ahead.end())
  claim every time: Int {
    ahead.rate_at(time) >= leg_rate(journey, route.value, order.due, time)
  }

  claim account.left.life - account.forecast.life
    >= seconds.sum(time => leg_rate(journey, route.value, order.due, time))
}

// However cold its plan is, a box that's off route never looks better than it would with no route.
pub proof fn no_plan_hides_a_stray_box(
  journey: Journey,
  box: FlowerBox,
  order: Order,
  now: Instant,
  routed: Account,
  unrouted: Account,
) {
  require routed.is_true(journey, box, order, now), routed.course is :off_route(_)
  require unrouted.is_true(journey, box, Order { ..order, route: none }, now)
  claim routed.forecast.life <= unrouted.forecast.life
  claim if unrouted.forecast.is_estimated { routed.forecast.is_estimated }

  planned = outlook_at(journey, box, order, now)
  unplanned = outlook_at(journey, box, Order { ..order, route: none }, now)
  sum_le(
    range_list(now, planned.end()),
    time => unplanned.rate_at(time),
    time => planned.rate_at(time),
  )
}

// Rule 11. Unloading a trolley this second leaves a box's room or truck and its figures as they
// were.
pub proof fn unloading_costs_nothing(
  records: Records,
  scans: Scans,
  policy: Policy,
  now: Instant,
  before: BoxLine,
  after: BoxLine,
) {
  require is_rescanned(records, scans, policy, now, before, after), before.box.packed <= now
  require identical(scans, Scans { ..records.scans, unloadings: scans.unloadings })
  require every trolley: Text {
    every time: Int {
      time >= now
        or scans.is_unloaded_at(trolley, time) == records.scans.is_unloaded_at(trolley, time)
    }
  }

  claim after.account.conditions.location.site == before.account.conditions.location.site
  claim have_same_figures(before, after)

  box = before.box
  prove every time in box.packed..=before.account.until {
    scans.location_at(box.name, time).site == records.scans.location_at(box.name, time).site
  }

  same_sites_same_figures(records, scans, policy, now, before, after)
}

spec fn is_scanned(scans: Scans, box: Text, from: Int, to: Int) -> Bool {
  own = scans.of_boxes.get(box) else return false
  any scan in own.events { from <= scan.time <= to }
}

// Rule 11. A box that was on a trolley as it was unloaded stays there until it's scanned again.
pub proof fn unloaded_boxes_stay(scans: Scans, trolley: Text, box: Text, unloaded: Int, time: Int) {
  require scans.location_at(box, unloaded - 1).trolley == trolley
  require scans.is_unloaded_at(trolley, unloaded)
  require unloaded <= time, not is_scanned(scans, box, unloaded, time)
  claim scans.location_at(box, time) == Location { site: scans.site_at(trolley, unloaded) }
}

// Rule 11. An empty trolley never takes a box along, whatever else is scanned.
pub proof fn only_reloaded_boxes_follow(
  scans: Scans,
  trolley: Text,
  box: Text,
  unloaded: Int,
  time: Int,
) {
  require scans.is_unloaded_at(trolley, unloaded), unloaded <= time
  require scans.location_at(box, time).trolley == trolley
  claim scans.of_boxes.get(box) is some(own) and any scan in own.events {
    unloaded <= scan.time <= time and scan.value == :trolley(trolley)
  }
}

// In both, the site's latest reading is as warm and hasn't run out, or there hasn't been one yet.
spec fn is_as_warm(a: Readings, b: Readings, site: Text, lasts: Int, time: Int) -> Bool {
  match (a.get(site)?.latest(time), b.get(site)?.latest(time)) {
    (some(x), some(y)) => x.value == y.value and time < min(x.time, y.time) + lasts
    (none, none) => true
    else => false
  }
}

// Rule 12. A box's figures don't depend on how often a thermometer repeated itself.
pub proof fn repeated_readings_charge_alike(
  records: Records,
  readings: Readings,
  policy: Policy,
  now: Instant,
  before: BoxLine,
  after: BoxLine,
) {
  require before.box == after.box and before.is_true(records, policy, now)
  require after.is_true(Records { ..records, readings }, policy, now)
  require every time in before.box.packed..=before.account.until {
    if records.scans.location_at(before.box.name, time).site is some(site) {
      is_as_warm(records.readings, readings, site, policy.reading_lasts_seconds, time)
    }
  }

  claim have_same_figures(before, after)

  if records.own_journey(before.box, policy) is some(a)
      and Records { ..records, readings }.own_journey(before.box, policy) is some(b) {
    prove every time in before.box.packed..=before.account.until {
      a.pace_at(time) == b.pace_at(time)
    }

    prove a.lost_between(before.box.packed, before.account.until)
      == b.lost_between(before.box.packed, before.account.until)
  }
}
