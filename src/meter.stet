// Running totals of what a room or a truck costs a flower. They charge a stay by one subtraction,
// so a reading is gone through once for each flower, and not for each box.
import parallel
import ./aging { AgingTable }
import ./catalog { FlowerBox }
import ./figure { Figure }
import ./ledger { Climate, Journey, Policy, Readings }
import ./records { Records }
import ./sums { adds_up, steady }
import ./units { Instant, Life }

// A stay with fewer readings is quick to go through, and metering it would only take memory.
const readings_worth_metering = 256

// What was lost from `since` until some moment. None of it from `measured_since` on is estimated.
pub data Total { since: Instant, lost: Life, measured_since: Instant }

// A site's total at each moment when a box came or went.
pub type Meter = Map<Instant, Total>

// One flower's meters, by site.
pub type Meters = Map<Text, Meter>

// For each site, how the number of boxes there changed at each moment.
type Traffic = Map<Text, Map<Instant, Int>>

spec fn Total.is_true(self, climate: Climate, until: Int) -> Bool {
  @since <= @measured_since <= until
    and @lost == climate.lost_between(@since, until)
    and (@measured_since == @since or climate.pace_at(@measured_since - 1).basis.is_estimated)
    and every time in @measured_since..until { not climate.pace_at(time).basis.is_estimated }
}

// Each total is what this table charges for its own site's readings.
pub spec fn meters_match_readings(
  meters: Meters,
  aging: AgingTable,
  readings: Readings,
  policy: Policy,
) -> Bool {
  every site, meter in meters {
    every time, total in meter {
      total.is_true(Climate { aging, thermometer: readings.get(site), policy }, time)
    }
  }
}

// These are the meters for this flower's own table.
pub spec fn meters_match_flower(
  meters: Meters,
  flower: Text,
  records: Records,
  policy: Policy,
) -> Bool {
  aging = records.catalog.tables.get(flower) else return false
  meters_match_readings(meters, aging, records.readings, policy)
}

fn Total.new(since: Instant) -> Total { Total { since, lost: 0, measured_since: since } }

// Carries a total on from `from` to `to`. This is how the lists' figures are charged. It keeps less
// than `Journey.entry` does for a history, so that one pass serves every box in the site.
fn Total.advanced(self, climate: Climate, from: Instant, to: Instant) -> Total {
  proved require from <= to and @is_true(climate, from)
  claim result.since == @since and result.is_true(climate, to)

  var total = self, time = from, cursor: Size = 0
  while time < to {
    spell = climate.spell(edit cursor, time, to)
    proof steady(
      second => climate.pace_at(second).rate.units,
      time,
      spell.until,
      spell.pace.rate.units,
    )
    total.lost += spell.pace.rate.units * (spell.until - time)
    if spell.pace.basis.is_estimated { total.measured_since = spell.until }
    time = spell.until
  }

  total
}

// It passes over any time when the site had no boxes, and starts again from nothing.
fn meter_for(climate: Climate, changes: Map<Instant, Int>) -> Meter {
  claim every time, total in result { total.is_true(climate, time) }

  var meter: Meter = Map(), boxes = 0
  times = changes.keys().sorted()
  for at, time in times {
    meter[time] = if boxes == 0 {
      Total.new(time)
    } else {
      meter[times[at - 1]].advanced(climate, times[at - 1], time)
    }

    boxes += changes[time]
  }

  meter
}

fn add_long_stays(edit traffic: Traffic, journey: Journey, from: Instant, to: Instant) {
  var time = from
  while time < to {
    (location, moved) = journey.scans.locate(journey.box, time, to)
    if location.site is some(site)
        and journey.readings.get(site) is some(thermometer)
        and thermometer.count_between(time, moved) >= readings_worth_metering {
      edit changes = traffic.get_or_insert(site, Map())
      changes.get_or_insert(time, 0) += 1
      changes.get_or_insert(moved, 0) -= 1
    }

    time = moved
  }
}

fn flower_meters(
  records: Records,
  flower: Text,
  boxes: [FlowerBox],
  policy: Policy,
  now: Instant,
) -> Meters {
  claim meters_match_flower(result, flower, records, policy)

  var traffic: Traffic = Map()
  for box in boxes {
    until = box.charged_until(records.order_of(box), now)
    add_long_stays(edit traffic, records.journey(box, policy), box.packed, until)
  }

  aging = records.catalog.tables[flower]
  var meters: Meters = Map()
  for site, changes in traffic {
    climate = Climate { aging, thermometer: records.readings.get(site), policy }
    meters[site] = meter_for(climate, changes)
  }

  meters
}

// Sets up the meters for every box's long stays, until `now`.
pub fn meters_by_flower(records: Records, policy: Policy, now: Instant) -> Map<Text, Meters> {
  claim every flower, meters in result { meters_match_flower(meters, flower, records, policy) }

  flowers = records.catalog.boxes.values().group_by(box => copy box.flower).entry_list()
  Map.of_pairs(
    parallel.map(
      flowers,
      flower => (copy flower.key, flower_meters(records, flower.key, flower.value, policy, now)),
    )
  )
}

// Returns the totals at both ends of a stay, if the meter ran all through it.
fn look_up(meters: Meters, site: Text?, from: Instant, to: Instant) -> (Total, Total)? {
  meter = try meters.get(try site)
  (start, end) = (try meter.get(from), try meter.get(to))
  if start.since == end.since { (start, end) } else { none }
}

// Charges a stay in one site, or nowhere known. The meters only save time, and needn't cover it.
fn charge_stay(
  journey: Journey,
  meters: Meters,
  site: Text?,
  from: Instant,
  to: Instant,
) -> Figure {
  proved require meters_match_readings(meters, journey.aging, journey.readings, journey.policy)
  proved require from < to
    and every time in from..to { journey.scans.location_at(journey.box, time).site == site }
  claim result.life == journey.lost_between(from, to)
  claim result.is_estimated == journey.has_estimate(from, to)

  climate = journey.climate(site)
  (start, end) = look_up(meters, site, from, to)
    else (Total.new(from), Total.new(from).advanced(climate, from, to))
  prove start.is_true(climate, from) and end.is_true(climate, to)
  prove every time in from..to { climate.pace_at(time) == journey.pace_at(time) }
  proof adds_up(second => climate.pace_at(second).rate.units, start.since, from, to)
  Figure { life: end.lost - start.lost, is_estimated: end.measured_since > from }
}

pub fn charge(journey: Journey, meters: Meters, from: Instant, to: Instant) -> Figure {
  require from <= to
  proved require meters_match_readings(meters, journey.aging, journey.readings, journey.policy)
  claim result.life == journey.lost_between(from, to)
  claim result.is_estimated == journey.has_estimate(from, to)

  var charged = Figure.exact(0), time = from
  while time < to {
    (location, moved) = journey.scans.locate(journey.box, time, to)
    stay = charge_stay(journey, meters, location.site, time, moved)
    proof adds_up(second => journey.pace_at(second).rate.units, from, time, moved)
    charged = charged.plus(stay)
    time = moved
  }

  charged
}
