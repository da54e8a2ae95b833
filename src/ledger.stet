// Charges a box for the warmth that it met.
import ./aging { AgingTable, Basis, Pace }
import ./figure { Figure }
import ./scans { Location, Scans }
import ./timeline { Timeline }
import ./units { Celsius, Instant, Life, Rate }

// What the user decides about time without a temperature, and how long a box may be astray.
pub data Policy { cautious_rate: Rate, reading_lasts_seconds: Size, leeway_seconds: Size }

// The readings of each room and truck, by its name.
pub type Readings = Map<Text, Timeline<Celsius>>

// All that's needed to charge one box.
pub data Journey {
  box: Str,
  aging: read AgingTable,
  scans: read Scans,
  readings: read Readings,
  policy: Policy,
}

pub data Range { coldest: Celsius, warmest: Celsius }

// A line of a box's history: a stretch of time in one location, all charged on one basis.
pub data Entry {
  from: Instant,
  to: Instant,
  location: Location,
  basis: Basis,
  temperatures: Range?,
  lost: Life,
}

pub fn Entry.loss(self) -> Figure { Figure { life: @lost, is_estimated: @basis.is_estimated } }

pub data Conditions { location: Location, temperature: Celsius?, pace: Pace }

// These say what a box is charged, one second at a time.

pub spec fn reading_at(thermometer: Timeline<Celsius>, lasts: Int, time: Int) -> Celsius? {
  reading = try thermometer.latest(time)
  if time < reading.time + lasts { reading.value } else { none }
}

spec fn Journey.temperature_at(self, time: Int) -> Celsius? {
  site = try @scans.location_at(@box, time).site
  reading_at(try @readings.get(site), @policy.reading_lasts_seconds, time)
}

pub spec fn Journey.pace_at(self, time: Int) -> Pace {
  @aging.pace(@temperature_at(time), @policy.cautious_rate)
}

pub spec fn Journey.lost_between(self, from: Int, to: Int) -> Int {
  range_list(from, to).sum(time => @pace_at(time).rate.units)
}

pub spec fn Journey.has_estimate(self, from: Int, to: Int) -> Bool {
  any time in from..to { @pace_at(time).basis.is_estimated }
}

pub spec fn Journey.is_true(self, entry: Entry) -> Bool {
  entry.from < entry.to
    and entry.lost == @lost_between(entry.from, entry.to)
    and every time in entry.from..entry.to {
      @scans.location_at(@box, time) == entry.location and @pace_at(time).basis == entry.basis
    }
}

// Returns the temperature at `from`, and when it next changes or runs out, or else `limit`.
pub fn reading(
  thermometer: Timeline<Celsius>,
  lasts: Size,
  edit cursor: Size,
  from: Instant,
  limit: Int,
) -> (Celsius?, Int) {
  require from < limit
  claim from < result.1 <= limit
  claim every time in from..result.1 { reading_at(thermometer, lasts, time) == result.0 }

  (latest, until) = thermometer.step(edit cursor, from, limit)
  if latest is some(event) and from < event.time + lasts {
    return (event.value, min(until, event.time + lasts))
  }

  (none, until)
}

pub fn Journey.conditions(self, time: Instant) -> Conditions {
  claim result.location == @scans.location_at(@box, time) and result.pace == @pace_at(time)

  (location, _) = @scans.locate(@box, time, time + 1)
  var temperature: Celsius? = none
  if location.site is some(site) and @readings.get(site) is some(thermometer) {
    var cursor: Size = 0
    temperature = reading(thermometer, @policy.reading_lasts_seconds, edit cursor, time, time + 1).0
  }

  Conditions { location, temperature, pace: @aging.pace(temperature, @policy.cautious_rate) }
}

fn widened(range: Range?, temperature: Celsius?) -> Range? {
  celsius = temperature else return range
  known = range else return Range { coldest: celsius, warmest: celsius }
  Range { coldest: min(known.coldest, celsius), warmest: max(known.warmest, celsius) }
}

// Charges from `from` until the box is moved or the basis changes, or else until `limit`.
fn Journey.entry(self, from: Instant, limit: Instant) -> Entry {
  require from < limit
  claim result.from == from and result.to <= limit and @is_true(result)

  (location, moved) = @scans.locate(@box, from, limit)
  if location.site is some(site) and @readings.get(site) is some(thermometer) {
    var entry = Entry {
      from,
      to: from,
      location,
      basis: :no_temperature,
      temperatures: none,
      lost: 0,
    }

    var cursor: Size = 0
    while entry.to < moved {
      invariant entry.lost == @lost_between(from, entry.to)

      (temperature, until) =
        reading(thermometer, @policy.reading_lasts_seconds, edit cursor, entry.to, moved)
      pace = @aging.pace(temperature, @policy.cautious_rate)
      if entry.to > from and pace.basis != entry.basis { break }
      proof steady(self, entry.to, until, pace.rate.units)
      proof adds_up(self, from, entry.to, until)
      entry.lost += pace.rate.units * (until - entry.to)
      entry.temperatures = widened(entry.temperatures, temperature)
      entry.basis = pace.basis
      entry.to = until
    }

    return entry
  }

  pace = @aging.pace(none, @policy.cautious_rate)
  proof steady(self, from, moved, pace.rate.units)
  lost = pace.rate.units * (moved - from)
  Entry { from, to: moved, location, basis: pace.basis, temperatures: none, lost }
}

pub fn Journey.history(self, from: Instant, to: Instant) -> List<Entry> {
  require from <= to

  // Each second is in exactly one entry.
  claim if result.is_empty() {
    from == to
  } else {
    result[0].from == from and result[result.size - 1].to == to
  }

  claim every i in 1..result.size { result[i].from == result[i - 1].to }
  claim every entry in result { @is_true(entry) }
  claim result.sum(entry => entry.lost) == @lost_between(from, to)
  claim result.any(entry => entry.basis.is_estimated) == @has_estimate(from, to)

  var entries = List<Entry>(), time = from
  while time < to {
    invariant if entries.is_empty() {
      from == time
    } else {
      entries[0].from == from and entries[entries.size - 1].to == time
    }

    invariant entries.sum(entry => entry.lost) == @lost_between(from, time)

    next = @entry(time, to)
    proof adds_up(self, from, time, next.to)
    prove @pace_at(time).basis == next.basis
    time = next.to
    entries.push(next)
  }

  entries
}

proof fn steady(journey: Journey, from: Int, to: Int, rate: Int) {
  require from <= to, every time in from..to { journey.pace_at(time).rate.units == rate }
  claim journey.lost_between(from, to) == rate * (to - from)

  sum_bounds(range_list(from, to), time => journey.pace_at(time).rate.units, rate, rate)
}

pub proof fn adds_up(journey: Journey, from: Int, middle: Int, to: Int) {
  require from <= middle <= to
  claim journey.lost_between(from, to)
    == journey.lost_between(from, middle) + journey.lost_between(middle, to)
}

// Flowers never get fresher by waiting.
pub proof fn never_gains(journey: Journey, packed: Int, earlier: Int, later: Int) {
  require packed <= earlier <= later
  claim 0 <= journey.lost_between(packed, earlier) <= journey.lost_between(packed, later)
}

// Scans only matter through the room or truck that they put the box in.
pub proof fn same_sites_same_charge(a: Journey, b: Journey, from: Int, to: Int) {
  require identical(b, Journey { ..a, scans: b.scans })
  require every time in from..=to {
    a.scans.location_at(a.box, time).site == b.scans.location_at(a.box, time).site
  }

  claim every time in from..=to { a.pace_at(time) == b.pace_at(time) }
  claim a.lost_between(from, to) == b.lost_between(from, to)
  claim a.has_estimate(from, to) == b.has_estimate(from, to)
}
