// Charges a box for the warmth that it met.
import ./aging { AgingTable, Basis, Pace }
import ./figure { Figure }
import ./scans { Location, Scans }
import ./sums { adds_up, steady }
import ./timeline { Timeline }
import ./units { Celsius, Instant, Life, Rate }

// What the user decides about time without a temperature, and how long a box may be astray.
pub data Policy { cautious_rate: Rate, reading_lasts_seconds: Size, leeway_seconds: Size }

// The readings of each room and truck, by its name.
pub type Readings = Map<Text, Timeline<Celsius>>

// All that's needed to charge one box.
pub data Journey {
  box: Str,
  aging: read AgingTable,
  scans: read Scans,
  readings: read Readings,
  policy: Policy,
}

// What one flower meets in one site, or nowhere known. There may be no thermometer there.
pub data Climate { aging: read AgingTable, thermometer: read Timeline<Celsius>?, policy: Policy }

// Time in one climate with one temperature, or with none.
pub data Spell { until: Int, temperature: Celsius?, pace: Pace }

pub data Range { coldest: Celsius, warmest: Celsius }

// A line of a box's history: a stretch of time in one location, all charged on one basis.
pub data Entry {
  from: Instant,
  to: Instant,
  location: Location,
  basis: Basis,
  temperatures: Range?,
  lost: Life,
}

pub fn Entry.loss(self) -> Figure { Figure { life: @lost, is_estimated: @basis.is_estimated } }

pub data Conditions { location: Location, temperature: Celsius?, pace: Pace }

// These say what a box is charged, one second at a time.

spec fn reading_at(thermometer: Timeline<Celsius>, lasts: Int, time: Int) -> Celsius? {
  reading = try thermometer.latest(time)
  if time < reading.time + lasts { reading.value } else { none }
}

pub spec fn Climate.pace_at(self, time: Int) -> Pace {
  thermometer = @thermometer else return @aging.pace(none, @policy.cautious_rate)
  @aging.pace(reading_at(thermometer, @policy.reading_lasts_seconds, time), @policy.cautious_rate)
}

pub spec fn Climate.lost_between(self, from: Int, to: Int) -> Int {
  range_list(from, to).sum(time => @pace_at(time).rate.units)
}

spec fn Journey.temperature_at(self, time: Int) -> Celsius? {
  site = try @scans.location_at(@box, time).site
  reading_at(try @readings.get(site), @policy.reading_lasts_seconds, time)
}

pub spec fn Journey.pace_at(self, time: Int) -> Pace {
  @aging.pace(@temperature_at(time), @policy.cautious_rate)
}

pub spec fn Journey.lost_between(self, from: Int, to: Int) -> Int {
  range_list(from, to).sum(time => @pace_at(time).rate.units)
}

pub spec fn Journey.has_estimate(self, from: Int, to: Int) -> Bool {
  any time in from..to { @pace_at(time).basis.is_estimated }
}

pub spec fn Journey.is_true(self, entry: Entry) -> Bool {
  entry.from < entry.to
    and entry.lost == @lost_between(entry.from, entry.to)
    and every time in entry.from..entry.to {
      @scans.location_at(@box, time) == entry.location and @pace_at(time).basis == entry.basis
    }
}

// Returns the temperature at `from`, and when it next changes or runs out, or else `limit`.
fn reading(
  thermometer: Timeline<Celsius>,
  lasts: Size,
  edit cursor: Size,
  from: Instant,
  limit: Int,
) -> (Celsius?, Int) {
  require from < limit
  claim from < result.1 <= limit
  claim every time in from..result.1 { reading_at(thermometer, lasts, time) == result.0 }

  (latest, until) = thermometer.step(edit cursor, from, limit)
  if latest is some(event) and from < event.time + lasts {
    return (event.value, min(until, event.time + lasts))
  }

  (none, until)
}

// Returns the spell from `from` until the next reading comes or this one runs out, or else until
// `limit`. `cursor` starts at 0, and keeps the place from one spell to the next. Without `inline`,
// metering many flowers takes a sixth longer.
pub inline fn Climate.spell(self, edit cursor: Size, from: Instant, limit: Int) -> Spell {
  require from < limit
  claim from < result.until <= limit
  claim every time in from..result.until { @pace_at(time) == result.pace }

  (temperature, until) = if @thermometer is some(thermometer) {
    reading(thermometer, @policy.reading_lasts_seconds, edit cursor, from, limit)
  } else {
    (none, limit)
  }

  Spell { until, temperature, pace: @aging.pace(temperature, @policy.cautious_rate) }
}

fn thermometer_in(readings: Readings, site: Text?) -> read Timeline<Celsius>? {
  readings.get(try site)
}

pub fn Journey.climate(self, site: Text?) -> Climate {
  Climate { aging: @aging, thermometer: thermometer_in(@readings, site), policy: @policy }
}

pub fn Journey.conditions(self, time: Instant) -> Conditions {
  claim result.location == @scans.location_at(@box, time) and result.pace == @pace_at(time)

  (location, _) = @scans.locate(@box, time, time + 1)
  var cursor: Size = 0
  spell = @climate(location.site).spell(edit cursor, time, time + 1)
  Conditions { location, temperature: spell.temperature, pace: spell.pace }
}

fn widened(range: Range?, temperature: Celsius?) -> Range? {
  celsius = temperature else return range
  known = range else return Range { coldest: celsius, warmest: celsius }
  Range { coldest: min(known.coldest, celsius), warmest: max(known.warmest, celsius) }
}

// Charges from `from` until the box is moved or the basis changes, or else until `limit`.
//
// `Total.advanced` in meter.stet adds up the same spells, but only for their total, which many
// boxes can share. An entry also needs its basis and its temperatures, which two totals can't give.
// So this goes through every reading, and is only for the one box whose page is open.
fn Journey.entry(self, from: Instant, limit: Instant) -> Entry {
  require from < limit
  claim result.from == from and result.to <= limit and @is_true(result)

  (location, moved) = @scans.locate(@box, from, limit)
  climate = @climate(location.site)
  var entry = Entry {
    from,
    to: from,
    location,
    basis: :no_temperature,
    temperatures: none,
    lost: 0,
  }

  var cursor: Size = 0
  while entry.to < moved {
    invariant entry.lost == @lost_between(from, entry.to)

    spell = climate.spell(edit cursor, entry.to, moved)
    if entry.to > from and spell.pace.basis != entry.basis { break }
    proof steady(
      second => @pace_at(second).rate.units,
      entry.to,
      spell.until,
      spell.pace.rate.units,
    )
    proof adds_up(second => @pace_at(second).rate.units, from, entry.to, spell.until)
    entry.lost += spell.pace.rate.units * (spell.until - entry.to)
    entry.temperatures = widened(entry.temperatures, spell.temperature)
    entry.basis = spell.pace.basis
    entry.to = spell.until
  }

  entry
}

pub fn Journey.history(self, from: Instant, to: Instant) -> List<Entry> {
  require from <= to

  // Each second is in exactly one entry.
  claim if result.is_empty() {
    from == to
  } else {
    result[0].from == from and result[result.size - 1].to == to
  }

  claim every i in 1..result.size { result[i].from == result[i - 1].to }
  claim every entry in result { @is_true(entry) }
  claim result.sum(entry => entry.lost) == @lost_between(from, to)
  claim result.any(entry => entry.basis.is_estimated) == @has_estimate(from, to)

  var entries = List<Entry>(), time = from
  while time < to {
    invariant if entries.is_empty() {
      from == time
    } else {
      entries[0].from == from and entries[entries.size - 1].to == time
    }

    invariant entries.sum(entry => entry.lost) == @lost_between(from, time)

    next = @entry(time, to)
    proof adds_up(second => @pace_at(second).rate.units, from, time, next.to)
    prove @pace_at(time).basis == next.basis
    time = next.to
    entries.push(next)
  }

  entries
}

// Flowers never get fresher by waiting.
pub proof fn never_gains(journey: Journey, packed: Int, earlier: Int, later: Int) {
  require packed <= earlier <= later
  claim 0 <= journey.lost_between(packed, earlier) <= journey.lost_between(packed, later)
}

// Scans only matter through the room or truck that they put the box in.
pub proof fn same_sites_same_charge(a: Journey, b: Journey, from: Int, to: Int) {
  require identical(b, Journey { ..a, scans: b.scans })
  require every time in from..=to {
    a.scans.location_at(a.box, time).site == b.scans.location_at(a.box, time).site
  }

  claim every time in from..=to { a.pace_at(time) == b.pace_at(time) }
  claim a.lost_between(from, to) == b.lost_between(from, to)
  claim a.has_estimate(from, to) == b.has_estimate(from, to)
}
