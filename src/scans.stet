// Where each box was at each moment, according to the scans.
//
// A trolley's move or unloading is stored once, with the trolley, and is never copied to its boxes.
// So a late scan has nothing to correct: it applies to whatever was on the trolley at the time.
import ./timeline { Event, Timeline, is_reordering, reordering_is_ignored }
import ./units { Instant }

// What a box was scanned into. A site is a room or a truck.
pub type Holder = trolley(Text) | site(Text) | unknown

pub data Unloading {}

// The scans of each box and each trolley, by its name. A trolley goes to a site, or to nowhere
// known. Its unloadings are kept apart from those moves, so that neither can replace the other.
pub data Scans {
  of_boxes: Map<Text, Timeline<Holder>> = Map(),
  of_trolleys: Map<Text, Timeline<Text?>> = Map(),
  unloadings: Map<Text, Timeline<Unloading>> = Map(),
}

pub data Location { trolley: Text? = none, site: Text? = none }

pub fn Location.outermost(self) -> Holder {
  if @site is some(site) { return :site(site) }
  if @trolley is some(trolley) { :trolley(trolley) } else { :unknown }
}

pub spec fn Scans.own_scan_at(self, box: Str, time: Int) -> Event<Holder>? {
  (try @of_boxes.get(box)).latest(time)
}

pub spec fn Scans.is_unloaded_at(self, trolley: Str, time: Int) -> Bool {
  timeline = @unloadings.get(trolley) else return false
  any event in timeline.events { event.time == time }
}

// Returns when a box that was scanned onto the trolley at `loaded` is unloaded from it.
pub fn Scans.next_unloading(self, trolley: Str, loaded: Int) -> Instant? {
  claim if result is some(time) { loaded < time and @is_unloaded_at(trolley, time) }
  claim every time: Int {
    if loaded < time and @is_unloaded_at(trolley, time) { result is some(first) and first <= time }
  }

  (try @unloadings.get(trolley)).next_after(loaded)
}

// Within one second, a trolley moves, then it's unloaded, and then boxes are scanned.
pub spec fn Scans.holder_at(self, box: Str, time: Int) -> Holder {
  scan = @own_scan_at(box, time) else return :unknown
  if scan.value is :trolley(trolley)
      and @next_unloading(trolley, scan.time) is some(unloaded)
      and unloaded <= time {
    return if @site_at(trolley, unloaded) is some(site) { :site(site) } else { :unknown }
  }

  scan.value
}

pub spec fn Scans.site_at(self, trolley: Str, time: Int) -> Text? {
  timeline = try @of_trolleys.get(trolley)
  scan = try timeline.latest(time)
  scan.value
}

pub spec fn Scans.location_at(self, box: Str, time: Int) -> Location {
  match @holder_at(box, time) {
    :trolley(trolley) => Location { trolley, site: @site_at(trolley, time) }
    :site(site) => Location { site }
    :unknown => Location {}
  }
}

// This says, one second at a time, what `relocates` has to find.
pub spec fn Scans.relocates_in_some_second(
  self,
  other: Scans,
  as_of: Int,
  box: Str,
  from: Int,
  to: Int,
) -> Bool {
  any time in from..to {
    @location_at(box, time) != other.location_at(box, min(time, as_of))
  }
}

// Returns where the trolley is at `from`, and when it's next moved or else `limit`.
fn Scans.locate_trolley(self, trolley: Str, from: Instant, limit: Int) -> (Text?, Int) {
  require from < limit
  claim from < result.1 <= limit
  claim every time in from..result.1 { @site_at(trolley, time) == result.0 }

  moves = @of_trolleys.get(trolley) else return (none, limit)
  (move, next_move) = moves.in_force(from, limit)
  (move?.value, next_move)
}

// Returns where the box is at `from`, and when it or the trolley that it's on is next scanned, or
// else `limit`.
pub fn Scans.locate(self, box: Str, from: Instant, limit: Int) -> (Location, Int) {
  require from < limit
  claim from < result.1 <= limit
  claim every time in from..result.1 { @location_at(box, time) == result.0 }

  timeline = @of_boxes.get(box) else return (Location {}, limit)
  (latest, until) = timeline.in_force(from, limit)
  scan = latest else return (Location {}, until)
  match scan.value {
    :trolley(trolley) => {
      unloaded = @next_unloading(trolley, scan.time)
      if unloaded is some(time) and time <= from {
        return (Location { site: @locate_trolley(trolley, time, time + 1).0 }, until)
      }

      (site, next_scan) = @locate_trolley(trolley, from, min(unloaded else until, until))
      (Location { trolley, site }, next_scan)
    }
    :site(site) => (Location { site }, until)
    :unknown => (Location {}, until)
  }
}

// Says whether `other` puts the box somewhere else at any time in `from..to`. Its scans after
// `as_of` don't count.
pub fn Scans.relocates(
  self,
  other: Scans,
  as_of: Instant,
  box: Str,
  from: Instant,
  to: Int,
) -> Bool {
  claim result == @relocates_in_some_second(other, as_of, box, from, to)

  var time: Int = from
  while time < to {
    // Neither location changes within a step, so comparing them at its start is enough.
    invariant not @relocates_in_some_second(other, as_of, box, from, time)

    (here, until) = @locate(box, time, to)
    (there, next_scan) = other.locate(box, min(time, as_of), until)
    prove @location_at(box, time) == here and other.location_at(box, min(time, as_of)) == there
    if here != there { return true }
    time = if next_scan > as_of { until } else { next_scan }
  }

  false
}

// Two boxes on one trolley are never in different places.
pub proof fn trolley_moves_as_one(scans: Scans, first: Text, second: Text, time: Int) {
  require scans.holder_at(first, time) is :trolley(_)
  require scans.holder_at(first, time) == scans.holder_at(second, time)
  claim scans.location_at(first, time) == scans.location_at(second, time)
}

// Only this trolley's scans may differ.
pub spec fn Scans.differs_only_in(self, other: Scans, trolley: Text) -> Bool {
  identical(@of_boxes, other.of_boxes) and every name: Text {
    name == trolley
      or (identical(@of_trolleys.get(name), other.of_trolleys.get(name))
        and identical(@unloadings.get(name), other.unloadings.get(name)))
  }
}

// If the box's last scan put it on this trolley, both say the same of whether and when it was
// unloaded, and of where the trolley was then, or else is now.
pub spec fn Scans.agrees_on_ride(self, other: Scans, trolley: Text, box: Text, time: Int) -> Bool {
  scan = @own_scan_at(box, time) else return true
  if scan.value != :trolley(trolley) { return true }
  end = min(@next_unloading(trolley, scan.time) else time, time)
  @site_at(trolley, end) == other.site_at(trolley, end) and every second in scan.time + 1..=end {
    @is_unloaded_at(trolley, second) == other.is_unloaded_at(trolley, second)
  }
}

// Whatever is learned about a trolley, it doesn't move a box that wasn't on it at the time.
pub proof fn other_boxes_stay(before: Scans, after: Scans, trolley: Text, box: Text, time: Int) {
  require before.differs_only_in(after, trolley), before.agrees_on_ride(after, trolley, box, time)
  claim after.location_at(box, time) == before.location_at(box, time)
}

// The same scans arrived in another order, and none disagrees with its item's others in that
// second.
pub spec fn Scans.is_reordering_of(self, other: Scans) -> Bool {
  every item: Text {
    is_reordering(@of_boxes.get(item), other.of_boxes.get(item))
      and is_reordering(@of_trolleys.get(item), other.of_trolleys.get(item))
      and is_reordering(@unloadings.get(item), other.unloadings.get(item))
  }
}

pub proof fn late_scans_locate_alike(on_time: Scans, late: Scans, box: Text, time: Int) {
  require late.is_reordering_of(on_time)
  claim late.location_at(box, time) == on_time.location_at(box, time)

  if late.of_boxes.get(box) is some(a) and on_time.of_boxes.get(box) is some(b) {
    reordering_is_ignored(a, b, time)
  }

  if late.own_scan_at(box, time) is some(scan) and scan.value is :trolley(trolley) {
    unloaded = late.next_unloading(trolley, scan.time)
    prove unloaded == on_time.next_unloading(trolley, scan.time)
    if late.of_trolleys.get(trolley) is some(a) and on_time.of_trolleys.get(trolley) is some(b) {
      reordering_is_ignored(a, b, min(unloaded else time, time))
    }
  }
}
