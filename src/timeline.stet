// Events in the order in which they happened, whatever order they arrived in.
import ./units { Instant }

pub data Event<T> { time: Instant, value: T }

pub type Timeline<T> { pub readonly events: List<Event<T>> }
  claim every i in 0..@events.size {
    every j in i..@events.size { @events[i].time <= @events[j].time }
  }

// Events that have the same time keep their order.
pub fn Timeline.new<T: Copy + Owned>(take events: List<Event<T>>) -> Timeline<T> {
  claim is_permutation(result.events, old events)

  // Of the events in one second, the last to arrive is in force.
  claim every at, event in old events {
    if every later in at + 1..(old events).size { (old events)[later].time != event.time } {
      identical(result.latest(event.time), event)
    }
  }

  events.sort_by_int(event => event.time)
  Timeline { events }
}

// The event that's in force at this time.
pub spec fn Timeline.latest<T: Copy + Owned>(self, time: Int) -> Event<T>? {
  at = try @events.find_last_where(event => event.time <= time)
  @events[at]
}

// Returns the event that's in force at `from`, and when the next one happens or else `limit`.
pub fn Timeline.in_force<T: Copy + Owned>(self, from: Instant, limit: Int) -> (Event<T>?, Int) {
  require from < limit
  claim from < result.1 <= limit
  claim every time in from..result.1 { identical(@latest(time), result.0) }

  var cursor: Size = 0
  @step(edit cursor, from, limit)
}

// Like `in_force`, but needs no search when each call is for the next event. `cursor` keeps the
// place between calls, and is only a hint.
pub fn Timeline.step<T: Copy + Owned>(
  self,
  edit cursor: Size,
  from: Instant,
  limit: Int,
) -> (Event<T>?, Int) {
  require from < limit
  claim from < result.1 <= limit
  claim every time in from..result.1 { identical(@latest(time), result.0) }

  is_next = cursor + 1 < @events.size and @events[cursor].time <= from < @events[cursor + 1].time
  cursor = if is_next { cursor + 1 } else { @events.partition_point(event => event.time <= from) }
  until = if cursor < @events.size { min(@events[cursor].time, limit) } else { limit }
  if cursor == 0 { return (none, until) }
  (@events[cursor - 1], until)
}

// Returns when the first event that's later than `time` happens.
pub fn Timeline.next_after<T: Copy + Owned>(self, time: Int) -> Instant? {
  claim match result {
    some(next) => time < next
      and (any event in @events { event.time == next })
      and every event in @events { event.time <= time or next <= event.time }
    none => every event in @events { event.time <= time }
  }

  @events.get(@events.partition_point(event => event.time <= time))?.time
}

pub fn Timeline.count_between<T: Copy + Owned>(self, from: Instant, to: Instant) -> Int {
  @events.partition_point(event => event.time < to)
    - @events.partition_point(event => event.time < from)
}

// The event in force is the most recent that has happened, wherever it was among the arrivals.
pub proof fn arrival_is_ignored<T: Copy + Owned>(
  arrived: [Event<T>],
  timeline: Timeline<T>,
  time: Int,
) {
  require is_permutation(timeline.events, arrived)
  claim match timeline.latest(time) {
    some(found) => found.time <= time
      and (any event in arrived { identical(event, found) })
      and every event in arrived { event.time <= found.time or event.time > time }
    none => every event in arrived { event.time > time }
  }
}

// Both have the same events, which may have arrived in different orders. No two that have the same
// time disagree, since the order of arrival would decide between those.
pub spec fn is_reordering<T: Copy + Owned>(a: Timeline<T>?, b: Timeline<T>?) -> Bool {
  (some(first), some(second)) = (a, b) else return a is none and b is none
  is_permutation(first.events, second.events) and every x in first.events {
    every y in first.events { x.time != y.time or identical(x, y) }
  }
}

pub proof fn reordering_is_ignored<T: Copy + Owned>(a: Timeline<T>, b: Timeline<T>, time: Int) {
  require is_reordering(a, b)
  claim identical(a.latest(time), b.latest(time))
}
