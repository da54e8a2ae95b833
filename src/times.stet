// Reads a time, from a file or from the command line.
import zone { Zone }
import ./units { Instant, instant_of }

pub table BadTime | expected: Str {
  unreadable      | "a date and a time such as 2027-01-07 14:30"
  clock_change    | "a single moment, as the clocks change then (add an offset such as +01:00)"
}

// A time with no offset is in the zone `local`.
pub fn parse_time(text: Str, local: Zone) -> Instant {
  (time, is_repeated) = parse_earliest_time(text, local)
  if is_repeated { fail BadTime.clock_change }
  time
}

// Returns the first moment at which the clocks show this time, and whether they show it again.
pub fn parse_earliest_time(text: Str, local: Zone) -> (Instant, Bool) {
  // A date alone would pass for midnight.
  if not text.has(':') and not text.has('T') { fail BadTime.unreadable }
  parsed = zone.parse_iso8601(text) else fail BadTime.unreadable
  (moment, is_repeated) = match parsed.moment_in(local) {
    :unique(only) => (only, false)
    :ambiguous(earlier, _) => (earlier, true)
    :skipped(_, _) => fail BadTime.clock_change
  }

  (instant_of(moment) else fail BadTime.unreadable, is_repeated)
}
