const utc = Zone.new_utc()

test "a time is local unless it has an offset" {
  amsterdam = zone.parse_posix("CET-1CEST,M3.5.0,M10.5.0/3") else panic("that's a zone")
  expect parse_time("1970-01-01 01:01", amsterdam) == 60
  expect parse_time("1970-01-01T03:00:05.9+03:00", amsterdam) == 5
  expect parse_time("2026-10-25 02:30", amsterdam) fails BadTime.clock_change
  expect parse_time("2026-03-29 02:30", amsterdam) fails BadTime.clock_change
  expect parse_time("2026-10-25T02:30+01:00", amsterdam) == parse_time("2026-10-25 01:30", utc)
  expect parse_time(
    each("", "2027-01-07", "2027-02-30 10:00", "10:00"),
    utc,
  ) fails BadTime.unreadable
}
