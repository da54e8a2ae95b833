// How figures, times and statuses look on the screen.
import zone { Zone }
import extra/tui { Style }
import ./figure { Figure }
import ./freshness { Account, Status }
import ./scans { Location }
import ./units { Celsius, Instant, days_of }

const half_a_year = 183 * 86_400

pub const muted = Style { dim: true }

pub table status_title(status: Status) -> Str {
  :missed          => "MISSED"
  :at_risk         => "AT RISK"
  :overdue         => "OVERDUE"
  :off_route       => "OFF ROUTE"
  :close           => "CLOSE"
  :not_packed      => "not packed"
  :on_track        => "on track"
  :delivered_short => "went short"
  :delivered       => "delivered"
}

pub table status_style(status: Status) -> Style {
  :missed          => Style { color: :magenta, bold: true }
  :at_risk         => Style { color: :red, bold: true }
  :overdue         => Style { color: :yellow, bold: true }
  :off_route       => Style { color: :yellow, bold: true }
  :close           => Style { color: :yellow, bold: true }
  :not_packed      => Style {}
  :on_track        => Style { color: :green }
  :delivered_short => Style { color: :magenta, dim: true }
  :delivered       => muted
}

pub fn estimate_mark(is_estimated: Bool) -> Str {
  if is_estimated { "~" } else { "" }
}

pub fn days(figure: Figure?) -> Text {
  known = figure else return "-"
  "{estimate_mark(known.is_estimated)}{days_of(known.life)}"
}

pub fn plain<D: Decimal>(number: D) -> Text { number.text().without_trailing_zeros() }

pub fn degrees(celsius: Celsius) -> Text {
  rounded = celsius.round(1, :half_up) else panic("a temperature is small")
  plain(rounded)
}

// The outermost location comes first.
pub fn location(at: Location) -> Text {
  match at.outermost() {
    :site(site) => if at.trolley is some(trolley) { "{site} › {trolley}" } else { site }
    :trolley(trolley) => "? › {trolley}"
    :unknown => "?"
  }
}

pub fn whereabouts(box: Account) -> Text {
  match box.stage {
    :not_packed => "not packed"
    :on_its_way => location(box.conditions.location)
    :delivered => "delivered"
  }
}

// A distant time has its year in place of its hour, so that a mistyped year stands out.
pub fn when(time: Instant, now: Instant, local: Zone) -> Text {
  pattern = if (time - now).abs() < half_a_year { "%d %b %H:%M" } else { "%d %b %Y" }
  local.format(pattern, Moment.from_seconds(time))
}

pub fn duration(seconds: Int) -> Text {
  (minutes, hours) = (seconds / 60, seconds / 3600)
  if minutes == 0 { return "{seconds}s" }
  if hours == 0 { return "{minutes}m" }
  if hours < 24 {
    "{hours}h {(minutes % 60).zero_pad(2)}m"
  } else {
    "{hours / 24}d {(hours % 24).zero_pad(2)}h"
  }
}

expect [59, 60, 3660, 90_000].map(seconds => duration(seconds)) == ["59s", "1m", "1h 01m", "1d 01h"]
expect days(Figure { life: 86_400_000 - 1, is_estimated: true }) == "~0.99" and days(none) == "-"
expect when(60, 0, Zone.new_utc()) == "01 Jan 00:01"
expect when(60, 365 * 86_400, Zone.new_utc()) == "01 Jan 1970"
