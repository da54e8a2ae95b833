// Where one box's days will go, from "Left" to "At due".
import ./outlook { Stretch }
import ./snapshot { BoxLine, Figure, Snapshot, left }
import ./units { Hundredths, days_of }

// As in a history, `lost` is the fall in the rounded balance, so that the column adds up.
pub data ForecastLine { stretch: Stretch, lost: Hundredths, left: Figure }

pub fn forecast_lines(snapshot: Snapshot, line: BoxLine) -> List<ForecastLine> {
  journey = snapshot.records.journey(line.box, snapshot.policy)
  order = snapshot.records.order_of(line.box)
  with_balances(left(line.account), line.account.stretches_ahead(journey, order, snapshot.now))
}

fn with_balances(start: Figure, stretches: [Stretch]) -> List<ForecastLine> {
  var lines = List<ForecastLine>(), balance = start
  for stretch in stretches {
    before = days_of(balance.life)
    balance.life -= stretch.lost
    balance.is_estimated = balance.is_estimated or stretch.is_estimated
    lines.push(ForecastLine { stretch, lost: before - days_of(balance.life), left: balance })
  }

  lines
}
