// Where one box's days will go, from "Left" to "At due".
import ./figure { Figure }
import ./freshness { outlook_at }
import ./outlook { Stretch }
import ./snapshot { BoxLine, Snapshot }
import ./units { Hundredths, days_of }

// As in a history, `lost` is the fall in the rounded balance, so that the column adds up.
pub data ForecastLine { stretch: Stretch, lost: Hundredths, left: Figure }

pub fn forecast_lines(snapshot: Snapshot, line: BoxLine) -> List<ForecastLine> {
  // The lines lead from the box's one figure to its other, and their losses add up to the gap.
  claim if line.is_true(snapshot.records.value, snapshot.policy, snapshot.now) {
    (result.last()?.left else line.account.left) == line.account.forecast
      and result.sum(each => each.lost.units)
        == line.account.left.life.floor_div(864_000) - line.account.forecast.life.floor_div(864_000)
  }

  // They follow one another until the order is due, and each is true of the box's own outlook.
  claim if line.is_true(snapshot.records.value, snapshot.policy, snapshot.now)
      and snapshot.records.own_journey(line.box, snapshot.policy) is some(own)
      and snapshot.records.order_of(line.box) is some(wanted)
      and not wanted.is_delivered(snapshot.now) {
    outlook_at(own, line.box, wanted, snapshot.now).is_covered_by(result.map(each => each.stretch))
  }

  journey = snapshot.records.journey(line.box, snapshot.policy)
  order = snapshot.records.order_of(line.box)
  with_balances(line.account.left, line.account.stretches_ahead(journey, order, snapshot.now))
}

fn with_balances(start: Figure, stretches: [Stretch]) -> List<ForecastLine> {
  spec end = start.life - stretches.sum(stretch => stretch.lost)
  claim result.map(line => line.stretch) == stretches
  claim result.sum(line => line.lost.units)
    == start.life.floor_div(864_000) - end.floor_div(864_000)
  claim (result.last()?.left else start).life == end
  claim (result.last()?.left else start).is_estimated
    == (start.is_estimated or stretches.any(stretch => stretch.is_estimated))

  var lines = List<ForecastLine>(), balance = start
  for at, stretch in stretches {
    invariant balance.life == start.life - stretches[..at].sum(done => done.lost)
    invariant balance.is_estimated
      == (start.is_estimated or stretches[..at].any(done => done.is_estimated))

    before = days_of(balance.life)
    balance.life -= stretch.lost
    balance.is_estimated = balance.is_estimated or stretch.is_estimated
    lines.push(ForecastLine { stretch, lost: before - days_of(balance.life), left: balance })
  }

  lines
}
