// Where one box's days will go, from "Left" to "At due".
import ./balance { Line, with_balances }
import ./freshness { outlook_at }
import ./outlook { Stretch }
import ./snapshot { BoxLine, Snapshot }

pub fn forecast_lines(snapshot: Snapshot, line: BoxLine) -> List<Line<Stretch>> {
  // The lines lead from the box's one figure to its other, and their losses add up to the gap.
  claim if line.is_true(snapshot.records.value, snapshot.policy, snapshot.now) {
    (result.last()?.left else line.account.left) == line.account.forecast
      and result.sum(each => each.lost.units)
        == line.account.left.life.floor_div(864_000) - line.account.forecast.life.floor_div(864_000)
  }

  // They follow one another until the order is due, and each is true of the box's own outlook.
  claim if line.is_true(snapshot.records.value, snapshot.policy, snapshot.now)
      and snapshot.records.own_journey(line.box, snapshot.policy) is some(own)
      and snapshot.records.order_of(line.box) is some(wanted)
      and not wanted.is_delivered(snapshot.now) {
    outlook_at(own, line.box, wanted, snapshot.now).is_covered_by(result.map(each => each.span))
  }

  journey = snapshot.records.journey(line.box, snapshot.policy)
  order = snapshot.records.order_of(line.box)
  ahead = line.account.stretches_ahead(journey, order, snapshot.now)
  with_balances(line.account.left, ahead, stretch => stretch.loss())
}
