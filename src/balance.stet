// The running balance beside the lines of a box's history or its forecast.
import ./figure { Figure }
import ./units { Hundredths, days_of }

// `span` is the time that the line is about. `lost` is the fall in the rounded balance, and not the
// span's own loss rounded, so that the column adds up on the screen. Don't total some of the lines
// by it, since its errors can pile up.
pub data Line<T> { span: T, lost: Hundredths, left: Figure }

// A balance is marked from the first estimate on.
spec fn is_balance_after(left: Figure, start: Figure, losses: [Figure]) -> Bool {
  left.life == start.life - losses.sum(loss => loss.life)
    and left.is_estimated == (start.is_estimated or losses.any(loss => loss.is_estimated))
}

pub fn with_balances<T: Copy + Owned>(
  start: Figure,
  spans: [T],
  loss_of: fn(T) -> Figure,
) -> List<Line<T>> {
  spec losses = spans.map(span => loss_of(span))
  spec end = start.life - losses.sum(loss => loss.life)
  claim identical(result.map(line => line.span), spans)
  claim result.sum(line => line.lost.units)
    == start.life.floor_div(864_000) - end.floor_div(864_000)
  claim every at, line in result { is_balance_after(line.left, start, losses[..at + 1]) }
  claim is_balance_after(result.last()?.left else start, start, losses)

  var lines = List<Line<T>>(), left = start
  for at, span in spans {
    invariant is_balance_after(left, start, losses[..at])

    before = days_of(left.life)
    left = left.minus(loss_of(span))
    lines.push(Line { span, lost: before - days_of(left.life), left })
  }

  lines
}
