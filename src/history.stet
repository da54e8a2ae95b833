// Where one box's days went.
import ./balance { Line, with_balances }
import ./figure { Figure }
import ./ledger { Entry }
import ./scans { Holder }
import ./snapshot { BoxLine, Snapshot }
import ./units { Hundredths, Instant, days_lost, life_of }

// What was lost in one outermost location, over all of the box's visits.
pub data Share { place: Holder, lost: Hundredths, is_estimated: Bool }

// The largest share comes first. `estimated` is the part of the loss that's a guess.
pub data History { lines: List<Line<Entry>>, shares: List<Share>, estimated: Hundredths }

spec fn lost_in(lines: [Line<Entry>], place: Holder) -> Int {
  lines.sum(line => if line.span.location.outermost() == place { line.span.lost } else { 0 })
}

spec fn lost_by_estimate(lines: [Line<Entry>]) -> Int {
  lines.sum(line => if line.span.basis.is_estimated { line.span.lost } else { 0 })
}

spec fn is_within_a_hundredth(shown: Hundredths, life: Int) -> Bool {
  (shown.units - 1) * 864_000 < life < (shown.units + 1) * 864_000
}

pub fn History.new(snapshot: Snapshot, line: BoxLine) -> History {
  // The lines and the shares both add up to what the lists say that the box has lost, and the last
  // line ends on the box's own figure.
  claim if line.is_true(snapshot.records.value, snapshot.policy, snapshot.now) {
    lost = line.box.vase_days.units - line.account.left.life.floor_div(864_000)
    result.lines.sum(each => each.lost.units) == lost
      and result.shares.sum(share => share.lost.units) == lost
      and if result.lines.last() is some(last) { last.left == line.account.left }
  }

  // The lines follow one another from packing on, and each is true of the box's own journey.
  claim if snapshot.records.own_journey(line.box, snapshot.policy) is some(journey) {
    every at, each in result.lines {
      journey.is_true(each.span)
        and each.span.from == if at == 0 { line.box.packed } else { result.lines[at - 1].span.to }
    }
  }

  claim (result.lines.last()?.span.to else line.box.packed) == line.account.until

  // However many lines there are, rounding doesn't move days to another place, or hide a guess.
  claim every share in result.shares {
    is_within_a_hundredth(share.lost, lost_in(result.lines, share.place))
  }

  claim is_within_a_hundredth(result.estimated, lost_by_estimate(result.lines))

  past = entries(snapshot, line, line.box.packed, line.account.until)
  lines = with_balances(Figure.exact(life_of(line.box.vase_days)), past, entry => entry.loss())
  estimated = lines.sum(each => if each.span.basis.is_estimated { each.span.lost } else { 0 })
  History { shares: shares(lines), estimated: days_lost(estimated), lines }
}

fn entries(snapshot: Snapshot, line: BoxLine, from: Instant, to: Instant) -> List<Entry> {
  snapshot.records.journey(line.box, snapshot.policy).history(from, to)
}

// Each share is the rise in the rounded running total, so that they add up.
fn shares(lines: [Line<Entry>]) -> List<Share> {
  claim result.sum(share => share.lost.units) == lines.sum(line => line.span.lost).ceil_div(864_000)
  claim every share in result {
    is_within_a_hundredth(share.lost, lost_in(lines, share.place))
  }

  losses = losses_by_place(lines)
  var rounded = List<Share>(), total = 0
  for place, loss in losses {
    invariant total == losses.values()[..rounded.size].sum(done => done.life)
    invariant rounded.sum(share => share.lost.units) == total.ceil_div(864_000)

    lost = days_lost(total + loss.life) - days_lost(total)
    rounded.push(Share { place, lost, is_estimated: loss.is_estimated })
    total += loss.life
  }

  rounded.sorted_by(share => -share.lost.units)
}

fn losses_by_place(lines: [Line<Entry>]) -> Map<Holder, Figure> {
  claim result.values().sum(loss => loss.life) == lines.sum(line => line.span.lost)
  claim every place: Holder { (result.get(place)?.life else 0) == lost_in(lines, place) }

  var losses = Map<Holder, Figure>()
  for at, line in lines {
    invariant losses.values().sum(loss => loss.life) == lines[..at].sum(done => done.span.lost)
    invariant every place: Holder {
      (losses.get(place)?.life else 0) == lost_in(lines[..at], place)
    }

    place = line.span.location.outermost()
    edit loss = losses.get_or_insert(place, Figure.exact(0))
    loss = loss.plus(line.span.loss())
  }

  losses
}

// One column of a chart. `rate` is the average over its time, in thousandths.
pub data Slot { from: Instant, to: Instant, rate: Int, is_estimated: Bool }

// Cuts the box's time into `count` even parts, or into seconds if it has fewer of those.
pub fn slots(snapshot: Snapshot, line: BoxLine, count: Size) -> List<Slot> {
  seconds = line.account.until - line.box.packed
  parts = min(count, seconds)
  List.filled_by(parts, at => {
    from = line.box.packed + seconds * at / parts
    to = line.box.packed + seconds * (at + 1) / parts
    inside = entries(snapshot, line, from, to)
    rate = inside.sum(entry => entry.lost) / (to - from)
    Slot { from, to, rate, is_estimated: inside.any(entry => entry.basis.is_estimated) }
  })
}
