// Keeps the snapshot up to date with the files and the clock, beside the screen.
import cores
import io
import tasks { Notify }
import zone { Zone }
import ./folder { read_files, stat_files }
import ./ledger { Policy }
import ./records { Records }
import ./sheet { Problem }
import ./snapshot { Snapshot }
import ./units { Days, Instant, Rate, instant_of }

const poll_interval = 1s

pub data Setup { folder: Path, local: Zone, margin: Days, stopped_at: Instant? }

// While there's `trouble`, the snapshot is from the last files that could be read. `relocated`
// names the boxes that were recalculated by the last scans to move any.
pub data Update {
  number: Int = 0,
  snapshot: Frozen<Snapshot>,
  trouble: Problem? = none,
  relocated: Frozen<Set<Text>>? = none,
}

// Where the screen finds the latest update, and leaves the cautious rate that the user wants.
pub shared port Updates = Board { latest, post, wanted_rate, ask_for }

pub data Board { update: Update, rate: Rate, changed: Notify }

pub fn Board.latest(self) -> Update { @update }

pub fn Board.post(edit self, take update: Update) {
  @update = update
  @changed.wake_all()
}

pub fn Board.wanted_rate(self) -> Rate { @rate }

pub fn Board.ask_for(edit self, rate: Rate) {
  if rate == @rate { return }
  @rate = rate
  @changed.wake_all()
}

fn is_rate_pending() -> Bool {
  Updates.wanted_rate() != Updates.latest().snapshot.policy.cautious_rate
}

// What the files looked like, and in which minute. Reading again each minute moves the clock on,
// and also catches an edit that left a file's size and time as they were.
pub data Mark { stats: List<io.Stat?>?, minute: Int }

pub fn Setup.mark(self) -> Mark {
  // If this fails, so will reading the files, and that's reported.
  stats: List<io.Stat?>? = stat_files(@folder) catch _ { none }
  Mark { stats, minute: Clock.now().ms().floor_div(60_000) }
}

fn Setup.now(self) -> Instant {
  @stopped_at else instant_of(Clock.now()) else panic("the year is at most 9999")
}

pub fn Setup.first_update(self, policy: Policy) -> Update {
  records = Frozen.of(Records.read(read_files(@folder), @local))
  Update { snapshot: Frozen.of(Snapshot.new(records, policy, @margin, @now())) }
}

// Runs until it's canceled. `first` has to be from before the first update's files were read, or a
// change made during that read would be missed.
pub fn follow(setup: Setup, first: Mark, changed: Notify) {
  var seen = first
  loop {
    has_new_rate = changed.wait_until(poll_interval, () => is_rate_pending())
    if tasks.is_canceled() { return }
    mark = setup.mark()

    // A late order mustn't stay "on track" for the rest of the minute.
    has_late_order = Updates.latest().snapshot.has_newly_overdue_order(setup.now())
    if mark == seen and not has_new_rate and not has_late_order { continue }
    Updates.post(next_update(setup, Updates.latest(), rereads: mark != seen) else return)
    seen = mark
  }
}

// Returns none if it's canceled.
fn next_update(setup: Setup, last: Update, rereads: Bool) -> Update? {
  (local, margin) = (setup.local, setup.margin)
  var records = last.snapshot.records, trouble = last.trouble
  if rereads {
    {
      files = read_files(setup.folder)
      records = try cores.compute(() => Frozen.of(Records.read(files, local)))
      trouble = none
    } catch problem {
      trouble = problem
    }
  }

  // Time passes even with old records, whose last readings then run out.
  now = setup.now()
  policy = Policy { ..last.snapshot.policy, cautious_rate: Updates.wanted_rate() }
  snapshot = try cores.compute(() => Frozen.of(Snapshot.new(records, policy, margin, now)))
  earlier = last.snapshot
  moved = try cores.compute(() => Frozen.of(snapshot.value.relocated_since(earlier.value)))
  relocated = if moved.value.is_empty() { last.relocated } else { moved }
  Update { number: last.number + 1, snapshot, trouble, relocated }
}
