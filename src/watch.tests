import ./samples { at, at_noon, policy, sample_disk, utc }
import ./sheet { Sheet }
import ./words { days }

with Fs, Disk, FileInfo, FileControl = sample_disk()

fn append(sheet: Sheet, line: Str) { io.append_lines("data/{sheet.file_name()}", "{line}\n") }

fn wait(time: Duration) { _ = tasks.sleep(time) }

fn days_left(name: Str) -> Text {
  days(Updates.latest().snapshot.find_box(name).map(line => line.account.left))
}

fn sample_board() -> Board {
  Board {
    update: Update { snapshot: Frozen.of(at_noon([])) },
    rate: policy.cautious_rate,
    changed: Notify.new(),
  }
}

with Updates = sample_board()

fn while_following<E>(stopped_at: Instant?, act: fn() fails E) {
  run_as_written()  // These tests say what happens to the files, and how soon it has to show.
  setup = Setup { folder: "data", local: utc, margin: 0.5, stopped_at }
  mark = setup.mark()
  Updates.post(setup.first_update(policy))
  changed = Updates.changed
  tasks.cancel_when(act, () => follow(setup, mark, changed))
}

test "a late scan shows within two seconds" {
  while_following(at("12:00"), () => {
    expect days_left("B1") == "9.75"
    append(:scans, "2027-01-01 06:00,T1,Hall")
    wait(2s)
    expect days_left("B1") == "8.87" and days_left("B3") == "8.75"
  })
}

test "a scanner and a thermometer write while it reads" {
  while_following(at("12:00"), () => {
    _ = tasks.map(
      [Sheet.scans, Sheet.temperatures],
      sheet => for hour in reverse 6..=9 {
        wait(700ms)
        append(
          sheet,
          "2027-01-01 0{hour}:00,{if sheet is :scans { "T1,Truck" } else { "Truck,20" }}",
        )
      },
    )

    wait(2s)
    expect days_left("B1") == "8.87"
  })
}

test "a file that breaks is reported until it's mended, and the last good records stay" {
  while_following(at("12:00"), () => {
    io.rename("data/boxes.csv", "data/moved.csv")
    wait(2s)
    expect Updates.latest().trouble?.sheet == :boxes and days_left("B1") == "9.75"
    io.rename("data/moved.csv", "data/boxes.csv")
    wait(2s)
    expect Updates.latest().trouble is none
  })
}

test "with no change to the files, it recalculates once a minute" {
  while_following(none, () => {
    start = Updates.latest().snapshot.now
    wait(10m + 2s)
    expect Updates.latest().number == 10 and 600 <= Updates.latest().snapshot.now - start <= 602
  })
}

test "it names the boxes that were on the trolley, until other scans move others" {
  while_following(at("12:00"), () => {
    append(:temperatures, "2027-01-01 01:00,Store,5")
    wait(2s)
    expect Updates.latest().relocated is none

    append(:scans, "2027-01-01 06:00,T1,Hall")
    wait(2m)
    expect Updates.latest().relocated?.value == Set.of<Text>(["B1", "B2"])

    append(:scans, "2027-01-01 07:00,T2,Hall")
    wait(2s)
    expect Updates.latest().relocated?.value == Set.of<Text>(["B3"])
  })
}

test "a scan from this very second stars the boxes that it moves" {
  while_following(at("12:00"), () => {
    append(:scans, "2027-01-01 06:00,T2,Hall")
    wait(2s)
    append(:scans, "2027-01-01 12:00,T1,Hall")
    wait(2s)
    expect Updates.latest().snapshot.find_order("O1")?.status == :at_risk
    expect Updates.latest().relocated?.value == Set.of<Text>(["B1", "B2"])
  })
}

// How many seconds a scanner's clock is ahead of ours.
type Drift = Int where -300 <= it <= 300

test "a scan stars its boxes as it starts to count, whatever its clock says" (
  drift: Drift,
  ms: u8,
) {
  while_following(none, () => {
    wait(10m + Duration.from_ms(Int(ms) * 4))
    scanned = Clock.now() + Duration.from_seconds(drift)
    append(:scans, "{utc.format("%F %T", scanned)},T1,Hall")
    for pause in [2s, 1m, 5m] {
      wait(pause)
      update = Updates.latest()
      has_moved = update.snapshot.find_box("B1")?.account.conditions.location.site == "Hall"
      expect has_moved or pause < 5m
      expect (update.relocated?.value.keys().sorted() else [])
        == if has_moved { ["B1", "B2"] } else { [] }
    }
  })
}

type Second = Int where 0 <= it <= 120

test "on a running clock, an order stops being on track as soon as it's late" (second: Second) {
  (start, due) = (Clock.now(), Clock.now() + Duration.from_seconds(second))
  append(:orders, "O3,Cy,{utc.format("%F %T", due)},1,")
  append(:boxes, "B4,Rose,{utc.format("%F %T", start)},10,O3")
  while_following(none, () => {
    wait(due - start)
    expect Updates.latest().snapshot.find_order("O3")?.status == :on_track
    wait(2500ms)
    expect Updates.latest().snapshot.find_order("O3")?.status == :overdue
  })
}

test "a new cautious rate recharges just the estimated time, and doesn't hide a broken file" {
  append(:scans, "2027-01-01 06:00,T1,Truck")
  while_following(at("12:00"), () => {
    append(:places, "Ship,ship")
    wait(2s)
    expect days_left("B1") == "~8.37"
    Updates.ask_for(8)
    Updates.ask_for(10)
    wait(100ms)
    expect days_left("B1") == "~7.37" and days_left("B3") == "8.75"
    expect Updates.latest().trouble?.sheet == :places
  })
}

test "any file that can't be opened is reported, even a log" {
  sheet = each(Sheet.all)
  while_following(at("12:00"), () => {
    Fs.denied.push("data/{sheet.file_name()}")
    wait(62s)
    expect Updates.latest().trouble?.sheet == sheet and days_left("B1") == "9.75"
  })
}

test "an edit that keeps a file's size and time shows within a minute" {
  while_following(at("12:00"), () => {
    before = stat_files("data")
    Fs.files["data/aging.csv"] = concat([samples.sample(:aging).replace("0.5", "1.5"), "\n"])
    expect stat_files("data") == before
    wait(62s)
    expect days_left("B1") == "9.25"
  })
}

test "the boxes go on aging while a file is broken" {
  while_following(none, () => {
    append(:places, "Ship,ship")
    wait(2s)
    before = Updates.latest().snapshot
    wait(5m)
    after = Updates.latest().snapshot
    expect Updates.latest().trouble?.sheet == :places and after.now - before.now >= 240
    expect before.boxes[0].account.left.life - after.boxes[0].account.left.life
      == 6000 * (after.now - before.now)
  })
}

test "a scan that's read half written is listed, and counts once it's whole" {
  while_following(at("12:00"), () => {
    Fs.write_file("data/scans.csv", "{samples.sample(:scans)}\n2027-01-01 06:00,T1,Ha")
    wait(2s)
    expect days_left("B1") == "~8.37" and Updates.latest().snapshot.problems.size == 1
    Fs.write_file("data/scans.csv", "{samples.sample(:scans)}\n2027-01-01 06:00,T1,Hall\n")
    wait(2s)
    expect days_left("B1") == "8.87" and Updates.latest().snapshot.problems.is_empty()
  })
}

test "a reading that's half written doesn't make a warm room look cold" {
  append(:scans, "2027-01-01 11:00,T1,Hall")
  while_following(at("12:00"), () => {
    Fs.files["data/temperatures.csv"].extend("2027-01-01 11:59,Hall,2")
    wait(2s)
    expect Updates.latest().snapshot.find_order("O1")?.status == :at_risk
    expect Updates.latest().snapshot.problems.map(problem => problem.line) == [4]

    Fs.files["data/temperatures.csv"].extend("5\n")
    wait(2s)
    expect Updates.latest().snapshot.find_box("B1")?.account.conditions.temperature == 25
    expect Updates.latest().snapshot.problems.is_empty()
  })
}

test "whatever fails as it reads, an update has the late scan or says that it's out of date" {
  setup = Setup { folder: "data", local: utc, margin: 0.5, stopped_at: at("12:00") }
  mark = setup.mark()
  Updates.post(setup.first_update(policy))
  append(:scans, "2027-01-01 06:00,T1,Hall")
  changed = Updates.changed
  tasks.cancel_when(
    () => {
      simulate(() => wait(3s))
      update = Updates.latest()
      expect update.number == 0 or update.trouble is not none or days_left("B1") == "8.87"

      // The longest outage is ten minutes.
      wait(12m)
      expect Updates.latest().trouble is none and days_left("B1") == "8.87"
    },
    () => follow(setup, mark, changed),
  )
}
