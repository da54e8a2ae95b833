import ./samples { policy, records_with, snapshot_of }

// B1 spends an hour in the hall twice, and an hour on a truck that has no thermometer.
fn trip() -> Snapshot {
  moves = ["01:00,T1,Hall", "02:00,T1,Store", "03:00,T1,Hall", "04:00,T1,Truck", "05:00,T1,Store"]
  lines = moves.map(move => "2027-01-01 {move}").join("\n")
  snapshot_of(records_with([(:scans, lines)]), "06:00")
}

fn first_box(snapshot: Snapshot) -> BoxLine {
  snapshot.boxes.first_where(line => line.box.name == "B1") else panic("it's in the sample")
}

test "the losses add up to the box's own figure" {
  history = History.new(trip(), first_box(trip()))
  expect history.lines.map(line => "{line.lost}")
    == ["0.03", "0.16", "0.02", "0.17", "0.25", "0.02"]
  expect history.lines.last()?.left == first_box(trip()).account.left
  expect history.lines.map(line => line.left.is_estimated)
    == [false, false, false, false, true, true]
}

test "visits to one place are added together" {
  history = History.new(trip(), first_box(trip()))
  expect history.estimated == 0.25
  expect history.shares == [
    Share { place: :site("Hall"), lost: 0.33, is_estimated: false },
    Share { place: :site("Truck"), lost: 0.25, is_estimated: true },
    Share { place: :site("Store"), lost: 0.07, is_estimated: false },
  ]
}

test "a place's share stays marked after a later visit that's measured" {
  records = records_with([(:temperatures, "2027-01-01 01:00,Store,21\n2027-01-01 02:00,Store,2")])
  snapshot = snapshot_of(records, "06:00")
  expect History.new(snapshot, first_box(snapshot)).shares
    == [Share { place: :site("Store"), lost: 0.36, is_estimated: true }]
}

// B4 stays in the store for five minutes of every ten, and is on a truck with no thermometer for
// the other five. Each round costs exactly 0.01 days, and 87% of that is on the truck.
test "many short stays don't move the loss to the wrong place, or pass it off as measured" {
  moves = List.filled_by(144, step => {
    time = "{(step / 12).zero_pad(2)}:{(step % 12 * 5).zero_pad(2)}"
    "2027-01-01 {time},B4,{if step % 2 == 0 { "Store" } else { "Truck" }}"
  })

  records = records_with([
    (:aging, "Lily,2,0.38"),
    (:boxes, "B4,Lily,2027-01-01 00:00,5,"),
    (:scans, moves.join("\n")),
  ])
  snapshot = snapshot_of(records, rules: ledger.Policy { ..policy, cautious_rate: 2.5 })
  history = History.new(snapshot, snapshot.find_box("B4") else panic("it was added"))
  expect history.estimated == 0.63
  expect history.shares == [
    Share { place: :site("Truck"), lost: 0.62, is_estimated: true },
    Share { place: :site("Store"), lost: 0.10, is_estimated: false },
  ]
}

test "a chart's column has the average rate, and shows any estimate in it" {
  columns = slots(trip(), first_box(trip()), 3).map(slot => (slot.rate, slot.is_estimated))
  expect columns == [(2250, false), (2250, false), (3250, true)]
  expect slots(trip(), first_box(trip()), 0).is_empty()
}
