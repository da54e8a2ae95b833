import ./samples { at, policy, records_with }

// B1 spends an hour in the hall twice, and an hour on a truck that has no thermometer.
fn trip() -> Snapshot {
  moves = ["01:00,T1,Hall", "02:00,T1,Store", "03:00,T1,Hall", "04:00,T1,Truck", "05:00,T1,Store"]
  lines = moves.map(move => "2027-01-01 {move}").join("\n")
  Snapshot.new(Frozen.of(records_with([(:scans, lines)])), policy, 0.5, at("06:00"))
}

fn first_box(snapshot: Snapshot) -> BoxLine {
  snapshot.boxes.first_where(line => line.box.name == "B1") else panic("it's in the sample")
}

test "the losses add up to the box's own figure" {
  history = History.new(trip(), first_box(trip()))
  expect history.lines.map(line => "{line.lost}")
    == ["0.03", "0.16", "0.02", "0.17", "0.25", "0.02"]
  expect history.lines.last()?.left == snapshot.left(first_box(trip()).account)
  expect history.lines.map(line => line.left.is_estimated)
    == [false, false, false, false, true, true]
}

test "visits to one place are added together" {
  history = History.new(trip(), first_box(trip()))
  expect history.estimated == 0.25
  expect history.shares == [
    Share { place: :site("Hall"), lost: 0.33, is_estimated: false },
    Share { place: :site("Truck"), lost: 0.25, is_estimated: true },
    Share { place: :site("Store"), lost: 0.07, is_estimated: false },
  ]
}

test "a place's share stays marked after a later visit that's measured" {
  records = records_with([(:temperatures, "2027-01-01 01:00,Store,21\n2027-01-01 02:00,Store,2")])
  snapshot = Snapshot.new(Frozen.of(records), policy, 0.5, at("06:00"))
  expect History.new(snapshot, first_box(snapshot)).shares
    == [Share { place: :site("Store"), lost: 0.36, is_estimated: true }]
}

test "a chart's column has the average rate, and shows any estimate in it" {
  columns = slots(trip(), first_box(trip()), 3).map(slot => (slot.rate, slot.is_estimated))
  expect columns == [(2250, false), (2250, false), (3250, true)]
  expect slots(trip(), first_box(trip()), 0).is_empty()
}
