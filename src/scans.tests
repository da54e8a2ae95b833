import ./timeline { Event }

fn events<T: Copy + Owned>(pairs: [(Instant, T)]) -> Timeline<T> {
  Timeline.new(pairs.map(((time, value)) => Event { time, value }))
}

// "early" is on the trolley from 10 to 30, and "late" from 40 on.
fn with_moves(moves: [(Instant, Text?)]) -> Scans {
  Scans {
    of_boxes: Map.of_pairs([
      ("early", events<Holder>([(10, :trolley("T1")), (30, :site("Store"))])),
      ("late", events<Holder>([(40, :trolley("T1"))])),
    ]),
    of_trolleys: Map.of_pairs([("T1", events(moves))]),
  }
}

test "a box follows its trolley for as long as it's on it" {
  scans = with_moves([(15, "Hall"), (20, "Truck"), (35, "Dock")])
  expect scans.locate("early", 0, 99) == (Location {}, 10)
  expect scans.locate("early", 10, 99) == (Location { trolley: "T1" }, 15)
  expect scans.locate("early", 15, 99) == (Location { trolley: "T1", site: "Hall" }, 20)
  expect scans.locate("early", 20, 99) == (Location { trolley: "T1", site: "Truck" }, 30)
  expect scans.locate("early", 30, 99) == (Location { site: "Store" }, 99)
  expect scans.locate("late", 40, 99) == (Location { trolley: "T1", site: "Dock" }, 99)
  expect scans.locate("never scanned", 0, 99) == (Location {}, 99)
}

test "the outermost location is the site, or else the trolley" {
  expect Location { trolley: "T1", site: "Hall" }.outermost() == :site("Hall")
  expect Location { trolley: "T1" }.outermost() == :trolley("T1")
  expect Location {}.outermost() == :unknown
}

test "a late scan moves what was on the trolley then, and not what's on it now" {
  before = with_moves([(15, "Hall"), (35, "Dock")])
  after = with_moves([(15, "Hall"), (35, "Dock"), (20, "Truck")])
  expect after.disagrees(before, 99, "early", 0, 99) and before.disagrees(after, 99, "early", 0, 99)
  expect not after.disagrees(before, 99, "early", 0, 20)
  expect not after.disagrees(before, 99, "late", 0, 99)
}

test "a scan whose time hadn't come is new, though it was already in the file" {
  scans = with_moves([(15, "Hall"), (20, "Truck")])
  expect scans.disagrees(scans, 19, "early", 0, 21)
  expect not scans.disagrees(scans, 19, "early", 0, 20)
  expect not scans.disagrees(scans, 20, "early", 0, 21)
}
