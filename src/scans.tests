import ./samples { events }

// "early" is on the trolley from 10 to 30, and "late" from 40 on.
fn with_moves(moves: [(Instant, Text?)]) -> Scans {
  Scans {
    of_boxes: Map.of_pairs([
      ("early", events<Holder>([(10, :trolley("T1")), (30, :site("Store"))])),
      ("late", events<Holder>([(40, :trolley("T1"))])),
    ]),
    of_trolleys: Map.of_pairs([("T1", events(moves))]),
  }
}

test "a box follows its trolley for as long as it's on it" {
  scans = with_moves([(15, "Hall"), (20, "Truck"), (35, "Dock")])
  expect scans.locate("early", 0, 99) == (Location {}, 10)
  expect scans.locate("early", 10, 99) == (Location { trolley: "T1" }, 15)
  expect scans.locate("early", 15, 99) == (Location { trolley: "T1", site: "Hall" }, 20)
  expect scans.locate("early", 20, 99) == (Location { trolley: "T1", site: "Truck" }, 30)
  expect scans.locate("early", 30, 99) == (Location { site: "Store" }, 99)
  expect scans.locate("late", 40, 99) == (Location { trolley: "T1", site: "Dock" }, 99)
  expect scans.locate("never scanned", 0, 99) == (Location {}, 99)
}

test "the outermost location is the site, or else the trolley" {
  expect Location { trolley: "T1", site: "Hall" }.outermost() == :site("Hall")
  expect Location { trolley: "T1" }.outermost() == :trolley("T1")
  expect Location {}.outermost() == :unknown
}

test "a late scan moves what was on the trolley then, and not what's on it now" {
  before = with_moves([(15, "Hall"), (35, "Dock")])
  after = with_moves([(15, "Hall"), (35, "Dock"), (20, "Truck")])
  expect after.relocates(before, 99, "early", 0, 99) and before.relocates(after, 99, "early", 0, 99)
  expect not after.relocates(before, 99, "early", 0, 20)
  expect not after.relocates(before, 99, "late", 0, 99)
}

test "a scan whose time hadn't come is new, though it was already in the file" {
  scans = with_moves([(15, "Hall"), (20, "Truck")])
  expect scans.relocates(scans, 19, "early", 0, 21)
  expect not scans.relocates(scans, 19, "early", 0, 20)
  expect not scans.relocates(scans, 20, "early", 0, 21)
}

fn unloaded_at(times: [Instant], moves: [(Instant, Text?)]) -> Scans {
  unloadings = events(times.map(time => (time, Unloading {})))
  Scans { ..with_moves(moves), unloadings: Map.of_pairs([("T1", unloadings)]) }
}

test "an unloaded box stays where its trolley was, until its own next scan" {
  scans = unloaded_at([50, 5, 22, 27], [(15, "Truck"), (25, "Dock"), (60, "Hall")])
  expect scans.locate("early", 15, 99) == (Location { trolley: "T1", site: "Truck" }, 22)
  expect scans.locate("early", 22, 99) == (Location { site: "Truck" }, 30)
  expect scans.locate("early", 29, 99) == (Location { site: "Truck" }, 30)
  expect scans.locate("early", 30, 99) == (Location { site: "Store" }, 99)
  expect scans.locate("late", 40, 99) == (Location { trolley: "T1", site: "Dock" }, 50)
  expect scans.locate("late", 50, 99) == (Location { site: "Dock" }, 99)
}

test "a box that's unloaded from a trolley that's nowhere known is nowhere known" {
  scans = unloaded_at([20], [(25, "Dock")])
  expect scans.locate("early", 10, 99) == (Location { trolley: "T1" }, 20)
  expect scans.locate("early", 25, 99) == (Location {}, 30)
}

test "in one second a trolley moves, then it's unloaded, and then a box goes on" {
  scans = unloaded_at([20, 40], [(15, "Hall"), (20, "Truck")])
  expect scans.locate("early", 20, 99) == (Location { site: "Truck" }, 30)
  expect scans.locate("late", 40, 99) == (Location { trolley: "T1", site: "Truck" }, 99)
}
