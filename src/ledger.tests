import ./aging { AgingRow }
import ./samples { events }
import ./scans { Holder }

// The box joins a trolley at 10, which enters the store at 20 and the truck at 100. A reading lasts
// 30 seconds, the cautious rate is 5, and the table's rate is a tenth of the temperature.
fn history_with(store: [(Instant, Celsius)], from: Instant, to: Instant) -> List<Entry> {
  var aging = AgingTable.new(AgingRow { celsius: 0, rate: 0 })
  expect aging.add(AgingRow { celsius: 30, rate: 3 })
  scans = Scans {
    of_boxes: Map.of_pairs([("B1", events<Holder>([(10, :trolley("T1"))]))]),
    of_trolleys: Map.of_pairs([("T1", events<Text?>([(20, "Store"), (100, "Truck")]))]),
  }

  readings: Readings = Map.of_pairs([("Store", events(store))])
  policy = Policy { cautious_rate: 5, reading_lasts_seconds: 30, leeway_seconds: 1 }
  Journey { box: "B1", aging, scans, readings, policy }.history(from, to)
}

fn charges(entries: [Entry]) -> List<(Instant, Instant, Basis, Life)> {
  entries.map(entry => (entry.from, entry.to, entry.basis, entry.lost))
}

test "time outside any site, or in one with no thermometer, is estimated" {
  expect charges(history_with([], 0, 110)) == [
    (0, 10, :no_temperature, 50_000),
    (10, 20, :no_temperature, 50_000),
    (20, 100, :no_temperature, 400_000),
    (100, 110, :no_temperature, 50_000),
  ]
}

test "readings in one place make one entry, including one from before the box came" {
  entries = history_with([(15, 10), (40, 2), (70, 20)], 20, 100)
  expect charges(entries) == [(20, 100, :measured, 20 * 1000 + 30 * 200 + 30 * 2000)]
  expect entries[0].temperatures == Range { coldest: 2, warmest: 20 }
  expect entries[0].location == Location { trolley: "T1", site: "Store" }
}

test "a thermometer that falls silent leaves an estimated gap" {
  expect charges(history_with([(20, 10), (90, 10)], 20, 100)) == [
    (20, 50, :measured, 30_000),
    (50, 90, :no_temperature, 200_000),
    (90, 100, :measured, 10_000),
  ]
}

test "heat that's outside the table gets its own entry" {
  expect charges(history_with([(20, 10), (30, 31)], 20, 40))
    == [(20, 30, :measured, 10_000), (30, 40, :outside_table, 50_000)]
}

test "no time costs nothing, and ten thousand years don't overflow" {
  expect history_with([], 50, 50).is_empty()
  entries = history_with([], -62_167_219_200, 253_402_300_799)
  expect entries.sum(entry => entry.lost) == 315_569_519_999 * 5000
}
