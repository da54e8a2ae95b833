// Cold harms an orchid, so its rate falls before it rises. The rows are added out of order.
fn orchid() -> AgingTable {
  var aging = AgingTable.new(AgingRow { celsius: 13, rate: 0.5 })
  expect aging.add(AgingRow { celsius: 23, rate: 1.5 })
    and aging.add(AgingRow { celsius: 10, rate: 2.5 })
  aging
}

test "a row gives its own rate, even at the ends of the table" {
  expect orchid().pace(10, 2) == Pace { rate: 2.5, basis: :measured }
  expect orchid().pace(13, 2) == Pace { rate: 0.5, basis: :measured }
  expect orchid().pace(23, 2) == Pace { rate: 1.5, basis: :measured }
}

test "between rows the rate follows a straight line, and is rounded up" {
  expect orchid().pace(18, 2) == Pace { rate: 1, basis: :measured }
  expect orchid().pace(13.0001, 2).rate == 0.501
  expect orchid().pace(11, 2).rate == 1.834
}

test "outside the table, the higher of the nearest row and the cautious rate is an estimate" {
  expect orchid().pace(23.1, 2) == Pace { rate: 2, basis: :outside_table }
  expect orchid().pace(23.1, 1) == Pace { rate: 1.5, basis: :outside_table }
  expect orchid().pace(-4, 2) == Pace { rate: 2.5, basis: :outside_table }
}

test "without a temperature, the cautious rate is an estimate" {
  expect orchid().pace(none, 2) == Pace { rate: 2, basis: :no_temperature }
}

test "a temperature can't have two rates" {
  var aging = orchid()
  expect not aging.add(AgingRow { celsius: 13, rate: 9 }) and aging.pace(13, 2).rate == 0.5
}
