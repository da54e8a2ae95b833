// How fast a flower ages at each temperature, and without one.
import ./units { Celsius, Rate, Thousandths }

pub data AgingRow { celsius: Celsius, rate: Rate }

pub type AgingTable { pub readonly rows: List<AgingRow> }
  claim @rows.size > 0
  claim every i in 0..@rows.size {
    every j in i + 1..@rows.size { @rows[i].celsius < @rows[j].celsius }
  }

// What a rate is based on.
pub table Basis  | is_estimated: Bool {
  measured       | false
  outside_table  | true
  no_temperature | true
}

pub data Pace { rate: Rate, basis: Basis }

pub fn AgingTable.new(first: AgingRow) -> AgingTable {
  claim result.rows == [first]

  AgingTable { rows: [first] }
}

// Returns false if the table already has a row for that temperature.
pub fn AgingTable.add(edit self, row: AgingRow) -> Bool {
  claim result == every other in old @rows { other.celsius != row.celsius }
  claim if result { is_permutation(@rows, old @rows + [row]) } else { @rows == old @rows }

  at = @rows.partition_point(other => other.celsius < row.celsius)
  if at < @rows.size and @rows[at].celsius == row.celsius { return false }
  @rows.insert(at, row)
  true
}

pub spec fn AgingTable.covers(self, celsius: Celsius) -> Bool {
  @rows[0].celsius <= celsius <= @rows[@rows.size - 1].celsius
}

pub fn AgingTable.pace(self, temperature: Celsius?, cautious: Rate) -> Pace {
  claim if temperature is none { result == Pace { rate: cautious, basis: :no_temperature } }
  claim result.basis.is_estimated == not (temperature is some(known) and @covers(known))
  claim every row in @rows {
    if temperature == row.celsius { result.rate == row.rate }
  }

  claim every i in 1..@rows.size {
    if temperature is some(known) and @rows[i - 1].celsius < known < @rows[i].celsius {
      result.rate == rate_between(@rows[i - 1], @rows[i], known)
    }
  }

  claim if temperature is some(known) and not @covers(known) {
    nearest = if known < @rows[0].celsius { @rows[0] } else { @rows[@rows.size - 1] }
    result == Pace { rate: max(nearest.rate, cautious), basis: :outside_table }
  }

  // A guess is never kinder than the cautious rate, and great heat never costs less than warmth.
  claim if result.basis.is_estimated { result.rate >= cautious }
  claim if temperature is some(known) and known >= @rows[@rows.size - 1].celsius {
    result.rate >= @rows[@rows.size - 1].rate
  }

  celsius = temperature else return Pace { rate: cautious, basis: :no_temperature }
  at = @rows.partition_point(row => row.celsius < celsius)
  if at == @rows.size { return beyond(@rows[at - 1], cautious) }
  if @rows[at].celsius == celsius { return Pace { rate: @rows[at].rate, basis: :measured } }
  if at == 0 { return beyond(@rows[0], cautious) }
  Pace { rate: rate_between(@rows[at - 1], @rows[at], celsius), basis: :measured }
}

fn beyond(nearest: AgingRow, cautious: Rate) -> Pace {
  Pace { rate: max(nearest.rate, cautious), basis: :outside_table }
}

// Follows a straight line from one row to the next, and rounds up.
fn rate_between(colder: AgingRow, warmer: AgingRow, celsius: Celsius) -> Rate {
  require colder.celsius < celsius < warmer.celsius
  claim min(colder.rate, warmer.rate) <= result <= max(colder.rate, warmer.rate)

  // It's the two rates, each weighted by how near its row is, and less than a thousandth more.
  spec below = celsius.units - colder.celsius.units
  spec above = warmer.celsius.units - celsius.units
  spec weighted = colder.rate.units * above + warmer.rate.units * below
  claim (result.units - 1) * (below + above) < weighted <= result.units * (below + above)

  rise = (warmer.rate.units - colder.rate.units) * (celsius.units - colder.celsius.units)
  run = warmer.celsius.units - colder.celsius.units
  Thousandths.units(colder.rate.units + rise.ceil_div(run))
}
