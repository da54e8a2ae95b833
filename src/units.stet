// The ledger's quantities. They're all exact, so a total doesn't depend on how time is cut up.

// Whole seconds since 1970, in the years 0 to 9999.
pub type Instant = Int where -62_167_219_200 <= it <= 253_402_300_799

// Vase life, in milliseconds. A rate's thousandths times a number of seconds is in this unit.
pub type Life = Int

pub type Hundredths = Decimal(2)
pub type Thousandths = Decimal(3)
pub type TenThousandths = Decimal(4)

// The upper limits are far beyond any flower's, and let the longest time be charged without
// overflow.
pub type Days = Hundredths where 0 <= it <= 1000
pub type Hours = Hundredths where 0 <= it <= 1000
pub type Rate = Thousandths where 0 <= it <= 1000  // vase days lost for each day that passes
pub type Celsius = TenThousandths where -273.15 <= it <= 1000

const life_per_hundredth = 864_000

pub fn life_of(days: Days) -> Life { days.units * life_per_hundredth }

// This rounds down, so that the screen never shows more days than a box has.
pub fn days_of(life: Life) -> Hundredths {
  claim result.units * 864_000 <= life < (result.units + 1) * 864_000

  Hundredths.units(life.floor_div(life_per_hundredth))
}

// A loss is rounded up, to match.
pub fn days_lost(life: Life) -> Hundredths { Hundredths.units(life.ceil_div(life_per_hundredth)) }

// Like `TenThousandths.read`, but takes any number of decimals, and rounds to the nearest. An exact
// half goes to the greater side. It works on the digits, since a float could cross that half.
pub fn read_rounded(text: Str) -> TenThousandths? {
  if TenThousandths.read(text) is some(exact) { return exact }

  lower = text.lower_ascii()
  (mantissa, power) = lower.cut('e')
  exponent = power else "0"
  is_negative = mantissa.starts_with("-")
  (whole, fraction) = mantissa.trim_prefix(if is_negative { "-" } else { "+" }).cut('.')
  digits = whole + (fraction else "")
  if digits.is_empty() or not digits.bytes.all(byte => byte.is_digit()) { return none }
  if exponent.bytes.count(byte => byte.is_digit()) > 3 { return none }

  kept = whole.size + (try exponent.to_int()) + 4
  if kept < 0 { return 0 }
  units = try "0{try digits.slice(0, kept)}".to_int()
  dropped = digits[kept..]
  half = "5".pad_end(dropped.size, '0')
  if is_negative {
    TenThousandths.units(-units - if dropped > half { 1 } else { 0 })
  } else {
    TenThousandths.units(try units.checked_add(if dropped >= half { 1 } else { 0 }))
  }
}

pub fn instant_of(moment: Moment) -> Instant? { Instant.of(moment.ms().floor_div(1000)) }

expect life_of(1) == 86_400_000
expect days_of(life_of(7.25)) == 7.25 and days_of(life_of(7.25) - 1) == 7.24
expect days_of(-1) == -0.01
expect days_lost(life_of(7.25)) == 7.25 and days_lost(life_of(7.25) + 1) == 7.26
