// Exact probabilities. They're only rounded when they're turned into text.
import big { Nat }

const hundredths_in_all = 10_000

// A percentage with two decimal places, counted in hundredths: 9550 is 95.5%.
pub type Percent = Int where 0 <= it <= hundredths_in_all

// The same, for reading and writing.
pub type Percentage = Decimal(2)

// `part` out of `whole` equally likely outcomes.
pub data Chance { part: Nat, whole: Nat } where not whole.is_zero(), part.compare(whole) <= 0

pub fn Chance.is_impossible(self) -> Bool { @part.is_zero() }

pub fn Chance.is_certain(self) -> Bool { @part.compare(@whole) == 0 }

pub fn Chance.is_at_least(self, percent: Percent) -> Bool {
  claim result == (@part.value() * 10_000 >= @whole.value() * percent)

  scaled(@part, hundredths_in_all).compare(scaled(@whole, percent)) >= 0
}

fn scaled(number: Nat, factor: Size) -> Nat { number.mul(Nat.from_u64(u64(factor))) }

// Returns `dividend / divisor` in units of `1 / scale`, with a half rounded up.
pub fn rounded_ratio(dividend: Nat, divisor: Nat, scale: Size) -> Int {
  doubled = scaled(dividend, 2 * scale).add(divisor).div_rem(scaled(divisor, 2))
  quotient = doubled?.quotient.to_u64() else panic("a ratio is small, and its divisor isn't 0")
  Int(quotient)
}

// Only an impossible thing is shown as 0%, and only a certain one as 100%.
pub fn Chance.percent(self) -> Text {
  if @is_impossible() { return "0%" }
  if @is_certain() { return "100%" }
  match rounded_ratio(@part, @whole, hundredths_in_all) {
    0 => "<0.01%"
    chance.hundredths_in_all => ">99.99%"
    hundredths => "{hundredths / 100}.{(hundredths % 100).zero_pad(2)}%"
  }
}

// Returns the fraction in its lowest terms.
pub fn Chance.fraction(self) -> Text {
  if @is_impossible() { return "0" }
  if @is_certain() { return "1" }
  common = @part.gcd(@whole)
  "{divide_exactly(@part, common)}/{divide_exactly(@whole, common)}"
}

pub fn divide_exactly(dividend: Nat, divisor: Nat) -> Nat {
  division = dividend.div_rem(divisor) else panic("the divisor isn't 0")
  if not division.remainder.is_zero() { panic("the division leaves no remainder") }
  division.quotient
}
