// Exact probabilities. They're only rounded when they're turned into text.
import big { Nat }

const hundredths_in_all = 10_000

// A chance in hundredths of a percent: 9550 is 95.5%.
pub type Hundredths = Int where 0 <= it <= hundredths_in_all

// A percentage as it's read and written, such as 95.5. Its units are Hundredths.
pub type Percentage = Decimal(2)

// `part` out of `whole` equally likely outcomes.
pub data Chance { part: Nat, whole: Nat } where not whole.is_zero(), part.compare(whole) <= 0

pub fn Chance.is_impossible(self) -> Bool { @part.is_zero() }

pub fn Chance.is_certain(self) -> Bool { @part.compare(@whole) == 0 }

pub fn Chance.is_at_least(self, required: Hundredths) -> Bool {
  claim result == (@part.value() * 10_000 >= @whole.value() * required)

  scaled(@part, hundredths_in_all).compare(scaled(@whole, required)) >= 0
}

fn scaled(number: Nat, factor: Size) -> Nat { number.mul(Nat.from_u64(u64(factor))) }

// `rounded` is within a half of `dividend / divisor`, and is the larger if two numbers are.
spec fn is_nearest(rounded: Int, dividend: Int, divisor: Int) -> Bool {
  (2 * rounded - 1) * divisor <= 2 * dividend < (2 * rounded + 1) * divisor
}

// Returns `dividend / divisor` in units of `1 / scale`, with a half rounded up.
pub fn rounded_ratio(dividend: Nat, divisor: Nat, scale: Size) -> Int {
  claim is_nearest(result, dividend.value() * scale, divisor.value())

  doubled = scaled(dividend, 2 * scale).add(divisor).div_rem(scaled(divisor, 2))
  quotient = doubled?.quotient.to_u64() else panic("a ratio is small, and its divisor isn't 0")
  Int(quotient)
}

pub fn Chance.percent(self) -> Text {
  // Only an impossible thing is shown as 0%, and only a certain one as 100%.
  claim (result == "0%") == (@part.value() == 0) and result != "0.00%"
  claim (result == "100%") == (@part.value() == @whole.value()) and result != "100.00%"

  // Any other chance is shown as a true bound, or as the nearest of 0.01% to 99.99%.
  claim if 0 < @part.value() < @whole.value() {
    (result == "<0.01%" and @part.value() * 10_000 < @whole.value())
      or (result == ">99.99%" and @part.value() * 10_000 > @whole.value() * 9999)
      or any shown in 1..=9999 {
        is_nearest(shown, @part.value() * 10_000, @whole.value())
          and result == "{shown / 100}.{(shown % 100).zero_pad(2)}%"
      }
  }

  if @is_impossible() { return "0%" }
  if @is_certain() { return "100%" }
  match rounded_ratio(@part, @whole, hundredths_in_all) {
    0 => "<0.01%"
    chance.hundredths_in_all => ">99.99%"
    hundredths => hundredths_text(hundredths)
  }
}

fn hundredths_text(hundredths: Int) -> Text {
  "{hundredths / 100}.{(hundredths % 100).zero_pad(2)}%"
}

// A reader would take the text for a chance that's less than `limit`.
spec fn reads_as_below(text: Str, limit: Hundredths) -> Bool {
  text == "0%"
    or (text == "<0.01%" and limit > 0)
    or (text == ">99.99%" and limit == 10_000)
    or any shown in 1..=9999 {
      (shown < limit and text == "{shown / 100}.{(shown % 100).zero_pad(2)}%")
        or (shown <= limit and text == "<{shown / 100}.{(shown % 100).zero_pad(2)}%")
    }
}

// For a chance that's shown beside the one that it failed to reach.
pub fn Chance.percent_short_of(self, required: Hundredths) -> Text {
  require not @is_at_least(required)
  claim reads_as_below(result, required)

  // It's the usual percentage, or else a true bound.
  claim result == @percent() or result == "<{required / 100}.{(required % 100).zero_pad(2)}%"

  is_rounded_up_to_it = rounded_ratio(@part, @whole, hundredths_in_all) == required

  // Just short of 100% is already written as ">99.99%".
  if is_rounded_up_to_it and required < hundredths_in_all {
    "<{hundredths_text(required)}"
  } else {
    @percent()
  }
}

pub fn Chance.whole_percent(self) -> Text {
  // Only an impossible thing is shown as 0%, and only a certain one as 100%.
  claim (result == "0%") == (@part.value() == 0)
  claim (result == "100%") == (@part.value() == @whole.value())

  // Any other chance is shown as the nearest percentage, or as a bound if that's 0% or 100%.
  claim if 0 < @part.value() < @whole.value() {
    (result == "<1%" and is_nearest(0, @part.value() * 100, @whole.value()))
      or (result == ">99%" and is_nearest(100, @part.value() * 100, @whole.value()))
      or any shown in 1..=99 {
        is_nearest(shown, @part.value() * 100, @whole.value()) and result == "{shown}%"
      }
  }

  if @is_impossible() { return "0%" }
  if @is_certain() { return "100%" }
  match rounded_ratio(@part, @whole, 100) {
    0 => "<1%"
    100 => ">99%"
    nearest => "{nearest}%"
  }
}

// A reader would take the whole percentage for a chance that's less than `limit`.
spec fn reads_as_whole_below(text: Str, limit: Hundredths) -> Bool {
  text == "0%"
    or (text == "<1%" and limit >= 100)
    or (text == ">99%" and limit == 10_000)
    or any shown in 1..=99 { shown * 100 < limit and text == "{shown}%" }
}

// For a chance that's shown beside the one that it failed to reach.
pub fn Chance.whole_percent_short_of(self, required: Hundredths) -> Text {
  require not @is_at_least(required)

  // It's the usual whole percentage if that reads as too little, and otherwise a true bound.
  claim result
    == if reads_as_whole_below(@whole_percent(), required) {
      @whole_percent()
    } else {
      "<{required_text(required)}"
    }

  could_pass_for_enough = match rounded_ratio(@part, @whole, 100) {
    0 => required < 100 and not @is_impossible()  // "<1%"
    100 => required < hundredths_in_all           // ">99%"
    nearest => nearest * 100 >= required
  }

  if could_pass_for_enough { "<{required_text(required)}" } else { @whole_percent() }
}

pub fn required_text(required: Hundredths) -> Text {
  "{Percentage.units(required).text().without_trailing_zeros()}%"
}

expect required_text(10_000) == "100%" and required_text(9950) == "99.5%"

// Returns the fraction in its lowest terms.
pub fn Chance.fraction(self) -> Text {
  claim (result == "0") == (@part.value() == 0)
  claim (result == "1") == (@part.value() == @whole.value())

  if @is_impossible() { return "0" }
  if @is_certain() { return "1" }
  common = @part.gcd(@whole)
  "{divide_exactly(@part, common)}/{divide_exactly(@whole, common)}"
}

pub fn divide_exactly(dividend: Nat, divisor: Nat) -> Nat {
  claim divisor.value() > 0 and result.value() * divisor.value() == dividend.value()

  division = dividend.div_rem(divisor) else panic("the divisor isn't 0")
  if not division.remainder.is_zero() { panic("the division leaves no remainder") }
  division.quotient
}
