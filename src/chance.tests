fn chance(part: u64, whole: u64) -> Chance {
  Chance { part: Nat.from_u64(part), whole: Nat.from_u64(whole) }
}

test "a percentage is rounded to the nearest hundredth" {
  expect chance(1, 3).percent() == "33.33%"
  expect chance(2, 3).percent() == "66.67%"
  expect chance(1, 20_000).percent() == "0.01%"
  expect chance(1, 2).percent() == "50.00%"
}

test "rounding never makes a thing look certain or impossible" {
  expect chance(0, 7).percent() == "0%"
  expect chance(1, 20_001).percent() == "<0.01%"
  expect chance(19_999, 20_000).percent() == ">99.99%"
  expect chance(7, 7).percent() == "100%"
}

test "a chance that's one in 2^200 from the end still isn't shown as 0% or 100%" {
  one = Nat.from_u64(1)
  whole = one.shl(200)
  expect Chance { part: one, whole }.percent() == "<0.01%"
  expect Chance { part: whole.checked_sub(one) else one, whole }.percent() == ">99.99%"
}

test "each percentage is shown for just the chances that are nearest to it" {
  for hundredths in 1..=9999 {
    for millionths in [hundredths * 100 - 50, hundredths * 100 + 49] {
      expect chance(u64(millionths), 1_000_000).percent() == "{Percentage.units(hundredths)}%"
    }
  }
}

test "a chance that falls short is a bound only where rounding would hide that" {
  expect chance(94_995, 100_000).percent_short_of(9500) == "<95.00%"
  expect chance(94_994, 100_000).percent_short_of(9500) == "94.99%"
  expect chance(0, 7).percent_short_of(1) == "0%"
  expect chance(1, each(10_001, 20_001)).percent_short_of(1) == "<0.01%"
  expect chance(19_999, 20_000).percent_short_of(10_000) == ">99.99%"
}

test "a whole percentage is rounded from the exact chance, and a half rounds up" {
  expect chance(2, 15).whole_percent() == "13%"
  expect chance(38, 1000).whole_percent() == "4%"
  expect chance(1, 8).whole_percent() == "13%"
  expect chance(55, 193).percent() == "28.50%" and chance(55, 193).whole_percent() == "28%"
}

test "each whole percentage is shown for just the chances that are nearest to it" {
  for percent in 1..=99 {
    for millionths in [percent * 10_000 - 5000, percent * 10_000 + 4999] {
      expect chance(u64(millionths), 1_000_000).whole_percent() == "{percent}%"
    }
  }
}

test "a whole percentage never makes a thing look certain or impossible" {
  expect chance(0, 7).whole_percent() == "0%"
  expect chance(1, each(201, 1_000_000_000)).whole_percent() == "<1%"
  expect chance(each(995_000, 999_999), 1_000_000).whole_percent() == ">99%"
  expect chance(7, 7).whole_percent() == "100%"
}

test "a whole percentage that falls short is a bound only where it could pass for enough" {
  expect chance(945, 1000).whole_percent_short_of(9500) == "<95%"
  expect chance(944, 1000).whole_percent_short_of(9500) == "94%"
  expect chance(946, 1000).whole_percent_short_of(9501) == "95%"
  expect chance(2, 3).whole_percent_short_of(6667) == "<66.67%"
  expect chance(624, 1000).whole_percent_short_of(6250) == "62%"
}

test "<1% and >99% give way to the required chance if it's within them" {
  expect chance(0, 7).whole_percent_short_of(1) == "0%"
  expect chance(each(4, 5), 1000).whole_percent_short_of(99) == "<0.99%"
  expect chance(each(4, 5), 1000).whole_percent_short_of(100) == "<1%"
  expect chance(4, 1000).whole_percent_short_of(9500) == "<1%"
  expect chance(994, 1000).whole_percent_short_of(9990) == "99%"
  expect chance(995, 1000).whole_percent_short_of(9990) == "<99.9%"
  expect chance(995, 1000).whole_percent_short_of(10_000) == ">99%"
}

test "every required chance is written as it reads back" {
  for required in 1..=10_000 {
    expect Percentage.read(required_text(required).trim_suffix("%"))?.units == required
  }
}

test "a fraction is in its lowest terms" {
  expect chance(6, 8).fraction() == "3/4"
  expect chance(0, 8).fraction() == "0"
  expect chance(8, 8).fraction() == "1"
}

test "a chance is compared before it's rounded" {
  expect chance(19, 20).is_at_least(9500)
  expect not chance(949_999, 1_000_000).is_at_least(9500)
  expect not chance(999_999, 1_000_000).is_at_least(10_000)
}
