fn timing(text: Str) -> Timing { read_timing(sections.split(text)) }

fn required(text: Str) -> Required { read_required_chance(sections.split(text)) }

test "times are read, and pauses may be left out" {
  expect timing("pace 7.5s\ntime 1h30m") == Timing { pace: 7500, available: 5_400_000 }
  expect timing("gap 2 min\ncheck 45s\npace 1s\ntime 24h")
    == Timing { pace: 1000, check: 45_000, gap: 120_000, available: 86_400_000 }
}

test "a time that can't be right is refused" {
  expect timing("time 1h") fails Mistake { message: "there's no pace, such as \"pace 12s\"", .. }
  expect timing("pace 9s") fails Mistake { message: "there's no time, such as \"time 1h30m\"", .. }
  expect timing("time 1h\npace {each("0s", "0.9s")}") fails Mistake {
    line: some(2),
    message: "pace has to be at least 1s",
  }

  expect timing("pace 9s\ntime {each("", "90", "1:30", "-1m", "24h1s", "1.0005s")}") fails Mistake {
    line: some(2),
    ..,
  }
}

test "an interval is a time, and one of 0s is still an interval" {
  expect timing("pace 9s\ntime 1h\ninterval 15m").interval == some(900_000)
  expect timing("pace 9s\ntime 1h\ninterval 0s").interval == some(0)
  expect timing(
    "pace 9s\ntime 1h\ninterval {each("", "15", "0:15", "-1m", "24h1s")}"
  ) fails Mistake { line: some(3), .. }
  expect timing("interval 5m\npace 9s\ntime 1h\ninterval 5m") fails Mistake {
    line: some(4),
    message: "interval is given twice",
  }
}

test "a start is any time of day, with two digits on each side" {
  for minutes in 0..24 * 60 {
    written = "{(minutes / 60).zero_pad(2)}:{(minutes % 60).zero_pad(2)}"
    expect timing("pace 9s\ntime 1h\nstart {written}").start == some(minutes * 60_000)
  }
}

test "a start that might mean something else is refused" {
  written = each(
    "",
    "7:30",
    "07:3",
    "007:3",
    "+7:30",
    "7: 30",
    "1930",
    "19.30",
    "7:30p",
    "24:00",
    "19:60",
    "19:30:00",
    "07:30 pm",
  )
  expect timing("pace 9s\ntime 1h\nstart {written}") fails Mistake { line: some(3), .. }
}

test "a start is given only once" {
  expect timing("start 19:30\npace 9s\ntime 1h\nstart 19:30") fails Mistake {
    line: some(4),
    message: "start is given twice",
  }
}

test "the required chance is a percentage" {
  expect required("chance 95%") == 9500
  expect required("chance 99.5 %") == 9950
  expect required("chance 0.01%") == 1
  expect required("chance 100%") == 10_000
}

test "a required chance is never rounded or guessed at" {
  expect required("") fails Mistake { line: none, .. }
  expect required("chance {each("0.95", "0%", "-5%", "100.01%", "99.994%", "%")}") fails Mistake {
    line: some(1),
    ..,
  }
}
