// Reads the evening's times and the required chance from the host's file.
import time
import ./chance { Percentage }
import ./program { Required }
import ./schedule { Pace, Time, Timing }
import ./sections { Keyword, Mistake, Section }

pub fn read_timing(file: [Section]) -> Timing {
  pace = needed(file, :pace, "12s")
  Timing {
    pace: Pace.of(read_time(pace)) else fail pace.mistake("pace has to be at least 1s"),
    check: read_pause(file, :check),
    gap: read_pause(file, :gap),
    interval: sections.setting(file, :interval).map(section => read_time(section)),
    available: read_time(needed(file, :time, "1h30m")),
    start: sections.setting(file, :start).map(section => read_start(section)),
  }
}

pub fn read_required_chance(file: [Section]) -> Required {
  section = needed(file, :chance, "95%")
  parse_required(section.value) else fail section.mistake(
    "chance has to be from 0.01% to 100%, with at most two decimal places"
  )
}

fn needed(file: [Section], keyword: Keyword, example: Str) -> Section {
  sections.setting(file, keyword) else fail Mistake {
    line: none,
    message: "there's no {keyword.name}, such as \"{keyword.name} {example}\"",
  }
}

fn read_pause(file: [Section], keyword: Keyword) -> Time {
  read_time(sections.setting(file, keyword) else return 0)
}

fn read_time(section: Section) -> Time {
  parse_time(section.value) else fail section.mistake(
    "{section.keyword.name} has to be a time such as 7.5s or 1h30m, up to 24h in whole milliseconds"
  )
}

fn parse_time(text: Str) -> Time? {
  duration = try time.parse_duration(text)
  if duration.micros() % 1000 != 0 { return none }
  Time.of(duration.ms())
}

fn read_start(section: Section) -> Time {
  parse_start(section.value) else fail section.mistake(
    "start has to be a time of day from 00:00 to 23:59, with two digits on each side, such as 19:30"
  )
}

fn parse_start(text: Str) -> Time? {
  // The library would also accept seconds.
  if text.size != "HH:MM".size { return none }
  (try time.TimeOfDay.parse(text)).ms_since_midnight()
}

fn parse_required(text: Str) -> Required? {
  percentage = try Percentage.read((try text.strip_suffix("%")).trim())
  Required.of(percentage.units)
}
