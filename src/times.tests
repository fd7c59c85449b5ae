expect parse_minute("2027-01-09 9:05").map(minute_label) == "Sat 2027-01-09 09:05"
expect parse_minute("1969-12-31 23:59").map(minute_label) == "Wed 1969-12-31 23:59"
expect parse_minute("9999-12-31 23:59") == end_of_calendar - 1
expect parse_span("1970-01-02 22:00-24:00").map(span => span.hours_text()) == "22:00-24:00"
expect parse_days("1970-01-02 to 1970-01-03") == Span { start: 1440, end: 4320 }
expect parse_days("1970-01-03 to 1970-01-02") is none
expect parse_weekdays("sat-Tue") == [5, 6, 0, 1]
expect parse_weekdays("Wed") == [2]
expect parse_length("1h30m") == 90
expect [0, 1, 15, 16].map(next_quarter_hour) == [0, 15, 15, 30]

test "times that don't exist are refused" {
  expect parse_minute(each("2027-02-29 10:00", "2027-01-09 24:00", "2027-01-09 9:5", "2027-01-09"))
    is none
  expect parse_hours(each("10:00-10:00", "11:00-10:00", "10:00-24:01", "10:60-12:00")) is none
}

test "a length needs a unit, and has to fit the calendar" {
  expect parse_length(each("", "90", "0m", "-5m", "h", "1h30", "999999999999999999h")) is none
}

test "times and lengths read back as they were written" (minute: i32, length: u16) {
  expect parse_minute(minute_text(minute / 4)) == Int(minute / 4)
  expect parse_length(length_text(Int(length) + 1)) == Int(length) + 1
}

test "merging keeps the same minutes, in spans that are apart" (pieces: List<(u8, u8)>) {
  spans = pieces.map(((start, length)) => Span { start, end: Int(start) + 1 + length % 8 })
  joined = merged(spans)
  for i in 1..joined.size { expect joined[i - 1].end < joined[i].start }
  for minute in 0..270 {
    expect joined.any(span => span.start <= minute < span.end)
      == spans.any(span => span.start <= minute < span.end)
  }
}
