import ./helpers { at, during, small_shop }
import ./reading

fn chan(booked: [Span]) -> Calendar {
  Calendar.new(reading.read_workbook(small_shop).book.crew[1], booked)
}

test "work goes around lunch, other jobs and Sunday" {
  expect chan([during("09 14:30-18:00")]).sessions_for(120, at("09 12:00"))
    == [during("09 12:00-13:00"), during("09 14:00-14:30"), during("11 09:00-09:30")]
}

test "a fitting's stretch is never split, and may fill its window" {
  windows = [during("07 12:45-14:15"), during("08 10:00-10:30")]
  expect chan([]).first_stretch(30, at("07 09:00"), windows) == during("08 10:00-10:30")
  expect chan([]).first_stretch(30, at("08 10:01"), windows) is none
}

test "someone with no hours, or who is away for good, is never free" {
  details = each("", "hours Mon-Sun 00:00-24:00\naway 2027-01-01 to 9999-12-31")
  person = reading.read_workbook("craftsperson Ho\n{details}").book.crew[0]
  expect Calendar.new(person, []).sessions_for(1, at("07 09:00")) is none
}

test "each job gets the same minutes as a walk along the clock finds" (jobs: List<(u8, u8)>) {
  var calendar = chan([]), taken = Set<Minute>()
  monday = at("04 00:00")
  for (hours_in, length) in jobs {
    ready = monday + 60 * Int(hours_in)
    var expected = List<Minute>(), minute = ready
    while expected.size <= length {
      is_sunday = (minute - monday) / 1440 % 7 == 6
      if not is_sunday and minute / 60 % 24 is 9..=12 | 14..=17 and taken.add(minute) {
        expected.push(minute)
      }

      minute += 1
    }

    sessions = calendar.sessions_for(Int(length) + 1, ready) else panic("there's always room")
    expect sessions.flat_map(span => List.filled_by(span.minutes(), i => span.start + i))
      == expected
    for span in sessions { calendar.reserve(span) }
  }
}

test "work that starts at its latest start is in time, and a minute later it isn't" (
  hours_in: u8,
  length: u8,
) {
  calendar = chan([during("05 10:10-12:00"), during("09 14:30-18:00")])
  window = Span { start: at("04 00:00"), end: at("04 00:00") + 61 * Int(hours_in) }
  minutes = 7 * Int(length) + 1
  start = calendar.latest_start(minutes, window) else (window.start - 1)
  expect start < window.start
    or calendar.sessions_for(minutes, start).map(spans => spans.all(span => window.covers(span)))
      == true
  expect calendar.sessions_for(minutes, start + 1)
      .map(spans => spans.all(span => window.covers(span)))
    == false
}
