// When one craftsperson is free.
import ./times { Minute, Span }
import ./workbook { Person }

// Free time is worked out from the weekly hours when it's asked for, so there's no horizon.
pub type Calendar {
  hours: Frozen<[List<Span>; 7]>,  // Every trial of a search copies the calendars.

  // Sorted, and apart from each other. A booking that ends a shift runs on here until the next one,
  // so that weeks with no free minute are a single span to skip.
  busy: List<Span>,
}

pub fn Calendar.new(person: Person, booked: [Span]) -> Calendar {
  var calendar = Calendar { hours: Frozen.of(person.hours), busy: person.away }
  for span in booked { calendar.reserve(span) }
  calendar
}

pub fn Calendar.reserve(edit self, span: Span) {
  var joined = Span { ..span, end: @next_shift(span.end)?.start else span.end }
  from = @busy.partition_point(each => each.end < joined.start)
  to = @busy.partition_point(each => each.start <= joined.end)
  for touching in @busy[from..to] {
    joined = Span { start: min(joined.start, touching.start), end: max(joined.end, touching.end) }
  }

  @busy.remove_range(from, to)
  @busy.insert(from, joined)
}

// The earliest free minutes from `ready` on, for work that can be put down and picked up again.
pub fn Calendar.sessions_for(self, minutes: Int, ready: Minute) -> List<Span>? {
  require minutes > 0
  claim if result is some(found) {
    found.sum(span => span.end - span.start) == minutes
      and every span in found { ready <= span.start < span.end }
  }

  var sessions = List<Span>(), left = minutes, from = ready
  while left > 0 {
    gap = try @next_gap(from)
    session = Span { start: gap.start, end: min(gap.end, gap.start + left) }
    sessions.push(session)
    left -= session.minutes()
    from = session.end
  }

  sessions
}

// The earliest unbroken stretch inside one of the sorted windows.
pub fn Calendar.first_stretch(self, minutes: Int, ready: Minute, windows: [Span]) -> Span? {
  for window in windows {
    for gap in @gaps_in(Span { start: max(window.start, ready), end: window.end }) {
      if gap.minutes() >= minutes { return Span { start: gap.start, end: gap.start + minutes } }
    }
  }

  none
}

// The last time at which work that can be put down may start, and still be done inside the window.
pub fn Calendar.latest_start(self, minutes: Int, window: Span) -> Minute? {
  // The window may be centuries long, so this works back from its end in growing strides.
  var left = minutes, end = window.end, stride = 2 * minutes
  while end > window.start {
    start = max(end - stride, window.start)
    for gap in reverse @gaps_in(Span { start, end }) {
      if gap.minutes() >= left { return gap.end - left }
      left -= gap.minutes()
    }

    (end, stride) = (start, 2 * stride)
  }

  none
}

// When the last unbroken stretch inside one of the sorted windows starts.
pub fn Calendar.latest_stretch_start(self, minutes: Int, windows: [Span]) -> Minute? {
  for window in reverse windows {
    gap = @gaps_in(window).last_where(each => each.minutes() >= minutes) else continue
    return gap.end - minutes
  }

  none
}

pub fn Calendar.gaps_in(self, window: Span) -> List<Span> {
  var gaps = List<Span>(), from = window.start
  while from < window.end {
    gap = @next_gap(from) else break
    if gap.start >= window.end { break }
    gaps.push(Span { start: gap.start, end: min(gap.end, window.end) })
    from = gap.end
  }

  gaps
}

fn Calendar.next_gap(self, ready: Minute) -> Span? {
  claim if result is some(gap) { ready <= gap.start < gap.end }

  var from = ready
  for taken in @busy[@busy.partition_point(each => each.end <= ready)..] {
    if from < taken.start {
      shift = try @next_shift(from)
      if shift.start < taken.start { return Span { ..shift, end: min(shift.end, taken.start) } }
    }

    from = max(from, taken.end)
  }

  @next_shift(from)
}

// What's left of the shift that's under way at `from`, or else the next one.
fn Calendar.next_shift(self, from: Minute) -> Span? {
  for days_ahead in 0..8 {
    midnight = times.start_of_day(from) + days_ahead * times.minutes_per_day
    if midnight >= times.end_of_calendar { break }
    for shift in @hours[times.weekday(midnight)] {
      rest = Span { start: max(from, midnight + shift.start), end: midnight + shift.end }
      if rest.start < rest.end { return rest }
    }
  }

  none
}
