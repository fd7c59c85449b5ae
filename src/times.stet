// Times on the shop's wall clock, and how the tailor writes them.
import time
import ./guarantees

// A minute, counted from the start of 1970. There are no time zones.
pub type Minute = Int

// The minutes from `start` up to, but not including, `end`.
pub data Span { start: Minute, end: Minute }

// What's before `now` is past. A plan starts `notice` minutes later, so the tailor can read it
// first.
pub data ShopTime { now: Minute, notice: Int = 0 }

// The two times that a planner goes by. Work that has begun by `begun_by` is no longer free to
// move, and nothing new is booked before `start`.
pub data Cutoffs { begun_by: Minute, start: Minute }

pub const minutes_per_day = 1440

// The end of the year 9999. No later date can be written.
pub const end_of_calendar = 2_932_897 * minutes_per_day

pub const weekday_names: List<Text> = ["Mon", "Tue", "Wed", "Thu", "Fri", "Sat", "Sun"]

// When a plan starts.
pub fn ShopTime.start(self) -> Minute { @now + @notice }

// What's already promised may use the notice if it depends on that, so its plan tries each in turn.
pub fn ShopTime.with_then_without_notice(self) -> List<ShopTime> {
  if @notice == 0 { [self] } else { [self, ShopTime { now: @now }] }
}

// An offer changes nothing during the notice, so it counts work that starts then as begun.
pub fn ShopTime.cutoffs_for_offer(self) -> Cutoffs { Cutoffs.at(@start()) }

// Mending can't do that, since a booking during the notice may be the one that can't stand.
pub fn ShopTime.cutoffs_for_mending(self) -> Cutoffs { Cutoffs { begun_by: @now, start: @start() } }

pub fn Cutoffs.at(time: Minute) -> Cutoffs { Cutoffs { begun_by: time, start: time } }

pub fn Span.minutes(self) -> Int { @end - @start }

pub fn Span.overlaps(self, other: Span) -> Bool { @start < other.end and other.start < @end }

pub fn Span.covers(self, other: Span) -> Bool { @start <= other.start and other.end <= @end }

// Sorts the spans, and joins those that touch or overlap.
pub fn merged(spans: [Span]) -> List<Span> {
  var joined = List<Span>()
  for span in spans.sorted_by(each => each.start) {
    if joined.last() is some(last) and span.start <= last.end {
      joined[joined.size - 1].end = max(last.end, span.end)
    } else {
      joined.push(span)
    }
  }

  joined
}

// What's left of the spans once `taken` is cut out of them.
pub fn without(spans: [Span], taken: Span) -> List<Span> {
  claim every minute: Int {
    guarantees.holds(result, minute)
      == (guarantees.holds(spans, minute) and not (taken.start <= minute < taken.end))
  }

  var rest = List<Span>()
  for span in spans {
    if span.start < taken.start { rest.push(Span { ..span, end: min(span.end, taken.start) }) }
    if taken.end < span.end {
      rest.push(Span { ..span, start: max(span.start, taken.end) })
    }
  }

  rest
}

// The parts of the spans that come before `limit`.
pub fn before(spans: [Span], limit: Minute) -> List<Span> {
  claim every minute: Int {
    guarantees.holds(result, minute) == (guarantees.holds(spans, minute) and minute < limit)
  }

  spans.filter(span => span.start < limit).map(span => Span { ..span, end: min(span.end, limit) })
}

// The minutes that are in both lists. If they're sorted, so is the result.
pub fn intersection(these: [Span], those: [Span]) -> List<Span> {
  these.flat_map(a => those.filter(b => a.overlaps(b)).map(b => {
    Span { start: max(a.start, b.start), end: min(a.end, b.end) }
  }))
}

pub fn start_of_day(minute: Minute) -> Minute {
  minute.floor_div(minutes_per_day) * minutes_per_day
}

// Monday is 0. The first day of 1970 was a Thursday.
pub fn weekday(minute: Minute) -> Int { (minute.floor_div(minutes_per_day) + 3).floor_mod(7) }

pub fn next_quarter_hour(minute: Minute) -> Minute { minute + (-minute).floor_mod(15) }

// Reads "2027-01-09" as the start of that day.
pub fn parse_date(text: Str) -> Minute? {
  date = try time.Date.parse(text.trim())
  date.day_number() * minutes_per_day
}

// Reads "9:30" as minutes after midnight. A day ends at "24:00".
fn parse_clock(text: Str) -> Int? {
  (hour_digits, some(minute_digits)) = text.trim().cut(':') else return none
  hour = try hour_digits.parse_digits(10)
  minute = try minute_digits.parse_digits(10)
  if minute_digits.size != 2 or minute > 59 or hour > 24 or (hour == 24 and minute > 0) {
    return none
  }

  Int(hour * 60 + minute)
}

// Reads "09:00-13:00" as minutes after midnight.
pub fn parse_hours(text: Str) -> Span? {
  (from, to) = text.cut('-')
  span = Span { start: try parse_clock(from), end: try parse_clock(try to) }
  if span.start < span.end { span } else { none }
}

// Reads "2027-01-09 18:30".
pub fn parse_minute(text: Str) -> Minute? {
  (date, rest) = text.trim().cut(' ')
  midnight = try parse_date(date)
  clock = try parse_clock(try rest)
  if clock < minutes_per_day { midnight + clock } else { none }
}

// Reads "2027-01-09 09:00-13:00".
pub fn parse_span(text: Str) -> Span? {
  (date, rest) = text.trim().cut(' ')
  midnight = try parse_date(date)
  hours = try parse_hours(try rest)
  Span { start: midnight + hours.start, end: midnight + hours.end }
}

// Reads "2027-02-06" or "2027-02-06 to 2027-02-09" as whole days.
pub fn parse_days(text: Str) -> Span? {
  (first, last) = text.cut_text(" to ")
  start = try parse_date(first)
  last_day = try parse_date(last else first)
  if start <= last_day { Span { start, end: last_day + minutes_per_day } } else { none }
}

// Reads "Sun", "Mon-Sat" or "Sat-Tue".
pub fn parse_weekdays(text: Str) -> List<Int>? {
  (from, to) = text.cut('-')
  first = try weekday_names.find_where(name => name.equals_no_case_ascii(from))
  last = try weekday_names.find_where(name => name.equals_no_case_ascii(to else from))
  List.filled_by((last - first).floor_mod(7) + 1, offset => (first + offset) % 7)
}

// Reads "90m", "4h" or "1h30m" as a number of minutes above zero that the calendar can hold.
pub fn parse_length(text: Str) -> Int? {
  (before, after) = text.cut('h')
  hours = if after is none { 0 } else { try before.parse_digits(10) }
  rest = (after else before).trim()
  minutes = if rest == "" { 0 } else { try (try rest.strip_suffix("m")).parse_digits(10) }
  if hours > end_of_calendar or minutes > end_of_calendar { return none }
  total = Int(hours * 60 + minutes)
  if 0 < total <= end_of_calendar { total } else { none }
}

pub fn date_text(minute: Minute) -> Text {
  "{time.Date.from_day_number(minute.floor_div(minutes_per_day))}"
}

fn clock_text(since_midnight: Int) -> Text {
  "{(since_midnight / 60).zero_pad(2)}:{(since_midnight % 60).zero_pad(2)}"
}

pub fn minute_text(minute: Minute) -> Text {
  "{date_text(minute)} {clock_text(minute - start_of_day(minute))}"
}

// "Sat 2027-01-09"
pub fn day_label(minute: Minute) -> Text { "{weekday_names[weekday(minute)]} {date_text(minute)}" }

// "Sat 2027-01-09 18:30"
pub fn minute_label(minute: Minute) -> Text {
  "{weekday_names[weekday(minute)]} {minute_text(minute)}"
}

// "09:00-13:00"
pub fn Span.hours_text(self) -> Text { "{clock_text(@start - start_of_day(@start))}-{@end_text()}" }

pub fn Span.end_text(self) -> Text { clock_text(@end - start_of_day(@end - 1)) }

pub fn length_text(minutes: Int) -> Text {
  if minutes % 60 == 0 { "{minutes / 60}h" } else { "{minutes}m" }
}

// A date or a time of day is printed as just what the tailor would write for it.
pub proof fn dates_read_back(minute: Minute) {
  require 0 <= minute < end_of_calendar

  claim parse_date(date_text(minute)) == minute - minute % (24 * 60)
}

pub proof fn clock_times_read_back(since_midnight: Int) {
  require 0 <= since_midnight <= 24 * 60

  claim parse_clock(clock_text(since_midnight)) == since_midnight
}
