import ./helpers { at, during, sessions_in, small_shop, without_bookings }
import ./reading

// Lays the jobs out in the workbook's own order.
fn laid_out(text: Str, visits: [Span] = []) -> List<Text>? {
  var book = reading.read_workbook(text).book
  backlog = Backlog(book, visits, at("07 09:00"))
  count = backlog.jobs.size
  strategy = Strategy {
    sequence: List.filled_by(count, i => i),
    preferred: List.filled(count, none),
  }

  backlog.book_into(edit book, try backlog.lay_out(strategy, max_lateness: 0))
  sessions_in(book)
}

test "a fitting waits for its stage and its customer, and alterations wait for the fitting" {
  visits = [during("07 10:00-15:15"), during("08 12:00-13:00")]
  expect laid_out(without_bookings(small_shop), visits) == [
    "Wong 07 09:00-10:00 cut",
    "Chan 07 10:00-13:00 baste",
    "Chan 07 14:00-15:00 baste",
    "Wong 08 12:00-12:30 fitting 1",
    "Chan 08 12:30-13:00 alterations 1",
    "Chan 08 14:00-15:30 alterations 1",
  ]
  expect laid_out(without_bookings(small_shop), visits[..1]) is none
}

test "a step that needs longer gets more time with the same person, before its fitting" {
  expect laid_out(small_shop.replace("4h", "5h"))?.has("Chan 07 15:00-16:00 baste") == true
  expect laid_out(small_shop.replace("4h", "12h")) is not none

  too_long = reading.read_workbook(small_shop.replace("4h", "12h1m")).book
  expect Backlog(too_long, [], at("07 09:00")).hopeless_job() == StepId { garment: 0, step: 1 }
}

test "a jacket waits for its maker, where other garments go to whoever is free" {
  text = small_shop
    .replace("booked Chan, 2027-01-08 15:30-17:30", "")
    .replace("person Chan", "person Chan\naway 2027-01-08 to 2027-01-11")
    .replace("collect 2027-01-11", "collect 2027-01-12")
  expect laid_out(text)?.has("Chan 12 09:00-11:00 alterations 1") == true
  expect laid_out(text.replace("jacket", "cape"))?.has("Lee 11 09:00-11:00 alterations 1") == true
}

test "a deadline leaves time for the last fitting that can be held, and for all that follows" {
  book = reading.read_workbook(without_bookings(small_shop)).book
  visits = [during("07 16:00-18:00"), during("08 12:00-14:15"), during("11 10:00-12:00")]
  expect Backlog(book, visits, at("07 09:00")).deadlines
    == ["07 17:30", "08 12:30", "11 10:00", "11 12:00"].map(at)
}
