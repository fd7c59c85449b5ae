// A small shop, and shorthand for the times of its week.
import random { Rng }
import ./times { Minute, ShopTime, Span }
import ./workbook { Workbook }

// Reads a time in January 2027, such as "07 09:00". The 7th is a Thursday.
pub fn at(text: Str) -> Minute {
  times.parse_minute("2027-01-{text}") else panic("not a time")
}

pub fn clock_at(text: Str, notice: Int = 0) -> ShopTime { ShopTime { now: at(text), notice } }

pub fn during(text: Str) -> Span { times.parse_span("2027-01-{text}") else panic("not a span") }

pub const small_shop = """
  craftsperson Wong
    skills cutting, fitting
    hours Mon-Sat 09:00-13:00, 14:00-18:00
  craftsperson Chan
    skills coats
    hours Mon-Sat 09:00-13:00, 14:00-18:00
  craftsperson Lee
    skills coats
    hours Mon-Fri 09:00-13:00
  order Harris
    garment tweed jacket
      collect 2027-01-11 12:00
      stage cut, 1h, cutting, anyone
        booked Wong, 2027-01-07 09:00-10:00
      stage baste, 4h, coats
        booked Chan, 2027-01-07 10:00-13:00
        booked Chan, 2027-01-07 14:00-15:00
      fitting 30m, fitting
        booked Wong, 2027-01-08 15:00-15:30
      alterations 2h, coats
        booked Chan, 2027-01-08 15:30-17:30

  """

pub fn without_bookings(text: Str) -> Text { text.replace("booked", "# booked") }

pub fn with_away(shop: Str, name: Str, when: Str) -> Text {
  shop.replace("craftsperson {name}", "craftsperson {name}\naway {when}")
}

// Asks for a maker for each tweed jacket in a workbook.
pub fn with_maker(shop: Str, name: Str) -> Text {
  shop.replace("garment tweed jacket", "garment tweed jacket\nmaker {name}")
}

// Every session as a line such as "Wong 07 09:00-10:00 cut", earliest first.
pub fn sessions_in(book: Workbook) -> List<Text> {
  book.sessions_after(0).map(session => {
    day = times.date_text(session.span.start).trim_prefix("2027-01-")
    "{book.crew[session.worker].name} {day} {session.span.hours_text()} {book.step(session.id).name}"
  })
}

pub const jacket_pattern = """
  pattern jacket
    stage cut, 1h, cutting, anyone
    stage baste, 3h, coats
    fitting 30m, fitting
    alterations 2h, coats

  """

pub const small_order = """
  order Okafor
    departs 2027-01-09 20:00
    available 2027-01-08 10:00-12:00
    available 2027-01-09 10:00-12:00
    garment navy jacket

  """

// An order or a change, with visits such as "08 10:00-12:00".
pub fn order_for(
  customer: Str,
  visits: [Str],
  garments: [Str],
  departure: Str = "20 23:00",
) -> Text {
  "order {customer}\ndeparts 2027-01-{departure}\n"
    + visits.map(visit => "available 2027-01-{visit}\n").join("")
    + garments.map(name => "garment {name}\n").join("")
}

// Two garments for the small shop, with up to two fittings each.
pub fn random_order(customer: Int, edit rng: Rng) -> Text {
  var order = "order {customer}\ndeparts 2027-01-13 06:00\n"
  for _ in 0..4 {
    hour = rng.between(8, 17)
    date = "2027-01-{rng.between(7, 12).zero_pad(2)}"
    order.add("available {date} {hour}:{rng.between(10, 59)}-{hour + rng.between(1, 4)}:07\n")
  }

  for name in ["jacket", "cape"] {
    order.add("garment {name}\nstage cut, {rng.between(1, 90)}m, cutting, anyone\n")
    for _ in 0..rng.below(3) {
      order.add("stage sew, {rng.between(1, 300)}m, coats\n")
      order.add(
        "fitting {rng.between(1, 30)}m, fitting\nalterations {rng.between(1, 90)}m, coats\n"
      )
    }
  }

  order
}
