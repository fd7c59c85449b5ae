import random
import ./helpers { at, random_order, small_shop }
import ./reading
import ./times { ShopTime }
import ./writing

// The 4th of January 2027 is a Monday.
fn with_weekday(date: Str) -> Text {
  day = date[8..10].to_int() else panic("not a date")
  "{["Mon", "Tue", "Wed", "Thu", "Fri", "Sat", "Sun"][(day + 3) % 7]} {date}"
}

// The rows that the saved lines of an order call for: its promises, and then its fittings by time.
// This works on the text alone, with none of the program's own reading or labels.
fn rows_for(saved: Str) -> List<Text> {
  var promises = List<Text>(), booked = List<(Text, Text)>()
  var garment = "", round = 0, previous = ""
  for line in saved.lines() {
    (keyword, some(value)) = line.trim().cut(' ') else continue
    match keyword {
      "garment" => (garment, round) = (value, 0)
      "collect" | "ship" => promises.push("{garment} {keyword} {with_weekday(value)}")
      "booked" if previous == "fitting" => {
        (who, some(when)) = value.cut_text(", ") else panic("not a booking")
        round += 1
        booked.push((when, "{with_weekday(when)} {garment}: fitting {round} with {who}"))
      }
      "booked" if previous == "alterations" and garment == "jacket" and round == 1 => {
        promises[promises.size - 1].add(" made by {value.cut(',').0}")
      }
      else => {}
    }

    previous = keyword
  }

  promises + booked.sorted().map(each => each.1)
}

test "the customer is told just what the workbook's new lines say" (seed: u16) {
  var rng = random.new(seed)
  now = at("07 08:00") + rng.below(600)
  file = reading.read_workbook(small_shop)
  order = reading.read_order(random_order(1, edit rng), file)
  plan = offers.plan_order(file.book, order, ShopTime { now }) catch _ { return }
  saved = writing.checked_text(small_shop, file, order, plan, now).cut_text("order 1").1 else ""

  rows = offer(plan, order.as_change(file.book), now).lines().filter(line => line.starts_with("  "))
  expect rows.map(row => row.words().list().join(" ")) == rows_for(saved)
}

test "an order with no fittings lists none, and says if all of it is shipped" {
  file = reading.read_workbook(small_shop)
  tie = "order Okafor\ndeparts 2027-01-07 12:00\ngarment tie\nstage cut, 23h, cutting"
  order = reading.read_order(tie, file)
  now = at("07 09:00")
  plan = offers.plan_order(file.book, order, ShopTime { now })
  expect offer(plan, order.as_change(file.book), now) == """
    Okafor departs Thu 2027-01-07 12:00.
    Any fittings can be finished, but everything has to be shipped.

    Garments
      tie  ship  Mon 2027-01-11

    """
}

type Hour = Int where 9 <= it <= 14

// One of a customer's ties, which is fitted and then collected or shipped on Friday.
data Tie { is_named: Bool, is_anothers: Bool, fitting_ends: Hour, collection: Hour? }

test "a rebooking says which garments miss the flight, and promises no more than it covers" (
  ties: List<Tie>,
  departure: Hour,
) {
  var text = copy small_shop, missed = List<Text>(), is_whole = true
  var change = "order Harris\ndeparts 2027-01-08 {departure}:00\ngarment tweed jacket\n"
  for number, tie in ties {
    promise = tie.collection.map(hour => "collect 2027-01-08 {hour}:00") else "ship 2027-01-09"
    text.add(
      "order {if tie.is_anothers { "Lau" } else { "Harris" }}\ngarment tie {number}\n{promise}\n"
    )
    text.add("stage sew, 1h, coats\nfitting 1h, fitting\n")
    text.add("booked Wong, 2027-01-08 {tie.fitting_ends - 1}:00-{tie.fitting_ends}:00\n")
    text.add("alterations 1h, coats\nbooked Chan, 2027-01-08 15:00-16:00\n")
    if tie.is_anothers { continue }
    if tie.is_named {
      change.add("garment tie {number}\n")
      continue
    }

    is_whole = false
    if max(tie.fitting_ends, tie.collection else 0) >= departure { missed.push("tie {number}") }
  }

  book = reading.read_workbook(text).book
  told = rebooking(book, book, [reading.read_change(change, book)], at("07 09:00"))
  [_, summary_line, next, ..] = told.lines() else panic("a report has a heading")
  is_collected = ties.all(tie => tie.is_anothers or not tie.is_named or tie.collection is not none)
  expect summary_line.starts_with("Everything can") == (is_collected and is_whole)
  expect summary_line.starts_with("The named garments can") == (is_collected and not is_whole)
  expect next
    == if missed.is_empty() {
      ""
    } else {
      "Not in this change, and still booked after the flight: {missed.join(", ")}"
    }
}
