import ./helpers { at, during, jacket_pattern, small_order, small_shop }

// What is said about the small shop after one edit.
fn mistake_after(from: Str, to: Str) -> Text {
  _ = read_workbook(small_shop.replace(from, to)) catch e { return "{e.line}: {e.message}" }
  "accepted"
}

test "a workbook's people, promises and bookings are read" {
  file = read_workbook(small_shop)
  expect file.book.crew.map(person => person.name) == ["Wong", "Chan", "Lee"]
  expect file.book.crew[2].hours[4] == [Span { start: 540, end: 780 }]
  expect file.book.crew[2].hours[5].is_empty()

  jacket = file.book.garments[0]
  expect jacket.has_one_maker and jacket.promise == :collect(at("11 12:00"))
  expect jacket.steps.map(step => step.name) == ["cut", "baste", "fitting 1", "alterations 1"]
  expect jacket.steps.map(step => step.minutes) == [60, 240, 30, 120]
  expect jacket.steps.map(step => step.is_for_anyone) == [true, false, false, false]
  expect jacket.steps[1].worker == 1
  expect jacket.steps[1].sessions == [during("07 10:00-13:00"), during("07 14:00-15:00")]
  expect file.step_lines[0][1] == StepLines { heading: 15, booked: [16, 17] }
}

test "case, spacing, comments and Windows line endings make no difference" {
  untidy = small_shop.replace("booked Chan", "Booked \t CHAN ").replace("s coats", "s Coats")
  expect read_workbook("\u{FEFF}# January\n{untidy}".replace("\n", "\r\n")).book
    == read_workbook(small_shop).book
}

test "a step that's done gives up the time that was booked for it" {
  book = read_workbook(small_shop.replace("4h, coats", "4h, coats\ndone Chan")).book
  expect book.garments[0].steps[1] is Step { mark: :done, worker: some(1), sessions: [], .. }
}

test "a step that's begun keeps its times, and one that's both begun and done is done" {
  begun =
    read_workbook(small_shop.replace("1h, cutting, anyone", "1h, cutting, anyone\nbegun Wong"))
  expect begun.book.garments[0].steps[0] is Step { mark: :begun, sessions: [_], .. }

  both = each("begun Chan\ndone Chan", "done Chan\nbegun Chan")
  book = read_workbook(small_shop.replace("4h, coats", "4h, coats\n{both}")).book
  expect book.garments[0].steps[1].mark == :done
}

test "a jacket is one whatever its case, and wherever the word comes in its name" {
  name = each("JACKET", "Jacket, double-breasted", "dinner-jacket 2")
  expect read_workbook(small_shop.replace("tweed jacket", name)).book.garments[0].has_one_maker
  expect order_from("{small_order}garment {name}\nstage sew, 1h, coats").garments[1].has_one_maker
}

test "a garment that isn't called a jacket has one maker only if it says so" {
  expect not read_workbook(small_shop.replace("jacket", "cape")).book.garments[0].has_one_maker
  expect read_workbook(
    small_shop.replace("jacket", "cape\none maker")
  ).book.garments[0].has_one_maker
}

test "a mistake is reported with its line" {
  expect mistake_after("person Lee", "person chan")
    == "7: there's already a craftsperson named chan"
  expect mistake_after("skills cut", "skils cut")
    == "2: expected skills, hours or away here, but found 'skils'"
  expect mistake_after("Mon-Fri", "weekdays").starts_with("9: expected a line such as 'hours Mon")
  expect mistake_after("collect", "# collect") == "11: a garment needs one 'collect' or 'ship' line"
  expect mistake_after("4h", "240") == "15: expected a line such as 'stage baste, 4h, coats'"
  expect mistake_after("anyone", "anybody").starts_with("13: expected a line such as")
  expect mistake_after("booked Wong", "booked Wang") == "14: there's no craftsperson named 'Wang'"
  expect mistake_after("Chan, 2027-01-07 14", "Lee, 2027-01-07 14")
    == "17: one person does the whole of a step, and this one is Chan's"
  expect mistake_after("alterations", "stage finish,")
    == "18: a fitting has to be followed by its alterations"
  expect mistake_after("17:30\n", "17:30\nfitting 10m, fitting")
    == "22: a fitting has to be followed by its alterations"
  expect mistake_after("fitting 30m", "stage press, 30m")
    == "20: alterations have to follow a fitting"
}

test "a garment's maker line may be anywhere above its steps, and in any case" {
  promise = "collect 2027-01-11 12:00"
  details = each(
    "maker Lee\none maker\n{promise}",
    "one maker\nMAKER lee\n{promise}",
    "{promise}\none maker\nMaker  LEE",
  )
  book = read_workbook(small_shop.replace("jacket", "cape").replace(promise, details)).book
  expect book.garments[0].asked_maker == 2
  expect read_workbook(small_shop).book.garments[0].asked_maker is none
}

test "a maker line in a workbook names a craftsperson, once, for a garment that has one maker" {
  expect mistake_after("jacket", "jacket\nmaker Ho") == "12: there's no craftsperson named 'Ho'"
  expect mistake_after("jacket", "jacket\nmaker") == "12: expected a name after 'maker'"
  expect mistake_after("jacket", "jacket\nmaker Lee\nmaker Lee")
    == "13: there's already a 'maker' line"
  expect mistake_after("jacket", "cape\nmaker Lee")
    == "12: 'tweed cape' doesn't have one maker, so it can't have a 'maker' line"
  expect mistake_after("Harris", "Harris\nmaker Lee")
    == "11: expected garment here, but found 'maker'"
  expect mistake_after("anyone", "anyone\nmaker Lee").starts_with("14: expected booked")
  expect mistake_after("order", "pattern jacket\nmaker Lee\nstage sew, 1h, coats\norder")
    == "11: expected one maker, stage, fitting or alterations here, but found 'maker'"
}

test "a damaged workbook is read or refused, with no panic" (position: u16, byte: u8?) {
  var damaged = copy small_shop.bytes
  index = Int(position) % damaged.size
  if byte is some(value) { damaged[index] = value } else { damaged.truncate(index) }
  _ = read_workbook(damaged.utf8_lossy()) catch e { expect 1 <= e.line <= 22 }
}

fn order_from(text: Str) -> Order {
  more =
    "pattern dinner jacket\nstage face, 9h, coats\npattern coat\none maker\nstage sew, 1h, coats"
  read_order(text, read_workbook("{small_shop}{jacket_pattern}{more}"))
}

test "an ordered garment has its own steps, or those of the closest pattern" {
  order = order_from(
    "{small_order}garment red Dinner Jacket\ngarment top coat\ngarment tie\nstage sew, 5m, silk"
  )
  expect order.visitor.departure == at("09 20:00")
  expect order.visitor.visits == [during("08 10:00-12:00"), during("09 10:00-12:00")]
  expect order.garments.map(garment => (garment.steps[0].minutes, garment.has_one_maker))
    == [(60, true), (540, true), (60, true), (5, false)]
}

test "a mistake in an order is reported with its line" {
  expect order_from("") fails Mistake { line: 1, .. }
  expect order_from(small_order.replace(each("departs", "garment"), "#")) fails Mistake {
    line: 1,
    ..,
  }

  expect order_from(small_order.replace("09 20:00", "09 12:00")) fails Mistake {
    line: 4,
    message: "a visit has to end before the departure",
  }

  expect order_from(
    small_order + each("garment waistcoat", "garment Navy jacket", "done Chan")
  ) fails Mistake { line: 6, .. }
  expect order_from(
    small_order.replace("Okafor", "HARRIS").replace("navy", "tweed")
  ) fails Mistake { line: 5, message: "Harris has already ordered a garment named 'tweed jacket'" }
}

test "an order may ask for one craftsperson, above its garments" {
  plain = order_from(small_order)
  expect plain.visitor.maker is none
  asking = small_order.replace("Okafor", "Okafor\nMaker LEE")
  expect order_from(asking) == Order { ..plain, visitor: Visitor { ..plain.visitor, maker: 2 } }
  expect order_from(asking.replace("LEE", each("Ho", "", "Lee, Chan"))) fails Mistake {
    line: 2,
    ..,
  }

  expect order_from(asking.replace("LEE", "Lee\nmaker Lee")) fails Mistake { line: 3, .. }
  expect order_from("{small_order}maker Lee") fails Mistake { line: 6, .. }
}

test "a time or a keyword that can't be read is never passed over" {
  expect mistake_after("person Chan", "person Chan\naway Friday").starts_with("5: expected a line")
  expect mistake_after("collect 2027-01-11 12:00", "ship soon").starts_with("12: expected a line")
  expect order_from(small_order.replace("09 20:00", "09")) fails Mistake { line: 2, .. }
  expect order_from(small_order.replace("08 10:00-12:00", "08")) fails Mistake { line: 3, .. }
  expect order_from(small_order.replace("available", "availble")) fails Mistake { line: 3, .. }
}

test "a workbook whose lines end in a lone carriage return is refused" {
  expect read_workbook("# January\n{small_shop}".replace("\n", "\r")) fails Mistake { line: 1, .. }
}

test "however a line ends, the next is read or the file is refused" {
  rows = "# January\n{small_shop}".replace("  hours", "# Ill.\naway 2027-01-08\nhours")
    .lines()
    .map(row => "{row}")
  cut = each(1..rows.size)
  ending = each("\r\n", "\r\r\n", "\n\r", "\r", "\u{b}", "\u{c}", "\u{85}", "\u{2028}", "\u{2029}")
  file = read_workbook("{rows[..cut].join("\n")}{ending}{rows[cut..].join("\n")}") catch e {
    expect e.line == cut and not ending.contains("\n")
    return
  }

  expect file.book == read_workbook(rows.join("\n")).book
}

const cape = "garment cape\nship 2027-02-01\nstage cut, 1h, cutting\n"

const harris_change = """
  order HARRIS
    departs 2027-01-09 20:00
    available 2027-01-08 10:00-12:00
    garment Cape
    garment tweed jacket

  """

fn change_from(text: Str, earlier: [Change] = []) -> Change {
  tie = cape.replace("cape", "tie")
  read_change(
    text,
    read_workbook("{small_shop}order Lau\n{cape}{tie}order harris\n{cape}").book,
    earlier,
  )
}

test "a change names a customer's own garments, most wanted first" {
  expect change_from(harris_change) == Change {
    visitor: Visitor {
      customer: "Harris",
      departure: at("09 20:00"),
      visits: [during("08 10:00-12:00")],
    },
    garments: [3, 0],
  }
}

fn mistake_in_change(text: Str, earlier: [Change] = []) -> Text {
  _ = change_from(text, earlier) catch e { return "{e.line}: {e.message}" }
  "accepted"
}

test "a mistake in a change is reported with its line" {
  expect mistake_in_change(harris_change.replace("HARRIS", "Silva"))
    == "1: the workbook has no customer named Silva"
  expect mistake_in_change("{harris_change}garment tie") == "6: Harris has no garment named 'tie'"
  expect mistake_in_change("{harris_change}garment cape") == "6: the change names 'cape' twice"
  expect mistake_in_change(harris_change.replace("garment", "#")) == "1: a change needs a garment"
  expect mistake_in_change(harris_change.replace("09 20:00", "08 12:00"))
    == "3: a visit has to end before the departure"
  expect mistake_in_change(harris_change, earlier: [change_from(harris_change)])
    == "1: there's already a change for Harris"

  line = each("stage sew, 1h, coats", "one maker", "available 2027-01-09 10:00-12:00", "order Lau")
  expect mistake_in_change("{harris_change}{line}") == "6: a change has no lines under a garment"
}

test "a change may ask for one craftsperson, above its garments" {
  asking = harris_change.replace("HARRIS", "HARRIS\nmaker chan")
  plain = change_from(harris_change)
  expect change_from(asking) == Change { ..plain, visitor: Visitor { ..plain.visitor, maker: 1 } }
  expect mistake_in_change(asking.replace("chan", "Ho")) == "2: there's no craftsperson named 'Ho'"
  expect mistake_in_change(asking.replace("chan", "Chan\nmaker Lee"))
    == "3: there's already a 'maker' line"
  expect mistake_in_change("{harris_change}maker Lee") == "6: a change has no lines under a garment"
}
