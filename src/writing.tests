import ./helpers { at, clock_at, small_shop }
import ./offers
import ./times { ShopTime }
import ./workbook { Visitor }

test "only the lines of a step that moved are rewritten" {
  newline = each("\n", "\r\n")
  text = "# Ask about  buttons.\n\n{small_shop}".replace("\n", newline)
  moved = text.replace("08 15:30-17:30", "09 09:00-11:00")
  plan = reading.read_workbook(moved).book
  expect checked_text(text, reading.read_workbook(text), none, plan, at("07 09:00")) == moved
}

test "a new promise takes the place of the old one, and the lines around it stay" {
  newline = each("\n", "\r\n")
  indent = each("", "\t", "  \u{3000}")
  promise = "# Agreed by phone.\n{indent}Collect  2027-01-11 12:00\n\n  one maker"
  text = small_shop.replace("    collect 2027-01-11 12:00", promise).replace("\n", newline)
  file = reading.read_workbook(text)
  change = reading.read_change(
    "order Harris\ndeparts 2027-01-12 09:00\navailable 2027-01-08 14:00-18:00\n"
      + "available 2027-01-11 12:00-13:00\ngarment tweed jacket",
    file.book,
  )
  new = each("Collect  2027-01-11 12:00", "collect 2027-01-08 18:00", "ship 2027-01-08")
  changed = text.replace("Collect  2027-01-11 12:00", new).replace("15:00-15:30", "14:00-14:30")
  expect checked_rebooking_text(text, file, [change], read_back(changed), at("07 09:00")) == changed
}

test "a change's maker goes directly under the promise, and any earlier maker line goes" {
  newline = each("\n", "\r\n")
  promise = "    collect 2027-01-11 12:00\n"
  details = each(
    "{promise}# Ring first.\n",
    "MAKER chan\n{promise}# Ring first.\n",
    "{promise}# Ring first.\nmaker Lee\n",
  )
  text = small_shop.replace(promise, details).replace("\n", newline)
  saved =
    small_shop.replace(promise, "{promise}    maker Chan\n# Ring first.\n").replace("\n", newline)
  file = reading.read_workbook(text)
  change = reading.read_change(
    "order Harris\nmaker Chan\ndeparts 2027-01-12 09:00\navailable 2027-01-08 14:00-18:00\n"
      + "available 2027-01-11 12:00-13:00\ngarment tweed jacket",
    file.book,
  )
  expect checked_rebooking_text(text, file, [change], read_back(saved), at("07 09:00")) == saved

  // A change that asks for nobody leaves the tailor's line as it is.
  if details.starts_with("MAKER") {
    expect checked_rebooking_text(
      text,
      file,
      [Change { ..change, visitor: Visitor { ..change.visitor, maker: none } }],
      file.book,
      at("07 09:00"),
    ) == text
  }
}

// Books an order in which `name` takes the place of one word. Returns false if it's refused.
fn books_with(word: Str, name: Str) -> Bool {
  text = "craftsperson WHO\nskills SKILL\nhours Thu 09:00-18:00".replace(word, name)
  order_text = "order CUSTOMER\ndeparts 2027-01-08 09:00\ngarment GARMENT\nstage STAGE, 1h, SKILL"
  file = reading.read_workbook(text) catch _ { return false }
  order = reading.read_order(order_text.replace(word, name), file) catch _ { return false }
  plan = offers.plan_order(file.book, order, clock_at("07 09:00")) catch _ { return false }
  read_back(checked_text(text, file, order, plan, at("07 09:00"))) == plan
}

const named = ["WHO", "SKILL", "CUSTOMER", "GARMENT", "STAGE"]

test "any name is saved as it was read, or refused, with no panic" (name: Text) {
  for word in named { _ = books_with(word, name) }
}

test "names that look like the workbook's own words, or aren't English, can be booked" {
  name = each(
    "anyone",
    "# 2",
    "order",
    "one maker",
    "陳大文，師傅",
    "İPEK",
    "Stra\u{df}e\u{a0}1",
    "e\u{301}",
  )
  expect books_with(each(named), name)
}

test "the last days of the calendar can be booked, and work that would outlast it is refused" {
  text = "craftsperson Ho\nskills silk\nhours Mon-Sun 00:00-24:00"
  file = reading.read_workbook(text)
  now = times.end_of_calendar - 24 * 60
  tie = "order Lau\ndeparts 9999-12-31 23:59\ngarment tie\nstage sew, 24h, silk"
  order = reading.read_order(tie, file)
  expect checked_text(text, file, order, offers.plan_order(file.book, order, ShopTime { now }), now)
    .ends_with("booked Ho, 9999-12-31 00:00-24:00\n")
  expect offers.plan_order(file.book, order, ShopTime { now: now + 1 }) fails :no_craftsperson(
    "tie",
    "sew",
  )
}
