import ./helpers {
  at, clock_at, during, jacket_pattern, order_for, sessions_in, small_order, small_shop, with_maker,
}
import ./reading
import ./rules

fn planned(shop: Str, order_text: Str, now: Str = "07 09:00") -> Workbook {
  file = reading.read_workbook("{jacket_pattern}{shop}")
  order = reading.read_order(order_text, file)
  plan = plan_order(file.book, order, clock_at(now))
  expect rules.faults(plan, at(now)) == []
  expect rules.keeps_commitments(file.book, plan, at(now))
  plan
}

// What Okafor is promised.
fn promises(shop: Str, order: Str, now: Str = "07 09:00") -> List<Promise> {
  plan = planned(shop, order, now)
  plan.garments.filter(garment => garment.customer == "Okafor").map(garment => garment.promise)
}

const chan_alone = small_shop.replace("hours Mon-Fri 09:00-13:00", "")

test "an order that fits in the gaps moves nothing" {
  expect sessions_in(planned(chan_alone, small_order)) == [
    "Wong 07 09:00-10:00 cut",
    "Chan 07 10:00-13:00 baste",
    "Wong 07 10:00-11:00 cut",
    "Chan 07 14:00-15:00 baste",
    "Chan 07 15:00-18:00 baste",
    "Wong 08 10:00-10:30 fitting 1",
    "Chan 08 10:30-12:30 alterations 1",
    "Wong 08 15:00-15:30 fitting 1",
    "Chan 08 15:30-17:30 alterations 1",
  ]
  expect promises(chan_alone, small_order) == [:collect(at("09 10:00"))]
}

test "an unstarted job makes room, and nothing else moves" {
  order = small_order.replace("08 10:00-12:00", "07 15:00-16:00").replace("09 10:00", "08 10:00")
  sessions = sessions_in(planned(chan_alone, order))
  expect sessions.has("Wong 07 15:00-15:30 fitting 1")
  expect sessions_in(reading.read_workbook(chan_alone).book).filter(each => not sessions.has(each))
    == ["Chan 07 10:00-13:00 baste"]
}

// Lau's scarf has to move for the tie. Her sheet can stay, but only if the other three garments are
// pressed by 11:30, which leaves no slack.
test "a job goes back to its place, though the search for that failed" {
  crew = [("Wong", "cutting"), ("Chan", "coats"), ("Mei", "pressing"), ("Ho", "silk")].map(
    ((name, skill)) => "craftsperson {name}\nskills {skill}\nhours Mon-Sat 09:00-19:00\n"
  )
  shop = crew.join("") + """
    order Lau
      garment scarf
        ship 2027-01-20
        stage sew, 10h, silk
          booked Ho, 2027-01-07 09:00-19:00
      garment sheet
        ship 2027-01-20
        stage press, 7h30m, pressing
          booked Mei, 2027-01-07 11:30-19:00
    """
  var text = order_for("Okafor", ["07 09:00-19:00"], ["tie\nstage sew, 1h, silk"])
  for (name, cut, sew, press) in [
    ("coat", 15, 60, 30),
    ("cape", 30, 15, 45),
    ("gown", 30, 15, 30),
  ] {
    text.add("garment {name}\nstage cut, {cut}m, cutting\nstage sew, {sew}m, coats\n")
    text.add("stage press, {press}m, pressing\n")
  }

  // The quick search for fewer moves misses the way to do that. If it comes to find it, this test
  // needs a harder order.
  file = reading.read_workbook(shop)
  order = reading.read_order(text, file)
  sheet = StepId { garment: 1, step: 0 }
  draft = with_order(file.book, order)
  var offer = first_offer(draft, order.as_change(file.book), clock_at("07 09:00"), Proposals {})
  moves.pin_where_possible(edit offer.planner)
  expect offer.planner.plan.step(sheet) != file.book.step(sheet)

  // The search for an earlier collection finds it, and so frees the sheet's old place.
  expect promises(shop, text) == List.filled(4, Promise.collect(at("07 11:30")))
  expect planned(shop, text).step(sheet) == file.book.step(sheet)
}

test "an order is refused if making room would move a job that has begun" {
  order = small_order
    .replace("08 10:00-12:00", "07 15:00-16:00")
    .replace("09 10:00-12:00", "08 10:00-10:15")
  expect promises(chan_alone, order, "07 10:00") == [:collect(at("08 10:00"))]
  expect promises(chan_alone, order, "07 10:01") fails :cannot_be_fitted(["navy jacket"])
}

test "collection is on a quarter hour, while someone is at work" {
  tie =
    "order Okafor\ndeparts 2027-01-12 20:00\navailable WHEN\ngarment tie\nstage cut, 20m, cutting"
  expect promises(small_shop, tie.replace("WHEN", "2027-01-07 06:00-23:00"))
    == [:collect(at("07 10:30"))]
  expect promises(small_shop, tie.replace("WHEN", "2027-01-08 06:00-23:00"))
    == [:collect(at("08 09:00"))]
}

test "a customer's new fitting avoids the one that they already have" {
  shop = small_shop + "craftsperson Ho\nskills fitting\nhours Fri 15:00-18:00"
  order = small_order.replace("Okafor", "harris").replace("08 10:00-12:00", "08 15:00-16:00")
  expect fitting_times(planned(shop, order).garments[1..])[0].start == at("08 15:30")
}

test "what can be fitted but not finished is shipped, and the first garment listed is collected" {
  order = small_order.replace("available 2027-01-08", "#").replace("12:00", "12:30")
  expect promises(chan_alone, "{order}garment grey jacket")
    == [:collect(at("09 12:30")), :ship(at("09 00:00"))]
}

test "alterations are never cut short to make the flight" {
  order = small_order.replace("available 2027-01-08", "#").replace("12:00", "12:29")
  expect promises(chan_alone, order) == [:ship(at("09 00:00"))]
}

test "a garment with no fitting is shipped to a customer who can't return" {
  order = "order Okafor\ndeparts 2027-01-07 12:00\ngarment tie\nstage cut, 23h, cutting"
  expect promises(small_shop, order) == [:ship(at("11 00:00"))]
}

test "a refusal names what's in the way" {
  one_fitting = small_order.replace("available 2027-01-08", "#").replace("12:00", "10:59")
  expect promises(small_shop, "{one_fitting}garment grey jacket") fails :cannot_be_fitted([
    "grey jacket",
  ])
  expect promises(small_shop, small_order, "09 19:59") fails :cannot_be_fitted(["navy jacket"])
  expect promises(small_shop, small_order, "10 09:00") fails :has_departed
  expect promises(
    chan_alone + "craftsperson Ho\nskills silk",
    "{small_order}garment tie\nstage sew, 1h, silk",
  ) fails :no_craftsperson("tie", "sew")
  expect promises(
    small_shop,
    "{small_order}garment tie\nstage sew, 1h, silk",
  ) fails :no_craftsperson("tie", "sew")
}

test "a garment that's ready early is fitted along with the others, to save a trip" {
  order = small_order.replace("  garment", "available 2027-01-07 11:00-13:00\ngarment")
    + "garment cape\nstage cut, 10m, cutting\nfitting 10m, fitting\nalterations 10m, cutting"
  expect fitting_times(planned(chan_alone, order).garments[1..]) == [during("08 10:00-10:40")]
}

test "a garment that's ready just before a visit at an odd minute is collected at its start" {
  order = "order Okafor\ndeparts 2027-01-12 20:00\navailable 2027-01-07 10:22-12:00\n"
    + "garment tie\nstage cut, 20m, cutting"
  expect promises(small_shop, order) == [:collect(at("07 10:22"))]
}

test "a collection isn't put off so that another garment can be shipped sooner" {
  shop = """
    craftsperson Ho
      skills silk, coats
      hours Mon-Sat 09:00-17:00
    craftsperson Ng
      skills silk
      hours Fri 09:00-17:00
    """
  order = """
    order Okafor
      departs 2027-01-09 20:00
      available 2027-01-07 09:00-10:00
      available 2027-01-09 09:00-10:00
      garment tie
        stage sew, 1h, silk
      garment cape
        stage sew, 24h, coats
    """
  expect promises(shop, order) == [:collect(at("07 10:00")), :ship(at("11 00:00"))]
}

test "the maker who's asked for gets just the making of the garments that have one maker" {
  order = small_order.replace("Okafor", "Okafor\nmaker Chan")
    + "garment cape\nstage sew, 2h, coats\ngarment blazer\none maker\nstage sew, 1h, coats"
  garments = planned(small_shop, order).garments[1..]
  expect garments.map(garment => garment.asked_maker) == [1, none, 1]
  expect garments.map(garment => garment.steps.filter_map(step => step.worker))
    == [[0, 1, 0, 1], [2], [1]]
}

test "another jacket changes hands to free the maker, unless it asks for them too" {
  order = small_order.replace("Okafor", "Okafor\nmaker Chan").replace("available 2027-01-08", "#")
    + "stage sew, 19h, coats"
  expect promises(small_shop, order) == [:collect(at("09 12:00"))]
  expect planned(small_shop, order).garments[0].maker() == 2

  for_chan = with_maker(small_shop, "Chan")
  expect promises(for_chan, each(order, order.replace("maker", "#"))) == [:ship(at("11 00:00"))]
}
