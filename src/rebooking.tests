import ./helpers { at, clock_at, during, order_for, sessions_in, small_shop, with_away, with_maker }
import ./reading
import ./rules { Fault }
import ./times { Span }
import ./workbook { Promise, Visitor }
import ./writing

fn jacket_change(customer: Str, visits: [Str]) -> Text {
  order_for(customer, visits, ["tweed jacket"])
}

fn rebooked(text: Str, change_texts: [Text], now: Str = "07 09:00", notice: Int = 0) -> Workbook {
  file = reading.read_workbook(text)
  changes = change_texts.map(each => reading.read_change(each, file.book))
  plan = plan_changes(file.book, changes, clock_at(now, notice))

  // This panics if the plan breaks a rule.
  _ = writing.checked_rebooking_text(text, file, changes, plan, at(now))
  plan
}

fn promises(plan: Workbook) -> List<Promise> { plan.garments.map(garment => garment.promise) }

const early = jacket_change("Harris", ["08 09:00-10:00", "08 12:00-13:00"])

test "a begun step stays, and the rest is booked afresh for the new times" {
  plan = rebooked(small_shop, [early], "07 11:00")
  expect promises(plan) == [:collect(at("08 12:00"))]
  expect sessions_in(plan) == [
    "Wong 07 09:00-10:00 cut",
    "Chan 07 10:00-13:00 baste",
    "Chan 07 14:00-15:00 baste",
    "Wong 08 09:00-09:30 fitting 1",
    "Chan 08 09:30-11:30 alterations 1",
  ]
}

test "a fitting with no time, a bad time or a lost one is booked afresh" {
  shop = each(
    small_shop.replace("booked Wong, 2027-01-08 15:00-15:30", ""),
    small_shop.replace("08 15:00-15:30", "10 15:00-15:10"),
    with_away(small_shop, "Wong", "2027-01-08 15:20-16:00"),
    with_away(
      small_shop.replace("08 15:00-15:30", "07 15:00-15:30"),
      "Wong",
      "2027-01-07 15:00-16:00",
    ),
  )
  expect rebooked(shop, [early], "07 17:00").garments
    == rebooked(small_shop, [early], "07 17:00").garments
}

test "what remains of a job that lost minutes is booked afresh, with the same craftsperson" {
  cape = with_away(small_shop, "Chan", "2027-01-07 11:00-18:00").replace("jacket", "cape")
  late = order_for("Harris", ["08 09:00-13:00"], ["tweed cape"])
  expect sessions_in(rebooked(cape, [late], "07 12:00"))[1..4]
    == ["Chan 07 10:00-11:00 baste", "Chan 08 09:00-12:00 baste", "Wong 08 12:00-12:30 fitting 1"]

  // A sitting that's under way carries on.
  ill_later = with_away(small_shop, "Chan", "2027-01-07 14:00-15:00")
  expect sessions_in(rebooked(ill_later, [early], "07 11:00"))[1..3]
    == ["Chan 07 10:00-13:00 baste", "Chan 07 15:00-16:00 baste"]
}

test "a jacket may change maker only until it's begun" {
  shop = with_away(small_shop, "Chan", "2027-01-07 to 2027-01-12")
  friday = jacket_change("Harris", ["08 10:00-11:00"])
  expect rebooked(shop, [friday]).garments[0].maker() == 2
  expect rebooked(shop, [friday], "07 09:01") fails Unmet { reason: :cannot_be_fitted(_), .. }

  unskilled = small_shop.replace("Chan\n  skills coats", "Chan\n  skills silk")
  expect rebooked(unskilled, [friday], "07 09:01") fails Unmet {
    reason: :no_craftsperson("tweed jacket", "baste"),
    ..,
  }
}

test "lost minutes in a begun fitting, or before a begun step, are left for the tailor" {
  (who, when) =
    each(("Wong", "08 15:20-15:30"), ("Chan", "07 14:00-15:00"), ("Wong", "08 15:00-15:30"))
  shop = with_away(small_shop, who, "2027-01-{when}")
  expect rebooked(
    shop,
    [jacket_change("Harris", ["09 09:00-18:00"])],
    "08 16:00",
  ) fails replanning.Unworkable.faults([Fault { problem: :away, .. }, ..])
}

test "a departure that has passed is refused only while a fitting is left to hold" {
  gone = "order Harris\ndeparts 2027-01-08 12:00\ngarment tweed jacket"
  expect rebooked(small_shop, [gone], "08 15:00") fails Unmet { reason: :has_departed, .. }
  expect promises(rebooked(small_shop, [gone], "08 15:01")) == [:ship(at("08 00:00"))]
  expect promises(rebooked(small_shop, [gone], "12 00:00")) == [:ship(at("12 00:00"))]
  expect promises(rebooked(small_shop, [gone], "12 23:50", notice: 10)) == [:ship(at("12 00:00"))]
}

test "a finished garment is collected at the next quarter hour that suits" {
  tuesday = jacket_change("Harris", ["11 09:00-10:00", "12 10:05-11:10"])
  (now, expected) =
    each(("09:00", "10:05"), ("10:06", "10:15"), ("10:15", "10:15"), ("11:01", "11:10"))
  expect promises(rebooked(small_shop, [tuesday], "12 {now}")) == [:collect(at("12 {expected}"))]
}

test "nothing is collected before a begun step or fitting ends" {
  expect promises(rebooked(small_shop, [jacket_change("Harris", ["08 16:00-18:00"])], "08 16:00"))
    == [:collect(at("08 17:30"))]
  expect promises(rebooked(small_shop, [jacket_change("Harris", ["08 16:00-17:29"])], "08 16:00"))
    == [:ship(at("08 00:00"))]

  shop = "{small_shop}garment tie\nship 2027-01-07\nstage cut, 1h, cutting\ndone Wong"
  until = each("15:29", "16:00")
  both = order_for("Harris", ["08 15:00-{until}"], ["tie", "tweed jacket"])
  expect promises(rebooked(shop, [both], "08 15:05"))[1]
    == if until == "16:00" { :collect(at("08 15:30")) } else { :ship(at("08 00:00")) }
}

// Silva's jacket is like Harris's, and comes after it.
const two_customers = small_shop + """
  order Silva
    garment tweed jacket
      collect 2027-01-11 17:00
      stage baste, 4h, coats
        done Chan
      fitting 30m, fitting
        booked Wong, 2027-01-09 09:00-09:30
      alterations 2h, coats
        booked Chan, 2027-01-09 09:30-11:30

  """

test "two customers can swap their times, since both are set aside first" {
  harris = jacket_change("Harris", ["09 09:00-09:30"])
  silva = jacket_change("Silva", ["08 15:00-15:30"])
  expect rebooked(two_customers, [each(harris, silva)]) fails Unmet { .. }
  expect promises(rebooked(two_customers, [harris, silva]))
    == [:ship(at("09 00:00")), :ship(at("08 00:00"))]
}

test "the first change has the first choice, and one that can't be met refuses them all" {
  harris = jacket_change("Harris", ["08 09:00-10:00"])
  silva = jacket_change("Silva", ["08 09:00-09:30"])
  expect rebooked(two_customers, [harris, silva]) fails Unmet {
    change: Change { visitor: Visitor { customer: "Silva", .. }, .. },
    ..,
  }

  expect sessions_in(rebooked(two_customers, [silva, harris]))
      .filter(each => each.contains("fitting"))
    == ["Wong 08 09:00-09:30 fitting 1", "Wong 08 09:30-10:00 fitting 1"]
}

test "a new fitting avoids that of the customer's garment that wasn't named" {
  shop = two_customers.replace("Silva\n  garment tweed", "Harris\n  garment navy")
    + "craftsperson Ho\nskills fitting\nhours Sat 09:00-18:00"
  expect sessions_in(rebooked(shop, [jacket_change("Harris", ["09 09:00-10:00"])]))
    .has("Ho 09 09:30-10:00 fitting 1")
}

const any_day = jacket_change("Harris", ["07 09:00-18:00", "08 09:00-18:00", "11 09:00-18:00"])

// When Harris's jacket is fitted and collected.
fn times_of(plan: Workbook) -> (List<Span>, Promise) {
  (plan.garments[0].steps[2].sessions, plan.garments[0].promise)
}

test "times that suit the change stay, though earlier ones could be had" {
  (fitting, collection) = each(
    ("08 15:00-15:30", "11 12:00"),
    ("08 14:07-15:01", "11 12:07"),
    ("08 15:00-15:30", "11 18:00"),
  )
  shop = small_shop.replace("08 15:00-15:30", fitting).replace("11 12:00", collection)
  expect times_of(rebooked(shop, [any_day])) == ([during(fitting)], :collect(at(collection)))
}

test "the times are all chosen afresh unless all of them can stay" {
  afresh =
    times_of(rebooked(small_shop.replace("collect 2027-01-11 12:00", "ship 2027-01-11"), [any_day]))
  expect afresh.1 == :collect(at("07 17:30"))
  shop = each(
    small_shop.replace("11 12:00", each("09 12:00", "11 13:30", "08 16:00", "06 12:00")),
    small_shop.replace(
      "08 15:00-15:30",
      each("09 09:00-09:30", "08 15:00-15:29", "07 09:00-09:30"),
    ),
    small_shop.replace("booked Wong, 2027-01-08 15:00-15:30", ""),
    with_away(small_shop, "Wong", "2027-01-08"),
  )
  expect times_of(rebooked(shop, [any_day])) == afresh
}

test "a collection doesn't stay if begun work runs past it" {
  shop = small_shop.replace("11 12:00", "08 17:00")
  expect promises(rebooked(shop, [any_day], "08 16:00")) == [:collect(at("08 17:30"))]
}

test "garments that were to be collected at different times get one new time" {
  tie =
    "garment tie\ncollect 2027-01-11 {each("12:00", "12:15")}\nstage cut, 1h, cutting\ndone Wong"
  expected: Promise = :collect(at(if tie.contains("12:00") { "11 12:00" } else { "07 17:30" }))
  expect promises(rebooked(small_shop + tie, ["{any_day}garment tie"])) == [expected, expected]
}

test "a fitting that keeps its time keeps its fitter, unless they're away" {
  shop = "{small_shop}craftsperson Ho\nskills fitting\nhours Mon-Sat 09:00-18:00"
  expect sessions_in(rebooked(shop, [any_day])).has("Wong 08 15:00-15:30 fitting 1")
  expect sessions_in(rebooked(with_away(shop, "Wong", "2027-01-08"), [any_day]))
    .has("Ho 08 15:00-15:30 fitting 1")
}

test "another customer's job moves, if that's needed to keep the times" {
  cape = "order Lau\ngarment cape\nship 2027-01-20\nstage sew, 4h, coats\nbooked Chan, 2027-01-08 09:00-13:00"
  shop = with_away(small_shop, "Chan", "2027-01-07") + cape
  plan = rebooked(shop, [any_day], "07 11:00")
  expect times_of(plan) == ([during("08 15:00-15:30")], :collect(at("11 12:00")))
  expect plan.garments[1].steps[0].sessions != [during("08 09:00-13:00")]
}

test "a fitting in the next few minutes keeps its time" {
  // With work still to book, the rebooking has to search. With none, it leaves everything as it is.
  unbooked = each("order Lau\ngarment cape\nship 2027-01-20\nstage sew, 1h, coats", "")
  shop = small_shop.replace("08 15:00-15:30", "08 14:50-15:20") + unbooked
  expect times_of(rebooked(shop, [any_day], "08 14:46", notice: 14))
    == ([during("08 14:50-15:20")], :collect(at("11 12:00")))
}

// Ho is the only fitter. Each customer has a fitting at the given time, and collects on Monday.
fn fittings_at(customers: [(Str, Str)]) -> Text {
  "craftsperson Ho\nskills silk\nhours Mon-Sat 09:00-18:00\n"
    + "craftsperson Ng\nskills hems\nhours Mon-Sat 09:00-18:00\n"
    + customers
      .map(((name, when)) => {
        "order {name}\ngarment tie\ncollect 2027-01-11 12:00\nstage sew, 1h, silk\ndone Ho\n"
          + "fitting 30m, silk\nbooked Ho, 2027-01-{when}\nalterations 30m, hems\n"
      })
      .join("")
}

fn tie_change(customer: Str, visit: Str) -> Text {
  order_for(customer, [visit, "11 12:00-12:01"], ["tie"])
}

fn tie_fittings(plan: Workbook) -> List<Span> {
  plan.garments.flat_map(garment => garment.steps[1].sessions)
}

test "just those who have to give way do, and those who come first are spared" {
  shop = fittings_at([
    ("A", "09 10:00-10:30"),
    ("B", "08 10:00-10:30"),
    ("C", "08 10:30-11:00"),
    ("D", "08 11:00-11:30"),
  ])
  changes = [
    ("A", "08 10:00-11:00"),
    ("B", "08 10:00-13:00"),
    ("C", "08 10:00-13:00"),
    ("D", "08 10:00-13:00"),
  ]
  expect tie_fittings(rebooked(shop, changes.map(((name, visit)) => tie_change(name, visit))))
    == ["08 10:30-11:00", "08 10:00-10:30", "08 11:30-12:00", "08 11:00-11:30"].map(during)
}

test "nobody gives way to the second customer, if the first can be fitted later instead" {
  shop = fittings_at([("A", "09 10:00-10:30"), ("B", "09 11:00-11:30"), ("C", "08 10:00-10:30")])
  changes = [("A", "08 10:00-11:30"), ("B", "08 10:00-11:00"), ("C", "08 10:00-13:00")]
  expect tie_fittings(rebooked(shop, changes.map(((name, visit)) => tie_change(name, visit))))
    == ["08 11:00-11:30", "08 10:30-11:00", "08 10:00-10:30"].map(during)
}

test "the rest of another's begun job goes around times that suit" {
  shop = fittings_at([("A", "07 10:00-10:30")])
    + "order B\ngarment cape\nship 2027-01-20\nstage sew, 4h, silk\nbegun Ho"
  expect sessions_in(rebooked(shop, [tie_change("A", "07 09:00-18:00")]))
    .has("Ho 07 10:00-10:30 fitting 1")
}

fn asking_for(name: Str) -> Text { any_day.replace("Harris", "Harris\nmaker {name}") }

test "a jacket goes to the change's maker, or else the saved one, and keeps its times if it can" {
  (shop, text) = each(
    (copy small_shop, asking_for("Lee")),
    (with_maker(small_shop, "Chan"), asking_for("Lee")),
    (with_maker(small_shop, "Lee"), copy any_day),
  )
  plan = rebooked(shop, [text])
  expect plan.garments[0].maker() == 2 and plan.garments[0].asked_maker == 2
  expect times_of(plan) == ([during("08 15:00-15:30")], :collect(at("11 12:00")))
}

test "a change's maker doesn't get a garment that it leaves out, or one that anyone may make" {
  shop = two_customers.replace("Silva\n  garment tweed", "Harris\n  garment navy")
    + "garment tie\nship 2027-01-20\nstage cut, 1h, cutting"
  plan = rebooked(shop, ["{asking_for("Lee")}garment tie"])
  expect plan.garments.map(garment => garment.asked_maker) == [2, none, none]
}

test "a change can't take a jacket from its maker once it's cut, begun or finished" {
  now = each("07 09:01", "07 11:00", "09 09:00")
  for_lee = with_maker(small_shop, "Lee")
  (shop, text) = each((copy small_shop, asking_for("Lee")), (copy for_lee, copy any_day))
  expect rebooked(shop, [text], now) fails Unmet {
    reason: :begun_with_another("tweed jacket", "Chan"),
    ..,
  }

  // Asking for the maker that it has puts a wrong line right.
  expect rebooked(for_lee, [asking_for("Chan")], now).garments[0].asked_maker == 1
}

// Chan has done an hour of Lau's cape, and is away for the next. It's then eleven o'clock.
const interrupted = """
  craftsperson Chan
    skills coats
    hours Mon-Sat 09:00-18:00
    away 2027-01-07 10:00-11:00
  order Harris
    garment tie
      ship 2027-01-20
      stage sew, 1h, coats
  order Lau
    garment cape
      ship 2027-01-20
      stage sew, 4h, coats
        booked Chan, 2027-01-07 09:00-13:00

  """

test "what remains of another's job that lost minutes gives way to a change" {
  harris = order_for("Harris", ["07 12:00-12:15"], ["tie"])
  changes = each([harris][..], [order_for("Lau", [], ["cape"]), harris][..])
  expect sessions_in(rebooked(interrupted, changes, "07 11:00"))
    == ["Chan 07 09:00-10:00 sew", "Chan 07 11:00-12:00 sew", "Chan 07 12:00-15:00 sew"]
  expect promises(rebooked(interrupted, changes, "07 11:00"))[0] == :collect(at("07 12:00"))
}

test "a job that has to move anyway makes room, in place of one that needn't" {
  silva = "order Silva\ngarment scarf\ncollect 2027-01-07 17:00\nstage hem, 1h, coats\nbooked Chan, 2027-01-07 11:00-12:00"
  shop = interrupted.replace("booked Chan, 2027-01-07 09:00-13:00", "") + silva
  harris = order_for("Harris", ["07 13:00-13:15"], ["tie"])
  changes = each([harris][..], [order_for("Lau", [], ["cape"]), harris][..])
  plan = rebooked(shop, changes, "07 11:00")
  expect promises(plan)[0] == :collect(at("07 13:00"))
  expect plan.garments[2].steps[0].sessions == [during("07 11:00-12:00")]
}

fn to_ring(text: Str, now: Str = "07 09:00") -> List<Text> {
  book = reading.read_workbook(text).book
  _ = replanning.replan(book, clock_at(now)) catch reason {
    return who_gives_way(book, [], reason, at(now))
  }

  panic("the workbook can be replanned")
}

// Ho has four hours for these orders, each of which is a customer and some hours of sewing.
fn morning_of(orders: [(Str, Int)]) -> Text {
  var text = "craftsperson Ho\nskills silk\nhours Thu 09:00-13:00\n"
  for index, order in orders {
    text.add("order {order.0}\ngarment tie {index}\nship 2027-01-07\nstage sew, {order.1}h, silk\n")
  }

  text
}

test "a customer gives way only to the unlisted ones above them" {
  expect to_ring(morning_of([("A", 3), ("B", 2), ("C", 2), ("D", 1)])) == ["B", "C"]
  expect to_ring(morning_of([("E", 5), ("D", 2), ("C", 3), ("B", 2), ("A", 1)])) == ["E", "C", "A"]
}

test "a customer is spared or listed with all of their garments, in the place of their first" {
  expect to_ring(morning_of([("A", 1), ("B", 2), ("a", 2)])) == ["B"]
  expect to_ring(morning_of([("A", 1), ("B", 4), ("A", 4)])) == ["A"]
}

test "begun work stays even if its customer comes later, but what remains of a lost job doesn't" {
  shop = morning_of([("A", 2), ("B", 3)]) + "booked Ho, 2027-01-07 09:00-12:00"
  expect to_ring(shop, "07 09:30") == ["A"]
  expect to_ring(with_away(shop, "Ho", "2027-01-07 11:00-11:30"), "07 09:30") == ["B"]
}

test "nobody is listed for what only an edit by hand can mend, or a fitting that has no time" {
  expect to_ring(
    with_away(small_shop, "Wong", "2027-01-08 15:{each("00", "20")}-15:30"),
    "08 16:00",
  ) == []
  expect to_ring(small_shop.replace("booked Wong, 2027-01-08 15:00-15:30", "")) == []

  uncut = with_away(two_customers, "Wong", "2027-01-07")
  expect to_ring(uncut, "07 11:00") == []
  expect to_ring(with_away(uncut, "Wong", "2027-01-09"), "07 11:00") == ["Silva"]
}

test "nobody is listed for a begun jacket whose maker line asks for someone else" {
  shop = two_customers.replace(small_shop, with_maker(small_shop, "Lee"))
  now = each("07 09:30", "07 11:00")
  expect to_ring(shop, now) == []
  expect to_ring(with_away(shop, "Wong", "2027-01-09"), now) == ["Silva"]
}
