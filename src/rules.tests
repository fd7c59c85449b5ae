import ./helpers { at, jacket_pattern, small_order, small_shop, with_away, with_maker }
import ./reading

// The faults in a workbook, each as a step's name and its problem.
fn faults_in(text: Str, now: Str = "07 09:00") -> List<Text> {
  book = reading.read_workbook(text).book
  faults(book, at(now)).map(fault => "{book.step(fault.id).name} {fault.problem.name}")
}

test "a sound workbook has no faults, at any time" {
  expect faults_in(small_shop, each("01 00:00", "07 10:00", "08 15:10", "31 00:00")) == []
}

test "a garment has to reach its stage before its fitting" {
  expect faults_in(small_shop.replace("07 14:00-15:00", "08 14:01-15:01"))
    == ["baste out_of_order", "fitting 1 out_of_order"]
  expect faults_in(small_shop.replace("14:00-15:00", "14:00-14:59")) == ["baste short"]
  expect faults_in(small_shop.replace("30m, fitting", "30m, fitting\ndone Wong"))
    == ["fitting 1 begun_too_soon"]
}

test "a step can be begun or done only once all of those before it are over" {
  mark = each("begun", "done")
  basted = small_shop.replace("4h, coats", "4h, coats\n{mark} Chan")
  expect faults_in(basted, "07 09:59") == ["baste begun_too_soon"]
  expect faults_in(basted, "07 10:00") == []
  expect faults_in(basted.replace("cut, 1h", "cut, 61m"), "07 10:00")
    == ["cut short", "baste begun_too_soon"]

  // The step just before it is done, but not the one before that.
  fitted = small_shop
    .replace("4h, coats", "4h, coats\ndone Chan")
    .replace("30m, fitting", "30m, fitting\n{mark} Wong")
  expect faults_in(fitted) == ["baste begun_too_soon", "fitting 1 begun_too_soon"]
}

test "a fitting is never split, even if its parts add up" {
  parts = "14:00-14:15\nbooked Wong, 2027-01-08 {each("14:15-14:30", "15:00-15:15")}"
  expect faults_in(small_shop.replace("15:00-15:30", parts)) == ["fitting 1 unconfirmed"]
}

test "a fitting needs its time, and then all of its alteration minutes" {
  expect faults_in(small_shop.replace("15:00-15:30", "15:00-15:29")) == ["fitting 1 unconfirmed"]
  expect faults_in(small_shop.replace("15:30-17:30", "15:30-17:29")) == ["alterations 1 short"]
  twice = "15:30-16:30\nbooked Chan, 2027-01-08 15:30-16:30"
  expect faults_in(small_shop.replace("15:30-17:30", twice)) == ["alterations 1 double_booked"]
}

test "work may end at the promised time, and no later" {
  promise = "collect 2027-01-11 12:00"
  expect faults_in(small_shop.replace(promise, each("collect 2027-01-08 17:30", "ship 2027-01-08")))
    == []
  expect faults_in(small_shop.replace(promise, "collect 2027-01-08 17:29"))
    == ["alterations 1 late"]
  expect faults_in(small_shop.replace(promise, "ship 2027-01-07"))
    == ["fitting 1 late", "alterations 1 late"]
}

test "a jacket can't change hands, but trousers can" {
  with_lee = small_shop.replace("Chan, 2027-01-08 15:30-17:30", "Lee, 2027-01-11 09:00-11:00")
  expect faults_in(with_lee) == ["alterations 1 changed_maker"]
  expect faults_in(with_lee.replace("jacket", "trousers")) == []
}

test "making that's with anyone but the maker who was asked for is listed, even once it's over" {
  now = each("07 09:00", "07 11:00", "31 00:00")
  expect faults_in(with_maker(small_shop, "Chan"), now) == []
  for_lee = with_maker(small_shop, "Lee")
  expect faults_in(for_lee, now) == ["baste changed_maker", "alterations 1 changed_maker"]
  partly = for_lee.replace("Chan, 2027-01-08 15:30-17:30", "Lee, 2027-01-11 09:00-11:00")
  expect faults_in(partly, now) == ["baste changed_maker"]
}

test "skills and hours matter until the work is over" {
  unskilled = small_shop.replace("skills cutting,", "skills")
  expect faults_in(unskilled, "07 09:59") == ["cut unskilled"]
  expect faults_in(unskilled, "07 10:00") == []

  overtime = small_shop.replace("10:00-13:00", "10:00-13:01")
  expect faults_in(overtime, each("07 09:00", "07 13:00")) == ["baste off_duty"]
  expect faults_in(overtime, "07 13:01") == []
}

test "a minute away is lost, whether it's past or still to come" {
  now = each("07 09:00", "07 11:00", "07 11:01", "08 15:00")
  away = with_away(small_shop, "Chan", "2027-01-07 11:00-11:01")
  expect faults_in(away, now) == ["baste away"]
  expect faults_in(with_away(small_shop, "Chan", "2027-01-07 13:00-14:00"), now) == []
  expect faults_in(with_away(small_shop, "Lee", "2027-01-07"), now) == []

  // Any other problem of the step is listed in its place.
  expect faults_in(away.replace("4h", "5h"), now) == ["baste short"]
}

test "a step is over only when enough of its minutes were worked" {
  away = with_away(small_shop, "Wong", "2027-01-07 09:00-09:01")
  expect faults_in(away, "07 10:01") == ["cut away", "baste begun_too_soon"]
  expect faults_in(away.replace("cut, 1h", "cut, 59m"), "07 10:01") == ["cut away"]
}

test "neither a craftsperson nor a customer can be in two places" {
  cape = "garment cape\nship 2027-02-01\nstage cut, 1h, cutting\n"
  expect faults_in("{small_shop}{cape}booked Wong, 2027-01-07 09:59-10:59")
    == ["cut double_booked", "cut double_booked"]

  fitted = "{cape}done Wong\nfitting 10m, coats\nbooked Chan, 2027-01-08 15:00-15:10\n"
    + "alterations 1h, coats\nbooked Lee, 2027-01-11 09:00-10:00"
  expect faults_in("{small_shop}{fitted}") == ["fitting 1 double_booked", "fitting 1 double_booked"]
  expect faults_in("{small_shop}order Lau\n{fitted}") == []
}

fn may_change(from: Str, to: Str, now: Str = "07 09:00", shop: Str = small_shop) -> Bool {
  after = reading.read_workbook(shop.replace(from, to)).book
  keeps_commitments(reading.read_workbook(shop).book, after, at(now))
}

test "a change can't touch a promise, a fitting or the work that's needed" {
  expect not may_change(
    "collect 2027-01-11 12:00",
    each("collect 2027-01-11 12:01", "ship 2027-01-11"),
  )
  expect not may_change("08 15:00-15:30", "08 14:00-14:30")
  expect not may_change("Wong, 2027-01-08", "Lee, 2027-01-08")
  expect not may_change("alterations 2h", "alterations 1h")
  expect not may_change("Mon-Fri", "Mon-Sat")
}

test "a plan can't add, alter or drop a garment's maker line" {
  expect not may_change("jacket", "jacket\nmaker Chan")
  expect not may_change("maker Chan", each("maker Lee", ""), shop: with_maker(small_shop, "Chan"))
}

test "a job may move until it begins, and a jacket's maker may change until any step does" {
  expect may_change("07 14:00-15:00", "07 15:00-16:00", "07 10:00")
  expect not may_change("07 14:00-15:00", "07 15:00-16:00", "07 10:01")
  expect may_change("booked Chan", "booked Lee", "07 09:00")
  expect not may_change("booked Chan", "booked Lee", "07 09:01")
}

test "a job that was wholly lost may move and change hands, but its lost time can't" {
  ill = with_away(small_shop, "Wong", "2027-01-07 09:00-10:00")
  cut = "Wong, 2027-01-07 09:00-10:00"
  expect may_change(cut, "Lee, 2027-01-07 10:00-11:00", "07 10:00", ill)
  expect not may_change(cut, "Lee, 2027-01-07 09:00-10:00", "07 10:00", ill)
  expect not may_change(
    cut,
    "Wong, 2027-01-07 10:00-11:00",
    "07 10:00",
    ill.replace("away 2027-01-07 09:00", "away 2027-01-07 09:01"),
  )
}

test "a begun job that lost minutes keeps just the past that was worked, and its craftsperson" {
  ill = with_away(small_shop, "Chan", "2027-01-07 11:00-12:00").replace("jacket", "cape")
  sitting = "07 10:00-13:00"
  next = "\nbooked Chan, 2027-01-07"
  expect may_change(sitting, "07 10:00-11:00{next} 12:00-12:30{next} 15:00-16:30", "07 12:30", ill)
  expect may_change(sitting, "07 10:00-11:00", "07 11:00", ill)
  expect not may_change("booked Chan", "booked Lee", "07 11:00", ill)

  wrong =
    each("07 10:00-11:00", "07 10:01-11:00{next} 12:00-13:00", "07 09:59-11:00{next} 12:00-13:00")
  expect not may_change(sitting, wrong, "07 12:30", ill)
}

test "a job can't be moved into the past, where nobody's hours are checked" {
  cut = "07 09:00-10:00"
  expect faults_in(small_shop.replace(cut, "03 02:00-03:00"), "06 09:00") == []
  expect not may_change(cut, each("03 02:00-03:00", "06 08:59-09:59"), "06 09:00")
  expect may_change(cut, "06 09:00-10:00", "06 09:00")
}

test "work that has begun may get its missing minutes, but only from now on" {
  short = small_shop.replace("4h", "5h")
  more = "14:00-15:00\nbooked Chan, 2027-01-07"
  expect may_change("14:00-15:00", "{more} 15:00-16:00", "07 15:00", short)
  expect not may_change("14:00-15:00", "{more} 15:00-16:00", "07 15:01", short)
  expect not may_change("14:00-15:00", "15:00-17:00", "07 11:00", short)
  expect not may_change("14:00-15:00", "{more} 15:00-16:00", "07 15:00")
}

test "a plan has to make what was ordered, at times when the visitor can come" {
  plan = reading.read_workbook(small_shop).book
  empty = reading.read_workbook(jacket_pattern.replace("3h", "4h"))
  text = small_order
    .replace("Okafor", "Harris")
    .replace("navy", "tweed")
    .replace("01-09", "01-11")
    .replace("08 10:00-12:00", "08 15:00-15:30")
  expect fills_order(empty.book, plan, reading.read_order(text, empty), at("07 09:00"))
  expect not fills_order(empty.book, plan, reading.read_order(text, empty), at("07 09:01"))

  for_chan = reading.read_workbook(with_maker(small_shop, "Chan")).book
  for line in ["maker Chan", "maker Lee", ""] {
    shop = reading.WorkbookFile { ..copy empty, book: Workbook { crew: plan.crew, garments: [] } }
    order = reading.read_order(text.replace("Harris", "Harris\n{line}"), shop)
    expect fills_order(shop.book, plan, order, at("07 09:00")) == (line == "")
    expect fills_order(shop.book, for_chan, order, at("07 09:00")) == (line == "maker Chan")
  }

  other = each(
    text.replace("15:30", "15:29"),
    text.replace("12:00", "11:59"),
    "{text}stage cut, 1h, cutting",
    "{text}garment grey jacket",
  )
  expect not fills_order(empty.book, plan, reading.read_order(other, empty), at("07 09:00"))
}

// Whether Harris's jacket and a tie, which is cut by 11:00 on the 7th, may have these promises.
fn may_promise(jacket: Str, tie: Str, shop: Str = small_shop) -> Bool {
  cut = "stage cut, 1h, cutting\n"
  plan = shop.replace("collect 2027-01-11 12:00", jacket)
    + "garment tie\n{tie}\n{cut}booked Wong, 2027-01-07 10:00-11:00"
  var order = "order Harris\ndeparts 2027-01-12 20:00\n"
  for day in 7..=11 {
    order.add("available 2027-01-{day.zero_pad(2)} 06:00-23:00\n")
  }

  order.add("garment tweed jacket\ngarment tie\n{cut}")

  empty = reading.read_workbook(jacket_pattern.replace("3h", "4h"))
  after = reading.read_workbook(plan).book
  fills_order(empty.book, after, reading.read_order(order, empty), at("07 09:00"))
}

test "an order has one collection" {
  expect may_promise("collect 2027-01-11 12:00", "collect 2027-01-11 12:00")
  expect not may_promise("collect 2027-01-11 12:00", "collect 2027-01-11 {each("11:45", "12:15")}")
}

test "the collection comes after every fitting, even of a garment that's shipped" {
  expect may_promise("ship 2027-01-08", "collect 2027-01-08 15:30")
  expect not may_promise("ship 2027-01-08", "collect 2027-01-08 {each("12:00", "15:29")}")
}

test "someone is at work for the collection, from opening time to closing time" {
  open = "collect 2027-01-{each("09 09:00", "09 13:00", "09 18:00")}"
  expect may_promise("ship 2027-01-08", open)
  closed = "collect 2027-01-{each("09 08:59", "09 13:01", "09 18:01", "10 12:00")}"
  expect not may_promise("ship 2027-01-08", closed)

  holiday = small_shop.replace("  skills", "away 2027-01-09\nskills")
  expect not may_promise("ship 2027-01-08", "collect 2027-01-09 12:00", holiday)
}

test "a garment is shipped no later than the day on which it's finished" {
  expect may_promise("ship 2027-01-08", "ship 2027-01-07")
  expect not may_promise("ship 2027-01-08", "ship 2027-01-08")
}

const tie_on_friday = "garment tie\ncollect 2027-01-08 12:00\nstage cut, 1h, cutting\nbooked Wong, 2027-01-08 09:00-10:00\n"

const new_times = """
  order Harris
    departs 2027-01-11 20:00
    available 2027-01-08 14:00-14:30
    available 2027-01-09 09:00-18:30
    garment tweed jacket

  """

const rebooked_shop =
  small_shop.replace("15:00-15:30", "14:00-14:30").replace("11 12:00", "09 12:00")

// Whether the small shop, with a tie for Harris too, may be rebooked as `after`.
fn may_rebook(
  after: Str,
  change: Str = new_times,
  now: Str = "07 09:00",
  tie: Str = tie_on_friday,
) -> Bool {
  before = reading.read_workbook("{small_shop}{tie_on_friday}").book
  plan = reading.read_workbook("{after}{tie}").book
  makes_changes(before, plan, [reading.read_change(change, before)], at(now))
}

test "a rebooking changes the promises and fittings of only the garments that it names" {
  expect may_rebook(rebooked_shop)
  expect may_rebook(rebooked_shop, tie: tie_on_friday.replace("09:00-10:00", "10:00-11:00"))
  expect not may_rebook(rebooked_shop, tie: tie_on_friday.replace("08 12:00", "09 12:00"))
  expect not may_rebook(rebooked_shop.replace("alterations 2h", "alterations 1h"))

  only_tie = new_times.replace("tweed jacket", "tie")
  later = tie_on_friday.replace("08 12:00", "09 12:00")
  expect may_rebook(small_shop, only_tie, tie: later)
  expect not may_rebook(small_shop.replace("15:00-15:30", "14:00-14:30"), only_tie, tie: later)
}

test "a rebooked customer comes at their new times, and collects once, from someone at work" {
  expect not may_rebook(rebooked_shop.replace("14:00-14:30", each("15:00-15:30", "14:01-14:31")))
  expect not may_rebook(rebooked_shop.replace("09 12:00", each("11 12:00", "09 18:15", "08 14:15")))

  both = "{new_times}garment tie"
  expect may_rebook(rebooked_shop, both, tie: tie_on_friday.replace("08 12:00", "09 12:00"))
  expect not may_rebook(rebooked_shop, both, tie: tie_on_friday.replace("08 12:00", "09 12:15"))
}

test "a rebooking leaves what has begun, and adds nothing to the past" {
  expect may_rebook(rebooked_shop.replace("booked Chan", "booked Lee"))
  expect not may_rebook(rebooked_shop.replace("booked Chan", "booked Lee"), now: "07 09:01")
  expect not may_rebook(rebooked_shop.replace("07 14:00-15:00", "07 15:00-16:00"), now: "07 10:01")
  expect may_rebook(rebooked_shop, now: "08 14:00")
  expect not may_rebook(rebooked_shop, now: "08 14:01")

  // A fitting that's under way stays, though it isn't at one of the new times.
  unmoved = small_shop.replace("11 12:00", "09 12:00")
  expect not may_rebook(unmoved, now: "08 15:00")
  expect may_rebook(unmoved, now: "08 15:01")
  expect not may_rebook(unmoved.replace("08 15:00-15:30", "09 09:00-09:30"), now: "08 15:01")
  expect not may_rebook(unmoved, now: "09 12:01")
}

test "a rebooked garment is shipped when it's finished, or today if that has passed" {
  shipped = small_shop.replace("collect 2027-01-11 12:00", "ship 2027-01-DAY")
  expect may_rebook(shipped.replace("DAY", "08"), now: "08 23:59")
  expect not may_rebook(shipped.replace("DAY", "09"), now: "08 23:59")
  expect may_rebook(shipped.replace("DAY", "09"), now: "09 00:00")
  expect not may_rebook(shipped.replace("DAY", each("08", "10")), now: "09 00:00")
}

test "a rebooking saves just the maker that its change asks for, and just for a jacket" {
  for_chan = new_times.replace("Harris", "Harris\nmaker Chan")
  saved = with_maker(rebooked_shop, "Chan")
  expect may_rebook(saved, for_chan)
  expect may_rebook(
    saved,
    "{for_chan}garment tie",
    tie: tie_on_friday.replace("08 12:00", "09 12:00"),
  )
  expect not may_rebook(saved, each(new_times, for_chan.replace("Chan", "Lee")))
  expect not may_rebook(rebooked_shop, for_chan)
}
