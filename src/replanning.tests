import random
import ./helpers { at, clock_at, sessions_in, small_shop, with_away, with_maker }
import ./reading
import ./times { Span }
import ./writing

fn replanned(text: Str, now: Str = "07 09:00") -> List<Text> {
  sessions_in(replan(reading.read_workbook(text).book, clock_at(now)))
}

fn with_chan_away(when: Str) -> Text { with_away(small_shop, "Chan", when) }

test "a sound workbook is left as it is" {
  expect replanned(small_shop, "04 09:00") == sessions_in(reading.read_workbook(small_shop).book)
}

test "only the job that's in the way moves" {
  urgent = "garment cape\ncollect 2027-01-07 09:30\nstage chalk, 30m, cutting"
  expect replanned(small_shop.replace("07 10:00-13:00", "07 15:00-18:00") + urgent) == [
    "Wong 07 09:00-09:30 chalk",
    "Wong 07 09:30-10:30 cut",
    "Chan 07 14:00-15:00 baste",
    "Chan 07 15:00-18:00 baste",
    "Wong 08 15:00-15:30 fitting 1",
    "Chan 08 15:30-17:30 alterations 1",
  ]
}

test "of two jobs that clash, only one moves" {
  cape =
    "garment cape\nship 2027-01-20\nstage chalk, 1h, cutting\nbooked Wong, 2027-01-07 09:30-10:30"
  sessions = replanned(small_shop + cape, "04 09:00")
  expect sessions.has("Wong 07 09:00-10:00 cut") != sessions.has("Wong 07 09:30-10:30 chalk")
}

test "the job that stays keeps its sittings, even two that meet where the plan starts" {
  sittings = "Wong, 2027-01-07 09:00-09:10\nbooked Wong, 2027-01-07 09:10-10:00"
  cape = "garment cape\nship 2027-01-20\nstage chalk, 1h, cutting\nbooked {sittings}"
  shop = small_shop.replace("Wong, 2027-01-07 09:00-10:00", sittings) + cape
  book = reading.read_workbook(shop).book
  plan = replan(book, clock_at("07 09:00", notice: 10))
  expect book.step_ids().count(id => plan.step(id) != book.step(id)) == 1
}

test "a jacket changes maker as a whole, and only until it's cut" {
  text = with_chan_away("2027-01-08 to 2027-01-15")
  expect replanned(text) == [
    "Wong 07 09:00-10:00 cut",
    "Lee 07 10:00-13:00 baste",
    "Lee 08 09:00-10:00 baste",
    "Wong 08 15:00-15:30 fitting 1",
    "Lee 11 09:00-11:00 alterations 1",
  ]
  expect replanned(text, "07 09:01") fails :no_time_for(StepId { garment: 0, step: 3 })
}

// The lining is the only step at fault, but to pin it would leave the finishing with the wrong
// maker.
test "a step that's with a second maker doesn't go back, though the one before it could follow" {
  text = """
    craftsperson Chan
      skills coats
      hours Thu 09:00-13:00
    craftsperson Lee
      skills coats
      hours Thu 09:00-11:00
    order Harris
      garment jacket
        collect 2027-01-07 12:00
        stage baste, 1h, coats
          booked Chan, 2027-01-07 09:00-10:00
        stage line, 1h, coats
          booked Lee, 2027-01-07 10:00-11:00
        stage finish, 1h, coats
          booked Chan, 2027-01-07 11:00-12:00
      garment cape
        ship 2027-01-07
        stage sew, 1h, coats
          booked Chan, 2027-01-07 10:00-11:00
    """
  expect replanned(text) == [
    "Chan 07 09:00-10:00 baste",
    "Chan 07 10:00-11:00 line",
    "Chan 07 11:00-12:00 finish",
    "Chan 07 12:00-13:00 sew",
  ]
}

test "a jacket goes to the maker who's asked for, unless it's begun and has another" {
  text = with_maker(small_shop, "Lee")
  by_lee: List<Text> = [
    "Wong 07 09:00-10:00 cut",
    "Lee 07 10:00-13:00 baste",
    "Lee 08 09:00-10:00 baste",
    "Wong 08 15:00-15:30 fitting 1",
    "Lee 11 09:00-11:00 alterations 1",
  ]
  expect replanned(text) == by_lee
  expect replanned(text.replace("booked Chan", "#"), "07 09:01") == by_lee
  expect replanned(text, each("07 09:01", "07 11:00", "31 00:00")) fails :faults([
    Fault { problem: :changed_maker, .. },
    Fault { problem: :changed_maker, .. },
  ])
}

test "nobody stands in for a maker who was asked for, and is away or lacks the skill" {
  away = with_maker(with_chan_away("2027-01-08 to 2027-01-15"), "Chan")
  expect replanned(away) fails :no_time_for(StepId { garment: 0, step: 3 })
  expect replanned(with_maker(small_shop, "Wong")) fails :no_time_for(StepId {
    garment: 0,
    step: 1,
  })
}

test "neither a fitting nor begun work that lost nothing is moved to mend a workbook" {
  expect replanned(small_shop.replace("person Wong", "person Wong\naway 2027-01-08")) fails :faults(
    [Fault { problem: :away, .. }]
  )
  overtime = small_shop.replace("07 14:00-15:00", "07 18:00-19:00")
  expect replanned(overtime, "07 11:00") fails :faults([Fault { problem: :off_duty, .. }])
}

test "a sitting that's under way carries on, when a later one is lost" {
  expect replanned(with_chan_away("2027-01-07 14:00-15:00"), "07 11:00")[1..3]
    == ["Chan 07 10:00-13:00 baste", "Chan 07 15:00-16:00 baste"]
}

test "a fitting that lost a minute is refused, even if it's past" {
  ill = with_away(small_shop, "Wong", "2027-01-08 15:29-15:30")
  expect replanned(ill, each("07 09:00", "08 15:10", "08 15:30")) fails :faults([
    Fault { id: StepId { garment: 0, step: 2 }, problem: :away },
  ])
}

test "lost minutes before a begun step are refused, even if they weren't needed" {
  spare = with_chan_away("2027-01-07 14:00-15:00").replace("4h", "3h")
  expect replanned(spare, "08 15:00")[1..3]
    == ["Chan 07 10:00-13:00 baste", "Wong 08 15:00-15:30 fitting 1"]
  expect replanned(spare, "08 15:01") fails :faults([Fault { problem: :away, .. }])
}

test "a step that's marked as begun keeps its craftsperson, though it lost every minute" {
  cape = with_chan_away("2027-01-07").replace("jacket", "cape")
  expect replanned(cape, "07 10:00")[1] == "Lee 07 10:00-13:00 baste"
  expect replanned(cape.replace("4h, coats", "4h, coats\nbegun Chan"), "07 10:00")[1]
    == "Chan 08 09:00-13:00 baste"
}

test "all that remains of a step that lost minutes may give way to an urgent job" {
  urgent = "garment cape\ncollect 2027-01-07 11:30\nstage sew, 30m, coats"
  text = with_chan_away("2027-01-07 14:00-14:30").replace("hours Mon-Fri 09:00-13:00", "")
  expect replanned(text + urgent, "07 11:00")[1..5] == [
    "Chan 07 10:00-11:00 baste",
    "Chan 07 11:00-11:30 sew",
    "Chan 07 11:30-13:00 baste",
    "Chan 07 14:30-16:00 baste",
  ]
}

test "work that carries on past midnight is two sittings" {
  text = """
    craftsperson Ho
      skills silk
      hours Mon-Sun 00:00-24:00
      away 2027-01-07 22:00-23:00
    order Lau
      garment tie
        ship 2027-01-08
        stage sew, 2h, silk
          booked Ho, 2027-01-07 22:00-24:00
    """
  expect replanned(text, "08 00:00") == ["Ho 07 23:00-24:00 sew", "Ho 08 00:00-01:00 sew"]
}

test "a jacket that someone else has cut keeps its maker, though all of their work was lost" {
  text = with_chan_away("2027-01-07")
  expect replanned(text, "07 18:00")[1] == "Chan 08 09:00-13:00 baste"
  expect replanned(with_chan_away("2027-01-07 to 2027-01-08"), "07 10:30") fails :no_time_for(
    StepId { garment: 0, step: 1 }
  )
}

test "a lost step is booked again even if it's listed for being short" {
  expect replanned(with_chan_away("2027-01-07").replace("4h", "5h"), "07 18:00")[1..3]
    == ["Chan 08 09:00-13:00 baste", "Chan 08 14:00-15:00 baste"]
}

test "promises that can't all be kept are refused" {
  cape = "collect 2027-01-07 10:00\nstage cut, 1h, cutting\n"
  expect replanned("{small_shop}garment one\n{cape}garment two\n{cape}") fails :too_much_work
}

test "work that's marked as begun stays where it's booked, though an urgent job could use the time" {
  urgent = "garment cape\ncollect 2027-01-07 09:30\nstage chalk, 30m, cutting"
  expect replanned(small_shop + urgent).has("Wong 07 09:00-09:30 chalk")
  begun = small_shop.replace("cutting, anyone", "cutting, anyone\nbegun Wong")
  expect replanned(begun + urgent) fails :no_time_for(StepId { garment: 1, step: 0 })
}

fn minutes_in(spans: [Span]) -> List<Minute> {
  spans.flat_map(span => List.filled_by(span.minutes(), offset => span.start + offset))
}

// Chan is to baste on Thursday from 10:00 to 15:00, for a fitting on Friday at 15:00. This works
// out a minute at a time what up to three absences leave of that, and what time there is instead.
test "whenever Chan is away, the work is kept and the rest is booked if there's time" (seed: u16) {
  var rng = random.new(seed), text = copy small_shop, away = List<Span>()
  for _ in 0..rng.between(1, 3) {
    start = at(["07 09:00", "07 09:00", "08 09:00"][rng.below(3)]) + 5 * rng.below(72)
    span = Span { start, end: min(start + 5 * rng.between(1, 100), at("08 15:00")) }
    text = with_away(text, "Chan", "{times.date_text(start)} {span.hours_text()}")
    away.push(span)
  }

  now = at("07 10:00") + 5 * rng.below(if rng.chance(0.7) { 72 } else { 348 })
  notice = if rng.chance(0.5) { 0 } else { rng.below(15) }
  file = reading.read_workbook(text)
  absent = Set.of(minutes_in(away))
  booked = minutes_in(file.book.garments[0].steps[1].sessions)
  worked = booked.filter(minute => minute < now and not absent.has(minute))
  free = minutes_in([Span { start: now, end: at("08 15:00") }])
    .filter(minute => minute / 60 % 24 is 9..=12 | 14..=17 and not absent.has(minute))

  plan = replan(file.book, ShopTime { now, notice }) catch _ {
    expect worked.size + free.size < 240
    return
  }

  _ = writing.checked_text(text, file, none, plan, now)  // This panics if the plan breaks a rule.
  baste = plan.garments[0].steps[1]
  minutes = minutes_in(baste.sessions)
  expect minutes.size == 240 and minutes[..worked.size] == worked
  expect minutes[worked.size..].all(minute => free.has(minute))
  expect baste.worker == 1 and plan.garments[0].steps[2..] == file.book.garments[0].steps[2..]
  if not booked.any(minute => absent.has(minute)) {
    expect plan == file.book
  } else if notice == 0 {
    expect minutes == worked + free[..240 - worked.size]
  }

  // A sitting is cut only where it has to be.
  expect times.merged(baste.sessions) == baste.sessions
}
