// These tests run the real main on a simulated machine.
import time
import server/scenarios {
  CommandResult, check_all_or_nothing, check_concurrent, read_file, run_command, start_command,
  write_file,
}
import ./helpers { jacket_pattern, order_for, small_order, small_shop, with_away, with_maker }

const shop = jacket_pattern + small_shop
const thursday = "--now '2027-01-07 09:00'"

// Runs the scene with this workbook in the file "shop".
fn with_shop(text: Str, scene: fn()) {
  scenarios.run(main, autostart: false, files: [("shop", text)], scene)
}

// The same for a scene that makes its own workbooks.
fn with_no_shop(scene: fn()) { scenarios.run(main, autostart: false, scene) }

// The same, with an order in the file "order" too.
fn with_order(text: Str, order: Str, scene: fn()) {
  scenarios.run(main, autostart: false, files: [("shop", text), ("order", order)], scene)
}

fn craftsperson(name: Str, skills: Str, hours: Str) -> Text {
  "craftsperson {name}\n  skills {skills}\n  hours Mon-Sat {hours}\n"
}

const wong = craftsperson("Wong", "cutting, fitting", "09:00-19:00")

fn coat_maker(name: Str, hours: Str) -> Text { craftsperson(name, "coats", hours) }

const wong_and_chan = wong + coat_maker("Chan", "09:00-19:00")

test "a quote says what can be promised, and changes nothing" with scenarios {
  saturday_only = small_order.replace("available 2027-01-08", "#").replace("12:00", "12:30")
  with_order(shop, "{saturday_only}garment grey jacket", () => {
    stdout = """
      Okafor departs Sat 2027-01-09 20:00.
      All of the fittings can be finished, but 1 of the 2 garments must be shipped.

      Garments
        navy jacket  collect  Sat 2027-01-09 12:30  made by Chan
        grey jacket  ship     Sat 2027-01-09        made by Chan

      Fittings, in 1 appointment
        Sat 2027-01-09  10:00-10:30  navy jacket: fitting 1  with Wong
        Sat 2027-01-09  10:30-11:00  grey jacket: fitting 1  with Wong

      No existing job moves.

      """
    expect run_command("quote shop order {thursday}") == CommandResult { stdout }
    expect read_file("shop") == shop
  })
}

test "an order that can't be fitted is refused, with a smaller one that can" with scenarios {
  one_fitting = small_order.replace("available 2027-01-08", "#").replace("12:00", "10:30")
  with_order(shop, "{one_fitting}garment grey jacket", () => {
    stderr = """
      fittings: no way was found to hold every fitting before Okafor departs
      The order could be taken without: grey jacket

      """
    expect run_command("quote shop order {thursday}") == CommandResult { exit_code: 1, stderr }
  })
}

test "booking adds the quoted plan to the workbook, once" with scenarios {
  with_order(shop, small_order, () => {
    quoted = run_command("quote shop order {thursday}").stdout
    expect run_command("book shop order {thursday}")
      == CommandResult { stdout: "{quoted}\nThe order is booked.\n" }
    expect run_command("book shop order {thursday}").stderr
      == "fittings: order:5: Okafor has already ordered a garment named 'navy jacket'\n"
    added = """

      order Okafor
        garment navy jacket
          one maker
          collect 2027-01-09 10:00
          stage cut, 1h, cutting, anyone
            booked Wong, 2027-01-07 10:00-11:00
          stage baste, 3h, coats
            booked Chan, 2027-01-07 15:00-18:00
          fitting 30m, fitting
            booked Wong, 2027-01-08 10:00-10:30
          alterations 2h, coats
            booked Chan, 2027-01-08 10:30-12:30

      """
    expect read_file("shop") == shop + added
  })
}

test "a plan that ships something is booked only with --ship" with scenarios {
  with_order(shop, small_order.replace("available 2027-01-08", "#"), () => {
    refused = run_command("book shop order {thursday}")
    expect refused.exit_code == 1 and refused.stderr.contains("add --ship")
    expect read_file("shop") == shop
    expect run_command("book shop order --ship {thursday}").exit_code == 0
    expect read_file("shop")?.contains("ship 2027-01-09") == true
  })
}

const ten_garments: Str = embed "../test/shops/ten-garments.txt"

test "a suit that only just fits in a busy shop is taken" with scenarios {
  order = order_for(
    "D",
    ["09 15:00-19:00", "13 15:00-19:00"],
    ["navy jacket", "navy trousers"],
    "13 23:00",
  )
  with_order(ten_garments, order, () => {
    expect run_command("quote shop order {thursday}").stdout.count("collect  Wed 2027-01-13") == 2

    write_file("order", order.replace("13 15:00", "13 18:45"))
    refused = run_command("book shop order {thursday}")
    expect refused.exit_code == 1 and refused.stdout == "" and refused.stderr.contains("--ship")
    expect refused.stderr.contains("navy jacket    ship")
      and refused.stderr.contains("navy trousers  collect")
  })
}

const nine_garments: Str = embed "../test/shops/nine-garments.txt"

test "two pairs of trousers move no more than the two jobs that are enough" with scenarios {
  mornings = ["07 10:00-13:00", "08 10:00-13:00", "09 10:00-13:00"]
  with_order(nine_garments, order_for("D", mornings, ["navy trousers", "grey trousers"]), () => {
    stdout = run_command("quote shop order {thursday}").stdout
    expect stdout.count("collect  Sat 2027-01-09") == 2 and stdout.count(" was ") <= 2
  })
}

test "one long job moves in place of three short ones" with scenarios {
  text = """
    craftsperson Wong
      skills fitting
      hours Mon-Sat 09:00-19:00
    craftsperson Mei
      skills sewing
      hours Mon-Fri 09:00-12:00
    order Mrs Lau
      garment scarf
        collect 2027-01-11 12:00
        stage sew, 1h, sewing
          booked Mei, 2027-01-07 09:00-10:00
      garment sash
        collect 2027-01-11 12:00
        stage sew, 1h, sewing
          booked Mei, 2027-01-07 10:00-11:00
      garment tie
        collect 2027-01-11 12:00
        stage sew, 1h, sewing
          booked Mei, 2027-01-07 11:00-12:00
    order Mr Harris
      garment shirt
        collect 2027-01-11 12:00
        stage sew, 3h, sewing
          booked Mei, 2027-01-08 09:00-12:00
    """
  order = order_for("Ms Silva", ["09 10:00-11:00"], ["blouse\nstage sew, 3h, sewing"], "09 21:00")
  with_order(text, order, () => {
    stdout = """
      Ms Silva departs Sat 2027-01-09 21:00.
      Everything can be collected before the flight.

      Garments
        blouse  collect  Sat 2027-01-09 10:00

      Jobs that move
        Mr Harris, shirt: sew  was  Fri 2027-01-08 09:00 to 12:00, Mei
                               now  Mon 2027-01-11 09:00 to 12:00, Mei

      """
    expect run_command("quote shop order {thursday}") == CommandResult { stdout }
  })
}

// Either may make the jacket, but only Chan sews silk.
const two_makers = """
  craftsperson Chan
    skills coats, silk
    hours Mon-Sat 09:00-17:00
  craftsperson Lee
    skills coats, cutting
    hours Mon-Sat 09:00-17:00
  order Harris
    garment jacket
      collect 2027-01-07 17:00

  """

const finished_cut = "stage cut, 1h, cutting, anyone\ndone Lee\n"

const tie_today =
  "order Lau\ndeparts 2027-01-07 20:00\navailable 2027-01-07 16:00-17:00\ngarment tie\n"

test "a jacket that's cut, but has no maker yet, goes to whoever a new order can spare"
    with scenarios {
  text = "{two_makers}{finished_cut}stage sew, 8h, coats"
  with_order(text, "{tie_today}stage sew, 1h, silk", () => {
    expect run_command("book shop order {thursday}").stdout.contains("Everything can be collected")
  })
}

test "having cut a jacket that has no maker changes no answer" with scenarios {
  with_no_shop(() => {
    work = "stage baste, {each(1, 4)}h, coats\nstage finish, {each(1, 4)}h, coats"
    fitting = each("", "fitting 20m, coats\nalterations 20m, silk")
    hopeless = each("", "garment cape\nstage sew, 9h, silk\nfitting 1m, silk\nalterations 1m, silk")
    write_file(
      "order",
      "{tie_today}stage sew, 4h, {each("silk", "cutting")}\n{fitting}\n{hopeless}",
    )
    write_file("cut", "{two_makers}{finished_cut}{work}")
    write_file("uncut", "{two_makers}{work}")
    expect run_command("quote cut order {thursday}") == run_command("quote uncut order {thursday}")
  })
}

table Rival   | arguments: Str {
  same_order  | "book shop order"
  other_order | "book shop other --ship"
  quote       | "quote shop other"
  replan      | "replan shop"
}

test "two commands at once act as if one ran after the other" (rival: Rival) with scenarios {
  with_order(shop, small_order, () => {
    write_file("other", small_order.replace("Okafor", "Silva"))
    check_concurrent("book shop order --ship {thursday}", "{rival.arguments} {thursday}")
  })
}

test "whatever fails, an order is booked whole or not at all" with scenarios {
  with_order(shop, small_order, () => check_all_or_nothing("book shop order {thursday}"))
}

test "without --now, it's the next quarter hour by the local clock" with scenarios {
  with_no_shop(() => {
    local = Clock.now() + 8h
    tomorrow = time.date(local + 24h)
    write_file(
      "shop",
      "craftsperson Ho\nskills silk\nhours Mon-Sun 00:00-24:00\n"
        + "order Lau\ngarment tie\nship {tomorrow}\nstage sew, 1m, silk",
    )
    start = time.format(Moment.from_ms(local.ms().round_up(15m.ms())))[..16].replace("T", " ")
    expect run_command("TZ=HKT-8 replan shop").stdout.contains("{start} to")
  })
}

// A TZ setting by which the clock shows this many minutes after midnight, and that day's date.
fn zone_showing(minute: Int) -> (Text, Text) {
  behind = Clock.now().ms().ceil_div(60_000) % times.minutes_per_day - minute
  sign = if behind < 0 { "-" } else { "+" }
  setting = "TZ=SHOP{sign}{behind.abs() / 60}:{(behind.abs() % 60).zero_pad(2)}"
  (setting, "{time.date(Clock.now())}")
}

// Ho is ill, and has a tie to sew.
fn shop_without_ho(today: Str, hours: Str, promise: Str) -> Text {
  """
    craftsperson Ho
      skills silk
      hours Mon-Sun 09:00-18:00
      away {today}
    craftsperson Ng
      skills silk
      hours Mon-Sun 09:00-18:00
    order Lau
      garment tie
        collect {today} {promise}
        stage sew, 10m, silk
          booked Ho, {today} {hours}

    """
}

test "a job before the next quarter hour doesn't count as worked" with scenarios {
  with_no_shop(() => {
    (setting, today) = zone_showing(9 * 60 + 1)
    write_file("shop", shop_without_ho(today, "09:05-09:15", promise: "12:00"))
    expect run_command("{setting} diary shop").stdout.contains("09:05-09:15")
    expect run_command("{setting} check shop").exit_code == 1
    expect run_command("{setting} replan shop").stdout.contains("09:15 to 09:25, Ng")

    write_file("order", "order Silva\ndeparts {today} 09:10\ngarment tie\nstage sew, 1h, silk")
    expect run_command("{setting} quote shop order").exit_code == 0
  })
}

type PastNine = Int where 10 <= it <= 45

test "the clock agrees with --now on what's past, and on what can be mended" (
  minute: PastNine,
  start: PastNine,
  promise: PastNine,
) with scenarios {
  with_no_shop(() => {
    (setting, today) = zone_showing(9 * 60 + minute)
    now = "--now '{today} 09:{minute}'"
    text = shop_without_ho(today, "09:{start}-09:{start + 10}", "09:{promise + 10}")
    for name in ["shop", "twin"] { write_file(name, text) }
    for command in ["diary", "check"] {
      expect run_command("{setting} {command} shop") == run_command("{command} twin {now}")
    }

    exit_code = run_command("{setting} replan shop").exit_code
    expect exit_code == run_command("replan twin {now}").exit_code
    expect exit_code == run_command("check shop {now}").exit_code
  })
}

test "the diary lists what hasn't ended yet" with scenarios {
  with_shop(shop, () => {
    expect run_command("diary shop --now '2027-01-07 13:00'").stdout == """
      Wong
        Fri 2027-01-08  15:00-15:30  Harris, tweed jacket: fitting 1

      Chan
        Thu 2027-01-07  14:00-15:00  Harris, tweed jacket: baste
        Fri 2027-01-08  15:30-17:30  Harris, tweed jacket: alterations 1

      Lee
        nothing booked

      """
  })
}

test "check passes a sound workbook, and lists the problems of another" with scenarios {
  with_shop(shop, () => {
    expect run_command("check shop {thursday}")
      == CommandResult { stdout: "All of the work is booked, and every promise is kept.\n" }

    write_file("shop", small_shop.replace("2h, coats", "3h, coats"))
    stderr = """
      fittings: the workbook has 1 problem
        Harris, tweed jacket: alterations 1 doesn't have all of its minutes booked

      """
    expect run_command("check shop {thursday}") == CommandResult { exit_code: 1, stderr }
  })
}

test "check lists a collection that nobody is at work for, until it has passed" with scenarios {
  with_order(shop.replace("  skills", "away 2027-01-11\nskills"), small_order, () => {
    stderr = """
      fittings: the workbook has 1 problem
        Harris, tweed jacket: nobody is at work for the collection on Mon 2027-01-11 12:00

      """
    expect run_command("check shop {thursday}") == CommandResult { exit_code: 1, stderr }
    expect run_command("check shop --now '2027-01-11 12:00'").exit_code == 1
    expect run_command("check shop --now '2027-01-11 12:01'").exit_code == 0

    // It takes nobody's time, so it doesn't hold up another customer's order.
    expect run_command("book shop order {thursday}").exit_code == 0
  })
}

test "replan saves its moves, and leaves a workbook that it can't mend" with scenarios {
  away = small_shop.replace("person Chan", "person Chan\naway 2027-01-08 17:00-18:00")
  with_shop(away, () => {
    expect run_command("replan shop {thursday}").stdout == """
      Jobs that move
        Harris, tweed jacket: alterations 1  was  Fri 2027-01-08 15:30 to 17:30, Chan
                                             now  Fri 2027-01-08 15:30 to Sat 2027-01-09 09:30, Chan

      """
    expect run_command("check shop {thursday}").exit_code == 0
    expect run_command("replan shop {thursday}").stdout == "No existing job moves.\n"

    too_long = small_shop.replace("2h, coats", "20h, coats")
    write_file("shop", too_long)
    stderr = "fittings: nobody who may do it has time for Harris, tweed jacket: alterations 1\n"
      + "Rebook: Harris\n"
    expect run_command("replan shop {thursday}") == CommandResult { exit_code: 1, stderr }
    expect read_file("shop") == too_long
    expect run_command("replan lost {thursday}").exit_code == 2 and read_file("lost") is none
  })
}

// Chan is to baste a jacket on Thursday morning, for a fitting on Friday evening.
const harris = wong + coat_maker("Chan", "09:00-18:00") + coat_maker("Lee", "09:00-18:00") + """
  order Mr Harris
    garment tweed jacket
      collect 2027-01-09 17:00
      stage baste, 4h, coats
        booked Chan, 2027-01-07 09:00-13:00
      fitting 20m, fitting
        booked Wong, 2027-01-08 18:00-18:20
      alterations 1h, coats
        booked Chan, 2027-01-09 09:00-10:00

  """

const one_oclock = "--now '2027-01-07 13:00'"

test "a morning that its craftsperson was away for is listed, and booked again" with scenarios {
  with_shop(with_away(harris, "Chan", "2027-01-07 09:00-13:00"), () => {
    stderr = """
      fittings: the workbook has 1 problem
        Mr Harris, tweed jacket: baste is booked while its craftsperson is away

      """
    expect run_command("check shop {one_oclock}") == CommandResult { exit_code: 1, stderr }
    stdout = """
      Jobs that move
        Mr Harris, tweed jacket: baste  was  Thu 2027-01-07 09:00 to 13:00, Chan
                                        now  Thu 2027-01-07 13:00 to 17:00, Chan

      """
    expect run_command("replan shop {one_oclock}") == CommandResult { stdout }
    expect run_command("check shop {one_oclock}").exit_code == 0
  })
}

test "a jacket whose only past work was lost may change maker" with scenarios {
  with_shop(with_away(harris, "Chan", "2027-01-07 to 2027-01-08"), () => {
    stdout = """
      Jobs that move
        Mr Harris, tweed jacket: baste          was  Thu 2027-01-07 09:00 to 13:00, Chan
                                                now  Thu 2027-01-07 13:00 to 17:00, Lee
        Mr Harris, tweed jacket: alterations 1  was  Sat 2027-01-09 09:00 to 10:00, Chan
                                                now  Sat 2027-01-09 09:00 to 10:00, Lee

      """
    expect run_command("replan shop {one_oclock}") == CommandResult { stdout }
  })
}

test "someone who goes home ill keeps what they worked, and does the rest later" with scenarios {
  ill = with_away(harris, "Chan", "2027-01-07 11:00-18:00")
  with_shop(ill, () => {
    stdout = """
      Jobs that move
        Mr Harris, tweed jacket: baste  was  Thu 2027-01-07 09:00 to 13:00, Chan
                                        now  Thu 2027-01-07 09:00 to Fri 2027-01-08 11:00, Chan

      """
    expect run_command("replan shop --now '2027-01-07 11:00'") == CommandResult { stdout }
    expect run_command("diary shop --now '2027-01-07 10:00'").stdout == """
      Wong
        Fri 2027-01-08  18:00-18:20  Mr Harris, tweed jacket: fitting 1

      Chan
        Thu 2027-01-07  09:00-11:00  Mr Harris, tweed jacket: baste
        Fri 2027-01-08  09:00-11:00  Mr Harris, tweed jacket: baste
        Sat 2027-01-09  09:00-10:00  Mr Harris, tweed jacket: alterations 1

      Lee
        nothing booked

      """

    // An order does the same first.
    write_file("unmended", ill)
    write_file("order", "{small_order}stage sew, 1h, coats")
    command = each("quote", "book")
    expect run_command("{command} unmended order --now '2027-01-07 11:00'").stdout.contains(stdout)
  })
}

test "a begun step isn't handed over, even to keep a promise" with scenarios {
  ill = with_away(harris, "Chan", "2027-01-07 11:00-18:00\naway 2027-01-08 09:00-18:00")
  name = each("tweed jacket", "cape")
  text = ill.replace("tweed jacket", name)
  with_shop(text, () => {
    stderr =
      "fittings: nobody who may do it has time for Mr Harris, {name}: baste\nRebook: Mr Harris\n"
    expect run_command("replan shop {one_oclock}") == CommandResult { exit_code: 1, stderr }
    expect read_file("shop") == text
  })
}

test "lost work that a later step has followed is for the tailor to settle" with scenarios {
  cut = "stage cut, 1h, cutting, anyone\nbooked Wong, 2027-01-06 09:00-10:00\n"
  text =
    with_away(harris, "Wong", "2027-01-06 09:00-19:00").replace("stage baste", "{cut}stage baste")
  stderr = """
    fittings: the workbook has 2 problems
      Mr Harris, tweed jacket: cut is booked while its craftsperson is away
      Mr Harris, tweed jacket: baste has begun, but an earlier step isn't done

    """
  command = each("check shop", "replan shop", "quote shop order", "book shop order")
  with_order(text, "{small_order}stage sew, 1h, coats", () => {
    expect run_command("{command} {one_oclock}") == CommandResult { exit_code: 1, stderr }
    expect read_file("shop") == text

    // Either the cut was done after all, or the baste wasn't.
    write_file("done", text.replace(cut, "{cut}done Wong\n"))
    expect run_command("check done {one_oclock}").exit_code == 0
    write_file("undone", text.replace("booked Chan, 2027-01-07 09:00-13:00", ""))
    expect run_command("replan undone {one_oclock}").exit_code == 0
  })
}

test "a step that's done loses nothing, and past work out of hours counts" with scenarios {
  cut = "stage cut, 1h, cutting, anyone\nbooked Wong, 2027-01-06 09:00-10:00\ndone Wong\n"
  text = with_away(harris, "Wong", "2027-01-06 09:00-19:00")
    .replace("stage baste", "{cut}stage baste")
    .replace("07 09:00-13:00", "06 17:00-21:00")
  with_shop(text, () => {
    expect run_command("check shop {one_oclock}")
      == CommandResult { stdout: "All of the work is booked, and every promise is kept.\n" }
  })
}

const tweed =
  harris.replace("alterations 1h", "alterations 40m").replace("09:00-10:00", "09:00-09:40")

const friday_flight = """
  order Mr Harris
    departs 2027-01-08 15:00
    available 2027-01-07 17:00-17:20
    available 2027-01-08 10:00-12:00
    garment tweed jacket

  """

const eleven = "--now '2027-01-07 11:00'"

test "a requote changes nothing, and a rebooking saves the same plan" with scenarios {
  with_shop(tweed, () => {
    write_file("change", friday_flight)
    stdout = """
      Mr Harris departs Fri 2027-01-08 15:00.
      Everything can be collected before the flight.

      Garments
        tweed jacket  collect  Fri 2027-01-08 10:00  made by Chan

      Fittings, in 1 appointment
        Thu 2027-01-07  17:00-17:20  tweed jacket: fitting 1  with Wong

      No existing job moves.

      """
    expect run_command("requote shop change {eleven}") == CommandResult { stdout }
    expect read_file("shop") == tweed
    expect run_command("rebook shop change {eleven}")
      == CommandResult { stdout: "{stdout}\nThe changes are saved.\n" }
    expect read_file("shop")
      == tweed
        .replace("collect 2027-01-09 17:00", "collect 2027-01-08 10:00")
        .replace("08 18:00-18:20", "07 17:00-17:20")
        .replace("09 09:00-09:40", "07 17:20-18:00")
  })
}

test "a rebooking that ships something is saved only with --ship" with scenarios {
  text = each(tweed, tweed.replace("collect 2027-01-09 17:00", "ship 2027-01-09"))
  with_shop(text, () => {
    write_file(
      "change",
      friday_flight.replace("08 15:00", "07 22:00").replace("available 2027-01-08", "#"),
    )
    plan = """
      Mr Harris departs Thu 2027-01-07 22:00.
      Any fittings can be finished, but everything has to be shipped.

      Garments
        tweed jacket  ship  Thu 2027-01-07  made by Chan

      Fittings, in 1 appointment
        Thu 2027-01-07  17:00-17:20  tweed jacket: fitting 1  with Wong

      No existing job moves.

      """
    stderr = "fittings: nothing was booked. To accept this plan, add --ship\n\n{plan}"
    expect run_command("rebook shop change {eleven}") == CommandResult { exit_code: 1, stderr }
    expect read_file("shop") == text
    expect run_command("rebook shop change --ship {eleven}")
      == CommandResult { stdout: "{plan}\nThe changes are saved.\n" }
    expect run_command("diary shop {eleven}").stdout == """
      Wong
        Thu 2027-01-07  17:00-17:20  Mr Harris, tweed jacket: fitting 1

      Chan
        Thu 2027-01-07  09:00-13:00  Mr Harris, tweed jacket: baste
        Thu 2027-01-07  17:20-18:00  Mr Harris, tweed jacket: alterations 1

      Lee
        nothing booked

      """
  })
}

test "times that still suit are kept, and a finished garment is shipped today" with scenarios {
  finished = """
    order Ms Silva
      garment navy jacket
        collect 2027-01-06 17:00
        stage baste, 4h, coats
          done Chan
        fitting 20m, fitting
          done Wong
        alterations 40m, coats
          done Chan
    """
  with_shop(tweed + finished, () => {
    write_file("silva", "order Ms Silva\ndeparts 2027-01-06 21:00\ngarment navy jacket")
    write_file(
      "harris",
      """
        order Mr Harris
          departs 2027-01-10 09:00
          available 2027-01-07 14:00-19:00
          available 2027-01-08 09:00-19:00
          available 2027-01-09 09:00-19:00
          garment tweed jacket
        """,
    )
    stdout = """
      Ms Silva departs Wed 2027-01-06 21:00.
      Any fittings can be finished, but everything has to be shipped.

      Garments
        navy jacket  ship  Thu 2027-01-07  made by Chan

      Mr Harris departs Sun 2027-01-10 09:00.
      Everything can be collected before the flight.

      Garments
        tweed jacket  collect  Sat 2027-01-09 17:00  made by Chan

      Fittings, in 1 appointment
        Fri 2027-01-08  18:00-18:20  tweed jacket: fitting 1  with Wong

      No existing job moves.

      """
    expect run_command("requote shop silva harris {eleven}") == CommandResult { stdout }
  })
}

test "a fitting that's under way isn't listed or counted" with scenarios {
  with_shop("{tweed}fitting 10m, fitting\nalterations 10m, coats", () => {
    write_file(
      "change",
      "order Mr Harris\ndeparts 2027-01-09 20:00\navailable 2027-01-09 10:00-12:00\ngarment tweed jacket",
    )
    expect run_command("requote shop change --now '2027-01-08 18:10'").stdout.ends_with("""
      Fittings, in 1 appointment
        Sat 2027-01-09  10:00-10:10  tweed jacket: fitting 2  with Wong

      No existing job moves.

      """)
  })
}

// Chan alone has two jackets to baste on Thursday, for fittings on Friday.
const busy_chan = wong + coat_maker("Chan", "09:00-18:00") + """
  order Mr Harris
    garment tweed jacket
      collect 2027-01-09 17:00
      stage baste, 4h, coats
        booked Chan, 2027-01-07 09:00-13:00
      fitting 20m, fitting
        booked Wong, 2027-01-08 13:00-13:20
      alterations 40m, coats
        booked Chan, 2027-01-08 13:20-14:00
  order Ms Silva
    garment navy jacket
      collect 2027-01-09 17:00
      stage baste, 4h, coats
        booked Chan, 2027-01-07 13:00-17:00
      fitting 20m, fitting
        booked Wong, 2027-01-08 13:20-13:40
      alterations 40m, coats
        booked Chan, 2027-01-08 14:00-14:40

  """

const silva_on_saturday = """
  order Ms Silva
    departs 2027-01-09 21:00
    available 2027-01-09 10:00-10:20
    available 2027-01-09 15:00-17:00
    garment navy jacket

  """

test "rebooking one customer mends a sick day, and lists only the others' moves" with scenarios {
  with_shop(with_away(busy_chan, "Chan", "2027-01-07"), () => {
    write_file("silva", silva_on_saturday)
    stdout = """
      Ms Silva departs Sat 2027-01-09 21:00.
      Everything can be collected before the flight.

      Garments
        navy jacket  collect  Sat 2027-01-09 15:00  made by Chan

      Fittings, in 1 appointment
        Sat 2027-01-09  10:00-10:20  navy jacket: fitting 1  with Wong

      Jobs that move
        Mr Harris, tweed jacket: baste  was  Thu 2027-01-07 09:00 to 13:00, Chan
                                        now  Fri 2027-01-08 09:00 to 13:00, Chan

      The changes are saved.

      """
    expect run_command("rebook shop silva {thursday}") == CommandResult { stdout }
    expect run_command("check shop {thursday}").exit_code == 0
  })
}

test "a refusal for want of time says whom to ring, and spares those who come first"
    with scenarios {
  with_shop(with_away(busy_chan, "Chan", "2027-01-07"), () => {
    stderr =
      "fittings: no way was found to keep all of the promises that are already in the workbook\n"
    expect run_command("replan shop {thursday}")
      == CommandResult { exit_code: 1, stderr: "{stderr}Rebook: Ms Silva\n" }

    write_file("order", "{small_order}stage sew, 1h, coats")
    expect run_command("quote shop order {thursday}") == CommandResult { exit_code: 1, stderr }
  })
}

test "a refusal over a lost fitting says whom to ring" with scenarios {
  with_shop(with_away(busy_chan, "Wong", "2027-01-08 13:20-19:00"), () => {
    stderr = """
      fittings: the workbook has 1 problem
        Ms Silva, navy jacket: fitting 1 is booked while its craftsperson is away
      Rebook: Ms Silva

      """
    now = each(thursday, "--now '2027-01-08 14:00'")
    expect run_command("replan shop {now}") == CommandResult { exit_code: 1, stderr }
  })
}

// Chan is ill for two days, and both customers have agreed to come later.
fn with_two_changes(scene: fn()) {
  with_shop(with_away(busy_chan, "Chan", "2027-01-07 to 2027-01-08"), () => {
    write_file(
      "harris",
      """
        order Mr Harris
          departs 2027-01-09 22:00
          available 2027-01-09 13:00-13:20
          available 2027-01-09 16:00-18:00
          garment tweed jacket
        """,
    )
    write_file(
      "silva",
      """
        order Ms Silva
          departs 2027-01-12 22:00
          available 2027-01-11 13:00-13:20
          available 2027-01-12 10:00-12:00
          garment navy jacket
        """,
    )
    scene()
  })
}

test "several customers are rebooked together" with scenarios {
  with_two_changes(() => {
    stdout = """
      Mr Harris departs Sat 2027-01-09 22:00.
      Everything can be collected before the flight.

      Garments
        tweed jacket  collect  Sat 2027-01-09 16:00  made by Chan

      Fittings, in 1 appointment
        Sat 2027-01-09  13:00-13:20  tweed jacket: fitting 1  with Wong

      Ms Silva departs Tue 2027-01-12 22:00.
      Everything can be collected before the flight.

      Garments
        navy jacket  collect  Tue 2027-01-12 10:00  made by Chan

      Fittings, in 1 appointment
        Mon 2027-01-11  13:00-13:20  navy jacket: fitting 1  with Wong

      No existing job moves.

      The changes are saved.

      """
    expect run_command("rebook shop harris silva {thursday}") == CommandResult { stdout }
  })
}

test "a rebooking says who else has to give way" with scenarios {
  with_two_changes(() => {
    expect run_command("replan shop {thursday}").stderr
      .ends_with("baste\nRebook: Mr Harris\nRebook: Ms Silva\n")
    stderr = "fittings: nobody who may do it has time for Mr Harris, tweed jacket: baste\nRebook: Mr Harris\n"
    expect run_command("{each("requote", "rebook")} shop silva {thursday}")
      == CommandResult { exit_code: 1, stderr }
  })
}

test "one change that's refused or unreadable stops the others" with scenarios {
  with_two_changes(() => {
    before = read_file("shop")
    write_file("saturday", silva_on_saturday)
    write_file("order", small_order)
    (changes, exit_code, message) = each(
      ("harris saturday", 1, "no way was found to hold every fitting before Ms Silva departs"),
      ("harris silva saturday", 2, "saturday:1: there's already a change for Ms Silva"),
      ("harris order", 2, "order:1: the workbook has no customer named Okafor"),
      ("harris lost", 2, "lost: no such file or folder"),
    )
    command = each("requote", "rebook")
    expect run_command("{command} shop {changes} {thursday}")
      == CommandResult { exit_code, stderr: "fittings: {message}\n" }
    expect run_command("{command} shop {thursday}").exit_code == 2
    expect read_file("shop") == before
  })
}

test "whatever fails, the changes are saved whole or not at all" with scenarios {
  with_two_changes(() => check_all_or_nothing("rebook shop harris silva {thursday}"))
}

test "a rebooking and another command at once act as if one ran after the other" with scenarios {
  with_two_changes(() => {
    rival = each("rebook shop silva", "requote shop harris", "replan shop")
    check_concurrent("rebook shop harris silva {thursday}", "{rival} {thursday}")
  })
}

test "a rebooking whose reader has gone is saved, and ends with 141" with scenarios {
  with_two_changes(() => {
    process = start_command("rebook shop harris silva {thursday}")
    process.close_output()
    expect process.wait_for_exit(1m) == 141
    expect run_command("check shop {thursday}").exit_code == 0
  })
}

const six_orders: Str = embed "../test/shops/six-orders.txt"

test "two customers who are rebooked together keep the times that suit them" with scenarios {
  with_shop(six_orders, () => {
    write_file("b", order_for("B", ["08 15:00-19:00", "09 15:00-19:00"], ["navy jacket"]))
    write_file(
      "d",
      order_for("D", ["07 09:00-20:00", "10 09:00-20:00"], ["navy trousers", "grey trousers"]),
    )
    stdout = """
      B departs Wed 2027-01-20 23:00.
      Everything can be collected before the flight.

      Garments
        navy jacket  collect  Sat 2027-01-09 17:15  made by Lee

      Fittings, in 2 appointments
        Fri 2027-01-08  15:00-15:20  navy jacket: fitting 1  with Wong
        Sat 2027-01-09  15:15-15:30  navy jacket: fitting 2  with Wong

      D departs Wed 2027-01-20 23:00.
      Everything can be collected before the flight.

      Garments
        navy trousers  collect  Thu 2027-01-07 17:00
        grey trousers  collect  Thu 2027-01-07 17:00

      Fittings, in 1 appointment
        Thu 2027-01-07  15:00-15:10  navy trousers: fitting 1  with Wong
        Thu 2027-01-07  15:10-15:20  grey trousers: fitting 1  with Wong

      No existing job moves.

      """
    expect run_command("requote shop b d {thursday}") == CommandResult { stdout }
  })
}

const two_coats = wong_and_chan + """
  order Mr Harris
    garment coat
      collect 2027-01-09 17:00
      stage baste, 1h, coats
        done Chan
      fitting 30m, fitting
        booked Wong, 2027-01-09 10:00-10:30
      alterations 30m, coats
        booked Chan, 2027-01-09 10:30-11:00
  order Ms Silva
    garment coat
      collect 2027-01-08 11:00
      stage baste, 1h, coats
        done Chan
      fitting 30m, fitting
        booked Wong, 2027-01-08 10:00-10:30
      alterations 30m, coats
        booked Chan, 2027-01-08 10:30-11:00

  """

// The part of a report for a coat that's fitted and collected on Friday.
fn coat_on_friday(customer: Str, fitting: Str, collection: Str) -> Text {
  """
    {customer} departs Fri 2027-01-08 21:00.
    Everything can be collected before the flight.

    Garments
      coat  collect  Fri 2027-01-08 {collection}

    Fittings, in 1 appointment
      Fri 2027-01-08  {fitting}  coat: fitting 1  with Wong

    """
}

// Mr Harris now leaves on Friday, and Ms Silva's times still suit her.
fn requote_two_coats(his_visits: [Str]) -> CommandResult {
  write_file("harris", order_for("Mr Harris", his_visits, ["coat"], "08 21:00"))
  write_file("silva", order_for("Ms Silva", ["08 10:00-13:00"], ["coat"], "08 21:00"))
  run_command("requote shop harris silva {thursday}")
}

test "times that suit don't give way to another's earlier collection" with scenarios {
  with_shop(two_coats, () => {
    his = coat_on_friday("Mr Harris", "10:30-11:00", "11:30")
    hers = coat_on_friday("Ms Silva", "10:00-10:30", "11:00")
    expect requote_two_coats(["08 10:00-13:00"])
      == CommandResult { stdout: "{his}\n{hers}\nNo existing job moves.\n" }
  })
}

test "times that suit give way so that an earlier customer can collect" with scenarios {
  with_shop(two_coats, () => {
    his = coat_on_friday("Mr Harris", "10:00-10:30", "15:00")
    hers = coat_on_friday("Ms Silva", "10:30-11:00", "11:30")
    expect requote_two_coats(["08 10:00-10:30", "08 15:00-15:59"])
      == CommandResult { stdout: "{his}\n{hers}\nNo existing job moves.\n" }
  })
}

// With one minute more, his coat can be fitted, altered and collected in the afternoon.
test "times that suit don't give way to someone who can collect as their visit ends"
    with scenarios {
  with_shop(two_coats, () => {
    his = coat_on_friday("Mr Harris", "15:00-15:30", "16:00")
    hers = coat_on_friday("Ms Silva", "10:00-10:30", "11:00")
    expect requote_two_coats(["08 10:00-10:30", "08 15:00-16:00"])
      == CommandResult { stdout: "{his}\n{hers}\nNo existing job moves.\n" }
  })
}

const five_garments = wong_and_chan + """
  order Mr Okafor
    garment waistcoat
      collect 2027-01-08 16:00
      stage baste, 1h, coats
        done Chan
      fitting 30m, fitting
        booked Wong, 2027-01-08 09:00-09:30
      alterations 30m, coats
        booked Chan, 2027-01-08 09:30-10:00
    garment coat
      collect 2027-01-08 11:00
      stage baste, 1h, coats
        done Chan
      fitting 30m, fitting
        booked Wong, 2027-01-08 10:00-10:30
      alterations 30m, coats
        booked Chan, 2027-01-08 10:30-11:00
    garment shirt
      collect 2027-01-08 15:45
      stage baste, 1h, coats
        done Chan
      fitting 30m, fitting
        booked Wong, 2027-01-08 11:00-11:30
      alterations 30m, coats
        booked Chan, 2027-01-08 11:30-12:00
    garment cape
      ship 2027-01-09
      stage baste, 1h, coats
        done Chan
      fitting 30m, fitting
        booked Wong, 2027-01-08 17:00-17:30
      alterations 30m, coats
        booked Chan, 2027-01-09 09:00-09:30
    garment gown
      ship 2027-01-09
      stage baste, 1h, coats
        done Chan
      fitting 30m, fitting
        booked Wong, 2027-01-08 12:00-12:30
      alterations 30m, coats
        booked Chan, 2027-01-09 09:30-10:00

  """

fn with_okafor_leaving(departure: Str, visit: Str, garments: [Str], scene: fn()) {
  with_shop(five_garments, () => {
    write_file("change", order_for("Mr Okafor", [visit], garments, departure))
    scene()
  })
}

test "the garments that a change leaves until after the flight are named" with scenarios {
  with_okafor_leaving("08 16:00", "08 09:00-15:45", ["coat"], () => {
    stdout = """
      Mr Okafor departs Fri 2027-01-08 16:00.
      The named garments can be collected before the flight.
      Not in this change, and still booked after the flight: waistcoat, cape

      Garments
        coat  collect  Fri 2027-01-08 11:00

      Fittings, in 1 appointment
        Fri 2027-01-08  10:00-10:30  coat: fitting 1  with Wong

      No existing job moves.

      """
    expect run_command("requote shop change {thursday}") == CommandResult { stdout }
  })
}

test "a change that leaves garments out speaks only for those that it names" with scenarios {
  with_okafor_leaving("08 21:00", "08 09:00-18:00", ["coat"], () => {
    his = coat_on_friday("Mr Okafor", "10:00-10:30", "11:00")
      .replace("Everything", "The named garments")
    expect run_command("rebook shop change {thursday}")
      == CommandResult { stdout: "{his}\nNo existing job moves.\n\nThe changes are saved.\n" }
    expect read_file("shop") == five_garments
  })
}

test "a refused change says what would have to be cancelled" with scenarios {
  with_okafor_leaving("07 16:00", "07 10:00-10:30", ["coat", "cape"], () => {
    stderr = """
      fittings: no way was found to hold every fitting before Mr Okafor departs
      The rest could be fitted if these were cancelled: cape

      """
    expect run_command("requote shop change {thursday}") == CommandResult { exit_code: 1, stderr }
  })
}

test "a new order says nothing of its customer's earlier garments" with scenarios {
  with_okafor_leaving("07 16:00", "07 10:00-10:30", ["tie\nstage sew, 1h, coats"], () => {
    expect run_command("quote shop change {thursday}").stdout
      .contains("\nEverything can be collected before the flight.\n\nGarments\n")
  })
}

// Lee only works in the afternoons.
const part_time_lee =
  wong + craftsperson("Chan", "coats, hems", "09:00-19:00") + coat_maker("Lee", "13:00-17:00")

const harris_wants_lee = part_time_lee + """
  order Mr Harris
    garment tweed jacket
      collect 2027-01-08 14:00
      maker Lee
      stage baste, 4h, coats
        booked Chan, 2027-01-07 13:00-17:00
      fitting 20m, fitting
        booked Wong, 2027-01-07 17:00-17:20
      alterations 1h, coats
        booked Chan, 2027-01-08 13:00-14:00

  """

test "replan hands a jacket to the maker that the workbook asks for" with scenarios {
  with_shop(harris_wants_lee, () => {
    stdout = """
      Jobs that move
        Mr Harris, tweed jacket: baste          was  Thu 2027-01-07 13:00 to 17:00, Chan
                                                now  Thu 2027-01-07 13:00 to 17:00, Lee
        Mr Harris, tweed jacket: alterations 1  was  Fri 2027-01-08 13:00 to 14:00, Chan
                                                now  Fri 2027-01-08 13:00 to 14:00, Lee

      """
    expect run_command("replan shop {thursday}") == CommandResult { stdout }
    expect read_file("shop") == harris_wants_lee.replace("booked Chan", "booked Lee")
  })
}

test "check lists work that's with another maker, and says if it's too late to hand over"
    with scenarios {
  with_shop(harris_wants_lee, () => {
    stderr = """
      fittings: the workbook has 2 problems
        Mr Harris, tweed jacket: baste isn't with the garment's maker (maker asked for: Lee)
        Mr Harris, tweed jacket: alterations 1 isn't with the garment's maker (maker asked for: Lee)

      """
    expect run_command("check shop {thursday}") == CommandResult { exit_code: 1, stderr }
    expect run_command("{each("check", "replan")} shop --now '2027-01-07 13:01'") == CommandResult {
      exit_code: 1,
      stderr: stderr.replace(" (", ", and a begun garment can't change hands ("),
    }

    expect read_file("shop") == harris_wants_lee
  })
}

test "if the maker who was asked for is away, replan names them and says whom to ring"
    with scenarios {
  with_lee = harris_wants_lee.replace("booked Chan", "booked Lee")
  with_shop(with_away(with_lee, "Lee", "2027-01-07"), () => {
    stderr = """
      fittings: nobody who may do it has time for Mr Harris, tweed jacket: baste (maker asked for: Lee)
      Rebook: Mr Harris

      """
    expect run_command("replan shop {thursday}") == CommandResult { exit_code: 1, stderr }
  })
}

test "too much work is refused with the makers who were asked for, unless they've finished"
    with scenarios {
  text = with_maker(with_away(busy_chan, "Chan", "2027-01-07"), "Chan")
    + "garment silk jacket\nship 2027-02-01\nmaker Wong\nstage cut, 1h, cutting\n"
  (mark, makers) =
    each(("", "makers asked for: Chan, Wong"), ("done Wong", "maker asked for: Chan"))
  with_shop(text + mark, () => {
    expect run_command("replan shop {thursday}").stderr
      .ends_with("already in the workbook ({makers})\nRebook: Ms Silva\n")
  })
}

const silva_wants_lee = """
  order Ms Silva
    departs 2027-01-08 21:00
    maker lee
    available 2027-01-07 17:00-17:20
    available 2027-01-08 14:00-15:00
    garment navy jacket

  """

const made_by_lee = """
  Ms Silva departs Fri 2027-01-08 21:00.
  Everything can be collected before the flight.

  Garments
    navy jacket  collect  Fri 2027-01-08 14:00  made by Lee

  Fittings, in 1 appointment
    Thu 2027-01-07  17:00-17:20  navy jacket: fitting 1  with Wong

  No existing job moves.

  """

fn with_order_for_lee(scene: fn()) {
  pattern = """
    pattern jacket
      stage cut, 1h, cutting, anyone
      stage baste, 4h, coats
      fitting 20m, fitting
      alterations 40m, coats
    """
  with_order(part_time_lee + pattern, silva_wants_lee, scene)
}

test "an order is booked with the maker that it asks for, who is saved under the promise"
    with scenarios {
  with_order_for_lee(() => {
    expect run_command("book shop order {thursday}")
      == CommandResult { stdout: "{made_by_lee}\nThe order is booked.\n" }
    expect read_file("shop")?.contains("collect 2027-01-08 14:00\n    maker Lee\n    stage") == true
  })
}

test "what the maker can't finish in time is shipped, though someone else could" with scenarios {
  with_order_for_lee(() => {
    morning = silva_wants_lee.replace("14:00-15:00", "10:00-11:00")
    write_file("order", "{morning}garment pocket square\nstage hem, 9h, hems")
    stdout = """
      Ms Silva departs Fri 2027-01-08 21:00.
      All of the fittings can be finished, but 1 of the 2 garments must be shipped.

      Garments
        navy jacket    ship     Fri 2027-01-08        made by Lee
        pocket square  collect  Fri 2027-01-08 10:00

      Fittings, in 1 appointment
        Thu 2027-01-07  17:00-17:20  navy jacket: fitting 1  with Wong

      No existing job moves.

      """
    expect run_command("quote shop order {thursday}") == CommandResult { stdout }
  })
}

test "an order is turned down by name if its maker has no time, lacks a skill or is unknown"
    with scenarios {
  with_order_for_lee(() => {
    (name, exit_code, message) = each(
      (
        "Lee",
        1,
        "no way was found to hold every fitting before Ms Silva departs (maker asked for: Lee)",
      ),
      (
        "wong",
        1,
        "nobody has the skills and the hours for navy jacket: baste (maker asked for: Wong)",
      ),
      ("Ho", 2, "order:3: there's no craftsperson named 'Ho'"),
    )
    early = silva_wants_lee.replace("available 2027-01-07", "#").replace("08 14:00", "07 14:00")
    write_file("order", early.replace("lee", name))
    expect run_command("{each("quote", "book")} shop order {thursday}")
      == CommandResult { exit_code, stderr: "fittings: {message}\n" }
  })
}

test "a change that asks for another maker replaces the saved one" with scenarios {
  with_order_for_lee(() => {
    expect run_command("book shop order {thursday}").exit_code == 0
    write_file("change", silva_wants_lee.replace("lee", "Chan"))
    expect run_command("rebook shop change {thursday}")
      == CommandResult { stdout: "{made_by_lee.replace("Lee", "Chan")}\nThe changes are saved.\n" }
    expect read_file("shop")?.contains("14:00\n    maker Chan\n    stage") == true
    expect run_command("check shop {thursday}")
      == CommandResult { stdout: "All of the work is booked, and every promise is kept.\n" }
  })
}

test "a change is refused by name, whether it asks for its maker or the workbook does"
    with scenarios {
  (saved, asked) = each(("maker Lee", ""), ("", "maker Lee"), ("maker Chan", "maker Lee"))
  text = with_away(harris_wants_lee, "Lee", "2027-01-07 to 2027-01-08").replace("maker Lee", saved)
  with_shop(text, () => {
    write_file("change", friday_flight.replace("Harris", "Harris\n{asked}"))
    (now, message) = each(
      ("09:00", "no way was found to hold every fitting before Mr Harris departs"),
      ("13:01", "Mr Harris, tweed jacket is begun, and has to stay with Chan"),
    )
    expect run_command("rebook shop change --ship --now '2027-01-07 {now}'")
      == CommandResult { exit_code: 1, stderr: "fittings: {message} (maker asked for: Lee)\n" }
    expect read_file("shop") == text
  })
}

test "input that can't be read ends with 2" with scenarios {
  with_shop(shop, () => {
    write_file("typo", "craftsperson\n")
    expect run_command("diary typo") == CommandResult {
      exit_code: 2,
      stderr: "fittings: typo:1: expected a name after 'craftsperson'\n",
    }

    expect run_command("diary lost")
      == CommandResult { exit_code: 2, stderr: "fittings: lost: no such file or folder\n" }
    expect run_command("diary shop --now tomorrow").exit_code == 2
  })
}

test "a reader that goes away ends the tool with 141" with scenarios {
  with_shop(shop, () => {
    process = start_command("diary shop {thursday}")
    process.close_output()
    expect process.wait_for_exit(1m) == 141
  })
}
