// What the commands do about a maker who was asked for.
import server/scenarios { CommandResult, read_file, run_command, write_file }
import ../helpers { order_for, with_away, with_maker }
import ./shops {
  busy_chan, coat_maker, craftsperson, friday_flight, thursday, with_order, with_shop, wong,
  wong_and_chan,
}

// Lee only works in the afternoons.
const part_time_lee =
  wong + craftsperson("Chan", "coats, hems", "09:00-19:00") + coat_maker("Lee", "13:00-17:00")

const harris_wants_lee = part_time_lee + """
  order Mr Harris
    garment tweed jacket
      collect 2027-01-08 14:00
      maker Lee
      stage baste, 4h, coats
        booked Chan, 2027-01-07 13:00-17:00
      fitting 20m, fitting
        booked Wong, 2027-01-07 17:00-17:20
      alterations 1h, coats
        booked Chan, 2027-01-08 13:00-14:00

  """

test "replan hands a jacket to the maker that the workbook asks for" with scenarios {
  with_shop(harris_wants_lee, () => {
    stdout = """
      Jobs that move
        Mr Harris, tweed jacket: baste          was  Thu 2027-01-07 13:00 to 17:00, Chan
                                                now  Thu 2027-01-07 13:00 to 17:00, Lee
        Mr Harris, tweed jacket: alterations 1  was  Fri 2027-01-08 13:00 to 14:00, Chan
                                                now  Fri 2027-01-08 13:00 to 14:00, Lee

      """
    expect run_command("replan shop {thursday}") == CommandResult { stdout }
    expect read_file("shop") == harris_wants_lee.replace("booked Chan", "booked Lee")
  })
}

test "check lists work that's with another maker, and says if it's too late to hand over"
    with scenarios {
  with_shop(harris_wants_lee, () => {
    stderr = """
      fittings: the workbook has 2 problems
        Mr Harris, tweed jacket: baste isn't with the garment's maker (maker asked for: Lee)
        Mr Harris, tweed jacket: alterations 1 isn't with the garment's maker (maker asked for: Lee)

      """
    expect run_command("check shop {thursday}") == CommandResult { exit_code: 1, stderr }
    expect run_command("{each("check", "replan")} shop --now '2027-01-07 13:01'") == CommandResult {
      exit_code: 1,
      stderr: stderr.replace(" (", ", and a begun garment can't change hands ("),
    }

    expect read_file("shop") == harris_wants_lee
  })
}

test "if the maker who was asked for is away, replan names them and says whom to ring"
    with scenarios {
  with_lee = harris_wants_lee.replace("booked Chan", "booked Lee")
  with_shop(with_away(with_lee, "Lee", "2027-01-07"), () => {
    stderr = """
      fittings: nobody who may do it has time for Mr Harris, tweed jacket: baste (maker asked for: Lee)
      Rebook: Mr Harris

      """
    expect run_command("replan shop {thursday}") == CommandResult { exit_code: 1, stderr }
  })
}

test "too much work is refused with the makers who were asked for, unless they've finished"
    with scenarios {
  text = with_maker(with_away(busy_chan, "Chan", "2027-01-07"), "Chan")
    + "garment silk jacket\nship 2027-02-01\nmaker Wong\nstage cut, 1h, cutting\n"
  (mark, makers) =
    each(("", "makers asked for: Chan, Wong"), ("done Wong", "maker asked for: Chan"))
  with_shop(text + mark, () => {
    expect run_command("replan shop {thursday}").stderr
      .ends_with("already in the workbook ({makers})\nRebook: Ms Silva\n")
  })
}

const silva_wants_lee = """
  order Ms Silva
    departs 2027-01-08 21:00
    maker lee
    available 2027-01-07 17:00-17:20
    available 2027-01-08 14:00-15:00
    garment navy jacket

  """

const made_by_lee = """
  Ms Silva departs Fri 2027-01-08 21:00.
  Everything can be collected before the flight.

  Garments
    navy jacket  collect  Fri 2027-01-08 14:00  made by Lee

  Fittings, in 1 appointment
    Thu 2027-01-07  17:00-17:20  navy jacket: fitting 1  with Wong

  No existing job moves.

  """

fn with_order_for_lee(scene: fn()) {
  pattern = """
    pattern jacket
      stage cut, 1h, cutting, anyone
      stage baste, 4h, coats
      fitting 20m, fitting
      alterations 40m, coats
    """
  with_order(part_time_lee + pattern, silva_wants_lee, scene)
}

test "an order is booked with the maker that it asks for, who is saved under the promise"
    with scenarios {
  with_order_for_lee(() => {
    expect run_command("book shop order {thursday}")
      == CommandResult { stdout: "{made_by_lee}\nThe order is booked.\n" }
    expect read_file("shop")?.contains("collect 2027-01-08 14:00\n    maker Lee\n    stage") == true
  })
}

test "what the maker can't finish in time is shipped, though someone else could" with scenarios {
  with_order_for_lee(() => {
    morning = silva_wants_lee.replace("14:00-15:00", "10:00-11:00")
    write_file("order", "{morning}garment pocket square\nstage hem, 9h, hems")
    stdout = """
      Ms Silva departs Fri 2027-01-08 21:00.
      All of the fittings can be finished, but 1 of the 2 garments must be shipped.

      Garments
        navy jacket    ship     Fri 2027-01-08        made by Lee
        pocket square  collect  Fri 2027-01-08 10:00

      Fittings, in 1 appointment
        Thu 2027-01-07  17:00-17:20  navy jacket: fitting 1  with Wong

      No existing job moves.

      """
    expect run_command("quote shop order {thursday}") == CommandResult { stdout }
  })
}

test "an order is turned down by name if its maker has no time, lacks a skill or is unknown"
    with scenarios {
  with_order_for_lee(() => {
    (name, exit_code, message) = each(
      (
        "Lee",
        1,
        "no way was found to hold every fitting before Ms Silva departs (maker asked for: Lee)",
      ),
      (
        "wong",
        1,
        "nobody has the skills and the hours for navy jacket: baste (maker asked for: Wong)",
      ),
      ("Ho", 2, "order:3: there's no craftsperson named 'Ho'"),
    )
    early = silva_wants_lee.replace("available 2027-01-07", "#").replace("08 14:00", "07 14:00")
    write_file("order", early.replace("lee", name))
    expect run_command("{each("quote", "book")} shop order {thursday}")
      == CommandResult { exit_code, stderr: "fittings: {message}\n" }
  })
}

test "a change that asks for another maker replaces the saved one" with scenarios {
  with_order_for_lee(() => {
    expect run_command("book shop order {thursday}").exit_code == 0
    write_file("change", silva_wants_lee.replace("lee", "Chan"))
    expect run_command("rebook shop change {thursday}")
      == CommandResult { stdout: "{made_by_lee.replace("Lee", "Chan")}\nThe changes are saved.\n" }
    expect read_file("shop")?.contains("14:00\n    maker Chan\n    stage") == true
    expect run_command("check shop {thursday}")
      == CommandResult { stdout: "All of the work is booked, and every promise is kept.\n" }
  })
}

test "a change is refused by name, whether it asks for its maker or the workbook does"
    with scenarios {
  (saved, asked) = each(("maker Lee", ""), ("", "maker Lee"), ("maker Chan", "maker Lee"))
  text = with_away(harris_wants_lee, "Lee", "2027-01-07 to 2027-01-08").replace("maker Lee", saved)
  with_shop(text, () => {
    write_file("change", friday_flight.replace("Harris", "Harris\n{asked}"))
    (now, message) = each(
      ("09:00", "no way was found to hold every fitting before Mr Harris departs"),
      ("13:01", "Mr Harris, tweed jacket is begun, and has to stay with Chan"),
    )
    expect run_command("rebook shop change --ship --now '2027-01-07 {now}'")
      == CommandResult { exit_code: 1, stderr: "fittings: {message} (maker asked for: Lee)\n" }
    expect read_file("shop") == text
  })
}

test "a jacket that has only been cut can't go to another maker" with scenarios {
  text = wong_and_chan + coat_maker("Lee", "09:00-19:00") + """
    order Mr Harris
      garment tweed jacket
        collect 2027-01-09 17:00
        stage cut, 1h, cutting, anyone
          done Wong
        stage baste, 3h, coats
          booked Chan, 2027-01-08 09:00-12:00
    """
  with_shop(text, () => {
    change = order_for("Mr Harris\nmaker Lee", ["09 16:00-18:00"], ["tweed jacket"], "09 21:00")
    write_file("change", change)
    message = "Mr Harris, tweed jacket is begun, and has to stay with Chan (maker asked for: Lee)"
    expect run_command("requote shop change {thursday}")
      == CommandResult { exit_code: 1, stderr: "fittings: {message}\n" }
  })
}
