// What the commands do about a craftsperson who is away.
import server/scenarios { CommandResult, read_file, run_command, write_file }
import ../helpers { order_for, small_order, with_away }
import ./shops { busy_chan, cape_for_lau, harris, thursday, with_order, with_shop }

const one_oclock = "--now '2027-01-07 13:00'"

test "a morning that its craftsperson was away for is listed, and booked again" with scenarios {
  with_shop(with_away(harris, "Chan", "2027-01-07 09:00-13:00"), () => {
    stderr = """
      fittings: the workbook has 1 problem
        Mr Harris, tweed jacket: baste is booked while its craftsperson is away

      """
    expect run_command("check shop {one_oclock}") == CommandResult { exit_code: 1, stderr }
    stdout = """
      Jobs that move
        Mr Harris, tweed jacket: baste  was  Thu 2027-01-07 09:00 to 13:00, Chan
                                        now  Thu 2027-01-07 13:00 to 17:00, Chan

      """
    expect run_command("replan shop {one_oclock}") == CommandResult { stdout }
    expect run_command("check shop {one_oclock}").exit_code == 0
  })
}

test "a jacket whose only past work was lost may change maker" with scenarios {
  with_shop(with_away(harris, "Chan", "2027-01-07 to 2027-01-08"), () => {
    stdout = """
      Jobs that move
        Mr Harris, tweed jacket: baste          was  Thu 2027-01-07 09:00 to 13:00, Chan
                                                now  Thu 2027-01-07 13:00 to 17:00, Lee
        Mr Harris, tweed jacket: alterations 1  was  Sat 2027-01-09 09:00 to 10:00, Chan
                                                now  Sat 2027-01-09 09:00 to 10:00, Lee

      """
    expect run_command("replan shop {one_oclock}") == CommandResult { stdout }
  })
}

test "someone who goes home ill keeps what they worked, and does the rest later" with scenarios {
  ill = with_away(harris, "Chan", "2027-01-07 11:00-18:00")
  with_shop(ill, () => {
    stdout = """
      Jobs that move
        Mr Harris, tweed jacket: baste  was  Thu 2027-01-07 09:00 to 13:00, Chan
                                        now  Thu 2027-01-07 09:00 to Fri 2027-01-08 11:00, Chan

      """
    expect run_command("replan shop --now '2027-01-07 11:00'") == CommandResult { stdout }
    expect run_command("diary shop --now '2027-01-07 10:00'").stdout == """
      Wong
        Fri 2027-01-08  18:00-18:20  Mr Harris, tweed jacket: fitting 1

      Chan
        Thu 2027-01-07  09:00-11:00  Mr Harris, tweed jacket: baste
        Fri 2027-01-08  09:00-11:00  Mr Harris, tweed jacket: baste
        Sat 2027-01-09  09:00-10:00  Mr Harris, tweed jacket: alterations 1

      Lee
        nothing booked

      """

    // An order does the same first.
    write_file("unmended", ill)
    write_file("order", "{small_order}stage sew, 1h, coats")
    command = each("quote", "book")
    expect run_command("{command} unmended order --now '2027-01-07 11:00'").stdout.contains(stdout)
  })
}

test "a quote goes around the work that it has to book again" with scenarios {
  ill = with_away(cape_for_lau("07 14:00"), "Chan", "2027-01-07 09:00-12:00")
  tie = order_for("Mr Okafor", ["07 12:00-18:00"], ["tie\nstage sew, 50m, coats"], "07 21:00")
  with_order(ill, tie, () => {
    stdout = """
      Mr Okafor departs Thu 2027-01-07 21:00.
      Everything can be collected before the flight.

      Garments
        tie  collect  Thu 2027-01-07 15:00

      Jobs that move
        Mrs Lau, cape: sew  was  Thu 2027-01-07 09:00 to 11:00, Chan
                            now  Thu 2027-01-07 12:00 to 14:00, Chan

      """
    expect run_command("quote shop order {thursday}") == CommandResult { stdout }
  })
}

test "a begun step isn't handed over, even to keep a promise" with scenarios {
  ill = with_away(harris, "Chan", "2027-01-07 11:00-18:00\naway 2027-01-08 09:00-18:00")
  name = each("tweed jacket", "cape")
  text = ill.replace("tweed jacket", name)
  with_shop(text, () => {
    stderr =
      "fittings: nobody who may do it has time for Mr Harris, {name}: baste\nRebook: Mr Harris\n"
    expect run_command("replan shop {one_oclock}") == CommandResult { exit_code: 1, stderr }
    expect read_file("shop") == text
  })
}

test "lost work that a later step has followed is for the tailor to settle" with scenarios {
  cut = "stage cut, 1h, cutting, anyone\nbooked Wong, 2027-01-06 09:00-10:00\n"
  text =
    with_away(harris, "Wong", "2027-01-06 09:00-19:00").replace("stage baste", "{cut}stage baste")
  stderr = """
    fittings: the workbook has 2 problems
      Mr Harris, tweed jacket: cut is booked while its craftsperson is away
      Mr Harris, tweed jacket: baste has begun, but an earlier step isn't done

    """
  command = each("check shop", "replan shop", "quote shop order", "book shop order")
  with_order(text, "{small_order}stage sew, 1h, coats", () => {
    expect run_command("{command} {one_oclock}") == CommandResult { exit_code: 1, stderr }
    expect read_file("shop") == text

    // Either the cut was done after all, or the baste wasn't.
    write_file("done", text.replace(cut, "{cut}done Wong\n"))
    expect run_command("check done {one_oclock}").exit_code == 0
    write_file("undone", text.replace("booked Chan, 2027-01-07 09:00-13:00", ""))
    expect run_command("replan undone {one_oclock}").exit_code == 0
  })
}

test "a step that's done loses nothing, and past work out of hours counts" with scenarios {
  cut = "stage cut, 1h, cutting, anyone\nbooked Wong, 2027-01-06 09:00-10:00\ndone Wong\n"
  text = with_away(harris, "Wong", "2027-01-06 09:00-19:00")
    .replace("stage baste", "{cut}stage baste")
    .replace("07 09:00-13:00", "06 17:00-21:00")
  with_shop(text, () => {
    expect run_command("check shop {one_oclock}")
      == CommandResult { stdout: "All of the work is booked, and every promise is kept.\n" }
  })
}

test "a refusal for want of time says whom to ring, and spares those who come first"
    with scenarios {
  with_shop(with_away(busy_chan, "Chan", "2027-01-07"), () => {
    stderr =
      "fittings: no way was found to keep all of the promises that are already in the workbook\n"
    expect run_command("replan shop {thursday}")
      == CommandResult { exit_code: 1, stderr: "{stderr}Rebook: Ms Silva\n" }

    write_file("order", "{small_order}stage sew, 1h, coats")
    expect run_command("quote shop order {thursday}") == CommandResult { exit_code: 1, stderr }
  })
}

test "a refusal over a lost fitting says whom to ring" with scenarios {
  with_shop(with_away(busy_chan, "Wong", "2027-01-08 13:20-19:00"), () => {
    stderr = """
      fittings: the workbook has 1 problem
        Ms Silva, navy jacket: fitting 1 is booked while its craftsperson is away
      Rebook: Ms Silva

      """
    now = each(thursday, "--now '2027-01-08 14:00'")
    expect run_command("replan shop {now}") == CommandResult { exit_code: 1, stderr }
  })
}
