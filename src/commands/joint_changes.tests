// `requote` and `rebook`, where several customers' times are at stake.
import server/scenarios {
  CommandResult, check_all_or_nothing, check_concurrent, read_file, run_command, start_command,
  write_file,
}
import ../helpers { order_for, small_order, with_away }
import ./shops { busy_chan, coat_on_friday, thursday, with_shop, wong_and_chan }

const silva_on_saturday = """
  order Ms Silva
    departs 2027-01-09 21:00
    available 2027-01-09 10:00-10:20
    available 2027-01-09 15:00-17:00
    garment navy jacket

  """

test "rebooking one customer mends a sick day, and lists only the others' moves" with scenarios {
  with_shop(with_away(busy_chan, "Chan", "2027-01-07"), () => {
    write_file("silva", silva_on_saturday)
    stdout = """
      Ms Silva departs Sat 2027-01-09 21:00.
      Everything can be collected before the flight.

      Garments
        navy jacket  collect  Sat 2027-01-09 15:00  made by Chan

      Fittings, in 1 appointment
        Sat 2027-01-09  10:00-10:20  navy jacket: fitting 1  with Wong

      Jobs that move
        Mr Harris, tweed jacket: baste  was  Thu 2027-01-07 09:00 to 13:00, Chan
                                        now  Fri 2027-01-08 09:00 to 13:00, Chan

      The changes are saved.

      """
    expect run_command("rebook shop silva {thursday}") == CommandResult { stdout }
    expect run_command("check shop {thursday}").exit_code == 0
  })
}

// Chan is ill for two days, and both customers have agreed to come later.
fn with_two_changes(scene: fn()) {
  with_shop(with_away(busy_chan, "Chan", "2027-01-07 to 2027-01-08"), () => {
    write_file(
      "harris",
      """
        order Mr Harris
          departs 2027-01-09 22:00
          available 2027-01-09 13:00-13:20
          available 2027-01-09 16:00-18:00
          garment tweed jacket
        """,
    )
    write_file(
      "silva",
      """
        order Ms Silva
          departs 2027-01-12 22:00
          available 2027-01-11 13:00-13:20
          available 2027-01-12 10:00-12:00
          garment navy jacket
        """,
    )
    scene()
  })
}

test "several customers are rebooked together" with scenarios {
  with_two_changes(() => {
    stdout = """
      Mr Harris departs Sat 2027-01-09 22:00.
      Everything can be collected before the flight.

      Garments
        tweed jacket  collect  Sat 2027-01-09 16:00  made by Chan

      Fittings, in 1 appointment
        Sat 2027-01-09  13:00-13:20  tweed jacket: fitting 1  with Wong

      Ms Silva departs Tue 2027-01-12 22:00.
      Everything can be collected before the flight.

      Garments
        navy jacket  collect  Tue 2027-01-12 10:00  made by Chan

      Fittings, in 1 appointment
        Mon 2027-01-11  13:00-13:20  navy jacket: fitting 1  with Wong

      No existing job moves.

      The changes are saved.

      """
    expect run_command("rebook shop harris silva {thursday}") == CommandResult { stdout }
  })
}

test "a rebooking says who else has to give way" with scenarios {
  with_two_changes(() => {
    expect run_command("replan shop {thursday}").stderr
      .ends_with("baste\nRebook: Mr Harris\nRebook: Ms Silva\n")
    stderr = "fittings: nobody who may do it has time for Mr Harris, tweed jacket: baste\nRebook: Mr Harris\n"
    expect run_command("{each("requote", "rebook")} shop silva {thursday}")
      == CommandResult { exit_code: 1, stderr }
  })
}

test "one change that's refused or unreadable stops the others" with scenarios {
  with_two_changes(() => {
    before = read_file("shop")
    write_file("saturday", silva_on_saturday)
    write_file("order", small_order)
    (changes, exit_code, message) = each(
      ("harris saturday", 1, "no way was found to hold every fitting before Ms Silva departs"),
      ("harris silva saturday", 2, "saturday:1: there's already a change for Ms Silva"),
      ("harris order", 2, "order:1: the workbook has no customer named Okafor"),
      ("harris lost", 2, "lost: no such file or folder"),
    )
    command = each("requote", "rebook")
    expect run_command("{command} shop {changes} {thursday}")
      == CommandResult { exit_code, stderr: "fittings: {message}\n" }
    expect run_command("{command} shop {thursday}").exit_code == 2
    expect read_file("shop") == before
  })
}

test "whatever fails, the changes are saved whole or not at all" with scenarios {
  with_two_changes(() => check_all_or_nothing("rebook shop harris silva {thursday}"))
}

test "a rebooking and another command at once act as if one ran after the other" with scenarios {
  with_two_changes(() => {
    rival = each("rebook shop silva", "requote shop harris", "replan shop")
    check_concurrent("rebook shop harris silva {thursday}", "{rival} {thursday}")
  })
}

test "a rebooking whose reader has gone is saved, and ends with 141" with scenarios {
  with_two_changes(() => {
    process = start_command("rebook shop harris silva {thursday}")
    process.close_output()
    expect process.wait_for_exit(1m) == 141
    expect run_command("check shop {thursday}").exit_code == 0
  })
}

const six_orders: Str = embed "../../test/shops/six-orders.txt"

test "two customers who are rebooked together keep the times that suit them" with scenarios {
  with_shop(six_orders, () => {
    write_file("b", order_for("B", ["08 15:00-19:00", "09 15:00-19:00"], ["navy jacket"]))
    write_file(
      "d",
      order_for("D", ["07 09:00-20:00", "10 09:00-20:00"], ["navy trousers", "grey trousers"]),
    )
    stdout = """
      B departs Wed 2027-01-20 23:00.
      Everything can be collected before the flight.

      Garments
        navy jacket  collect  Sat 2027-01-09 17:15  made by Lee

      Fittings, in 2 appointments
        Fri 2027-01-08  15:00-15:20  navy jacket: fitting 1  with Wong
        Sat 2027-01-09  15:15-15:30  navy jacket: fitting 2  with Wong

      D departs Wed 2027-01-20 23:00.
      Everything can be collected before the flight.

      Garments
        navy trousers  collect  Thu 2027-01-07 17:00
        grey trousers  collect  Thu 2027-01-07 17:00

      Fittings, in 1 appointment
        Thu 2027-01-07  15:00-15:10  navy trousers: fitting 1  with Wong
        Thu 2027-01-07  15:10-15:20  grey trousers: fitting 1  with Wong

      No existing job moves.

      """
    expect run_command("requote shop b d {thursday}") == CommandResult { stdout }
  })
}

const two_coats = wong_and_chan + """
  order Mr Harris
    garment coat
      collect 2027-01-09 17:00
      stage baste, 1h, coats
        done Chan
      fitting 30m, fitting
        booked Wong, 2027-01-09 10:00-10:30
      alterations 30m, coats
        booked Chan, 2027-01-09 10:30-11:00
  order Ms Silva
    garment coat
      collect 2027-01-08 11:00
      stage baste, 1h, coats
        done Chan
      fitting 30m, fitting
        booked Wong, 2027-01-08 10:00-10:30
      alterations 30m, coats
        booked Chan, 2027-01-08 10:30-11:00

  """

// Mr Harris now leaves on Friday, and Ms Silva's times still suit her.
fn requote_two_coats(his_visits: [Str]) -> CommandResult {
  write_file("harris", order_for("Mr Harris", his_visits, ["coat"], "08 21:00"))
  write_file("silva", order_for("Ms Silva", ["08 10:00-13:00"], ["coat"], "08 21:00"))
  run_command("requote shop harris silva {thursday}")
}

test "times that suit don't give way to another's earlier collection" with scenarios {
  with_shop(two_coats, () => {
    his = coat_on_friday("Mr Harris", "10:30-11:00", "11:30")
    hers = coat_on_friday("Ms Silva", "10:00-10:30", "11:00")
    expect requote_two_coats(["08 10:00-13:00"])
      == CommandResult { stdout: "{his}\n{hers}\nNo existing job moves.\n" }
  })
}

test "times that suit give way so that an earlier customer can collect" with scenarios {
  with_shop(two_coats, () => {
    his = coat_on_friday("Mr Harris", "10:00-10:30", "15:00")
    hers = coat_on_friday("Ms Silva", "10:30-11:00", "11:30")
    expect requote_two_coats(["08 10:00-10:30", "08 15:00-15:59"])
      == CommandResult { stdout: "{his}\n{hers}\nNo existing job moves.\n" }
  })
}

// With one minute more, his coat can be fitted, altered and collected in the afternoon.
test "times that suit don't give way to someone who can collect as their visit ends"
    with scenarios {
  with_shop(two_coats, () => {
    his = coat_on_friday("Mr Harris", "15:00-15:30", "16:00")
    hers = coat_on_friday("Ms Silva", "10:00-10:30", "11:00")
    expect requote_two_coats(["08 10:00-10:30", "08 15:00-16:00"])
      == CommandResult { stdout: "{his}\n{hers}\nNo existing job moves.\n" }
  })
}
