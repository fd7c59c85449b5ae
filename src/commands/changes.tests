// `requote` and `rebook`, where no customer is in the way of another.
import server/scenarios { CommandResult, read_file, run_command, write_file }
import ../helpers { order_for }
import ./shops {
  cape_for_lau, coat_on_friday, friday_flight, harris, thursday, with_shop, wong_and_chan,
}

const tweed =
  harris.replace("alterations 1h", "alterations 40m").replace("09:00-10:00", "09:00-09:40")

const eleven = "--now '2027-01-07 11:00'"

test "a requote changes nothing, and a rebooking saves the same plan" with scenarios {
  with_shop(tweed, () => {
    write_file("change", friday_flight)
    stdout = """
      Mr Harris departs Fri 2027-01-08 15:00.
      Everything can be collected before the flight.

      Garments
        tweed jacket  collect  Fri 2027-01-08 10:00  made by Chan

      Fittings, in 1 appointment
        Thu 2027-01-07  17:00-17:20  tweed jacket: fitting 1  with Wong

      No existing job moves.

      """
    expect run_command("requote shop change {eleven}") == CommandResult { stdout }
    expect read_file("shop") == tweed
    expect run_command("rebook shop change {eleven}")
      == CommandResult { stdout: "{stdout}\nThe changes are saved.\n" }
    expect read_file("shop")
      == tweed
        .replace("collect 2027-01-09 17:00", "collect 2027-01-08 10:00")
        .replace("08 18:00-18:20", "07 17:00-17:20")
        .replace("09 09:00-09:40", "07 17:20-18:00")
  })
}

test "a rebooking that ships something is saved only with --ship" with scenarios {
  text = each(tweed, tweed.replace("collect 2027-01-09 17:00", "ship 2027-01-09"))
  with_shop(text, () => {
    write_file(
      "change",
      friday_flight.replace("08 15:00", "07 22:00").replace("available 2027-01-08", "#"),
    )
    plan = """
      Mr Harris departs Thu 2027-01-07 22:00.
      Any fittings can be finished, but everything has to be shipped.

      Garments
        tweed jacket  ship  Thu 2027-01-07  made by Chan

      Fittings, in 1 appointment
        Thu 2027-01-07  17:00-17:20  tweed jacket: fitting 1  with Wong

      No existing job moves.

      """
    stderr = "fittings: nothing was booked. To accept this plan, add --ship\n\n{plan}"
    expect run_command("rebook shop change {eleven}") == CommandResult { exit_code: 1, stderr }
    expect read_file("shop") == text
    expect run_command("rebook shop change --ship {eleven}")
      == CommandResult { stdout: "{plan}\nThe changes are saved.\n" }
    expect run_command("diary shop {eleven}").stdout == """
      Wong
        Thu 2027-01-07  17:00-17:20  Mr Harris, tweed jacket: fitting 1

      Chan
        Thu 2027-01-07  09:00-13:00  Mr Harris, tweed jacket: baste
        Thu 2027-01-07  17:20-18:00  Mr Harris, tweed jacket: alterations 1

      Lee
        nothing booked

      """
  })
}

test "times that still suit are kept, and a finished garment is shipped today" with scenarios {
  finished = """
    order Ms Silva
      garment navy jacket
        collect 2027-01-06 17:00
        stage baste, 4h, coats
          done Chan
        fitting 20m, fitting
          done Wong
        alterations 40m, coats
          done Chan
    """
  with_shop(tweed + finished, () => {
    write_file("silva", "order Ms Silva\ndeparts 2027-01-06 21:00\ngarment navy jacket")
    write_file(
      "harris",
      """
        order Mr Harris
          departs 2027-01-10 09:00
          available 2027-01-07 14:00-19:00
          available 2027-01-08 09:00-19:00
          available 2027-01-09 09:00-19:00
          garment tweed jacket
        """,
    )
    stdout = """
      Ms Silva departs Wed 2027-01-06 21:00.
      Any fittings can be finished, but everything has to be shipped.

      Garments
        navy jacket  ship  Thu 2027-01-07  made by Chan

      Mr Harris departs Sun 2027-01-10 09:00.
      Everything can be collected before the flight.

      Garments
        tweed jacket  collect  Sat 2027-01-09 17:00  made by Chan

      Fittings, in 1 appointment
        Fri 2027-01-08  18:00-18:20  tweed jacket: fitting 1  with Wong

      No existing job moves.

      """
    expect run_command("requote shop silva harris {eleven}") == CommandResult { stdout }
  })
}

test "a fitting that's under way isn't listed or counted" with scenarios {
  with_shop("{tweed}fitting 10m, fitting\nalterations 10m, coats", () => {
    write_file(
      "change",
      "order Mr Harris\ndeparts 2027-01-09 20:00\navailable 2027-01-09 10:00-12:00\ngarment tweed jacket",
    )
    expect run_command("requote shop change --now '2027-01-08 18:10'").stdout.ends_with("""
      Fittings, in 1 appointment
        Sat 2027-01-09  10:00-10:10  tweed jacket: fitting 2  with Wong

      No existing job moves.

      """)
  })
}

const five_garments = wong_and_chan + """
  order Mr Okafor
    garment waistcoat
      collect 2027-01-08 16:00
      stage baste, 1h, coats
        done Chan
      fitting 30m, fitting
        booked Wong, 2027-01-08 09:00-09:30
      alterations 30m, coats
        booked Chan, 2027-01-08 09:30-10:00
    garment coat
      collect 2027-01-08 11:00
      stage baste, 1h, coats
        done Chan
      fitting 30m, fitting
        booked Wong, 2027-01-08 10:00-10:30
      alterations 30m, coats
        booked Chan, 2027-01-08 10:30-11:00
    garment shirt
      collect 2027-01-08 15:45
      stage baste, 1h, coats
        done Chan
      fitting 30m, fitting
        booked Wong, 2027-01-08 11:00-11:30
      alterations 30m, coats
        booked Chan, 2027-01-08 11:30-12:00
    garment cape
      ship 2027-01-09
      stage baste, 1h, coats
        done Chan
      fitting 30m, fitting
        booked Wong, 2027-01-08 17:00-17:30
      alterations 30m, coats
        booked Chan, 2027-01-09 09:00-09:30
    garment gown
      ship 2027-01-09
      stage baste, 1h, coats
        done Chan
      fitting 30m, fitting
        booked Wong, 2027-01-08 12:00-12:30
      alterations 30m, coats
        booked Chan, 2027-01-09 09:30-10:00

  """

fn with_okafor_leaving(departure: Str, visit: Str, garments: [Str], scene: fn()) {
  with_shop(five_garments, () => {
    write_file("change", order_for("Mr Okafor", [visit], garments, departure))
    scene()
  })
}

test "the garments that a change leaves until after the flight are named" with scenarios {
  with_okafor_leaving("08 16:00", "08 09:00-15:45", ["coat"], () => {
    stdout = """
      Mr Okafor departs Fri 2027-01-08 16:00.
      The named garments can be collected before the flight.
      Not in this change, and still booked after the flight: waistcoat, cape

      Garments
        coat  collect  Fri 2027-01-08 11:00

      Fittings, in 1 appointment
        Fri 2027-01-08  10:00-10:30  coat: fitting 1  with Wong

      No existing job moves.

      """
    expect run_command("requote shop change {thursday}") == CommandResult { stdout }
  })
}

test "a garment that's left out is named to a customer who has already gone" with scenarios {
  scarf = "garment scarf\ncollect 2027-01-08 12:00\nstage hem, 30m, coats\ndone Chan"
  with_shop(cape_for_lau("08 12:00") + scarf, () => {
    write_file("change", order_for("Mrs Lau", [], ["cape"], "06 21:00"))
    stdout = """
      Mrs Lau departs Wed 2027-01-06 21:00.
      Any fittings can be finished, but everything has to be shipped.
      Not in this change, and still booked after the flight: scarf

      Garments
        cape  ship  Thu 2027-01-07

      No existing job moves.

      """
    expect run_command("requote shop change {thursday}") == CommandResult { stdout }
  })
}

test "a change that leaves garments out speaks only for those that it names" with scenarios {
  with_okafor_leaving("08 21:00", "08 09:00-18:00", ["coat"], () => {
    his = coat_on_friday("Mr Okafor", "10:00-10:30", "11:00")
      .replace("Everything", "The named garments")
    expect run_command("rebook shop change {thursday}")
      == CommandResult { stdout: "{his}\nNo existing job moves.\n\nThe changes are saved.\n" }
    expect read_file("shop") == five_garments
  })
}

test "a refused change says what would have to be cancelled" with scenarios {
  with_okafor_leaving("07 16:00", "07 10:00-10:30", ["coat", "cape"], () => {
    stderr = """
      fittings: no way was found to hold every fitting before Mr Okafor departs
      The rest could be fitted if these were cancelled: cape

      """
    expect run_command("requote shop change {thursday}") == CommandResult { exit_code: 1, stderr }
  })
}

test "a new order says nothing of its customer's earlier garments" with scenarios {
  with_okafor_leaving("07 16:00", "07 10:00-10:30", ["tie\nstage sew, 1h, coats"], () => {
    expect run_command("quote shop change {thursday}").stdout
      .contains("\nEverything can be collected before the flight.\n\nGarments\n")
  })
}
