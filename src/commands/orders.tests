// `quote` and `book`.
import server/scenarios {
  CommandResult, check_all_or_nothing, check_concurrent, read_file, run_command, write_file,
}
import ../helpers { jacket_pattern, order_for, small_order }
import ./shops { shop, thursday, with_no_shop, with_order, wong_and_chan }

test "a quote says what can be promised, and changes nothing" with scenarios {
  saturday_only = small_order.replace("available 2027-01-08", "#").replace("12:00", "12:30")
  with_order(shop, "{saturday_only}garment grey jacket", () => {
    stdout = """
      Okafor departs Sat 2027-01-09 20:00.
      All of the fittings can be finished, but 1 of the 2 garments must be shipped.

      Garments
        navy jacket  collect  Sat 2027-01-09 12:30  made by Chan
        grey jacket  ship     Sat 2027-01-09        made by Chan

      Fittings, in 1 appointment
        Sat 2027-01-09  10:00-10:30  navy jacket: fitting 1  with Wong
        Sat 2027-01-09  10:30-11:00  grey jacket: fitting 1  with Wong

      No existing job moves.

      """
    expect run_command("quote shop order {thursday}") == CommandResult { stdout }
    expect read_file("shop") == shop
  })
}

test "an order that can't be fitted is refused, with a smaller one that can" with scenarios {
  one_fitting = small_order.replace("available 2027-01-08", "#").replace("12:00", "10:30")
  with_order(shop, "{one_fitting}garment grey jacket", () => {
    stderr = """
      fittings: no way was found to hold every fitting before Okafor departs
      The order could be taken without: grey jacket

      """
    expect run_command("quote shop order {thursday}") == CommandResult { exit_code: 1, stderr }
  })
}

test "booking adds the quoted plan to the workbook, once" with scenarios {
  with_order(shop, small_order, () => {
    quoted = run_command("quote shop order {thursday}").stdout
    expect run_command("book shop order {thursday}")
      == CommandResult { stdout: "{quoted}\nThe order is booked.\n" }
    expect run_command("book shop order {thursday}").stderr
      == "fittings: order:5: Okafor has already ordered a garment named 'navy jacket'\n"
    added = """

      order Okafor
        garment navy jacket
          one maker
          collect 2027-01-09 10:00
          stage cut, 1h, cutting, anyone
            booked Wong, 2027-01-07 10:00-11:00
          stage baste, 3h, coats
            booked Chan, 2027-01-07 15:00-18:00
          fitting 30m, fitting
            booked Wong, 2027-01-08 10:00-10:30
          alterations 2h, coats
            booked Chan, 2027-01-08 10:30-12:30

      """
    expect read_file("shop") == shop + added
  })
}

test "a plan that ships something is booked only with --ship" with scenarios {
  with_order(shop, small_order.replace("available 2027-01-08", "#"), () => {
    refused = run_command("book shop order {thursday}")
    expect refused.exit_code == 1 and refused.stderr.contains("add --ship")
    expect read_file("shop") == shop
    expect run_command("book shop order --ship {thursday}").exit_code == 0
    expect read_file("shop")?.contains("ship 2027-01-09") == true
  })
}

const ten_garments: Str = embed "../../test/shops/ten-garments.txt"

test "a suit that only just fits in a busy shop is taken" with scenarios {
  order = order_for(
    "D",
    ["09 15:00-19:00", "13 15:00-19:00"],
    ["navy jacket", "navy trousers"],
    "13 23:00",
  )
  with_order(ten_garments, order, () => {
    expect run_command("quote shop order {thursday}").stdout.count("collect  Wed 2027-01-13") == 2

    write_file("order", order.replace("13 15:00", "13 18:45"))
    refused = run_command("book shop order {thursday}")
    expect refused.exit_code == 1 and refused.stdout == "" and refused.stderr.contains("--ship")
    expect refused.stderr.contains("navy jacket    ship")
      and refused.stderr.contains("navy trousers  collect")
  })
}

const nine_garments: Str = embed "../../test/shops/nine-garments.txt"

test "two pairs of trousers move no more than the two jobs that are enough" with scenarios {
  mornings = ["07 10:00-13:00", "08 10:00-13:00", "09 10:00-13:00"]
  with_order(nine_garments, order_for("D", mornings, ["navy trousers", "grey trousers"]), () => {
    stdout = run_command("quote shop order {thursday}").stdout
    expect stdout.count("collect  Sat 2027-01-09") == 2 and stdout.count(" was ") <= 2
  })
}

test "one long job moves in place of three short ones" with scenarios {
  text = """
    craftsperson Wong
      skills fitting
      hours Mon-Sat 09:00-19:00
    craftsperson Mei
      skills sewing
      hours Mon-Fri 09:00-12:00
    order Mrs Lau
      garment scarf
        collect 2027-01-11 12:00
        stage sew, 1h, sewing
          booked Mei, 2027-01-07 09:00-10:00
      garment sash
        collect 2027-01-11 12:00
        stage sew, 1h, sewing
          booked Mei, 2027-01-07 10:00-11:00
      garment tie
        collect 2027-01-11 12:00
        stage sew, 1h, sewing
          booked Mei, 2027-01-07 11:00-12:00
    order Mr Harris
      garment shirt
        collect 2027-01-11 12:00
        stage sew, 3h, sewing
          booked Mei, 2027-01-08 09:00-12:00
    """
  order = order_for("Ms Silva", ["09 10:00-11:00"], ["blouse\nstage sew, 3h, sewing"], "09 21:00")
  with_order(text, order, () => {
    stdout = """
      Ms Silva departs Sat 2027-01-09 21:00.
      Everything can be collected before the flight.

      Garments
        blouse  collect  Sat 2027-01-09 10:00

      Jobs that move
        Mr Harris, shirt: sew  was  Fri 2027-01-08 09:00 to 12:00, Mei
                               now  Mon 2027-01-11 09:00 to 12:00, Mei

      """
    expect run_command("quote shop order {thursday}") == CommandResult { stdout }
  })
}

// Either may make the jacket, but only Chan sews silk.
const two_makers = """
  craftsperson Chan
    skills coats, silk
    hours Mon-Sat 09:00-17:00
  craftsperson Lee
    skills coats, cutting
    hours Mon-Sat 09:00-17:00
  order Harris
    garment jacket
      collect 2027-01-07 17:00

  """

const finished_cut = "stage cut, 1h, cutting, anyone\ndone Lee\n"

const tie_today =
  "order Lau\ndeparts 2027-01-07 20:00\navailable 2027-01-07 16:00-17:00\ngarment tie\n"

test "a jacket that's cut, but has no maker yet, goes to whoever a new order can spare"
    with scenarios {
  text = "{two_makers}{finished_cut}stage sew, 8h, coats"
  with_order(text, "{tie_today}stage sew, 1h, silk", () => {
    expect run_command("book shop order {thursday}").stdout.contains("Everything can be collected")
  })
}

test "having cut a jacket that has no maker changes no answer" with scenarios {
  with_no_shop(() => {
    work = "stage baste, {each(1, 4)}h, coats\nstage finish, {each(1, 4)}h, coats"
    fitting = each("", "fitting 20m, coats\nalterations 20m, silk")
    hopeless = each("", "garment cape\nstage sew, 9h, silk\nfitting 1m, silk\nalterations 1m, silk")
    write_file(
      "order",
      "{tie_today}stage sew, 4h, {each("silk", "cutting")}\n{fitting}\n{hopeless}",
    )
    write_file("cut", "{two_makers}{finished_cut}{work}")
    write_file("uncut", "{two_makers}{work}")
    expect run_command("quote cut order {thursday}") == run_command("quote uncut order {thursday}")
  })
}

table Rival   | arguments: Str {
  same_order  | "book shop order"
  other_order | "book shop other --ship"
  quote       | "quote shop other"
  replan      | "replan shop"
}

test "two commands at once act as if one ran after the other" (rival: Rival) with scenarios {
  with_order(shop, small_order, () => {
    write_file("other", small_order.replace("Okafor", "Silva"))
    check_concurrent("book shop order --ship {thursday}", "{rival.arguments} {thursday}")
  })
}

test "whatever fails, an order is booked whole or not at all" with scenarios {
  with_order(shop, small_order, () => check_all_or_nothing("book shop order {thursday}"))
}

test "a day trip has room for one jacket, which is shipped, and is then in the diary"
    with scenarios {
  one = order_for("Ms Silva", ["07 13:00-13:30"], ["navy jacket"], "07 21:00")
  with_order(wong_and_chan + jacket_pattern, "{one}garment grey jacket", () => {
    refused = run_command("book shop order --ship {thursday}")
    expect refused.exit_code == 1 and refused.stdout == ""
    expect refused.stderr.contains("The order could be taken without: grey jacket")

    write_file("order", one)
    stdout = """
      Ms Silva departs Thu 2027-01-07 21:00.
      Any fittings can be finished, but everything has to be shipped.

      Garments
        navy jacket  ship  Thu 2027-01-07  made by Chan

      Fittings, in 1 appointment
        Thu 2027-01-07  13:00-13:30  navy jacket: fitting 1  with Wong

      No existing job moves.

      The order is booked.

      """
    expect run_command("book shop order --ship {thursday}") == CommandResult { stdout }
    expect run_command("diary shop --now '2027-01-07 10:00'").stdout == """
      Wong
        Thu 2027-01-07  13:00-13:30  Ms Silva, navy jacket: fitting 1

      Chan
        Thu 2027-01-07  10:00-13:00  Ms Silva, navy jacket: baste
        Thu 2027-01-07  13:30-15:30  Ms Silva, navy jacket: alterations 1

      """
  })
}
