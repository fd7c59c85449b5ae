// `diary`, `check` and `replan`.
import server/scenarios { CommandResult, read_file, run_command, write_file }
import ../helpers { small_order, small_shop }
import ./shops { cape_for_lau, shop, thursday, with_order, with_shop }

test "the diary lists what hasn't ended yet" with scenarios {
  with_shop(shop, () => {
    expect run_command("diary shop --now '2027-01-07 13:00'").stdout == """
      Wong
        Fri 2027-01-08  15:00-15:30  Harris, tweed jacket: fitting 1

      Chan
        Thu 2027-01-07  14:00-15:00  Harris, tweed jacket: baste
        Fri 2027-01-08  15:30-17:30  Harris, tweed jacket: alterations 1

      Lee
        nothing booked

      """
  })
}

test "check passes a sound workbook, and lists the problems of another" with scenarios {
  with_shop(shop, () => {
    expect run_command("check shop {thursday}")
      == CommandResult { stdout: "All of the work is booked, and every promise is kept.\n" }

    write_file("shop", small_shop.replace("2h, coats", "3h, coats"))
    stderr = """
      fittings: the workbook has 1 problem
        Harris, tweed jacket: alterations 1 doesn't have all of its minutes booked

      """
    expect run_command("check shop {thursday}") == CommandResult { exit_code: 1, stderr }
  })
}

test "check lists a collection that nobody is at work for, until it has passed" with scenarios {
  with_order(shop.replace("  skills", "away 2027-01-11\nskills"), small_order, () => {
    stderr = """
      fittings: the workbook has 1 problem
        Harris, tweed jacket: nobody is at work for the collection on Mon 2027-01-11 12:00

      """
    expect run_command("check shop {thursday}") == CommandResult { exit_code: 1, stderr }
    expect run_command("check shop --now '2027-01-11 12:00'").exit_code == 1
    expect run_command("check shop --now '2027-01-11 12:01'").exit_code == 0

    // It takes nobody's time, so it doesn't hold up another customer's order.
    expect run_command("book shop order {thursday}").exit_code == 0
  })
}

test "check lists a collection on a day when the shop is shut" with scenarios {
  with_shop(cape_for_lau("10 12:00"), () => {
    stderr = """
      fittings: the workbook has 1 problem
        Mrs Lau, cape: nobody is at work for the collection on Sun 2027-01-10 12:00

      """
    expect run_command("check shop {thursday}") == CommandResult { exit_code: 1, stderr }
  })
}

test "replan saves its moves, and leaves a workbook that it can't mend" with scenarios {
  away = small_shop.replace("person Chan", "person Chan\naway 2027-01-08 17:00-18:00")
  with_shop(away, () => {
    expect run_command("replan shop {thursday}").stdout == """
      Jobs that move
        Harris, tweed jacket: alterations 1  was  Fri 2027-01-08 15:30 to 17:30, Chan
                                             now  Fri 2027-01-08 15:30 to Sat 2027-01-09 09:30, Chan

      """
    expect run_command("check shop {thursday}").exit_code == 0
    expect run_command("replan shop {thursday}").stdout == "No existing job moves.\n"

    too_long = small_shop.replace("2h, coats", "20h, coats")
    write_file("shop", too_long)
    stderr = "fittings: nobody who may do it has time for Harris, tweed jacket: alterations 1\n"
      + "Rebook: Harris\n"
    expect run_command("replan shop {thursday}") == CommandResult { exit_code: 1, stderr }
    expect read_file("shop") == too_long
    expect run_command("replan lost {thursday}").exit_code == 2 and read_file("lost") is none
  })
}
