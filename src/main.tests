// These tests run the real main on a simulated machine.
import server/scenarios { CommandResult, run_command, start_command, write_file }
import ./helpers { small_shop }

const thursday = "--now '2027-01-07 09:00'"

fn with_shop(scene: fn()) {
  scenarios.run(main, autostart: false, files: [("shop", small_shop)], scene)
}

test "the diary lists what hasn't ended yet" with scenarios {
  with_shop(() => {
    expect run_command("diary shop --now '2027-01-07 13:00'").stdout == """
      Wong
        Fri 2027-01-08  15:00-15:30  Harris, tweed jacket: fitting 1

      Chan
        Thu 2027-01-07  14:00-15:00  Harris, tweed jacket: baste
        Fri 2027-01-08  15:30-17:30  Harris, tweed jacket: alterations 1

      Lee
        nothing booked

      """
  })
}

test "check passes a sound workbook, and lists the problems of another" with scenarios {
  with_shop(() => {
    expect run_command("check shop {thursday}")
      == CommandResult { stdout: "All of the work is booked, and every promise is kept.\n" }

    write_file("shop", small_shop.replace("2h, coats", "3h, coats"))
    stderr = """
      fittings: the workbook has 1 problem
        Harris, tweed jacket: alterations 1 doesn't have all of its minutes booked

      """
    expect run_command("check shop {thursday}") == CommandResult { exit_code: 1, stderr }
  })
}

test "input that can't be read ends with 2" with scenarios {
  with_shop(() => {
    write_file("typo", "craftsperson\n")
    expect run_command("diary typo") == CommandResult {
      exit_code: 2,
      stderr: "fittings: typo:1: expected a name after 'craftsperson'\n",
    }

    expect run_command("diary lost")
      == CommandResult { exit_code: 2, stderr: "fittings: lost: no such file or folder\n" }
    expect run_command("diary shop --now tomorrow").exit_code == 2
  })
}

test "a reader that goes away ends the tool with 141" with scenarios {
  with_shop(() => {
    process = start_command("diary shop {thursday}")
    process.close_output()
    expect process.wait_for_exit(1m) == 141
  })
}
