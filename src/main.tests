// The clock, and input or output that fails. The tests of each command are in commands/.
import time
import server/scenarios { CommandResult, run_command, start_command, write_file }
import ./commands/shops { shop, thursday, with_no_shop, with_shop }

test "without --now, it's the next quarter hour by the local clock" with scenarios {
  with_no_shop(() => {
    local = Clock.now() + 8h
    tomorrow = time.date(local + 24h)
    write_file(
      "shop",
      "craftsperson Ho\nskills silk\nhours Mon-Sun 00:00-24:00\n"
        + "order Lau\ngarment tie\nship {tomorrow}\nstage sew, 1m, silk",
    )
    start = time.format(Moment.from_ms(local.ms().round_up(15m.ms())))[..16].replace("T", " ")
    expect run_command("TZ=HKT-8 replan shop").stdout.contains("{start} to")
  })
}

// A TZ setting by which the clock shows this many minutes after midnight, and that day's date.
fn zone_showing(minute: Int) -> (Text, Text) {
  behind = Clock.now().ms().ceil_div(60_000) % times.minutes_per_day - minute
  sign = if behind < 0 { "-" } else { "+" }
  setting = "TZ=SHOP{sign}{behind.abs() / 60}:{(behind.abs() % 60).zero_pad(2)}"
  (setting, "{time.date(Clock.now())}")
}

// Ho is ill, and has a tie to sew.
fn shop_without_ho(today: Str, hours: Str, promise: Str) -> Text {
  """
    craftsperson Ho
      skills silk
      hours Mon-Sun 09:00-18:00
      away {today}
    craftsperson Ng
      skills silk
      hours Mon-Sun 09:00-18:00
    order Lau
      garment tie
        collect {today} {promise}
        stage sew, 10m, silk
          booked Ho, {today} {hours}

    """
}

test "a job before the next quarter hour doesn't count as worked" with scenarios {
  with_no_shop(() => {
    (setting, today) = zone_showing(9 * 60 + 1)
    write_file("shop", shop_without_ho(today, "09:05-09:15", promise: "12:00"))
    expect run_command("{setting} diary shop").stdout.contains("09:05-09:15")
    expect run_command("{setting} check shop").exit_code == 1
    expect run_command("{setting} replan shop").stdout.contains("09:15 to 09:25, Ng")

    write_file("order", "order Silva\ndeparts {today} 09:10\ngarment tie\nstage sew, 1h, silk")
    expect run_command("{setting} quote shop order").exit_code == 0
  })
}

type PastNine = Int where 10 <= it <= 45

test "the clock agrees with --now on what's past, and on what can be mended" (
  minute: PastNine,
  start: PastNine,
  promise: PastNine,
) with scenarios {
  with_no_shop(() => {
    (setting, today) = zone_showing(9 * 60 + minute)
    now = "--now '{today} 09:{minute}'"
    text = shop_without_ho(today, "09:{start}-09:{start + 10}", "09:{promise + 10}")
    for name in ["shop", "twin"] { write_file(name, text) }
    for command in ["diary", "check"] {
      expect run_command("{setting} {command} shop") == run_command("{command} twin {now}")
    }

    exit_code = run_command("{setting} replan shop").exit_code
    expect exit_code == run_command("replan twin {now}").exit_code
    expect exit_code == run_command("check shop {now}").exit_code
  })
}

test "input that can't be read ends with 2" with scenarios {
  with_shop(shop, () => {
    write_file("typo", "craftsperson\n")
    expect run_command("diary typo") == CommandResult {
      exit_code: 2,
      stderr: "fittings: typo:1: expected a name after 'craftsperson'\n",
    }

    expect run_command("diary lost")
      == CommandResult { exit_code: 2, stderr: "fittings: lost: no such file or folder\n" }
    expect run_command("diary shop --now tomorrow").exit_code == 2
  })
}

test "a reader that goes away ends the tool with 141" with scenarios {
  with_shop(shop, () => {
    process = start_command("diary shop {thursday}")
    process.close_output()
    expect process.wait_for_exit(1m) == 141
  })
}
