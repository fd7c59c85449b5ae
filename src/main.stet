// The command line. Only this module reads the clock and the files.
import cli
import io
import system
import zone
import ./lines { Mistake }
import ./reading { WorkbookFile }
import ./report
import ./rules
import ./times { Minute }
import ./workbook { Workbook }

// Fits a visitor's order into a tailor's workbook, and says what can be promised before departure.
data Options {
  now: TimeText?,  // the shop's time, as in "2027-01-07 09:00", in place of the clock's
  command: Command,
}

type Command =
  | check(workbook: cli.File)  // say whether the workbook keeps its promises
  | diary(workbook: cli.File)  // list each craftsperson's bookings

type TimeText = Text where times.parse_minute(it) is not none, "must be like \"2027-01-07 09:00\""

Options is cli.Cli { now as "--now TIME", command as "COMMAND" }

table Outcome | exit_code: u8 {
  refused     | 1
  bad_input   | 2
  not_written | 3
}

type Failure { outcome: Outcome, message: Text }

fn main() -> u8 {
  options = cli.read<Options>("fittings") catch e { return cli.report(e) }
  output = run(options) catch failure {
    io.print_error("fittings: {failure.message}")
    return failure.outcome.exit_code
  }

  io.with_stdout(add => add(output)) catch e {
    return io.report(Outcome.not_written.exit_code, "fittings: the output is incomplete: {e}")
  }

  0
}

fn run(options: Options) -> Text {
  now = shop_time(options.now)
  match options.command {
    :check(file) => check_workbook(parse_workbook(file, read_text(file)).book, now)
    :diary(file) => report.diary(parse_workbook(file, read_text(file)).book, now)
  }
}

fn check_workbook(book: Workbook, now: Minute) -> Text {
  faults = rules.faults(book, now)
  if not faults.is_empty() {
    fail Failure { outcome: :refused, message: report.faults(book, faults) }
  }

  "All of the work is booked, and every promise is kept.\n"
}

fn shop_time(given: TimeText?) -> Minute {
  if given is some(text) {
    return times.parse_minute(text) else panic("a TimeText is a time")
  }

  local = zone.local(system.time_zone()) catch e { fail bad_input("{e}") }

  // Rounding up keeps a plan from starting before the tailor has read it.
  wall = local.to_local(Clock.now())
  times.next_quarter_hour(wall.date.at(wall.time).ms().ceil_div(60_000))
}

fn read_text(file: cli.File) -> Text {
  io.read_text(file.path()) catch e { fail bad_input("{e.unquoted()}") }
}

fn parse_workbook(file: cli.File, text: Str) -> WorkbookFile {
  reading.read_workbook(text) catch mistake { fail mistake_in(file, mistake) }
}

fn mistake_in(file: cli.File, mistake: Mistake) -> Failure {
  bad_input("{file.path().display()}:{mistake.line}: {mistake.message}")
}

fn bad_input(message: Str) -> Failure { Failure { outcome: :bad_input, message } }
