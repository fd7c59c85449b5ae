// The command line. Only this module reads the clock and the files.
import cli
import io
import system
import zone
import ./guarantees
import ./lines { Mistake }
import ./offers
import ./replanning
import ./reading { WorkbookFile }
import ./rebooking
import ./report
import ./rules
import ./times { Minute, ShopTime }
import ./turns
import ./workbook { Change, Workbook }
import ./writing { read_back }

// Fits a visitor's order into a tailor's workbook, and says what can be promised before departure.
data Options {
  now: TimeText?,  // the shop's time, as in "2027-01-07 09:00", in place of the clock's
  command: Command,
}

type Command =
  | quote(workbook: cli.File, order: cli.File)  // say what can be promised, and change nothing
  | book(workbook: cli.File, order: cli.File, Consent)  // save the quoted plan in the workbook
  | requote(workbook: cli.File, change: Files)  // say what can be promised when plans change
  | rebook(workbook: cli.File, change: Files, Consent)  // save the requoted plan in the workbook
  | replan(workbook: cli.File)  // book work that has no time, or a time that can't stand
  | check(workbook: cli.File)  // say whether the workbook keeps its promises
  | diary(workbook: cli.File)  // list each craftsperson's bookings

data Consent {
  ship: Bool,  // save the plan even if some garments have to be shipped
}

type Files = List<cli.File> where it.size > 0

type TimeText = Text where times.parse_minute(it) is not none, "must be like \"2027-01-07 09:00\""

Options is cli.Cli { now as "--now TIME", command as "COMMAND" }
Consent is cli.Cli

table Outcome | exit_code: u8 {
  refused     | 1
  bad_input   | 2
  not_written | 3
}

// What to print about a plan, and the workbook's text with that plan in it.
data Revision { report: Text, text: Text, needs_shipping: Bool = false }

data ChangeFile { file: cli.File, text: Text }

// What's to be saved in the workbook.
type Request =
  | replan
  | book(order_file: cli.File, order_text: Text, Consent)
  | rebook(change_files: List<ChangeFile>, Consent)

type Failure { outcome: Outcome, message: Text }

// No file is changed in any other way than by `update`.
claim never uses files except [files.read, update]
claim never uses update except [run]

fn main() -> u8 {
  // The answer is printed whole, with nothing added.
  claim every run returned output { result != 0 or io.printed() == output }

  // A command that failed never exits with 0.
  claim if result == 0 and run called { run returned _ }

  options = cli.read<Options>("fittings") catch e { return cli.report(e) }
  output = run(options) catch failure {
    io.print_error("fittings: {failure.message}")
    return failure.outcome.exit_code
  }

  io.with_stdout(add => add(output)) catch e {
    message: LogLine = match options.command {
      :book(_, _, _) | :rebook(_, _, _) | :replan(_) =>
        "fittings: the workbook was saved, but the output is incomplete: {e}"
      :quote(_, _) | :requote(_, _) | :check(_) | :diary(_) =>
        "fittings: the output is incomplete: {e}"
    }

    return io.report(Outcome.not_written.exit_code, message)
  }

  0
}

fn run(options: Options) -> Text {
  // Only `book`, `rebook` and `replan` change a file.
  claim never uses files except [files.read, io.update]
  claim before io.update {
    options.command is :book(_, _, _) | :rebook(_, _, _) | :replan(_)
  }

  // A quote is the report of a checked plan. So is a booking, and that plan has been saved.
  claim if succeeds and options.command is :quote(_, _) {
    any offer returned revision { result == revision.report }
  }

  claim if succeeds and options.command is :book(_, _, _) {
    any update(_, request, _) returned saved {
      request is :book(_, _, _) and result == "{saved}\nThe order is booked.\n"
    }
  }

  claim if succeeds and options.command is :requote(_, _) {
    any offer_again returned revision { result == revision.report }
  }

  claim if succeeds and options.command is :rebook(_, _, _) {
    any update(_, request, _) returned saved {
      request is :rebook(_, _) and result == "{saved}\nThe changes are saved.\n"
    }
  }

  claim if succeeds and options.command is :replan(_) {
    any update(_, request, _) returned saved { request is :replan and result == saved }
  }

  // `check` judges the workbook as it was read.
  claim if succeeds and options.command is :check(_) { check_workbook returned _ }
  claim before check_workbook(book, _) {
    last parse_workbook returned parsed and book == parsed.book
  }

  // Every plan and check goes by the shop's time.
  claim before offer(clock: used) { last shop_time returned actual and used == actual }
  claim before offer_again(clock: used) { last shop_time returned actual and used == actual }
  claim before update(clock: used) { last shop_time returned actual and used == actual }
  claim before check_workbook(_, now) { last shop_time returned actual and now == actual.now }

  // The tailor's own options say whether anything may be shipped.
  claim before update(_, request, _) {
    if request is :book(_, _, consent) {
      options.command is :book(_, _, given) and consent == given
    }
  }

  claim before update(_, request, _) {
    if request is :rebook(_, consent) {
      options.command is :rebook(_, _, given) and consent == given
    }
  }

  clock = shop_time(options.now)
  match options.command {
    :quote(file, order) => offer(file, read_text(file), order, read_text(order), clock).report
    :book(file, order, consent) =>
      "{update(file, :book(order, read_text(order), consent), clock)}\nThe order is booked.\n"
    :requote(file, changes) =>
      offer_again(file, read_text(file), load_changes(changes), clock).report
    :rebook(file, changes, consent) =>
      "{update(file, :rebook(load_changes(changes), consent), clock)}\nThe changes are saved.\n"
    :replan(file) => update(file, :replan, clock)
    :check(file) => check_workbook(parse_workbook(file, read_text(file)).book, clock.now)
    :diary(file) => report.diary(parse_workbook(file, read_text(file)).book, clock.now)
  }
}

fn offer(
  file: cli.File,
  text: Str,
  order_file: cli.File,
  order_text: Str,
  clock: ShopTime,
) -> Revision {
  // The new text keeps every rule and fills the order, and the report is of that very text.
  claim if succeeds {
    was = reading.read_workbook(text)
    wanted = reading.read_order(order_text, was)
    saved = read_back(result.text)
    guarantees.is_fair_change(was.book, saved, clock.now)
      and guarantees.serves(wanted, was.book, saved, clock.now)
      and result.report
        == "{report.offer(saved, wanted.as_change(was.book), clock.now)}\n{report.moves(was.book, saved)}"
      and result.needs_shipping == guarantees.adds_shipping(was.book, saved)
  }

  before = parse_workbook(file, text)
  order = reading.read_order(order_text, before) catch e { fail mistake_in(order_file, e) }
  settled = replanning.replan(before.book, clock) catch reason {
    fail refusal(report.unworkable(before.book, reason, clock.now))
  }

  unassigned = before.book.unassigned_garments()
  plan = offers.plan_order(settled, order, clock, unassigned) catch e {
    fail refusal(report.order_refusal(before.book, order, e))
  }

  Revision {
    report: "{report.offer(plan, order.as_change(before.book), clock.now)}\n{report.moves(before.book, plan)}",
    text: writing.checked_text(text, before, order, plan, clock.now),
    needs_shipping: plan.garments.last_items(order.garments.size)
      .any(each => each.promise is :ship(_)),
  }
}

fn offer_again(file: cli.File, text: Str, change_files: [ChangeFile], clock: ShopTime) -> Revision {
  // The new text keeps every rule and makes the changes, and the report is of that very text.
  claim if succeeds {
    was = reading.read_workbook(text).book
    wanted = parse_changes(change_files, was)
    saved = read_back(result.text)
    guarantees.is_fair_rebooking(wanted, was, saved, clock.now)
      and result.report == report.rebooking(was, saved, wanted, clock.now)
      and result.needs_shipping == guarantees.ships_any_named(wanted, saved)
  }

  before = parse_workbook(file, text)
  changes = parse_changes(change_files, before.book)
  plan = rebooking.plan_changes(before.book, changes, clock) catch e {
    fail match e {
      replanning.Unworkable(reason) => whom_to_ring(before.book, changes, reason, clock.now)
      turns.Unmet(unmet) => refusal(report.change_refusal(before.book, unmet.change, unmet.reason))
    }
  }

  Revision {
    report: report.rebooking(before.book, plan, changes, clock.now),
    text: writing.checked_rebooking_text(text, before, changes, plan, clock.now),
    needs_shipping: changes.any(change => {
      change.garments.any(position => plan.garments[position].promise is :ship(_))
    }),
  }
}

fn revision_for(file: cli.File, text: Str, request: Request, clock: ShopTime) -> Revision {
  claim if succeeds and request is not :rebook(_, _) {
    guarantees.is_fair_change(reading.read_workbook(text).book, read_back(result.text), clock.now)
  }

  // What's booked is what would be quoted, and nothing is shipped without consent.
  claim if succeeds and request is :book(order_file, order_text, consent) {
    result == offer(file, text, order_file, order_text, clock)
      and (consent.ship or not result.needs_shipping)
  }

  claim if succeeds and request is :rebook(change_files, consent) {
    result == offer_again(file, text, change_files, clock)
      and (consent.ship or not result.needs_shipping)
  }

  match request {
    :replan => replan(file, text, clock)
    :book(order_file, order_text, consent) =>
      with_consent(offer(file, text, order_file, order_text, clock), consent)
    :rebook(change_files, consent) =>
      with_consent(offer_again(file, text, change_files, clock), consent)
  }
}

// The time or the workbook may have changed since a quote that the customer agreed to.
fn with_consent(take revision: Revision, consent: Consent) -> Revision {
  if revision.needs_shipping and not consent.ship {
    fail refusal(
      "nothing was booked. To accept this plan, add --ship\n\n{revision.report.trim_end()}"
    )
  }

  revision
}

fn replan(file: cli.File, text: Str, clock: ShopTime) -> Revision {
  // The new text keeps every rule, and the report is of that very text.
  claim if succeeds {
    was = reading.read_workbook(text).book
    saved = read_back(result.text)
    guarantees.is_fair_change(was, saved, clock.now) and result.report == report.moves(was, saved)
  }

  before = parse_workbook(file, text)
  plan = replanning.replan(before.book, clock) catch reason {
    fail whom_to_ring(before.book, [], reason, clock.now)
  }

  Revision {
    report: report.moves(before.book, plan),
    text: writing.checked_text(text, before, none, plan, clock.now),
  }
}

fn whom_to_ring(
  book: Workbook,
  changes: [Change],
  reason: replanning.Unworkable,
  now: Minute,
) -> Failure {
  customers = rebooking.who_gives_way(book, changes, reason, now)
  refusal(report.unworkable(book.with_asked_makers(changes), reason, now) + report.calls(customers))
}

// Saves a revision, and returns its report. Other runs wait, so two can't book the same free time.
fn update(file: cli.File, request: Request, clock: ShopTime) -> Text {
  claim never uses files except [io.update]
  claim io.update.calls.size <= 1
  claim if succeeds { io.update returned _ }
  claim if succeeds {
    last revision_for returned revision and result == revision.report
  }

  name = file.path().display()
  var output = ""
  io.update(file.path(), contents => {
    // The bytes to save, and the report, are those of one revision of what the file holds now.
    claim if succeeds {
      contents?.utf8() is some(text)
        and result == revision_for(file, text, request, clock).text.bytes
        and output == revision_for(file, text, request, clock).report
    }

    bytes = contents else fail bad_input("{name}: no such file or folder")
    text = bytes.utf8() else fail bad_input("{name}: it isn't UTF-8 text")
    revision = revision_for(file, text, request, clock)
    output = revision.report
    copy revision.text.bytes
  }) catch io.Error(e) {
    fail Failure { outcome: :not_written, message: "the workbook may not have been saved: {e}" }
  }

  output
}

fn check_workbook(book: Workbook, now: Minute) -> Text {
  claim if succeeds { guarantees.is_sound(book, now) }

  // Nobody who is still to collect a garment will find the shop shut.
  claim if succeeds {
    every garment in book.garments {
      if garment.promise is :collect(at) and now <= at { guarantees.is_open(book.crew, at) }
    }
  }

  faults = rules.faults(book, now)
  unstaffed = rules.unstaffed_collections(book, now)
  if not faults.is_empty() or not unstaffed.is_empty() {
    fail refusal(report.problems(book, faults, unstaffed, now))
  }

  "All of the work is booked, and every promise is kept.\n"
}

fn shop_time(given: TimeText?) -> ShopTime {
  if given is some(text) {
    return ShopTime { now: times.parse_minute(text) else panic("a TimeText is a time") }
  }

  local = zone.local(system.time_zone()) catch e { fail bad_input("{e}") }
  wall = local.to_local(Clock.now())
  now = wall.date.at(wall.time).ms().ceil_div(60_000)
  ShopTime { now, notice: times.next_quarter_hour(now) - now }
}

fn read_text(file: cli.File) -> Text {
  io.read_text(file.path()) catch e { fail bad_input("{e.unquoted()}") }
}

fn parse_workbook(file: cli.File, text: Str) -> WorkbookFile {
  reading.read_workbook(text) catch mistake { fail mistake_in(file, mistake) }
}

fn load_changes(files: [cli.File]) -> List<ChangeFile> {
  files.map(file => ChangeFile { file, text: read_text(file) })
}

fn parse_changes(files: [ChangeFile], book: Workbook) -> List<Change> {
  var changes = List<Change>()
  for each in files {
    change = reading.read_change(each.text, book, changes) catch e { fail mistake_in(each.file, e) }
    changes.push(change)
  }

  changes
}

fn mistake_in(file: cli.File, mistake: Mistake) -> Failure {
  bad_input("{file.path().display()}:{mistake.line}: {mistake.message}")
}

fn refusal(message: Str) -> Failure { Failure { outcome: :refused, message } }

fn bad_input(message: Str) -> Failure { Failure { outcome: :bad_input, message } }
