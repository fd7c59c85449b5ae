// What the commands print.
import unicode
import ./offers { Refusal }
import ./planner { Unworkable }
import ./rules { Fault }
import ./times { Minute }
import ./workbook { Garment, Order, Session, Step, StepId, Workbook }

// Each craftsperson's bookings from now on.
pub fn diary(book: Workbook, now: Minute) -> Text {
  sessions = book.sessions_after(now)
  var sections = List<Text>()
  for worker, person in book.crew {
    var rows = List<List<Text>>()
    for session in sessions.filter(each => each.worker == worker) {
      rows.push([
        times.day_label(session.span.start),
        session.span.hours_text(),
        step_label(book, session.id),
      ])
    }

    if rows.is_empty() { rows.push(["nothing booked"]) }
    sections.push(section(person.name, rows))
  }

  sections.join("\n")
}

// What the visitor is promised, and when they have to come.
pub fn offer(plan: Workbook, order: Order, now: Minute) -> Text {
  first_new = plan.garments.size - order.garments.size
  garments = plan.garments[first_new..]
  var sections: List<Text> = [
    "{order.customer} departs {times.minute_label(order.departure)}.\n{summary(garments)}\n",
    section("Garments", garments.map(garment => promise_row(plan, garment))),
  ]

  fittings = plan.sessions_after(now).filter(session => {
    session.id.garment >= first_new and plan.step(session.id).kind == :fitting
  })

  if not fittings.is_empty() {
    trips = offers.fitting_times(garments).size.with_noun("appointment", "appointments")
    sections.push(
      section("Fittings, in {trips}", fittings.map(fitting => fitting_row(plan, fitting)))
    )
  }

  sections.join("\n")
}

fn summary(garments: [Garment]) -> Text {
  shipped = garments.count(garment => garment.promise is :ship(_))
  if shipped == 0 { return "Everything can be collected before the flight." }
  if shipped == garments.size {
    return "Any fittings can be finished, but everything has to be shipped."
  }

  "All of the fittings can be finished, but {shipped} of the {garments.size} garments must be shipped."
}

fn promise_row(plan: Workbook, garment: Garment) -> List<Text> {
  var row: List<Text> = [garment.name]
  row.append(match garment.promise {
    :collect(at) => ["collect", times.minute_label(at)]
    :ship(day) => ["ship", times.day_label(day)]
  })

  if garment.maker() is some(maker) { row.push("made by {plan.crew[maker].name}") }
  row
}

fn fitting_row(plan: Workbook, fitting: Session) -> List<Text> {
  [
    times.day_label(fitting.span.start),
    fitting.span.hours_text(),
    "{plan.garments[fitting.id.garment].name}: {plan.step(fitting.id).name}",
    "with {plan.crew[fitting.worker].name}",
  ]
}

pub fn refusal(order: Order, reason: Refusal) -> Text {
  match reason {
    :has_departed => "the departure, {times.minute_label(order.departure)}, has already passed"
    :no_craftsperson(garment, step) => "nobody has the skills and the hours for {garment}: {step}"
    :cannot_be_fitted(garments) => {
      var text = "no way was found to hold every fitting before {order.customer} departs"
      if 0 < garments.size < order.garments.size {
        text.add("\nThe order could be taken without: {garments.join(", ")}")
      }

      text
    }
  }
}

pub fn faults(book: Workbook, found: [Fault]) -> Text {
  "the workbook has {found.size.with_noun("problem", "problems")}"
    + found.map(fault => "\n  {step_label(book, fault.id)} {fault.problem.message}").join("")
}

pub fn unworkable(book: Workbook, reason: Unworkable) -> Text {
  match reason {
    :faults(found) => faults(book, found)
    :no_time_for(id) => "nobody who may do it has time for {step_label(book, id)}"
    :too_much_work =>
      "no way was found to keep all of the promises that are already in the workbook"
  }
}

// The steps of `before` that the plan books differently.
pub fn moves(before: Workbook, plan: Workbook) -> Text {
  var rows = List<List<Text>>()
  for id in before.step_ids().filter(each => before.step(each) != plan.step(each)) {
    rows.push([step_label(before, id), "was", booking_label(before, before.step(id))])
    rows.push(["", "now", booking_label(plan, plan.step(id))])
  }

  if rows.is_empty() { "No existing job moves.\n" } else { section("Jobs that move", rows) }
}

// Who does a step, and when it starts and ends.
fn booking_label(book: Workbook, step: Step) -> Text {
  (some(worker), some(first), some(last)) =
    (step.worker, step.sessions.first(), step.sessions.last()) else return "not booked"
  start = times.minute_label(first.start)
  is_one_day = times.start_of_day(first.start) == times.start_of_day(last.start)
  last_day = if is_one_day { "" } else { "{times.day_label(last.start)} " }
  "{start} to {last_day}{last.end_text()}, {book.crew[worker].name}"
}

fn step_label(book: Workbook, id: StepId) -> Text {
  garment = book.garments[id.garment]
  "{garment.customer}, {garment.name}: {book.step(id).name}"
}

fn section(title: Str, rows: [List<Text>]) -> Text {
  "{title}\n" + unicode.format_table(rows, []).lines().map(line => "  {line}\n").join("")
}
