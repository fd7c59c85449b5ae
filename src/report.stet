// What the commands print.
import unicode
import ./guarantees
import ./offers { Refusal }
import ./replanning { Unworkable }
import ./rules { Fault }
import ./times { Minute }
import ./workbook { Change, Garment, Order, PersonId, Session, Step, StepId, Visitor, Workbook }

// Each craftsperson's bookings from now on.
pub fn diary(book: Workbook, now: Minute) -> Text {
  sessions = book.sessions_after(now)
  var sections = List<Text>()
  for worker, person in book.crew {
    var rows = List<List<Text>>()
    for session in sessions.filter(each => each.worker == worker) {
      rows.push([
        times.day_label(session.span.start),
        session.span.hours_text(),
        step_label(book, session.id),
      ])
    }

    if rows.is_empty() { rows.push(["nothing booked"]) }
    sections.push(section(person.name, rows))
  }

  sections.join("\n")
}

// What the visitor is promised, and when they have to come. Only a change has garments `left_out`.
pub fn offer(plan: Workbook, change: Change, now: Minute, left_out: [Garment] = []) -> Text {
  claim result.contains(summary(plan.garments_at(change.garments), left_out))
  claim result.contains(warning(left_out, change.visitor.departure))
  claim result.contains(columns(promise_rows(plan, change.garments)))
  claim fittings(plan, change.garments, now).is_empty()
    or result.contains(columns(fitting_rows(plan, fittings(plan, change.garments, now))))

  garments = plan.garments_at(change.garments)
  var text = "{change.visitor.customer} departs {times.minute_label(change.visitor.departure)}.\n"
  add(edit text, summary(garments, left_out))
  add(edit text, warning(left_out, change.visitor.departure))
  add(edit text, "\n\nGarments\n")
  add(edit text, columns(promise_rows(plan, change.garments)))

  booked = fittings(plan, change.garments, now)
  if not booked.is_empty() {
    trips =
      offers.appointments(plan.crew, garments, now).size.with_noun("appointment", "appointments")
    add(edit text, "\nFittings, in {trips}\n")
    add(edit text, columns(fitting_rows(plan, booked)))
  }

  text
}

// `Text.add`, with the facts that a proof needs to follow a part into the whole report.
fn add(edit text: Text, part: Str) {
  claim text.contains(part)
  claim every earlier: Text {
    if (old text).contains(earlier) { text.contains(earlier) }
  }

  text.add(part)
}

const all_collected = "Everything can be collected before the flight."
const named_collected = "The named garments can be collected before the flight."

fn summary(garments: [Garment], left_out: [Garment]) -> Text {
  spec is_collected = every garment in garments { garment.promise is :collect(_) }
  claim (result == all_collected) == (is_collected and left_out.is_empty())
  claim (result == named_collected) == (is_collected and not left_out.is_empty())

  shipped = garments.count(garment => garment.promise is :ship(_))
  if shipped == 0 {
    return if left_out.is_empty() { all_collected } else { named_collected }
  }

  if shipped == garments.size {
    return "Any fittings can be finished, but everything has to be shipped."
  }

  "All of the fittings can be finished, but {shipped} of the {garments.size} garments must be shipped."
}

fn unnamed_garments(plan: Workbook, change: Change) -> List<Garment> {
  claim every garment: Garment {
    result.has(garment) == any index, each in plan.garments {
      each == garment
        and garment.customer == change.visitor.customer
        and not change.garments.has(index)
    }
  }

  var unnamed = List<Garment>()
  for index, garment in plan.garments {
    if garment.customer == change.visitor.customer and not change.garments.has(index) {
      unnamed.push(garment)
    }
  }

  unnamed
}

// The line that follows the summary, if there is one.
fn warning(left_out: [Garment], departure: Minute) -> Text {
  claim every garment in left_out {
    if guarantees.misses_flight(garment, departure) { result.contains(garment.name) }
  }

  var text = ""
  for garment in left_out {
    if not needs_customer_from(garment, departure) { continue }
    add(
      edit text,
      if text.is_empty() {
        "\nNot in this change, and still booked after the flight: "
      } else {
        ", "
      },
    )
    add(edit text, garment.name)
  }

  text
}

fn needs_customer_from(garment: Garment, time: Minute) -> Bool {
  (garment.promise is :collect(at) and at >= time)
    or garment.steps.any(
      step => step.kind == :fitting and step.sessions.any(span => span.end >= time)
    )
}

fn promise_rows(plan: Workbook, wanted: [Size]) -> List<List<Text>> {
  // Each of the visitor's garments has one row, with its own name and promise.
  claim result.size == wanted.size
  claim every index, row in result {
    garment = plan.garments[wanted[index]]
    row.size >= 3 and row[0] == garment.name and match garment.promise {
      :collect(at) => row[1] == "collect" and row[2] == times.minute_label(at)
      :ship(day) => row[1] == "ship" and row[2] == times.day_label(day)
    }
  }

  wanted.map(position => promise_row(plan, plan.garments[position]))
}

fn promise_row(plan: Workbook, garment: Garment) -> List<Text> {
  var row: List<Text> = [garment.name]
  row.append(match garment.promise {
    :collect(at) => ["collect", times.minute_label(at)]
    :ship(day) => ["ship", times.day_label(day)]
  })

  if garment.maker() is some(maker) { row.push("made by {plan.crew[maker].name}") }
  row
}

fn fittings(plan: Workbook, wanted: [Size], now: Minute) -> List<Session> {
  // The visitor is told of every fitting of these garments that's still to come, and of nothing
  // else.
  claim every session: Session {
    result.has(session)
      == (guarantees.is_coming(plan, session, now)
        and wanted.has(session.id.garment)
        and plan.garments[session.id.garment].steps[session.id.step].kind == :fitting
        and not guarantees.is_begun(
          plan.crew,
          plan.garments[session.id.garment].steps[session.id.step],
          now,
        ))
  }

  plan.sessions_after(now).filter(session => {
    wanted.has(session.id.garment) and plan.step(session.id).is_fitting_to_come(plan.crew, now)
  })
}

fn fitting_rows(plan: Workbook, booked: [Session]) -> List<List<Text>> {
  // Each fitting has one row, with its own day, hours and garment.
  claim result.size == booked.size
  claim every index, row in result {
    Session { id, span, .. } = booked[index]
    row.size >= 3
      and row[0] == times.day_label(span.start)
      and row[1] == span.hours_text()
      and row[2].starts_with(plan.garments[id.garment].name)
  }

  booked.map(fitting => [
    times.day_label(fitting.span.start),
    fitting.span.hours_text(),
    "{plan.garments[fitting.id.garment].name}: {plan.step(fitting.id).name}",
    "with {plan.crew[fitting.worker].name}",
  ])
}

pub fn order_refusal(book: Workbook, order: Order, reason: Refusal) -> Text {
  obstacle(order.visitor, reason, asked_for(book, [order.visitor.maker]))
    + advice("The order could be taken without", reason, order.garments.size)
}

pub fn change_refusal(book: Workbook, change: Change, reason: Refusal) -> Text {
  makers = book.garments_at(change.garments).map(each => change.visitor.maker else each.asked_maker)

  // A garment that's only left out of a change would stay booked.
  obstacle(change.visitor, reason, asked_for(book, makers))
    + advice("The rest could be fitted if these were cancelled", reason, change.garments.size)
}

fn obstacle(visitor: Visitor, reason: Refusal, makers: Str) -> Text {
  match reason {
    :has_departed => "the departure, {times.minute_label(visitor.departure)}, has already passed"
    :begun_with_another(garment, maker) =>
      "{visitor.customer}, {garment} is begun, and has to stay with {maker}{makers}"
    :no_craftsperson(garment, step) =>
      "nobody has the skills and the hours for {garment}: {step}{makers}"
    :cannot_be_fitted(_) =>
      "no way was found to hold every fitting before {visitor.customer} departs{makers}"
  }
}

// A line on the garments that are in the way, if the rest of those `asked` for could be fitted.
fn advice(words: Str, reason: Refusal, asked: Size) -> Text {
  :cannot_be_fitted(garments) = reason else return ""
  if 0 < garments.size < asked { "\n{words}: {garments.join(", ")}" } else { "" }
}

// What a message ends with, if any makers were asked for.
fn asked_for(book: Workbook, makers: [PersonId?]) -> Text {
  names = Set.of(makers).filter_map(maker => maker.map(id => "{book.crew[id].name}"))
  if names.is_empty() { return "" }
  " ({if names.size == 1 { "maker" } else { "makers" }} asked for: {names.join(", ")})"
}

pub fn problems(book: Workbook, faults: [Fault], unstaffed: [Garment], now: Minute) -> Text {
  var found = faults.map(fault => fault_text(book, fault, now))
  for garment in unstaffed {
    when = times.minute_label(garment.promise.deadline())
    found.push("{garment_label(garment)}: nobody is at work for the collection on {when}")
  }

  "the workbook has {found.size.with_noun("problem", "problems")}"
    + found.map(problem => "\n  {problem}").join("")
}

fn fault_text(book: Workbook, fault: Fault, now: Minute) -> Text {
  var text = "{step_label(book, fault.id)} {fault.problem.message}"
  if fault.problem != :changed_maker { return text }
  garment = book.garments[fault.id.garment]
  if garment.is_begun_with_another(book.crew, now) {
    text.add(", and a begun garment can't change hands")
  }

  text + asked_for(book, [garment.asked_maker])
}

pub fn unworkable(book: Workbook, reason: Unworkable, now: Minute) -> Text {
  match reason {
    :faults(found) => problems(book, found, [], now)
    :no_time_for(id) => "nobody who may do it has time for {step_label(book, id)}"
      + asked_for(book, [book.garments[id.garment].asked_maker])
    :too_much_work => {
      unfinished = book.garments.filter(garment => {
        not garment.steps.all(step => step.is_finished(book.crew, now))
      })

      "no way was found to keep all of the promises that are already in the workbook"
        + asked_for(book, unfinished.map(garment => garment.asked_maker))
    }
  }
}

// The lines that end a refusal, for the customers to ring.
pub fn calls(customers: [Text]) -> Text {
  customers.map(customer => "\nRebook: {customer}").join("")
}

// Each rebooked customer's part, and then the moves of the garments that weren't named.
pub fn rebooking(before: Workbook, plan: Workbook, changes: [Change], now: Minute) -> Text {
  claim every change in changes {
    result.contains(offer(plan, change, now, unnamed_garments(plan, change)))
  }

  claim result.contains(moves(before, plan, changes))

  // Nobody flies without a garment, or misses its fitting, and finds no word of it here.
  claim every change in changes {
    every index, garment in plan.garments {
      if garment.customer == change.visitor.customer
          and not change.garments.has(index)
          and guarantees.misses_flight(garment, change.visitor.departure) {
        result.contains(garment.name)
      }
    }
  }

  var text = ""
  for change in changes {
    add(edit text, offer(plan, change, now, unnamed_garments(plan, change)))
    add(edit text, "\n")
  }

  add(edit text, moves(before, plan, changes))
  text
}

const nothing_moves = "No existing job moves.\n"

// The steps of `before` that the plan books differently, in garments that no change names.
pub fn moves(before: Workbook, plan: Workbook, changes: [Change] = []) -> Text {
  claim (result == nothing_moves) == every id: StepId {
    if guarantees.has_step(before, id) and not guarantees.is_named(changes, id.garment) {
      guarantees.is_unmoved(before, plan, id)
    }
  }

  var rows = List<List<Text>>()
  moved = before.step_ids().filter(id => {
    before.step(id) != plan.step(id) and not changes.any(change => change.garments.has(id.garment))
  })

  for id in moved {
    rows.push([step_label(before, id), "was", booking_label(before, before.step(id))])
    rows.push(["", "now", booking_label(plan, plan.step(id))])
  }

  if rows.is_empty() { nothing_moves } else { section("Jobs that move", rows) }
}

// Who does a step, and when it starts and ends.
fn booking_label(book: Workbook, step: Step) -> Text {
  (some(worker), some(first), some(last)) =
    (step.worker, step.sessions.first(), step.sessions.last()) else return "not booked"
  start = times.minute_label(first.start)
  is_one_day = times.start_of_day(first.start) == times.start_of_day(last.start)
  last_day = if is_one_day { "" } else { "{times.day_label(last.start)} " }
  "{start} to {last_day}{last.end_text()}, {book.crew[worker].name}"
}

fn garment_label(garment: Garment) -> Text { "{garment.customer}, {garment.name}" }

fn step_label(book: Workbook, id: StepId) -> Text {
  "{garment_label(book.garments[id.garment])}: {book.step(id).name}"
}

fn section(title: Str, rows: [List<Text>]) -> Text { "{title}\n{columns(rows)}" }

fn columns(rows: [List<Text>]) -> Text {
  unicode.format_table(rows, []).lines().map(line => "  {line}\n").join("")
}
