// What the commands print.
import unicode
import ./rules { Fault }
import ./times { Minute }
import ./workbook { StepId, Workbook }

// Each craftsperson's bookings from now on.
pub fn diary(book: Workbook, now: Minute) -> Text {
  sessions = book.sessions_after(now)
  var sections = List<Text>()
  for worker, person in book.crew {
    var rows = List<List<Text>>()
    for session in sessions.filter(each => each.worker == worker) {
      rows.push([
        times.day_label(session.span.start),
        session.span.hours_text(),
        step_label(book, session.id),
      ])
    }

    if rows.is_empty() { rows.push(["nothing booked"]) }
    sections.push(section(person.name, rows))
  }

  sections.join("\n")
}

pub fn faults(book: Workbook, found: [Fault]) -> Text {
  "the workbook has {found.size.with_noun("problem", "problems")}"
    + found.map(fault => "\n  {step_label(book, fault.id)} {fault.problem.message}").join("")
}

fn step_label(book: Workbook, id: StepId) -> Text {
  garment = book.garments[id.garment]
  "{garment.customer}, {garment.name}: {book.step(id).name}"
}

fn section(title: Str, rows: [List<Text>]) -> Text {
  "{title}\n" + unicode.format_table(rows, []).lines().map(line => "  {line}\n").join("")
}
