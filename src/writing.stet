// Writes a plan into a workbook's text. The tailor's other lines, and comments, stay as they are.
import unicode
import ./guarantees
import ./reading { StepLines, WorkbookFile }
import ./rules
import ./times { Minute }
import ./workbook { Change, Garment, Order, Person, Promise, Step, Workbook }

// The text to save, after a new order or none. It's read back and checked first, so that no slip in
// the planner or in this module can be offered to a customer, or reach the file.
pub fn checked_text(
  text: Str,
  file: WorkbookFile,
  order: Order?,
  plan: Workbook,
  now: Minute,
) -> Text {
  claim read_back(result) == plan
  claim guarantees.is_sound(read_back(result), now)
  claim guarantees.honors(file.book, read_back(result), now)
  claim if order is some(new) { guarantees.serves(new, file.book, read_back(result), now) }

  revised = sound_text(text, file, [], plan, now)
  if not rules.keeps_commitments(file.book, plan, now) { panic("the plan breaks a commitment") }
  if order is some(new) and not rules.fills_order(file.book, plan, new, now) {
    panic("the plan doesn't suit the order")
  }

  revised
}

// The text to save after a rebooking, which is checked in the same way.
pub fn checked_rebooking_text(
  text: Str,
  file: WorkbookFile,
  changes: [Change],
  plan: Workbook,
  now: Minute,
) -> Text {
  claim read_back(result) == plan
  claim guarantees.is_fair_rebooking(changes, file.book, read_back(result), now)

  revised = sound_text(text, file, changes, plan, now)
  if not rules.makes_changes(file.book, plan, changes, now) {
    panic("the plan doesn't suit the changes, or breaks a commitment")
  }

  revised
}

fn sound_text(
  text: Str,
  file: WorkbookFile,
  changes: [Change],
  plan: Workbook,
  now: Minute,
) -> Text {
  claim read_back(result) == plan and guarantees.is_sound(plan, now)

  revised = with_plan(text, file, changes, plan)
  if read_back(revised) != plan { panic("the new workbook differs from the plan") }
  if not rules.faults(plan, now).is_empty() { panic("the plan breaks one of the shop's rules") }
  revised
}

pub fn read_back(text: Str) -> Workbook {
  reading.read_workbook(text).book catch _ { panic("the new workbook can't be read") }
}

fn with_plan(text: Str, file: WorkbookFile, changes: [Change], plan: Workbook) -> Text {
  // For each of the text's lines, the lines that take its place.
  var output: List<List<Text>> = text.lines().map(line => List<Text>.filled(1, line))
  for position, number in file.promise_lines {
    promise = plan.garments[position].promise
    if promise == file.book.garments[position].promise { continue }
    edit line = output[number - 1][0]
    line = reworded(line, promise_text(promise))
  }

  asking = changes.filter(change => change.visitor.maker is not none)
  for position in asking.flat_map(change => change.garments) {
    maker = plan.garments[position].asked_maker else continue
    if file.maker_lines[position] is some(number) { output[number - 1].clear() }
    edit promise = output[file.promise_lines[position] - 1]
    promise.push(reworded(promise[0], "maker {plan.crew[maker].name}"))
  }

  for id in file.book.step_ids() {
    if plan.step(id) == file.book.step(id) { continue }
    StepLines { heading, booked } = file.step_lines[id.garment][id.step]
    for number in booked { output[number - 1].clear() }
    output[heading - 1].append(booked_lines(plan.step(id), plan.crew))
  }

  added = plan.garments[file.book.garments.size..]
  if added.first() is some(garment) { output.push(["", "order {garment.customer}"]) }
  for garment in added { output.push(garment_lines(garment, plan.crew)) }

  newline = if text.contains("\r\n") { "\r\n" } else { "\n" }
  output.flat_map(group => group.map(line => "{line}{newline}")).join("")
}

// Keeps the line's indentation.
fn reworded(line: Str, words: Str) -> Text { line.replace(unicode.trim(line), words) }

fn garment_lines(garment: Garment, crew: [Person]) -> List<Text> {
  var output: List<Text> = ["  garment {garment.name}"]
  if garment.has_one_maker { output.push("    one maker") }
  output.push("    {promise_text(garment.promise)}")
  if garment.asked_maker is some(maker) { output.push("    maker {crew[maker].name}") }
  for step in garment.steps {
    var fields: List<Text> = [times.length_text(step.minutes), step.skill]
    if step.kind == :stage { fields.insert(0, step.name) }
    if step.is_for_anyone { fields.push("anyone") }
    output.push("    {step.kind.name} {fields.join(", ")}")
    output.append(booked_lines(step, crew))
  }

  output
}

fn promise_text(promise: Promise) -> Text {
  match promise {
    :collect(at) => "collect {times.minute_text(at)}"
    :ship(day) => "ship {times.date_text(day)}"
  }
}

fn booked_lines(step: Step, crew: [Person]) -> List<Text> {
  worker = step.worker else panic("every step of a plan has its craftsperson")
  step.sessions.map(span => {
    "      booked {crew[worker].name}, {times.date_text(span.start)} {span.hours_text()}"
  })
}
