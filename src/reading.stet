// Reads the files that the tailor writes. README.md describes them.
import unicode
import ./lines { Block, Line, Mistake }
import ./times { Span }
import ./workbook {
  Change, Garment, Kind, Order, Pattern, Person, PersonId, Promise, Step, Visitor, Workbook,
}

// The numbers of a step's own line and of its `booked` lines.
pub data StepLines { heading: Int, booked: List<Int> }

pub data WorkbookFile {
  book: Workbook,
  patterns: List<Pattern>,
  promise_lines: List<Int>,           // By garment.
  maker_lines: List<Int?>,            // By garment.
  step_lines: List<List<StepLines>>,  // By garment, and then by step.
}

const step_keywords: [Str; 3] = ["stage", "fitting", "alterations"]

pub fn read_workbook(text: Str) -> WorkbookFile {
  (stray, blocks) = lines.group(lines.split(text), ["craftsperson", "pattern", "order"])
  if stray.first() is some(line) { fail line.misplaced("craftsperson, pattern or order") }

  var file = WorkbookFile {
    book: Workbook { crew: [], garments: [] },
    patterns: [],
    promise_lines: [],
    maker_lines: [],
    step_lines: [],
  }

  for block in blocks.filter(each => each.heading.keyword == "craftsperson") {
    person = read_person(block)
    if file.book.crew.any(other => is_same_name(other.name, person.name)) {
      fail block.heading.mistake("there's already a craftsperson named {person.name}")
    }

    file.book.crew.push(person)
  }

  for block in blocks.filter(each => each.heading.keyword == "pattern") {
    pattern = read_pattern(block, block.heading.name(), known: [])
    if file.patterns.any(other => is_same_name(other.name, pattern.name)) {
      fail block.heading.mistake("there's already a pattern named '{pattern.name}'")
    }

    file.patterns.push(pattern)
  }

  for block in blocks.filter(each => each.heading.keyword == "order") { file.add_order(block) }

  file
}

pub fn read_order(text: Str, shop: WorkbookFile) -> Order {
  (details, blocks) = split_order(text)
  customer = read_customer(details[0], shop.book)
  visitor = read_visitor(customer, details, shop.book.crew)
  var garments = List<Pattern>()
  for block in blocks {
    name = read_garment_name(block.heading, customer, shop.book.garments)
    if garments.any(other => is_same_name(other.name, name)) {
      fail block.heading.mistake("the order has two garments named '{name}'")
    }

    garments.push(read_pattern(block, name, known: shop.patterns))
  }

  if garments.is_empty() { fail details[0].mistake("an order needs a garment") }
  Order { visitor, garments }
}

// Reads an order file that gives a customer new times, and names garments that they already have.
// The `earlier` changes are to be made along with it.
pub fn read_change(text: Str, book: Workbook, earlier: [Change] = []) -> Change {
  (details, blocks) = split_order(text)
  customer = read_customer(details[0], book)
  if not book.garments.any(garment => garment.customer == customer) {
    fail details[0].mistake("the workbook has no customer named {customer}")
  }

  if earlier.any(other => other.visitor.customer == customer) {
    fail details[0].mistake("there's already a change for {customer}")
  }

  visitor = read_visitor(customer, details, book.crew)
  var garments = List<Size>()
  for block in blocks {
    name = block.heading.name()
    position = book.garments.find_where(each => {
      each.customer == customer and is_same_name(each.name, name)
    }) else fail block.heading.mistake("{customer} has no garment named '{name}'")

    if garments.has(position) {
      fail block.heading.mistake("the change names '{name}' twice")
    }

    if block.body.first() is some(line) {
      fail line.mistake("a change has no lines under a garment")
    }

    garments.push(position)
  }

  if garments.is_empty() { fail details[0].mistake("a change needs a garment") }
  Change { visitor, garments }
}

// Returns the lines before the first garment, which begin with the `order` line, and the garments.
fn split_order(text: Str) -> (List<Line>, List<Block>) {
  (details, blocks) = lines.group(lines.split(text), ["garment"])
  if details.first()?.keyword != "order" {
    fail Mistake { line: 1, message: "an order has to begin with a line such as 'order Mr Okafor'" }
  }

  (details, blocks)
}

// Reads the lines before the first garment, whose `order` line has named the customer.
fn read_visitor(customer: Str, details: [Line], crew: [Person]) -> Visitor {
  maker = read_maker(details, crew)
  [departs] = details.filter(line => line.keyword == "departs")
    else fail details[0].mistake("an order needs one 'departs' line, before its garments")
  departure = times.parse_minute(departs.value) else fail departs.malformed("2027-01-09 23:00")
  var visits = List<Span>()
  for line in details[1..].filter(each => each.keyword != "departs" and not names_maker(each)) {
    if line.keyword != "available" { fail line.misplaced("departs, available or garment") }
    visit = times.parse_span(line.value) else fail line.malformed("2027-01-08 17:00-20:00")
    if visit.end >= departure { fail line.mistake("a visit has to end before the departure") }
    visits.push(visit)
  }

  Visitor { customer, departure, visits: times.merged(visits), maker }
}

// Without steps of its own, it takes those of the known pattern that its name ends with.
fn read_pattern(block: Block, name: Str, known: [Pattern]) -> Pattern {
  for line in block.body {
    if not step_keywords.has(line.keyword) and not asks_for_one_maker(line) {
      fail line.misplaced("one maker, stage, fitting or alterations")
    }
  }

  has_one_maker = is_jacket(name) or block.body.any(asks_for_one_maker)
  (_, steps) = lines.group(block.body.filter(line => not asks_for_one_maker(line)), step_keywords)
  if not steps.is_empty() {
    return Pattern { name, has_one_maker, steps: read_steps(block.heading, steps, crew: []) }
  }

  matching =
    known.filter(each => " {unicode.name_key(name)}".ends_with(" {unicode.name_key(each.name)}"))
  closest = matching.max_by(each => each.name.size)
    else fail block.heading.mistake("'{name}' has no stages, and no pattern to take them from")
  Pattern { name, has_one_maker: has_one_maker or closest.has_one_maker, steps: closest.steps }
}

fn is_same_name(a: Str, b: Str) -> Bool { unicode.name_key(a) == unicode.name_key(b) }

fn read_person(block: Block) -> Person {
  var person = Person { name: block.heading.name(), skills: [], hours: [[]; 7], away: [] }
  for line in block.body {
    match line.keyword {
      "skills" => {
        if line.fields().has("") { fail line.malformed("cutting, coats") }
        person.skills.append(line.fields().map(skill => unicode.name_key(skill)))
      }
      "hours" => add_hours(edit person, line)
      "away" => {
        span = (times.parse_span(line.value) else times.parse_days(line.value))
          else fail line.malformed("2027-01-08 14:00-19:00' or 'away 2027-02-06 to 2027-02-09")
        person.away.push(span)
      }
      else => fail line.misplaced("skills, hours or away")
    }
  }

  for edit shifts in person.hours { shifts = times.merged(shifts) }
  person.away = times.merged(person.away)
  person
}

fn add_hours(edit person: Person, line: Line) {
  malformed = line.malformed("Mon-Sat 09:00-13:00, 14:00-19:00")
  (days, some(shifts)) = line.value.cut(' ') else fail malformed
  weekdays = times.parse_weekdays(days) else fail malformed
  for text in shifts.split(',') {
    shift = times.parse_hours(text) else fail malformed
    for day in weekdays { person.hours[day].push(shift) }
  }
}

fn WorkbookFile.add_order(edit self, order: Block) {
  customer = read_customer(order.heading, @book)
  (stray, garments) = lines.group(order.body, ["garment"])
  if stray.first() is some(line) { fail line.misplaced("garment") }
  for block in garments {
    (details, steps) = lines.group(block.body, step_keywords)
    name = read_garment_name(block.heading, customer, @book.garments)
    has_one_maker = is_jacket(name) or details.any(asks_for_one_maker)
    if not has_one_maker and details.first_where(names_maker) is some(line) {
      fail line.mistake("'{name}' doesn't have one maker, so it can't have a 'maker' line")
    }

    promised = details.filter(line => not asks_for_one_maker(line) and not names_maker(line))
    @book.garments.push(Garment {
      customer,
      name,
      has_one_maker,
      asked_maker: read_maker(details, @book.crew),
      promise: read_promise(block.heading, promised),
      steps: read_steps(block.heading, steps, @book.crew),
    })

    @promise_lines.push(promised[0].number)
    @maker_lines.push(details.first_where(names_maker)?.number)
    @step_lines.push(steps.map(step => StepLines {
      heading: step.heading.number,
      booked: step.body.filter(line => line.keyword == "booked").map(line => line.number),
    }))
  }
}

// Each customer keeps the spelling that came first, so that other code can compare them exactly.
fn read_customer(heading: Line, book: Workbook) -> Text {
  name = heading.name()
  book.garments.first_where(garment => is_same_name(garment.customer, name))?.customer else name
}

fn read_garment_name(heading: Line, customer: Str, others: [Garment]) -> Text {
  name = heading.name()
  if others.any(other => other.customer == customer and is_same_name(other.name, name)) {
    fail heading.mistake("{customer} has already ordered a garment named '{name}'")
  }

  name
}

fn is_jacket(name: Str) -> Bool { name.lower_ascii().contains("jacket") }

fn asks_for_one_maker(line: Line) -> Bool { line.keyword == "one" and line.value == "maker" }

fn names_maker(line: Line) -> Bool { line.keyword == "maker" }

fn read_maker(details: [Line], crew: [Person]) -> PersonId? {
  asked = details.filter(names_maker)
  if asked.get(1) is some(second) { fail second.mistake("there's already a 'maker' line") }
  line = try asked.first()
  find_person(line, line.name(), crew)
}

fn find_person(line: Line, name: Str, crew: [Person]) -> PersonId {
  crew.find_where(person => is_same_name(person.name, name))
    else fail line.mistake("there's no craftsperson named '{name}'")
}

fn read_promise(heading: Line, details: [Line]) -> Promise {
  promises = details.map(line => match line.keyword {
    "collect" =>
      Promise.collect(times.parse_minute(line.value) else fail line.malformed("2027-01-09 15:00"))
    "ship" => Promise.ship(times.parse_date(line.value) else fail line.malformed("2027-01-12"))
    else => fail line.misplaced("collect, ship, one maker or stage")
  })

  [promise] = promises else fail heading.mistake("a garment needs one 'collect' or 'ship' line")
  promise
}

fn read_steps(heading: Line, blocks: [Block], crew: [Person]) -> List<Step> {
  // Each fitting has a stage to wait for, and alterations to reserve after it.
  claim if succeeds {
    result.first()?.kind == :stage and every index, step in result {
      if step.kind == :fitting { result.get(index + 1)?.kind == :alterations }
    }
  }

  if blocks.is_empty() or blocks[0].heading.keyword != "stage" {
    fail heading.mistake("a {heading.keyword} has to begin with a stage")
  }

  var steps = List<Step>(), fittings = 0
  for index, block in blocks {
    invariant steps.size == index
    invariant every done in 0..index { steps[done].kind.name == blocks[done].heading.keyword }
    invariant every done in 0..index {
      if steps[done].kind == :fitting { blocks.get(done + 1)?.heading.keyword == "alterations" }
    }

    is_fitting = block.heading.keyword == "fitting"
    if is_fitting { fittings += 1 }
    var step = read_step(block.heading, fittings)
    for line in block.body { add_progress(edit step, line, crew) }
    if step.mark == :done { step.sessions.clear() }
    step.sessions.sort_by(span => span.start)
    steps.push(step)

    if blocks.get(index + 1) is some(next) and next.heading.keyword == "alterations" {
      if not is_fitting {
        fail next.heading.mistake("alterations have to follow a fitting")
      }
    } else if is_fitting {
      fail block.heading.mistake("a fitting has to be followed by its alterations")
    }
  }

  steps
}

// Fittings and alterations are named by `round`, which counts the garment's fittings so far.
fn read_step(line: Line, round: Int) -> Step {
  claim if succeeds { result.kind.name == line.keyword }

  kind = Kind.from_name(line.keyword) else panic("each step keyword is the name of a kind")
  malformed = line.malformed(if kind == :stage { "baste, 4h, coats" } else { "30m, coats" })
  var fields = line.fields()
  name = if kind == :stage { fields.remove(0) } else { "{kind.name} {round}" }
  is_for_anyone = fields.size == 3 and fields[2] == "anyone"
  if fields.size != 2 and not is_for_anyone { fail malformed }
  if name.is_empty() or fields[1].is_empty() { fail malformed }
  minutes = times.parse_length(fields[0]) else fail malformed
  Step { kind, name, minutes, skill: unicode.name_key(fields[1]), is_for_anyone }
}

fn add_progress(edit step: Step, line: Line, crew: [Person]) {
  var name = line.value
  match line.keyword {
    "booked" => {
      malformed = line.malformed("Chan, 2027-01-07 09:00-13:00")
      (who, some(when)) = line.value.cut_last(',') else fail malformed
      step.sessions.push(times.parse_span(when) else fail malformed)
      name = who
    }
    "begun" => if step.mark != :done { step.mark = :begun }
    "done" => step.mark = :done
    else => fail line.misplaced("booked, begun, done or the next step")
  }

  worker = find_person(line, name, crew)
  if step.worker is some(other) and other != worker {
    fail line.mistake("one person does the whole of a step, and this one is {crew[other].name}'s")
  }

  step.worker = worker
}
