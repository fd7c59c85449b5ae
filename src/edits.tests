// Runs a shop for some days, while the tailor edits the workbook by hand between orders.
// `writing.checked_text` panics on a plan that breaks a rule, so these also show that no edit leads
// to one.
import random { Rng }
import ./helpers { at, clock_at, random_order, small_shop }
import ./offers
import ./replanning
import ./reading
import ./rebooking
import ./rules
import ./times { Minute, ShopTime, Span }
import ./workbook { Change, PersonId, Promise, Session, StepId, Visitor, Workbook }
import ./writing

type Edit =
  | delete_booking
  | change_day
  | change_worker
  | change_length
  | mark
  | fall_ill
  | lose_skill
  | hasten

fn edited(text: Str, kind: Edit, edit rng: Rng) -> Text {
  var lines: List<Text> = text.lines().map(line => "{line.trim()}")
  keywords: List<Text> = match kind {
    :delete_booking | :change_day | :change_worker | :mark => ["booked"]
    :change_length => ["stage", "alterations"]
    :fall_ill => ["hours"]
    :lose_skill => ["skills"]
    :hasten => ["collect", "ship"]
  }

  positions = List.filled_by(lines.size, index => Size(index))
  index =
    rng.choice(positions.filter(each => keywords.has(lines[each].cut(' ').0))) else return text
  line = copy lines[index]
  (head, tail) = line.cut(',')
  day = "2027-01-{rng.between(7, 12).zero_pad(2)}"
  lines[index] = match kind {
    :delete_booking => ""
    :change_day => "{head}, {day} {line.cut_last(' ').1 else ""}"
    :change_worker => "booked {["Wong", "Chan", "Lee"][rng.below(3)]},{tail else ""}"
    :change_length => with_length(line, rng.between(1, 300))
    :mark => "{line}\n{head.replace("booked", ["begun", "done"][rng.below(2)])}"
    :fall_ill => "{line}\naway {day} {rng.between(9, 12)}:10-{rng.between(13, 18)}:00"
    :lose_skill => "skills {["cutting, fitting", "coats, fitting", "coats, cutting"][rng.below(3)]}"
    :hasten => "collect {day} {rng.between(9, 18)}:00"
  }

  lines.join("\n")
}

// Half of the time, gives one of the jackets a new `maker` line.
fn with_random_maker(text: Str, edit rng: Rng) -> Text {
  file = reading.read_workbook(text) catch _ { return text }
  position = rng.below(file.book.garments.size)
  if not file.book.garments[position].has_one_maker or rng.chance(0.5) { return text }
  var lines: List<Text> = text.lines().map(line => "{line}")
  if file.maker_lines[position] is some(number) { lines[number - 1] = "" }
  lines[file.promise_lines[position] - 1].insert(0, random_maker_line(edit rng))
  lines.join("\n")
}

fn random_maker_line(edit rng: Rng) -> Text { "maker {["Chan", "Lee"][rng.below(2)]}\n" }

fn with_length(line: Str, minutes: Int) -> Text {
  var fields: List<Text> = line.split(',').map(field => "{field}")
  if line.starts_with("stage") {
    fields[1] = "{minutes}m"
  } else {
    fields[0] = "alterations {minutes}m"
  }

  fields.join(",")
}

// The minutes before `now` that each craftsperson was there for, and what they went to.
fn history(book: Workbook, now: Minute) -> Set<(Minute, PersonId, StepId)> {
  var worked = Set<(Minute, PersonId, StepId)>()
  for session in book.sessions_after(0) {
    Session { id, worker, span } = session
    for minute in span.start..min(span.end, now) {
      if not book.crew[worker].away.any(absence => absence.start <= minute < absence.end) {
        worked.add((minute, worker, id))
      }
    }
  }

  worked
}

// The jobs that the plan moves, though it would keep every rule with one left where it was.
fn needless_moves(before: Workbook, plan: Workbook, now: Minute) -> List<StepId> {
  before.step_ids().filter(id => {
    if before.step(id) == plan.step(id) { return false }
    var restored = copy plan
    restored.garments[id.garment].steps[id.step] = before.step(id)
    rules.faults(restored, now).is_empty()
  })
}

// What `replan` saves, or none if it refuses.
fn replanned(text: Str, clock: ShopTime) -> Text? {
  now = clock.now
  file = reading.read_workbook(text) catch _ { return none }
  plan = replanning.replan(file.book, clock) catch _ {
    expect not rules.faults(file.book, now).is_empty()
    return none
  }

  expect history(plan, now) == history(file.book, now)
  expect needless_moves(file.book, plan, now) == []
  expect replanning.replan(plan, ShopTime { now }) == plan
  writing.checked_text(text, file, none, plan, now)
}

// What `book` saves, or none if it refuses.
fn booked(text: Str, order_text: Str, clock: ShopTime) -> Text? {
  now = clock.now
  file = reading.read_workbook(text)
  order = reading.read_order(order_text, file)
  settled = replanning.replan(file.book, clock)
  plan = offers.plan_order(settled, order, clock, file.book.unassigned_garments()) catch _ {
    return none
  }

  expect history(plan, now) == history(file.book, now)
  expect needless_moves(file.book, plan, now) == []
  writing.checked_text(text, file, order, plan, now)
}

// Returns the edits after which `replan` had to mend something, and did.
fn run_shop(edit rng: Rng, asks_for_makers: Bool = false) -> Set<Edit> {
  var text = copy small_shop, now = at("06 16:00"), mended = Set<Edit>()
  for customer in 0..4 {
    now += rng.below(1200)
    clock = ShopTime { now, notice: if rng.chance(0.5) { 0 } else { rng.below(15) } }
    for _ in 0..3 {
      kind = Edit.all[rng.below(Edit.all.size)]
      var draft = edited(text, kind, edit rng)
      if rng.chance(0.5) {
        draft = edited(draft, Edit.all[rng.below(Edit.all.size)], edit rng)
      }

      if asks_for_makers { draft = with_random_maker(draft, edit rng) }
      saved = replanned(draft, clock) else continue
      if saved.trim_end() != draft.trim_end() { mended.add(kind) }

      // Half of the time, the next order finds the workbook still unmended.
      text = if rng.chance(0.5) { saved } else { draft }
    }

    var order = random_order(customer, edit rng)
    if asks_for_makers and rng.chance(0.5) {
      order = order.replace("departs", "{random_maker_line(edit rng)}departs")
    }

    text = booked(text, order, clock) else replanned(text, clock) else text
  }

  mended
}

test "whatever the tailor edits, a plan keeps the rules or is refused" (seed: u16) {
  var rng = random.new(seed)
  _ = run_shop(edit rng)
}

test "every kind of edit can be mended" {
  var rng = random.new(1), mended = Set<Edit>()
  for _ in 0..30 { mended.add_all(run_shop(edit rng)) }
  expect mended == Set.of(Edit.all)
}

// New times for some of a customer's garments. Their departure may have passed.
fn random_change(book: Workbook, customer: Str, edit rng: Rng) -> Change {
  var text = "order {customer}\ndeparts 2027-01-13 06:00\n"
  if rng.chance(0.1) {
    text = text.replace("01-13", "01-06")
  } else {
    for _ in 0..rng.between(1, 8) {
      hour = rng.between(8, 14)
      date = "2027-01-{rng.between(7, 12).zero_pad(2)}"
      text.add("available {date} {hour}:{rng.between(10, 59)}-{hour + rng.between(1, 9)}:07\n")
    }
  }

  var names = book.garments.filter(each => each.customer == customer).map(each => "{each.name}")
  rng.shuffle(edit names)
  for name in names[..rng.between(1, names.size)] { text.add("garment {name}\n") }
  reading.read_change(text, book)
}

// A change for all of the customer's garments, which lets them come at any time.
fn open_change(book: Workbook, customer: Str) -> Change {
  positions = List.filled_by(book.garments.size, index => Size(index))
  Change {
    visitor: Visitor {
      customer,
      departure: at("31 00:00"),
      visits: [Span { start: at("01 00:00"), end: at("30 00:00") }],
    },
    garments: positions.filter(each => book.garments[each].customer == customer),
  }
}

// The lines that these changes have to leave alone.
fn other_lines(text: Str, changes: [Change]) -> List<Text> {
  var rewritten: List<Text> = ["booked", "collect", "ship"]
  if changes.any(change => change.visitor.maker is not none) { rewritten.push("maker") }
  text.lines().map(line => "{line}").filter(line => {
    not line.is_blank() and not rewritten.has(line.trim().cut(' ').0)
  })
}

type Ending = saved | unmet | others_to_ring | for_the_tailor

// Saves the changes in `text`, if they can be made.
fn rebook(edit text: Text, changes: [Change], clock: ShopTime) -> Ending {
  now = clock.now
  file = reading.read_workbook(text)
  plan = rebooking.plan_changes(file.book, changes, clock) catch e {
    replanning.Unworkable(reason) = e else return :unmet
    expect not rules.faults(file.book, now).is_empty()
    listed = rebooking.who_gives_way(file.book, changes, reason, now)
    if reason is :faults(_) { return :for_the_tailor }

    // It's enough to ring those who are listed.
    expect not listed.is_empty()
    aside =
      (changes + listed.map(name => open_change(file.book, name))).flat_map(each => each.garments)
    _ = replanning.replan(
      file.book.with_asked_makers(changes).without_unbegun_work(aside, now),
      clock,
    )
    return :others_to_ring
  }

  expect history(plan, now) == history(file.book, now)
  expect needless_moves(file.book, plan, now)
    .all(id => changes.any(change => change.garments.has(id.garment)))
  saved = writing.checked_rebooking_text(text, file, changes, plan, now)
  expect other_lines(saved, changes) == other_lines(text, changes)
  text = saved
  :saved
}

// Takes three orders, and then rebooks customers between edits. Returns how the rebookings ended.
fn run_rebookings(edit rng: Rng, asks_for_makers: Bool = false) -> Set<Ending> {
  var text = copy small_shop, now = at("06 16:00"), endings = Set<Ending>()
  for customer in 0..3 {
    text = booked(text, random_order(customer, edit rng), ShopTime { now }) else text
  }

  for _ in 0..5 {
    now += rng.below(1500)
    clock = ShopTime { now, notice: if rng.chance(0.5) { 0 } else { rng.below(15) } }
    var draft = copy text
    for _ in 0..rng.below(3) {
      draft = edited(
        draft,
        if rng.chance(0.5) { :fall_ill } else { Edit.all[rng.below(Edit.all.size)] },
        edit rng,
      )
    }

    if asks_for_makers { draft = with_random_maker(draft, edit rng) }
    book = reading.read_workbook(draft).book catch _ { continue }
    var customers = Set.of(book.garments.map(garment => "{garment.customer}")).keys()
    rng.shuffle(edit customers)

    var changes = List<Change>()
    for customer in customers[..rng.between(1, customers.size)] {
      changes.push(
        if rng.chance(0.3) {
          open_change(book, customer)
        } else {
          random_change(book, customer, edit rng)
        }
      )
    }

    for edit change in changes {
      if asks_for_makers and rng.chance(0.3) { change.visitor.maker = rng.below(book.crew.size) }
    }

    ending = rebook(edit draft, changes, clock)
    if ending == :saved { text = draft }
    endings.add(ending)
  }

  endings
}

test "whatever the tailor edits, a rebooking keeps the rules or is refused" (seed: u16) {
  set_time_limit(120s)
  var rng = random.new(seed)
  _ = run_rebookings(edit rng)
}

test "the generated rebookings end in every way" {
  set_time_limit(120s)
  var rng = random.new(1), endings = Set<Ending>()
  for _ in 0..30 { endings.add_all(run_rebookings(edit rng)) }
  expect endings == Set.of(Ending.all)
}

test "whoever is asked for, a plan or a rebooking keeps the rules or is refused" (seed: u16) {
  set_time_limit(120s)
  var rng = random.new(seed)
  _ = run_shop(edit rng, asks_for_makers: true)
  _ = run_rebookings(edit rng, asks_for_makers: true)
}

// When the change's garments are fitted and handed over.
fn agreed_times(book: Workbook, change: Change) -> List<(Promise, List<Span>)> {
  book.garments_at(change.garments).map(garment => {
    (
      garment.promise,
      garment.steps.filter(step => step.kind == :fitting).flat_map(step => step.sessions),
    )
  })
}

// Changes that suit the times of each customer who's to collect everything, in a random order.
fn suitable_changes(book: Workbook, now: Minute, edit rng: Rng) -> List<Change> {
  var changes = Set.of(book.garments.map(garment => "{garment.customer}"))
    .keys()
    .map(name => open_change(book, name))
  changes.retain(change => book.garments_at(change.garments).all(garment => {
    garment.promise is :collect(time) and now <= time and rules.is_staffed(book.crew, time)
  }))

  rng.shuffle(edit changes)
  changes
}

fn crowded_shop(edit rng: Rng) -> Text {
  var text = copy small_shop
  for customer in 0..6 {
    text = booked(text, random_order(customer, edit rng), clock_at("07 09:00")) else text
  }

  text
}

test "customers whose times all suit and can be kept keep them, in any order" (seed: u16) {
  set_time_limit(120s)
  var rng = random.new(seed)
  text = crowded_shop(edit rng)
  for kind in [none, some(Edit.fall_ill), some(Edit.change_length)] {
    book = reading.read_workbook(kind.map(each => edited(text, each, edit rng)) else text).book
    now = at("07 09:00") + rng.below(300)
    clock = ShopTime { now, notice: rng.below(2) * rng.below(15) }
    if not replanning.is_workable(book, now) { continue }

    changes = suitable_changes(book, now, edit rng)
    plan = rebooking.plan_changes(book, changes, clock)
    expect rules.faults(plan, now) == [] and rules.makes_changes(book, plan, changes, now)
    for change in changes {
      expect agreed_times(plan, change) == agreed_times(book, change)
    }

    if rules.faults(book, now).is_empty() { expect plan == book }
  }
}

test "nobody gives way to a customer who could collect as much without that" (seed: u16) {
  set_time_limit(120s)
  var rng = random.new(seed)
  book = reading.read_workbook(crowded_shop(edit rng)).book
  now = at("07 09:00") + rng.below(300)
  clock = ShopTime { now, notice: rng.below(2) * rng.below(15) }
  var changes = suitable_changes(book, now, edit rng)
  place = rng.below(changes.size)
  mover = random_change(book, changes[place].visitor.customer, edit rng)
  changes[place] = mover

  // Alone, the mover has to go around everyone else's times.
  alone = rebooking.plan_changes(book, [mover], clock) catch _ { return }
  collected = alone.garments_at(mover.garments).map(each => each.promise is :collect(_))
  plan = rebooking.plan_changes(book, changes, clock) catch e {
    // Someone who rightly gave way may have no other time.
    if collected.has(false) { return }
    fail e
  }

  expect rules.faults(plan, now) == [] and rules.makes_changes(book, plan, changes, now)
  if plan.garments_at(mover.garments).map(each => each.promise is :collect(_)) > collected {
    return
  }

  for change in changes.filter(each => each != mover) {
    expect agreed_times(plan, change) == agreed_times(book, change)
  }
}
