// Runs a shop for some days, while the tailor edits the workbook by hand between orders.
// `writing.revise` panics on a plan that breaks a rule, so these also show that no edit leads to
// one.
import random { Rng }
import ./helpers { at, random_order, small_shop }
import ./offers
import ./planner
import ./reading
import ./rules
import ./times { Minute }
import ./workbook { PersonId, Session, StepId, Workbook }
import ./writing

type Edit =
  | delete_booking
  | change_day
  | change_worker
  | change_length
  | mark
  | fall_ill
  | lose_skill
  | hasten

fn edited(text: Str, kind: Edit, edit rng: Rng) -> Text {
  var lines: List<Text> = text.lines().map(line => "{line.trim()}")
  keywords: List<Text> = match kind {
    :delete_booking | :change_day | :change_worker | :mark => ["booked"]
    :change_length => ["stage", "alterations"]
    :fall_ill => ["hours"]
    :lose_skill => ["skills"]
    :hasten => ["collect", "ship"]
  }

  positions = List.filled_by(lines.size, index => Size(index))
  index =
    rng.choice(positions.filter(each => keywords.has(lines[each].cut(' ').0))) else return text
  line = copy lines[index]
  (head, tail) = line.cut(',')
  day = "2027-01-{rng.between(7, 12).zero_pad(2)}"
  lines[index] = match kind {
    :delete_booking => ""
    :change_day => "{head}, {day} {line.cut_last(' ').1 else ""}"
    :change_worker => "booked {["Wong", "Chan", "Lee"][rng.below(3)]},{tail else ""}"
    :change_length => with_length(line, rng.between(1, 300))
    :mark => "{line}\n{head.replace("booked", ["begun", "done"][rng.below(2)])}"
    :fall_ill => "{line}\naway {day} {rng.between(9, 12)}:10-{rng.between(13, 18)}:00"
    :lose_skill => "skills {["cutting, fitting", "coats, fitting", "coats, cutting"][rng.below(3)]}"
    :hasten => "collect {day} {rng.between(9, 18)}:00"
  }

  lines.join("\n")
}

fn with_length(line: Str, minutes: Int) -> Text {
  var fields: List<Text> = line.split(',').map(field => "{field}")
  if line.starts_with("stage") {
    fields[1] = "{minutes}m"
  } else {
    fields[0] = "alterations {minutes}m"
  }

  fields.join(",")
}

// The minutes before `now` that each craftsperson was there for, and what they went to.
fn history(book: Workbook, now: Minute) -> Set<(Minute, PersonId, StepId)> {
  var worked = Set<(Minute, PersonId, StepId)>()
  for session in book.sessions_after(0) {
    Session { id, worker, span } = session
    for minute in span.start..min(span.end, now) {
      if not book.crew[worker].away.any(absence => absence.start <= minute < absence.end) {
        worked.add((minute, worker, id))
      }
    }
  }

  worked
}

// The jobs that the plan moves, though it would keep every rule with one left where it was.
fn needless_moves(before: Workbook, plan: Workbook, now: Minute) -> List<StepId> {
  before.step_ids().filter(id => {
    if before.step(id) == plan.step(id) { return false }
    var restored = copy plan
    restored.garments[id.garment].steps[id.step] = before.step(id)
    rules.faults(restored, now).is_empty()
  })
}

// What `replan` saves, or none if it refuses.
fn replanned(text: Str, now: Minute, notice: Int) -> Text? {
  file = reading.read_workbook(text) catch _ { return none }
  plan = planner.replan(file.book, now, notice) catch _ {
    expect not rules.faults(file.book, now).is_empty()
    return none
  }

  expect history(plan, now) == history(file.book, now)
  expect needless_moves(file.book, plan, now) == []
  expect planner.replan(plan, now) == plan
  writing.revise(text, file, none, plan, now)
}

// What `book` saves, or none if it refuses.
fn booked(text: Str, order_text: Str, now: Minute, notice: Int) -> Text? {
  file = reading.read_workbook(text)
  order = reading.read_order(order_text, file)
  settled = planner.replan(file.book, now, notice)
  plan = offers.plan_order(settled, order, now, notice, file.book.unassigned_garments()) catch _ {
    return none
  }

  expect history(plan, now) == history(file.book, now)
  expect needless_moves(file.book, plan, now) == []
  writing.revise(text, file, order, plan, now)
}

// Returns the edits after which `replan` had to mend something, and did.
fn run_shop(edit rng: Rng) -> Set<Edit> {
  var text = copy small_shop, now = at("06 16:00"), mended = Set<Edit>()
  for customer in 0..4 {
    now += rng.below(1200)
    notice = if rng.chance(0.5) { 0 } else { rng.below(15) }
    for _ in 0..3 {
      kind = Edit.all[rng.below(Edit.all.size)]
      var draft = edited(text, kind, edit rng)
      if rng.chance(0.5) {
        draft = edited(draft, Edit.all[rng.below(Edit.all.size)], edit rng)
      }

      saved = replanned(draft, now, notice) else continue
      if saved.trim_end() != draft.trim_end() { mended.add(kind) }

      // Half of the time, the next order finds the workbook still unmended.
      text = if rng.chance(0.5) { saved } else { draft }
    }

    text = booked(text, random_order(customer, edit rng), now, notice)
      else replanned(text, now, notice)
      else text
  }

  mended
}

test "whatever the tailor edits, a plan keeps the rules or is refused" (seed: u16) {
  var rng = random.new(seed)
  _ = run_shop(edit rng)
}

test "a job goes back to its place, though the search for that failed" {
  var rng = random.new(1327)  // The fourth order of this run is the one.
  _ = run_shop(edit rng)
}

test "every kind of edit can be mended" {
  var rng = random.new(1), mended = Set<Edit>()
  for _ in 0..30 { mended.add_all(run_shop(edit rng)) }
  expect mended == Set.of(Edit.all)
}
