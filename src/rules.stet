// Finds where a workbook breaks the shop's rules. This shares no scheduling code with the planner,
// whose answers it judges.
import ./guarantees
import ./times { Minute, Span }
import ./workbook { Change, Garment, Order, Pattern, Person, Step, StepId, Visitor, Workbook }

pub table Problem | message: Str {
  unconfirmed     | "needs one 'booked' line for the whole fitting"
  out_of_order    | "isn't booked in order with the garment's other steps"
  begun_too_soon  | "has begun, but an earlier step isn't done"
  late            | "ends after the garment was promised"
  changed_maker   | "isn't with the garment's maker"
  unskilled       | "is with someone who lacks the skill"
  off_duty        | "is booked outside its craftsperson's hours"
  double_booked   | "has its craftsperson or customer in two places at once"
  short           | "doesn't have all of its minutes booked"
  away            | "is booked while its craftsperson is away"
}

pub data Fault { id: StepId, problem: Problem }

// Lists the first problem of each step that has one.
pub fn faults(book: Workbook, now: Minute) -> List<Fault> {
  claim if result.is_empty() { guarantees.is_sound(book, now) }

  var found = List<Fault>()
  for index, garment in book.garments {
    for step in 0..garment.steps.size {
      id = StepId { garment: index, step }
      if problem_with(book, id, now) is some(problem) { found.push(Fault { id, problem }) }
    }
  }

  found
}

// The garments that are still to be collected, at a time when nobody is at work. No plan can mend
// that, or is hindered by it, so it isn't one of the faults.
pub fn unstaffed_collections(book: Workbook, now: Minute) -> List<Garment> {
  claim if result.is_empty() {
    every garment in book.garments {
      if garment.promise is :collect(at) and now <= at { guarantees.is_open(book.crew, at) }
    }
  }

  book.garments.filter(garment => {
    garment.promise is :collect(at) and now <= at and not is_staffed(book.crew, at)
  })
}

pub fn problem_with(book: Workbook, id: StepId, now: Minute) -> Problem? {
  claim if result is none { guarantees.is_sound_step(book, id.garment, id.step, now) }

  garment = book.garments[id.garment]
  step = garment.steps[id.step]
  if step.kind == :fitting and not is_confirmed(step) { return :unconfirmed }
  if not is_in_order(garment.steps, id.step) { return :out_of_order }
  if step.has_begun(book.crew, now)
      and not garment.steps[..id.step].all(each => each.is_finished(book.crew, now)) {
    return :begun_too_soon
  }

  if step.sessions.any(span => span.end > garment.promise.deadline()) { return :late }
  if not is_with_maker(garment, step) { return :changed_maker }
  if not step.is_finished(book.crew, now) and not has_skill(book.crew, step) { return :unskilled }
  if not is_within_hours(book.crew, step, now) { return :off_duty }
  if overlaps_itself(step.sessions) or is_double_booked(book, id, now) { return :double_booked }

  // These come last, so that `short` hides nothing but lost minutes, and `away` hides nothing.
  if step.minutes_to_book() > 0 { return :short }
  if step.has_lost_minutes(book.crew) { :away } else { none }
}

pub fn is_confirmed(fitting: Step) -> Bool {
  fitting.mark == :done or (fitting.sessions.size == 1 and fitting.minutes_to_book() == 0)
}

fn is_in_order(steps: [Step], position: Size) -> Bool {
  claim if result {
    every earlier in 0..position { guarantees.follows(steps[earlier], steps[position]) }
  }

  (every earlier in 0..position { ends_before(steps[earlier], steps[position]) })
    and every later in position + 1..steps.size { ends_before(steps[position], steps[later]) }
}

fn ends_before(earlier: Step, later: Step) -> Bool {
  claim result == guarantees.follows(earlier, later)

  earlier.sessions.all(first => later.sessions.all(second => first.end <= second.start))
}

fn is_with_maker(garment: Garment, step: Step) -> Bool {
  not garment.needs_maker(step) or step.worker is none or step.worker == garment.rightful_maker()
}

fn has_skill(crew: [Person], step: Step) -> Bool {
  worker = step.worker else return true
  crew[worker].skills.has(step.skill)
}

// Hours change, so what's past isn't held to today's.
fn is_within_hours(crew: [Person], step: Step, now: Minute) -> Bool {
  worker = step.worker else return step.sessions.is_empty()
  step.sessions.all(span => {
    span.end <= now or is_in_shift(crew[worker], Span { ..span, start: max(span.start, now) })
  })
}

fn is_on_duty(person: Person, span: Span) -> Bool {
  claim if result {
    every minute in span.start..span.end { guarantees.is_at_work(person, minute) }
  }

  is_in_shift(person, span) and not person.away.any(absence => absence.overlaps(span))
}

fn is_in_shift(person: Person, span: Span) -> Bool {
  claim if result {
    every minute in span.start..span.end { guarantees.is_in_hours(person, minute) }
  }

  midnight = times.start_of_day(span.start)
  hours = Span { start: span.start - midnight, end: span.end - midnight }
  hours.end <= times.minutes_per_day
    and person.hours[times.weekday(span.start)].any(shift => shift.covers(hours))
}

fn is_double_booked(book: Workbook, id: StepId, now: Minute) -> Bool {
  claim result or guarantees.has_no_clash(book, id.garment, id.step, now)

  own = book.garments[id.garment]
  step = own.steps[id.step]
  if step.sessions.all(span => span.end <= now) { return false }
  any index, garment in book.garments {
    any position, other in garment.steps {
      (index != id.garment or position != id.step)
        and (other.worker == step.worker
          or (step.kind == :fitting
            and other.kind == :fitting
            and garment.customer == own.customer))
        and overlap_after(step.sessions, other.sessions, now)
    }
  }
}

fn overlaps_itself(sessions: [Span]) -> Bool {
  claim result or guarantees.are_in_sequence(sessions)

  any later in 1..sessions.size { sessions[later - 1].end > sessions[later].start }
}

fn overlap_after(these: [Span], those: [Span], now: Minute) -> Bool {
  these.any(a => those.any(b => a.overlaps(b) and a.end > now and b.end > now))
}

// Whether `after` differs from `before` only by new garments, and by work that was free to move or
// had no time yet, and is now booked in the future.
pub fn keeps_commitments(before: Workbook, after: Workbook, now: Minute) -> Bool {
  claim if result { guarantees.honors(before, after, now) }

  after.crew == before.crew
    and after.garments.size >= before.garments.size
    and every index, garment in before.garments {
      keeps_garment(before.crew, garment, after.garments[index], now)
    }
}

fn keeps_garment(crew: [Person], before: Garment, after: Garment, now: Minute) -> Bool {
  claim if result { guarantees.honors_garment(crew, before, after, now) }

  after.promise == before.promise
    and after.asked_maker == before.asked_maker
    and after.steps.size == before.steps.size
    and (every position, step in before.steps {
      keeps_step(crew, step, after.steps[position], now)
    })
    and is_same_garment(crew, before, after, now)
}

fn is_same_garment(crew: [Person], before: Garment, after: Garment, now: Minute) -> Bool {
  claim if result { guarantees.is_same_garment(crew, before, after, now) }

  is_begun = before.steps.any(step => step.has_begun(crew, now))
  after == Garment {
    ..before,
    asked_maker: after.asked_maker,
    promise: after.promise,
    steps: after.steps,
  } and (not is_begun or before.maker() is none or after.maker() == before.maker())
}

fn keeps_step(crew: [Person], before: Step, after: Step, now: Minute) -> Bool {
  claim if result { guarantees.honors_step(crew, before, after, now) }

  if not is_same_work(before, after) { return false }
  if before.kind == :fitting { return after == before }

  // `faults` takes the past on trust, so none of these ways may add to it.
  if not before.has_begun(crew, now) { return is_all_ahead(after, now) }
  if after.worker != before.worker { return false }
  if before.has_lost_minutes(crew) {
    return times.before(after.sessions, now) == before.worked(crew, now)
  }

  if before.minutes_to_book() == 0 { return after == before }

  // Work that has begun and is short of time may be given more.
  before.sessions.all(span => after.sessions.has(span))
    and after.sessions.all(span => now <= span.start or before.sessions.has(span))
}

fn is_all_ahead(step: Step, now: Minute) -> Bool {
  step.mark == :unmarked and step.sessions.all(span => now <= span.start)
}

fn is_same_work(a: Step, b: Step) -> Bool {
  b == Step { ..a, worker: b.worker, sessions: b.sessions }
}

// Whether the plan ends with just what was ordered, at times that the visitor can keep.
pub fn fills_order(before: Workbook, after: Workbook, order: Order, now: Minute) -> Bool {
  claim if result { guarantees.serves(order, before, after, now) }

  after.garments.size == before.garments.size + order.garments.size
    and can_hand_over(after.crew, after.garments[before.garments.size..])
    and every index, wanted in order.garments {
      fills_item(order, wanted, after.crew, after.garments[before.garments.size + index], now)
    }
}

fn fills_item(
  order: Order,
  wanted: Pattern,
  crew: [Person],
  garment: Garment,
  now: Minute,
) -> Bool {
  claim if result { guarantees.is_as_ordered(order, wanted, garment, now) }

  is_made_as(wanted, garment, now)
    and garment.asked_maker == (if wanted.has_one_maker { order.visitor.maker } else { none })
    and suits_visitor(order.visitor, crew, garment, now)
    and not is_shipped_late(garment)
}

fn is_shipped_late(garment: Garment) -> Bool {
  garment.promise is :ship(day)
    and garment.steps.all(step => step.sessions.all(span => span.end <= day))
}

// Whether an order's garments are collected together, after its fittings, from someone at work.
fn can_hand_over(crew: [Person], garments: [Garment]) -> Bool {
  claim if result { guarantees.has_one_collection(crew, garments) }

  garments.all(garment => match garment.promise {
    :collect(at) => is_staffed(crew, at) and garments.all(other => allows_collection(other, at))
    :ship(_) => true
  })
}

// Closing time counts.
pub fn is_staffed(crew: [Person], at: Minute) -> Bool {
  crew.any(person => {
    is_on_duty(person, Span { start: at, end: at + 1 })
      or is_on_duty(person, Span { start: at - 1, end: at })
  })
}

fn allows_collection(garment: Garment, at: Minute) -> Bool {
  if garment.promise is :collect(own) and own != at { return false }
  garment.steps.all(step => step.kind != :fitting or step.sessions.all(span => span.end <= at))
}

fn is_made_as(wanted: Pattern, garment: Garment, now: Minute) -> Bool {
  garment.name == wanted.name
    and garment.has_one_maker == wanted.has_one_maker
    and garment.steps.size == wanted.steps.size
    and every position, step in garment.steps {
      is_same_work(wanted.steps[position], step) and is_all_ahead(step, now)
    }
}

// Whether it's the visitor's garment, and all that's still to come of it is at times that suit
// them.
fn suits_visitor(visitor: Visitor, crew: [Person], garment: Garment, now: Minute) -> Bool {
  claim if result { guarantees.is_at_new_times(visitor, crew, garment, now) }

  is_fair_promise = match garment.promise {
    :collect(at) => now <= at and can_come(visitor, Span { start: at, end: at })
    :ship(day) => now < garment.promise.deadline() and (day <= now or not is_shipped_late(garment))
  }

  garment.customer == visitor.customer and is_fair_promise and garment.steps.all(step => {
    step.kind != :fitting
      or step.has_begun(crew, now)
      or step.sessions.all(span => can_come(visitor, span))
  })
}

fn can_come(visitor: Visitor, span: Span) -> Bool {
  span.end < visitor.departure and visitor.visits.any(visit => visit.covers(span))
}

// Whether the plan gives the named garments times that suit their changes, and keeps every other
// commitment.
pub fn makes_changes(before: Workbook, after: Workbook, changes: [Change], now: Minute) -> Bool {
  claim if result {
    guarantees.changes_only_named(changes, before, after, now) and every change in changes {
      guarantees.suits_change(change, after, now)
        and guarantees.has_asked_makers(change, before, after)
    }
  }

  after.crew == before.crew
    and after.garments.size == before.garments.size
    and changes.all(change => suits_change(change, after, now))
    and changes.all(change => has_asked_makers(change, before, after))
    and every index, garment in before.garments {
      if changes.any(change => change.garments.has(index)) {
        carries_on(before.crew, garment, after.garments[index], now)
      } else {
        keeps_garment(before.crew, garment, after.garments[index], now)
      }
    }
}

fn carries_on(crew: [Person], before: Garment, after: Garment, now: Minute) -> Bool {
  claim if result { guarantees.carries_on(crew, before, after, now) }

  after.steps.size == before.steps.size
    and (every position, step in before.steps {
      if step.has_begun(crew, now) {
        keeps_step(crew, step, after.steps[position], now)
      } else {
        is_same_work(step, after.steps[position]) and is_all_ahead(after.steps[position], now)
      }
    })
    and is_same_garment(crew, before, after, now)
}

fn has_asked_makers(change: Change, before: Workbook, after: Workbook) -> Bool {
  claim if result { guarantees.has_asked_makers(change, before, after) }

  change.garments.all(position => {
    was = before.garments[position]
    asked = if was.has_one_maker { change.visitor.maker } else { none }
    after.garments[position].asked_maker == (asked else was.asked_maker)
  })
}

// Whether the change's garments are all to be collected together, and their times suit it already.
pub fn has_suitable_times(change: Change, book: Workbook, now: Minute) -> Bool {
  claim result == guarantees.has_suitable_times(change, book, now)

  suits_change(change, book, now)
    and change.garments.all(position => book.garments[position].promise is :collect(_))
}

fn suits_change(change: Change, book: Workbook, now: Minute) -> Bool {
  claim if result { guarantees.suits_change(change, book, now) }

  garments = book.garments_at(change.garments)
  can_hand_over(book.crew, garments)
    and garments.all(garment => suits_visitor(change.visitor, book.crew, garment, now))
}
