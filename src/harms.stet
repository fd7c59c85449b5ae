// What must never happen to a customer, worded from their side and not from the rules. Each is
// proved from the guarantees, so it fails if one of those is loosened.
import ./guarantees { holds, honors, is_away, is_fair_change, is_fair_rebooking, is_sound, serves }
import ./workbook { Change, Garment, Order, PersonId, Step, Workbook }

spec fn is_booked_at(step: Step, minute: Int) -> Bool {
  any span in step.sessions { span.start <= minute < span.end }
}

// Whether the step had this minute, and its craftsperson wasn't away for it.
spec fn is_attended(book: Workbook, step: Step, minute: Int) -> Bool {
  is_booked_at(step, minute) and not is_away(book.crew, step, minute)
}

// No change counts a minute as worked that wasn't, forgets one that was, or credits it to someone
// else.
pub proof fn the_past_is_never_rewritten(
  before: Workbook,
  after: Workbook,
  now: Int,
  garment: Size,
  position: Size,
  minute: Int,
) {
  require honors(before, after, now), minute < now
  require garment < before.garments.size and position < before.garments[garment].steps.size

  spec was = before.garments[garment].steps[position]
  spec step = after.garments[garment].steps[position]
  claim if is_booked_at(step, minute) { is_booked_at(was, minute) }
  claim is_attended(after, step, minute) == is_attended(before, was, minute)
  claim if is_attended(before, was, minute) { step.worker == was.worker }

  prove is_booked_at(step, minute) == holds(step.sessions, minute)
}

// Someone who comes for a fitting stays for one unbroken stretch, and finds the garment ready: all
// of the work before it has had its minutes, and none of the work after it has started.
pub proof fn no_trip_is_wasted(book: Workbook, now: Int, garment: Size, fitting: Size, work: Size) {
  require is_sound(book, now), garment < book.garments.size
  require fitting < book.garments[garment].steps.size, work < book.garments[garment].steps.size
  require book.garments[garment].steps[fitting] is Step { kind: :fitting, mark: :unmarked, .. }

  spec appointment = book.garments[garment].steps[fitting]
  spec step = book.garments[garment].steps[work]
  claim appointment.sessions is [visit]
    and visit.end - visit.start >= appointment.minutes
    and (step.mark == :done or step.sessions.sum(span => span.end - span.start) >= step.minutes)
    and (work >= fitting or every span in step.sessions { span.end <= visit.start })
    and (work <= fitting or every span in step.sessions { visit.end <= span.start })
}

// A garment isn't passed as ready on the strength of time when its craftsperson was away: the
// sittings that make up a step's minutes are clear of all of their absences, however long ago.
pub proof fn nobody_sews_while_away(book: Workbook, now: Int, garment: Size, position: Size) {
  require is_sound(book, now), garment < book.garments.size
  require position < book.garments[garment].steps.size

  spec step = book.garments[garment].steps[position]
  claim step.mark == :done or step.sessions.sum(span => span.end - span.start) >= step.minutes
  claim every worker, person in book.crew {
    every absence in person.away {
      every minute in absence.start..absence.end {
        step.worker != worker or not is_booked_at(step, minute)
      }
    }
  }
}

// A customer who has asked for no change comes and collects just when they were told to.
pub proof fn nobody_else_is_let_down(
  changes: [Change],
  before: Workbook,
  after: Workbook,
  now: Int,
  garment: Size,
) {
  require is_fair_rebooking(changes, before, after, now), garment < before.garments.size
  require every change in changes { change.visitor.customer != before.garments[garment].customer }

  claim after.garments[garment].promise == before.garments[garment].promise
  claim every position, step in before.garments[garment].steps {
    if step.kind == :fitting { after.garments[garment].steps[position] == step }
  }
}

// A rebooked customer isn't expected for a fitting that was still to come, or for their collection,
// at a time that has passed or once their plane has left.
pub proof fn no_flight_is_missed(
  changes: [Change],
  before: Workbook,
  after: Workbook,
  now: Int,
  change: Change,
  garment: Size,
  position: Size,
) {
  require is_fair_rebooking(changes, before, after, now)
  require changes.has(change), change.garments.has(garment), garment < before.garments.size
  require position < before.garments[garment].steps.size

  spec was = before.garments[garment].steps[position]
  claim if after.garments[garment].promise is :collect(at) { now <= at < change.visitor.departure }
  claim if was.kind == :fitting and not guarantees.is_begun(before.crew, was, now) {
    after.garments[garment].steps[position].sessions is [visit]
      and now <= visit.start
      and visit.end < change.visitor.departure
  }
}

// Nor does a rebooking rewrite the past, whichever garments it names.
pub proof fn no_work_is_lost_by_rebooking(
  changes: [Change],
  before: Workbook,
  after: Workbook,
  now: Int,
  garment: Size,
  position: Size,
  minute: Int,
) {
  require is_fair_rebooking(changes, before, after, now), minute < now
  require garment < before.garments.size and position < before.garments[garment].steps.size

  spec was = before.garments[garment].steps[position]
  spec step = after.garments[garment].steps[position]
  claim if is_booked_at(step, minute) { is_booked_at(was, minute) }
  claim is_attended(after, step, minute) == is_attended(before, was, minute)
  claim if is_attended(before, was, minute) { step.worker == was.worker }

  prove is_booked_at(step, minute) == holds(step.sessions, minute)
}

// Whether nobody else has a hand in it, but for fittings and the steps that anyone may do.
spec fn is_made_only_by(garment: Garment, maker: PersonId) -> Bool {
  every step in garment.steps {
    if step.worker is some(worker) and worker != maker {
      step.kind == :fitting or step.is_for_anyone
    }
  }
}

// A customer who orders from a maker gets nobody else's making, and that's at no cost to those who
// ordered before them.
pub proof fn an_order_gets_its_maker(order: Order, before: Workbook, after: Workbook, now: Int) {
  require is_fair_change(before, after, now), serves(order, before, after, now)

  claim every index, wanted in order.garments {
    if wanted.has_one_maker and order.visitor.maker is some(maker) {
      is_made_only_by(after.garments[before.garments.size + index], maker)
    }
  }

  claim every index, was in before.garments {
    after.garments[index].promise == was.promise and every position, step in was.steps {
      if step.kind == :fitting { after.garments[index].steps[position] == step }
    }
  }
}

// Once a garment asks for a maker, no later order or `replan` forgets that or finds a stand-in.
pub proof fn nobody_stands_in(before: Workbook, after: Workbook, now: Int, garment: Size) {
  require is_fair_change(before, after, now), garment < before.garments.size

  spec was = before.garments[garment]
  claim after.garments[garment].asked_maker == was.asked_maker
  claim if was.has_one_maker and was.asked_maker is some(maker) {
    is_made_only_by(after.garments[garment], maker)
  }
}

// After a rebooking, a garment is with the maker that its customer last asked for.
pub proof fn the_last_request_counts(
  changes: [Change],
  before: Workbook,
  after: Workbook,
  now: Int,
  garment: Size,
) {
  require is_fair_rebooking(changes, before, after, now), garment < before.garments.size
  require before.garments[garment].has_one_maker

  claim every change in changes {
    if change.garments.has(garment) and change.visitor.maker is some(maker) {
      is_made_only_by(after.garments[garment], maker)
    }
  }

  spec is_asked_again = any change in changes {
    change.garments.has(garment) and change.visitor.maker is not none
  }

  claim if not is_asked_again and before.garments[garment].asked_maker is some(maker) {
    is_made_only_by(after.garments[garment], maker)
  }
}
