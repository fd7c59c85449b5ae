// The rules of NOTES.md, as terms for claims. They use none of the program's own helpers, so that a
// slip in one of those can't change what's proved.
import ./times { Span }
import ./workbook {
  Change, Garment, Order, Pattern, Person, Session, Step, StepId, Visitor, Workbook,
}

pub spec fn is_fair_change(before: Workbook, after: Workbook, now: Int) -> Bool {
  is_sound(after, now) and honors(before, after, now)
}

// What has to be true of any workbook that's saved.
pub spec fn is_sound(book: Workbook, now: Int) -> Bool {
  every index, garment in book.garments {
    every position in 0..garment.steps.size {
      is_sound_step(book, index, position, now) and shares_maker(garment, garment.steps[position])
    }
  }
}

pub spec fn is_sound_step(book: Workbook, index: Int, position: Int, now: Int) -> Bool {
  garment = book.garments.get(index) else return false
  step = garment.steps.get(position) else return false
  is_on_time(garment, step)
    and has_full_minutes(step)
    and loses_nothing(book.crew, step)
    and is_unsplit(step)
    and (every earlier in 0..position { follows(garment.steps[earlier], step) })
    and waits_its_turn(book.crew, garment.steps, position, now)
    and is_with_rightful_maker(garment, step)
    and can_be_worked(book.crew, step, now)
    and has_no_clash(book, index, position, now)
}

pub spec fn is_on_time(garment: Garment, step: Step) -> Bool {
  every span in step.sessions {
    match garment.promise {
      :collect(at) => span.end <= at
      :ship(day) => span.end <= day + 24 * 60
    }
  }
}

// No minute counts twice.
pub spec fn has_full_minutes(step: Step) -> Bool {
  has_enough_minutes(step) and are_in_sequence(step.sessions)
}

spec fn has_enough_minutes(step: Step) -> Bool {
  step.mark == :done or step.sessions.sum(span => span.end - span.start) >= step.minutes
}

pub spec fn are_in_sequence(sessions: [Span]) -> Bool {
  every i in 1..sessions.size { sessions[i - 1].end <= sessions[i].start }
}

// None of the step's minutes, past or to come, is inside an absence of its craftsperson.
pub spec fn loses_nothing(crew: [Person], step: Step) -> Bool {
  every span in step.sessions {
    every minute in span.start..span.end { not is_away(crew, step, minute) }
  }
}

pub spec fn is_away(crew: [Person], step: Step, minute: Int) -> Bool {
  step.worker is some(worker)
    and worker < crew.size
    and any absence in crew[worker].away { absence.start <= minute < absence.end }
}

pub spec fn is_worked(crew: [Person], step: Step, minute: Int, now: Int) -> Bool {
  minute < now and holds(step.sessions, minute) and not is_away(crew, step, minute)
}

pub spec fn holds(spans: [Span], minute: Int) -> Bool {
  any span in spans { span.start <= minute < span.end }
}

spec fn is_unsplit(step: Step) -> Bool {
  step.kind != :fitting or step.mark == :done or step.sessions.size == 1
}

// A step that's marked by hand may have no times, so `follows` says nothing about it.
pub spec fn waits_its_turn(crew: [Person], steps: [Step], position: Int, now: Int) -> Bool {
  step = steps.get(position) else return false
  not is_begun(crew, step, now) or every earlier in 0..position { is_over(steps[earlier], now) }
}

pub spec fn is_over(step: Step, now: Int) -> Bool {
  has_enough_minutes(step) and every span in step.sessions { span.end <= now }
}

pub spec fn follows(earlier: Step, later: Step) -> Bool {
  every first in earlier.sessions {
    every second in later.sessions { first.end <= second.start }
  }
}

spec fn is_makers_work(garment: Garment, step: Step) -> Bool {
  garment.has_one_maker
    and step.kind is :stage | :alterations
    and not step.is_for_anyone
    and step.worker is not none
}

pub spec fn is_with_rightful_maker(garment: Garment, step: Step) -> Bool {
  if not is_makers_work(garment, step) { return true }
  if garment.asked_maker is not none { return step.worker == garment.asked_maker }
  step.worker == garment.steps.first_where(each => is_makers_work(garment, each))?.worker
}

pub spec fn shares_maker(garment: Garment, step: Step) -> Bool {
  every other in garment.steps {
    if is_makers_work(garment, step) and is_makers_work(garment, other) {
      other.worker == step.worker
    }
  }
}

// Each minute that's still to come is with someone who has the skill, and is at work.
pub spec fn can_be_worked(crew: [Person], step: Step, now: Int) -> Bool {
  every span in step.sessions {
    every minute in max(span.start, now)..span.end {
      step.worker is some(worker)
        and worker < crew.size
        and crew[worker].skills.has(step.skill)
        and is_at_work(crew[worker], minute)
    }
  }
}

pub spec fn is_at_work(person: Person, minute: Int) -> Bool {
  is_in_hours(person, minute)
    and every absence in person.away { minute < absence.start or absence.end <= minute }
}

pub spec fn is_in_hours(person: Person, minute: Int) -> Bool {
  shifts = person.hours[(minute.floor_div(24 * 60) + 3).floor_mod(7)]
  any shift in shifts { shift.start <= minute.floor_mod(24 * 60) < shift.end }
}

// From now on, the step's craftsperson has nothing else to do during it, and nor has its customer.
pub spec fn has_no_clash(book: Workbook, index: Int, position: Int, now: Int) -> Bool {
  own = book.garments.get(index) else return false
  step = own.steps.get(position) else return false
  every other_index, garment in book.garments {
    every other_position, other in garment.steps {
      is_same_step = other_index == index and other_position == position
      needs_same_customer =
        step.kind == :fitting and other.kind == :fitting and garment.customer == own.customer
      if not is_same_step and (other.worker == step.worker or needs_same_customer) {
        are_apart(step.sessions, other.sessions, now)
      }
    }
  }
}

pub spec fn are_apart(these: [Span], those: [Span], now: Int) -> Bool {
  every a in these {
    every b in those { min(a.end, b.end) <= max(max(a.start, b.start), now) }
  }
}

// What has to be true of any change to a workbook, other than a rebooking.
pub spec fn honors(before: Workbook, after: Workbook, now: Int) -> Bool {
  after.crew == before.crew
    and after.garments.size >= before.garments.size
    and every index, garment in before.garments {
      honors_garment(before.crew, garment, after.garments[index], now)
    }
}

pub spec fn honors_garment(crew: [Person], before: Garment, after: Garment, now: Int) -> Bool {
  after.promise == before.promise
    and after.asked_maker == before.asked_maker
    and after.steps.size == before.steps.size
    and (every position, step in before.steps {
      honors_step(crew, step, after.steps[position], now)
    })
    and is_same_garment(crew, before, after, now)
}

pub spec fn is_same_garment(crew: [Person], before: Garment, after: Garment, now: Int) -> Bool {
  after.customer == before.customer
    and after.name == before.name
    and after.has_one_maker == before.has_one_maker
    and ((every step in before.steps { not is_begun(crew, step, now) })
      or keeps_maker(before, after))
}

pub spec fn honors_step(crew: [Person], before: Step, after: Step, now: Int) -> Bool {
  if after == before { return true }
  before.kind != :fitting
    and asks_the_same(before, after)
    and if is_begun(crew, before, now) {
      after.worker == before.worker and keeps_begun_work(crew, before, after, now)
    } else {
      is_all_ahead(after, now)
    }
}

// A step that lost minutes is left with just the past that was worked. Any other keeps its times.
spec fn keeps_begun_work(crew: [Person], before: Step, after: Step, now: Int) -> Bool {
  if loses_nothing(crew, before) {
    (every span in before.sessions { after.sessions.has(span) })
      and every span in after.sessions { now <= span.start or before.sessions.has(span) }
  } else {
    every minute: Int {
      (minute < now and holds(after.sessions, minute)) == is_worked(crew, before, minute, now)
    }
  }
}

spec fn asks_the_same(a: Step, b: Step) -> Bool {
  a.kind == b.kind
    and a.name == b.name
    and a.minutes == b.minutes
    and a.skill == b.skill
    and a.is_for_anyone == b.is_for_anyone
    and a.mark == b.mark
}

pub spec fn is_begun(crew: [Person], step: Step, now: Int) -> Bool {
  step.mark is :begun | :done or any minute: Int { is_worked(crew, step, minute, now) }
}

spec fn is_all_ahead(step: Step, now: Int) -> Bool {
  step.mark == :unmarked and every span in step.sessions { now <= span.start }
}

// If the garment was with one maker, they still work on it. `shares_maker` then gives them all of
// it.
pub spec fn keeps_maker(before: Garment, after: Garment) -> Bool {
  every was in before.steps {
    if is_makers_work(before, was) and shares_maker(before, was) {
      any step in after.steps { is_makers_work(after, step) and step.worker == was.worker }
    }
  }
}

// What has to be true of a change that takes an order.
pub spec fn serves(order: Order, before: Workbook, after: Workbook, now: Int) -> Bool {
  after.garments.size == before.garments.size + order.garments.size
    and has_one_collection(after.crew, after.garments[before.garments.size..])
    and every index, wanted in order.garments {
      is_as_ordered(order, wanted, after.garments[before.garments.size + index], now)
    }
}

pub spec fn is_as_ordered(order: Order, wanted: Pattern, garment: Garment, now: Int) -> Bool {
  garment.customer == order.visitor.customer
    and garment.name == wanted.name
    and garment.has_one_maker == wanted.has_one_maker
    and garment.asked_maker == (if wanted.has_one_maker { order.visitor.maker } else { none })
    and are_all_ahead(wanted.steps, garment.steps, now)
    and is_convenient(order, garment, now)
    and is_shipped_promptly(garment)
}

// Someone is there to hand over, if only as their shift ends.
pub spec fn is_open(crew: [Person], at: Int) -> Bool {
  any person in crew { is_at_work(person, at) or is_at_work(person, at - 1) }
}

// The fittings that come first include those of the garments that are shipped.
pub spec fn has_one_collection(crew: [Person], garments: [Garment]) -> Bool {
  every garment in garments {
    if garment.promise is :collect(at) {
      is_open(crew, at) and every other in garments { agrees_with_collection(other, at) }
    }
  }
}

pub spec fn agrees_with_collection(garment: Garment, at: Int) -> Bool {
  (if garment.promise is :collect(own) { own == at }) and every step in garment.steps {
    every span in step.sessions {
      if step.kind == :fitting { span.end <= at }
    }
  }
}

pub spec fn adds_shipping(before: Workbook, after: Workbook) -> Bool {
  any index in before.garments.size..after.garments.size {
    after.garments[index].promise is :ship(_)
  }
}

pub spec fn ships_any_named(changes: [Change], book: Workbook) -> Bool {
  any change in changes {
    any position in change.garments { book.garments.get(position)?.promise is some(:ship(_)) }
  }
}

// With `is_on_time`, this says that a garment is shipped on the day that it's finished.
pub spec fn is_shipped_promptly(garment: Garment) -> Bool {
  if garment.promise is :ship(day) {
    any step in garment.steps {
      any span in step.sessions { day < span.end }
    }
  }
}

pub spec fn are_all_ahead(wanted: [Step], planned: [Step], now: Int) -> Bool {
  planned.size == wanted.size and every position, step in planned {
    asks_the_same(wanted[position], step) and is_all_ahead(step, now)
  }
}

pub spec fn is_convenient(order: Order, garment: Garment, now: Int) -> Bool {
  if garment.promise is :collect(at) and not (now <= at and can_attend(order.visitor, at, at)) {
    return false
  }

  every step in garment.steps {
    every span in step.sessions {
      if step.kind == :fitting { can_attend(order.visitor, span.start, span.end) }
    }
  }
}

spec fn can_attend(visitor: Visitor, from: Int, to: Int) -> Bool {
  to < visitor.departure and any visit in visitor.visits { visit.start <= from and to <= visit.end }
}

// What has to be true of a rebooking.
pub spec fn is_fair_rebooking(
  changes: [Change],
  before: Workbook,
  after: Workbook,
  now: Int,
) -> Bool {
  is_sound(after, now)
    and changes_only_named(changes, before, after, now)
    and every change in changes {
      suits_change(change, after, now) and has_asked_makers(change, before, after)
    }
}

// A change that asks for nobody keeps the makers who were asked for before.
pub spec fn has_asked_makers(change: Change, before: Workbook, after: Workbook) -> Bool {
  every position in change.garments {
    position < before.garments.size
      and position < after.garments.size
      and if change.visitor.maker is not none and before.garments[position].has_one_maker {
        after.garments[position].asked_maker == change.visitor.maker
      } else {
        after.garments[position].asked_maker == before.garments[position].asked_maker
      }
  }
}

pub spec fn is_named(changes: [Change], index: Int) -> Bool {
  any change in changes {
    any position in change.garments { position == index }
  }
}

pub spec fn changes_only_named(
  changes: [Change],
  before: Workbook,
  after: Workbook,
  now: Int,
) -> Bool {
  after.crew == before.crew
    and after.garments.size == before.garments.size
    and every index, garment in before.garments {
      if is_named(changes, index) {
        carries_on(before.crew, garment, after.garments[index], now)
      } else {
        honors_garment(before.crew, garment, after.garments[index], now)
      }
    }
}

// As `honors_garment`, except that the promise may change, and so may a fitting that hasn't begun.
pub spec fn carries_on(crew: [Person], before: Garment, after: Garment, now: Int) -> Bool {
  after.steps.size == before.steps.size
    and (every position, step in before.steps {
      if is_begun(crew, step, now) {
        honors_step(crew, step, after.steps[position], now)
      } else {
        asks_the_same(step, after.steps[position]) and is_all_ahead(after.steps[position], now)
      }
    })
    and is_same_garment(crew, before, after, now)
}

pub spec fn suits_change(change: Change, book: Workbook, now: Int) -> Bool {
  every position in change.garments {
    position < book.garments.size
      and is_at_new_times(change.visitor, book.crew, book.garments[position], now)
      and if book.garments[position].promise is :collect(at) {
        is_open(book.crew, at) and every other in change.garments {
          other < book.garments.size and agrees_with_collection(book.garments[other], at)
        }
      }
  }
}

// The change's garments are all to be collected together, and no time of theirs is against it.
pub spec fn has_suitable_times(change: Change, book: Workbook, now: Int) -> Bool {
  suits_change(change, book, now) and not ships_any_named([change], book)
}

pub spec fn is_at_new_times(visitor: Visitor, crew: [Person], garment: Garment, now: Int) -> Bool {
  garment.customer == visitor.customer
    and match garment.promise {
      :collect(at) => now <= at and can_attend(visitor, at, at)
      :ship(day) => now < day + 24 * 60 and (day <= now or is_shipped_promptly(garment))
    }
    and every step in garment.steps {
      if step.kind == :fitting and not is_begun(crew, step, now) {
        every span in step.sessions { can_attend(visitor, span.start, span.end) }
      }
    }
}

// Whether the garment's customer is expected in the shop for it as they leave, or later.
pub spec fn misses_flight(garment: Garment, departure: Int) -> Bool {
  (garment.promise is :collect(at) and departure <= at) or any step in garment.steps {
    step.kind == :fitting and any span in step.sessions { departure <= span.end }
  }
}

pub spec fn has_step(book: Workbook, id: StepId) -> Bool {
  id.garment < book.garments.size and id.step < book.garments[id.garment].steps.size
}

// Whether the workbook has this booking, and it isn't over yet.
pub spec fn is_coming(book: Workbook, session: Session, now: Int) -> Bool {
  garment = book.garments.get(session.id.garment) else return false
  step = garment.steps.get(session.id.step) else return false
  step.worker == session.worker and step.sessions.has(session.span) and now < session.span.end
}

pub spec fn is_unmoved(before: Workbook, after: Workbook, id: StepId) -> Bool {
  has_step(before, id)
    and has_step(after, id)
    and before.garments[id.garment].steps[id.step] == after.garments[id.garment].steps[id.step]
}
