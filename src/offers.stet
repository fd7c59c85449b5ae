// Decides what can be promised to a visitor.
import ./backlog { FixedFitting, Backlog }
import ./calendar { Calendar }
import ./moves
import ./planner { Planner, Proposals, Terms }
import ./times { Cutoffs, Minute, ShopTime, Span }
import ./workbook { Change, Garment, Order, Person, Promise, StepId, Visitor, Workbook, some_day }

// A plan for an order, while it's being improved.
pub type Offer {
  pub readonly planner: Planner,
  now: Minute,
  first_call: Minute,  // Nothing is collected before the plan starts, or a begun fitting ends.
  visits: List<Span>,  // When the customer can come for a fitting.
  counter_hours: List<Span>,  // When the customer can come, and someone is at work to hand over.
}

pub type Refusal =
  | has_departed
  | begun_with_another(garment: Text, maker: Text)
  | no_craftsperson(garment: Text, step: Text)
  | cannot_be_fitted(garments: List<Text>)  // The rest could be fitted if these were cancelled.

// Returns the workbook with the order's garments at its end. The workbook must have no faults.
// Nothing during the notice is changed. The `unassigned` garments have no maker in the
// tailor's file, so theirs may change even if they're begun.
pub fn plan_order(
  book: Workbook,
  order: Order,
  clock: ShopTime,
  unassigned: [Size] = [],
) -> Workbook {
  if order.visitor.departure <= clock.now { fail Refusal.has_departed }
  proposals = Proposals { makers: unassigned }
  first_offer(with_order(book, order), order.as_change(book), clock, proposals).best_plan()
}

// Finds how much of the change's garments can be collected. They must have been reopened, and the
// rest of the draft must have no faults.
pub fn offer_for_change(
  draft: Workbook,
  change: Change,
  clock: ShopTime,
  proposals: Proposals,
) -> Offer {
  has_fitting_to_hold = draft.garments_at(change.garments).any(garment => {
    garment.steps.any(step => step.is_fitting_to_come(draft.crew, clock.now))
  })

  if change.visitor.departure <= clock.now and has_fitting_to_hold { fail Refusal.has_departed }
  first_offer(draft, change, clock, proposals)
}

fn first_offer(draft: Workbook, change: Change, clock: ShopTime, proposals: Proposals) -> Offer {
  var offer = Offer(draft, change, clock, proposals)
  if not offer.choose_what_to_collect(change.garments.size) {
    fail why_refused(draft, change, clock, proposals)
  }

  offer
}

// Meets the other aims as well as it can, and gives the visitor's garments their promises.
pub fn Offer.best_plan(take self) -> Workbook {
  moves.pin_where_possible(edit @planner)

  // This settles which of the customer's visits has the collection. Within that visit, it may then
  // be a little later to save them a trip.
  @hasten_collection(may_add_trips: true)
  while @save_a_trip() {}
  @hasten_collection(may_add_trips: false)
  @hasten_shipping()
  @with_promises(moves.restored_plan(@planner))
}

pub fn Offer.new(draft: Workbook, change: Change, clock: ShopTime, proposals: Proposals) -> Offer {
  start = clock.start()
  first_call = max(fitting_times(draft.garments_at(change.garments)).last()?.end else start, start)
  Offer {
    planner: Planner(draft, clock.cutoffs_for_offer(), change.garments, proposals),
    now: clock.now,
    first_call,
    visits: free_visits(draft, change.visitor, start),
    counter_hours: staffed_visits(draft.crew, change.visitor.visits)
      .filter(span => span.end >= first_call),
  }
}

fn Offer.make_room(edit self, promises: [Promise]) -> Bool {
  @planner.make_room(Terms { visits: @visits, promises })
}

// Makes room for the promises along with other customers' `fixed` fittings, starting from `hint`.
pub fn Offer.make_room_around(
  edit self,
  promises: [Promise],
  fixed: [FixedFitting],
  hint: Workbook,
) -> Bool {
  @planner.start_from(hint)
  @planner.make_room(Terms { visits: @visits, fixed, promises })
}

// If not everything can be collected, the garments get their chance in the order's own sequence.
// Returns false if even shipping all of them wouldn't do.
fn Offer.choose_what_to_collect(edit self, count: Size) -> Bool {
  last_call = @counter_hours.last().map(span => Promise.collect(span.end))
  if last_call is some(promise) and @make_room(List.filled(count, promise)) { return true }
  if not @make_room(List.filled(count, some_day)) { return false }
  for index in 0..count {
    var promises = copy @planner.terms.promises
    promises[index] = last_call else break
    _ = @make_room(promises)
  }

  true
}

fn why_refused(draft: Workbook, change: Change, clock: ShopTime, proposals: Proposals) -> Refusal {
  Cutoffs { begun_by, start } = clock.cutoffs_for_offer()
  if Backlog(draft, [], start).jobs.first_where(job => job.candidates.is_empty()) is some(job) {
    return no_craftsperson(draft, job.id)
  }

  // With no fittings to be ready for, a job is hopeless only if nobody ever has the hours.
  var unfitted = copy draft
  for edit garment in unfitted.garments { garment.steps.retain(step => step.kind != :fitting) }
  if Backlog(unfitted, [], start).hopeless_job() is some(id) {
    return no_craftsperson(unfitted, id)
  }

  var smaller = Change { ..change, garments: [] }, left_out = List<Text>()
  for position in change.garments {
    smaller.garments.push(position)
    others = change.garments.filter(each => not smaller.garments.has(each))
    var offer = Offer(draft.without_unbegun_work(others, begun_by), smaller, clock, proposals)
    if offer.make_room(List.filled(smaller.garments.size, some_day)) { continue }
    _ = smaller.garments.pop()
    left_out.push(draft.garments[position].name)
  }

  :cannot_be_fitted(left_out)
}

fn no_craftsperson(draft: Workbook, id: StepId) -> Refusal {
  :no_craftsperson(draft.garments[id.garment].name, draft.step(id).name)
}

fn with_order(take book: Workbook, order: Order) -> Workbook {
  for wanted in order.garments {
    book.garments.push(Garment {
      customer: order.visitor.customer,
      name: wanted.name,
      has_one_maker: wanted.has_one_maker,
      asked_maker: if wanted.has_one_maker { order.visitor.maker } else { none },
      promise: some_day,
      steps: wanted.steps,
    })
  }

  book
}

fn staffed_visits(crew: [Person], visits: [Span]) -> List<Span> {
  var staffed = List<Span>()
  for person in crew {
    at_work = Calendar(person, booked: [])
    for visit in visits { staffed.append(at_work.gaps_in(visit)) }
  }

  times.merged(staffed)
}

// The customer may already have fittings for an earlier order.
fn free_visits(book: Workbook, visitor: Visitor, start: Minute) -> List<Span> {
  var free = visitor.visits.filter(visit => visit.end > start)
  for fitting in fitting_times(book.garments.filter(each => each.customer == visitor.customer)) {
    free = times.without(free, fitting)
  }

  free
}

// Fittings that are back to back count as one span.
fn fitting_times(garments: [Garment]) -> List<Span> {
  fittings = garments.flat_map(garment => garment.steps.filter(step => step.kind == :fitting))
  times.merged(fittings.flat_map(fitting => fitting.sessions))
}

// The trips that the customer has still to make for these garments, each for one fitting or
// several.
pub fn appointments(crew: [Person], garments: [Garment], now: Minute) -> List<Span> {
  fittings = garments.flat_map(garment => {
    garment.steps.filter(step => step.is_fitting_to_come(crew, now))
  })

  times.merged(fittings.flat_map(fitting => fitting.sessions))
}

// The visitor's garments, as they're planned.
fn Offer.garments(self) -> List<Garment> { @planner.plan.garments_at(@planner.wanted) }

fn Offer.appointments(self) -> List<Span> { appointments(@planner.plan.crew, @garments(), @now) }

// How many times the customer comes for fittings.
fn Offer.trips(self) -> Size { @appointments().size }

// The first time at which the garments to collect are finished, and all of the fittings are over.
fn Offer.collection_time(self) -> Minute? {
  collected = @garments().filter(each => each.promise is :collect(_))
  var ready = try collected.map(each => each.finish_time(@first_call)).max()
  if fitting_times(@garments()).last() is some(fitting) { ready = max(ready, fitting.end) }
  open = @counter_hours_for(ready)
  if ready <= open.start { open.start } else { min(times.next_quarter_hour(ready), open.end) }
}

fn Offer.counter_hours_for(self, ready: Minute) -> Span {
  @counter_hours.first_where(span => ready <= span.end)
    else panic("nothing is planned for after the customer's last visit")
}

// The same terms, but with the collection and every fitting over by the deadline.
fn ending_at(terms: Terms, deadline: Minute) -> Terms {
  Terms {
    ..terms,
    visits: times.without(terms.visits, Span { start: deadline, end: times.end_of_calendar }),
    promises: terms.promises.map(each => if each is :collect(_) {
      :collect(deadline)
    } else {
      each
    }),
  }
}

// Adopts the terms if they can be met with no more trips, and no later collection.
fn Offer.attempt_at_no_cost(edit self, terms: Terms) -> Bool {
  claim @trips() <= old @trips()
  claim (@collection_time() else 0) <= (old @collection_time() else 0)

  for visits in [terms.visits, times.intersection(terms.visits, @appointments())] {
    var trial = copy self
    if trial.planner.attempt(Terms { ..copy terms, visits })
        and trial.trips() <= @trips()
        and (trial.collection_time() else 0) <= (@collection_time() else 0) {
      self = trial
      return true
    }
  }

  false
}

// Asks for the collection time before the current one, for as long as that can be met.
fn Offer.hasten_collection(edit self, may_add_trips: Bool) {
  loop {
    current = @collection_time() else return
    open = @counter_hours.last_where(span => span.start < current) else return
    sooner = (times.next_quarter_hour(current) - 15).clamp(open.start, open.end)
    if sooner < @first_call { return }
    terms = ending_at(@planner.terms, sooner)
    is_met = if may_add_trips { @planner.attempt(terms) } else { @attempt_at_no_cost(terms) }
    if not is_met { return }
  }
}

// Tries to drop one of the customer's appointments, by making the others longer.
fn Offer.save_a_trip(edit self) -> Bool {
  var terms = Terms { ..@planner.terms, visits: @visits }
  if @collection_time() is some(time) { terms = ending_at(terms, @counter_hours_for(time).end) }

  trips = @appointments()
  for dropped in trips {
    others = trips.filter(trip => trip != dropped)
    ending_later = others.map(trip => Span { ..trip, end: trip.end + dropped.minutes() })
    starting_sooner = others.map(trip => Span { ..trip, start: trip.start - dropped.minutes() })
    for longer in [ending_later, starting_sooner] {
      var trial = copy self
      visits = times.intersection(terms.visits, times.merged(longer))
      if trial.planner.attempt(Terms { ..copy terms, visits }) and trial.trips() < trips.size {
        @planner = trial.planner
        return true
      }
    }
  }

  false
}

// Fixes each shipping date in turn, and brings it forward a day at a time.
fn Offer.hasten_shipping(edit self) {
  // The customer never pays for it with another trip, or a later collection.
  claim @trips() <= old @trips()
  claim (@collection_time() else 0) <= (old @collection_time() else 0)

  for index in 0..@garments().size {
    if @garments()[index].promise is :collect(_) { continue }
    var terms =
      @collection_time().map(time => ending_at(@planner.terms, time)) else copy @planner.terms
    terms.promises[index] = :ship(@garments()[index].shipping_day(@now))
    while @attempt_at_no_cost(terms) {
      day = @garments()[index].shipping_day(@now)
      if day <= @now { break }
      terms.promises[index] = :ship(day - times.minutes_per_day)
    }
  }
}

// The plan, with each of the visitor's garments promised for when it will be ready.
fn Offer.with_promises(self, take plan: Workbook) -> Workbook {
  for position in @planner.wanted {
    edit garment = plan.garments[position]
    garment.promise = match garment.promise {
      :collect(_) => :collect(@collection_time() else panic("this garment is to be collected"))
      :ship(_) => :ship(garment.shipping_day(@now))
    }
  }

  plan
}
