// Decides what can be promised to a visitor.
import ./calendar { Calendar }
import ./planner { Planner, Terms }
import ./times { Minute, Span }
import ./workbook { Garment, Order, Person, Promise, Workbook }

// Stands for a shipping date until the plan says what that can be.
const some_day: Promise = :ship(times.end_of_calendar - times.minutes_per_day)

// A plan for an order, while it's being improved.
type Offer {
  planner: Planner,
  counter_hours: List<Span>,  // When the customer can come, and someone is at work to hand over.
}

// Returns the workbook with the order's garments at its end. The workbook must have no faults.
pub fn plan_order(book: Workbook, order: Order, now: Minute) -> Workbook? {
  var offer = try Offer.find(book, order, now)
  offer.planner.put_jobs_back()
  offer.hasten_collection()
  offer.promised_plan()
}

fn Offer.find(book: Workbook, order: Order, now: Minute) -> Offer? {
  counter_hours = staffed_visits(book.crew, order.visits, now)
  var planner = Planner(with_order(book, order), now)
  last_call = Promise.collect((try counter_hours.last()).end)
  terms = Terms {
    visits: free_visits(book, order, now),
    promises: order.garments.map(_ => last_call),
  }

  if planner.make_room(terms) { Offer { planner, counter_hours } } else { none }
}

fn with_order(take book: Workbook, order: Order) -> Workbook {
  for wanted in order.garments {
    book.garments.push(Garment {
      customer: order.customer,
      name: wanted.name,
      has_one_maker: wanted.has_one_maker,
      promise: some_day,
      steps: wanted.steps,
    })
  }

  book
}

fn staffed_visits(crew: [Person], visits: [Span], now: Minute) -> List<Span> {
  var staffed = List<Span>()
  for person in crew {
    at_work = Calendar(person, booked: [])
    for visit in visits {
      staffed.append(at_work.gaps_in(Span { ..visit, start: max(visit.start, now) }))
    }
  }

  times.merged(staffed)
}

// The customer may already have fittings for an earlier order.
fn free_visits(book: Workbook, order: Order, now: Minute) -> List<Span> {
  var free = order.visits.filter(visit => visit.end > now)
  for fitting in fitting_times(book.garments.filter(each => each.customer == order.customer)) {
    free = times.without(free, fitting)
  }

  free
}

// Fittings that are back to back count as one span.
fn fitting_times(garments: [Garment]) -> List<Span> {
  fittings = garments.flat_map(garment => garment.steps.filter(step => step.kind == :fitting))
  times.merged(fittings.flat_map(fitting => fitting.sessions))
}

fn finish_time(garment: Garment) -> Minute {
  garment.steps.last()?.sessions.last()?.end else panic("a planned garment's last step is booked")
}

// The order's garments, as they're planned.
fn Offer.garments(self) -> [Garment] {
  @planner.plan.garments.last_items(@planner.terms.promises.size)
}

// The first time at which the garments to collect are finished, and all of the fittings are over.
fn Offer.collection_time(self) -> Minute {
  ends = @garments().filter(garment => garment.promise is :collect(_)).map(finish_time)
    + fitting_times(@garments()).map(span => span.end)
  ready = ends.max() else panic("something is to be collected")
  open = @counter_hours.first_where(span => ready <= span.end)
    else panic("nothing is planned for after the customer's last visit")
  times.next_quarter_hour(ready).clamp(open.start, open.end)
}

// The current terms, with the collection and every fitting over by the deadline.
fn Offer.terms_ending_at(self, deadline: Minute) -> Terms {
  terms = @planner.terms
  Terms {
    movable: terms.movable,
    visits: times.without(terms.visits, Span { start: deadline, end: times.end_of_calendar }),
    promises: terms.promises.map(each => if each is :collect(_) {
      :collect(deadline)
    } else {
      each
    }),
  }
}

// Asks for the collection time before the current one, for as long as that can be met.
fn Offer.hasten_collection(edit self) {
  loop {
    current = @collection_time()
    open = @counter_hours.last_where(span => span.start < current) else return
    sooner = (times.next_quarter_hour(current) - 15).clamp(open.start, open.end)
    if not @planner.attempt(@terms_ending_at(sooner)) { return }
  }
}

// The plan, with each new garment promised for when it will be ready.
fn Offer.promised_plan(self) -> Workbook {
  var plan = copy @planner.plan
  first_new = plan.garments.size - @garments().size
  for edit garment in plan.garments[first_new..] { garment.promise = :collect(@collection_time()) }

  plan
}
