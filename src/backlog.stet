// The work in a workbook that has no time yet, and how to lay it out in a given sequence.
import ./calendar { Calendar }
import ./times { Minute, Span }
import ./workbook { Garment, Person, PersonId, Step, StepId, Workbook }

// The unbooked minutes of one step.
pub data Job {
  id: StepId,
  minutes: Int,
  needs_visit: Bool,  // Whether it's a fitting whose time is still to be chosen.
  needs_maker: Bool,
  candidates: List<PersonId>,
  earliest: Minute,  // When the garment's booked work before this job ends.
  latest: Minute,  // When its next booked step starts, or it's promised, or its customer has gone.
}

// An unbooked fitting that has to be held at just this time, by any fitter.
pub data Appointment { id: StepId, span: Span }

pub type Backlog {
  pub readonly jobs: List<Job>,     // Each garment's jobs are together, and in order.
  pub readonly visits: List<Span>,  // When the customer can come for the fittings that need a time.
  calendars: List<Calendar>,
}

// The choices that decide a layout.
pub data Strategy {
  sequence: List<Size>,        // Which job picks its time first. A garment's jobs stay in order.
  preferred: List<PersonId?>,  // By job. Without a preference, it goes to whoever ends it soonest.
}

pub data Placement { job: Size, worker: PersonId, ready: Minute, end: Minute, sessions: List<Span> }

// The placements are in the strategy's sequence. Only a layout with no lateness can be booked.
pub data Layout { placements: List<Placement>, lateness: Int }

pub fn Backlog.new(
  book: Workbook,
  visits: [Span],
  now: Minute,
  fixed: [Appointment] = [],
) -> Backlog {
  sessions = book.sessions_after(now)
  calendars = List.filled_by(book.crew.size, worker => {
    Calendar(
      book.crew[worker],
      sessions.filter(each => each.worker == worker).map(each => each.span),
    )
  })

  unbooked = book.step_ids().filter(id => book.step(id).minutes_to_book() > 0)
  last_visit = visits.last()?.end else now
  var jobs = unbooked.map(id => job_for(book, id, now))
  for edit job in jobs {
    if fixed.first_where(appointment => appointment.id == job.id)?.span is some(span) {
      job.needs_visit = false
      job.minutes = span.minutes()
      job.earliest = max(job.earliest, span.start)
      job.latest = min(job.latest, span.end)
    } else if job.needs_visit {
      job.latest = min(job.latest, last_visit)
    }
  }

  Backlog { jobs, visits, calendars }
}

fn job_for(book: Workbook, id: StepId, now: Minute) -> Job {
  garment = book.garments[id.garment]
  step = garment.steps[id.step]
  var earliest = now, latest = garment.promise.deadline()
  for position, other in garment.steps {
    for span in other.sessions {
      if position <= id.step {
        earliest = max(earliest, span.end)
      } else {
        latest = min(latest, span.start)
      }
    }
  }

  Job {
    id,
    minutes: step.minutes_to_book(),
    needs_visit: step.kind == :fitting,
    needs_maker: garment.needs_maker(step),
    candidates: candidates_for(book.crew, garment, step),
    earliest,
    latest,
  }
}

// Those with the fewest skills come first, so that a tie leaves the more versatile people free.
fn candidates_for(crew: [Person], garment: Garment, step: Step) -> List<PersonId> {
  own = if step.worker is none and garment.needs_maker(step) {
    garment.rightful_maker()
  } else {
    step.worker
  }

  if own is some(worker) {
    return if crew[worker].skills.has(step.skill) { [worker] } else { [] }
  }

  var skills: List<Text> = [step.skill]
  if garment.needs_maker(step) {
    skills = garment.steps.filter(each => garment.needs_maker(each)).map(each => each.skill)
  }

  var able = List<PersonId>()
  for worker, person in crew {
    if skills.all(skill => person.skills.has(skill)) { able.push(worker) }
  }

  able.sorted_by(worker => crew[worker].skills.size)
}

// Gives each job in turn the earliest time that's left. Returns none if nobody may do one of
// them, or as soon as they're late by more than `max_lateness` minutes in all.
pub fn Backlog.lay_out(self, strategy: Strategy, max_lateness: Int = Int.max_value()) -> Layout? {
  var calendars = copy @calendars, visits = copy @visits
  var ready = @jobs.map(job => job.earliest), makers = Map<Size, PersonId>()
  var layout = Layout { placements: [], lateness: 0 }
  for index in strategy.sequence {
    job = @jobs[index]
    var chosen = strategy.preferred[index]
    if job.needs_maker and makers.get(job.id.garment) is some(maker) { chosen = maker }
    placement = try @place(index, chosen, ready[index], calendars, visits)
    layout.lateness += max(placement.end - job.latest, 0)
    if layout.lateness > max_lateness { return none }

    for span in placement.sessions {
      calendars[placement.worker].reserve(span)
      if job.needs_visit { visits = times.without(visits, span) }
    }

    if job.needs_maker { makers[job.id.garment] = placement.worker }
    if @has_successor(index) { ready[index + 1] = max(ready[index + 1], placement.end) }
    layout.placements.push(placement)
  }

  layout
}

// A job that would be late even if its garment had first call on all of the free time.
pub fn Backlog.hopeless_job(self) -> StepId? {
  var ready = @jobs.map(job => job.earliest)
  for index, job in @jobs {
    placement = @place(index, none, ready[index], @calendars, @visits) else return job.id
    if placement.end > job.latest { return job.id }
    if @has_successor(index) { ready[index + 1] = max(ready[index + 1], placement.end) }
  }

  none
}

pub fn Backlog.has_successor(self, index: Size) -> Bool {
  @jobs.get(index + 1) is some(next) and next.id.garment == @jobs[index].id.garment
}

fn Backlog.place(
  self,
  index: Size,
  chosen: PersonId?,
  ready: Minute,
  calendars: [Calendar],
  visits: [Span],
) -> Placement? {
  job = @jobs[index]
  var best: Placement? = none
  for worker in job.candidates {
    if chosen is not none and chosen != worker { continue }
    sessions = job.sessions_in(calendars[worker], ready, visits)

    // A job that gets no time counts as late, and later if it was ready later, to guide the search.
    end = sessions.last()?.end else (max(ready, job.latest) + job.minutes)
    if best is some(other) and other.end <= end { continue }
    best = Placement { job: index, worker, ready, end, sessions }
  }

  best
}

// This is empty if the calendar has no room for the job.
fn Job.sessions_in(self, calendar: Calendar, ready: Minute, visits: [Span]) -> List<Span> {
  if not @needs_visit { return calendar.sessions_for(@minutes, ready) else [] }
  if calendar.appointment_for(@minutes, ready, visits) is some(span) { [span] } else { [] }
}

// Writes a layout into the workbook that this backlog was made from.
pub fn Backlog.book_into(self, edit book: Workbook, layout: Layout) {
  require layout.lateness == 0

  for placement in layout.placements {
    id = @jobs[placement.job].id
    edit step = book.garments[id.garment].steps[id.step]
    step.worker = placement.worker
    step.sessions.extend(placement.sessions)
  }
}
