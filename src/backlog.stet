// The work in a workbook that has no time yet, and how to lay it out in a given sequence.
import ./calendar { Calendar }
import ./times { Minute, Span }
import ./workbook { Garment, Person, PersonId, Step, StepId, Workbook }

// The unbooked minutes of one step.
pub data Job {
  id: StepId,
  minutes: Int,
  needs_visit: Bool,  // Whether it's a fitting whose time is still to be chosen.
  needs_maker: Bool,
  candidates: List<PersonId>,
  earliest: Minute,  // When the garment's booked work before this job ends.
  latest: Minute,  // When its next booked step starts, or it's promised, or its customer has gone.
  weight: Int = 1,  // How much each of its late minutes counts against a layout.
}

// An unbooked fitting that has to be held at just this time, by any fitter.
pub data FixedFitting { id: StepId, span: Span }

pub type Backlog {
  pub readonly jobs: List<Job>,     // Each garment's jobs are together, and in order.
  pub readonly visits: List<Span>,  // When the customer can come for the fittings that need a time.

  // By job, when it has to end for the rest of its garment's jobs to have any chance.
  pub readonly deadlines: List<Minute>,
  calendars: List<Calendar>,
}

// The choices that decide a layout.
pub data Strategy {
  sequence: List<Size>,        // Which job picks its time first. A garment's jobs stay in order.
  preferred: List<PersonId?>,  // By job. Without a preference, it goes to whoever ends it soonest.
}

// A job is cut off at its deadline, so that it doesn't make every job after it late as well.
pub data Placement {
  job: Size,
  worker: PersonId,
  ready: Minute,
  end: Minute,
  sessions: List<Span>,
  late_minutes: Int,  // How much of the work was cut off.
}

// The placements are in the strategy's sequence. Only a layout with no lateness can be booked.
pub data Layout { placements: List<Placement>, lateness: Int }

// None of the work can be laid out before `start`.
pub fn Backlog.new(
  book: Workbook,
  visits: [Span],
  start: Minute,
  fixed: [FixedFitting] = [],
) -> Backlog {
  sessions = book.sessions_after(start)
  calendars = List.filled_by(book.crew.size, worker => {
    Calendar(
      book.crew[worker],
      sessions.filter(each => each.worker == worker).map(each => each.span),
    )
  })

  unbooked = book.step_ids().filter(id => book.step(id).minutes_to_book() > 0)
  last_visit = visits.last()?.end else start
  var jobs = unbooked.map(id => job_for(book, id, start))
  for edit job in jobs {
    if fixed.first_where(fitting => fitting.id == job.id)?.span is some(span) {
      job.needs_visit = false
      job.minutes = span.minutes()
      job.earliest = max(job.earliest, span.start)
      job.latest = min(job.latest, span.end)
    } else if job.needs_visit {
      job.latest = min(job.latest, last_visit)
    }
  }

  var work = Backlog { deadlines: jobs.map(job => job.latest), jobs, visits, calendars }
  for index in reverse 0..work.jobs.size {
    if work.has_successor(index) and work.latest_start(index + 1) is some(latest) {
      work.deadlines[index] = min(work.deadlines[index], latest)
    }
  }

  work
}

fn Backlog.latest_start(self, index: Size) -> Minute? {
  job = @jobs[index]
  window = Span { start: job.earliest, end: @deadlines[index] }
  starts = job.candidates.filter_map(worker => if job.needs_visit {
    @calendars[worker].latest_stretch_start(job.minutes, times.intersection(@visits, [window]))
  } else {
    @calendars[worker].latest_start(job.minutes, window)
  })

  starts.max()
}

fn job_for(book: Workbook, id: StepId, start: Minute) -> Job {
  garment = book.garments[id.garment]
  step = garment.steps[id.step]
  var earliest = start, latest = garment.promise.deadline()
  for position, other in garment.steps {
    for span in other.sessions {
      if position <= id.step {
        earliest = max(earliest, span.end)
      } else {
        latest = min(latest, span.start)
      }
    }
  }

  Job {
    id,
    minutes: step.minutes_to_book(),
    needs_visit: step.kind == :fitting,
    needs_maker: garment.needs_maker(step),
    candidates: candidates_for(book.crew, garment, step),
    earliest,
    latest,
  }
}

// Those with the fewest skills come first, so that a tie leaves the more versatile people free.
fn candidates_for(crew: [Person], garment: Garment, step: Step) -> List<PersonId> {
  own = if step.worker is none and garment.needs_maker(step) {
    garment.rightful_maker()
  } else {
    step.worker
  }

  if own is some(worker) {
    return if crew[worker].skills.has(step.skill) { [worker] } else { [] }
  }

  var skills: List<Text> = [step.skill]
  if garment.needs_maker(step) {
    skills = garment.steps.filter(each => garment.needs_maker(each)).map(each => each.skill)
  }

  var able = List<PersonId>()
  for worker, person in crew {
    if skills.all(skill => person.skills.has(skill)) { able.push(worker) }
  }

  able.sorted_by(worker => crew[worker].skills.size)
}

// Gives each job in turn the earliest time that's left. Returns none if nobody may do one of
// them, or as soon as their weighted lateness is above `max_lateness`.
pub fn Backlog.lay_out(self, strategy: Strategy, max_lateness: Int = Int.max_value()) -> Layout? {
  var calendars = copy @calendars, visits = copy @visits
  var ready = @jobs.map(job => job.earliest), makers = Map<Size, PersonId>()
  var layout = Layout { placements: [], lateness: 0 }
  for index in strategy.sequence {
    job = @jobs[index]
    var chosen = strategy.preferred[index]
    if job.needs_maker and makers.get(job.id.garment) is some(maker) { chosen = maker }
    window = Span { start: ready[index], end: @deadlines[index] }
    placement = try @place(index, chosen, window, calendars, visits)
    layout.lateness += job.weight * placement.late_minutes
    if layout.lateness > max_lateness { return none }

    for span in placement.sessions {
      calendars[placement.worker].reserve(span)
      if job.needs_visit { visits = times.without(visits, span) }
    }

    if job.needs_maker { makers[job.id.garment] = placement.worker }
    if @has_successor(index) { ready[index + 1] = max(ready[index + 1], placement.end) }
    layout.placements.push(placement)
  }

  layout
}

// Makes the jobs that are late in this layout count for more in the next ones.
pub fn Backlog.stress_late_jobs(edit self, layout: Layout) {
  for placement in layout.placements {
    if placement.late_minutes > 0 { @jobs[placement.job].weight += 1 }
  }
}

// A job that would be late even if its garment had first call on all of the free time.
pub fn Backlog.hopeless_job(self) -> StepId? {
  var ready = @jobs.map(job => job.earliest)
  for index, job in @jobs {
    window = Span { start: ready[index], end: job.latest }
    placement = @place(index, none, window, @calendars, @visits) else return job.id
    if placement.late_minutes > 0 { return job.id }
    if @has_successor(index) { ready[index + 1] = max(ready[index + 1], placement.end) }
  }

  none
}

pub fn Backlog.has_successor(self, index: Size) -> Bool {
  @jobs.get(index + 1) is some(next) and next.id.garment == @jobs[index].id.garment
}

fn Backlog.place(
  self,
  index: Size,
  chosen: PersonId?,
  window: Span,
  calendars: [Calendar],
  visits: [Span],
) -> Placement? {
  job = @jobs[index]
  var best: Placement? = none
  for worker in job.candidates {
    if chosen is not none and chosen != worker { continue }
    var sessions = job.sessions_in(calendars[worker], window.start, visits)
    var end = sessions.last()?.end else window.end
    if end > window.end {
      (sessions, end) = (times.before(sessions, window.end), window.end)
    }

    late_minutes = job.minutes - sessions.sum(span => span.minutes())
    if best is some(other) and (other.late_minutes, other.end) <= (late_minutes, end) { continue }
    best = Placement { job: index, worker, ready: window.start, end, sessions, late_minutes }
  }

  best
}

// This is empty if the calendar has no room for the job.
fn Job.sessions_in(self, calendar: Calendar, ready: Minute, visits: [Span]) -> List<Span> {
  if not @needs_visit { return calendar.sessions_for(@minutes, ready) else [] }
  if calendar.first_stretch(@minutes, ready, visits) is some(span) { [span] } else { [] }
}

// Writes a layout into the workbook that this backlog was made from.
pub fn Backlog.book_into(self, edit book: Workbook, layout: Layout) {
  require layout.lateness == 0

  for placement in layout.placements {
    id = @jobs[placement.job].id
    edit step = book.garments[id.garment].steps[id.step]
    step.worker = placement.worker
    step.sessions.extend(placement.sessions)
  }
}
