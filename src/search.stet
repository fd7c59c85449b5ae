// Looks for a layout in which nothing is late. This is job-shop scheduling, for which no exact
// method is quick, so it improves a good guess by trial and error, and starts again if it gets
// stuck.
import random
import ./backlog { FixedFitting, Backlog, Job, Layout, Placement, Strategy }
import ./times { Minute, Span }
import ./workbook { Workbook }

// The effort is counted in trials and the seed is fixed, so a question always gets the same answer.
pub table Effort | starts: Int | trials_per_job: Int {
  slight         | 3           | 3  // For a question that's asked hundreds of times.
  fair           | 6           | 10
  full           | 10          | 25  // For when a sale or a promise depends on it.
}

pub const seed = 1

// Beyond this many jobs there are fewer trials, since each takes longer.
const large_backlog = 100

// How many trials may pass without progress before the late jobs are stressed.
const patience = 30

// Books all of the draft's unbooked work from `start` on, and leaves the rest alone. `hint` is the
// same workbook with some or all of that work booked, in a way that's worth staying close to.
pub fn complete(
  take draft: Workbook,
  visits: [Span],
  start: Minute,
  hint: Workbook,
  effort: Effort,
  fixed: [FixedFitting] = [],
) -> Workbook? {
  work = Backlog(draft, visits, start, fixed)
  if work.hopeless_job() is not none { return none }
  work.book_into(edit draft, try find_layout(work, as_in_hint(work, hint), effort))
  draft
}

fn find_layout(work: Backlog, hinted: Strategy, effort: Effort) -> Layout? {
  if work.lay_out(hinted, max_lateness: 0) is some(layout) { return layout }

  most_urgent_first = sequence_by(work, work.deadlines)
  guesses = [
    Strategy { sequence: most_urgent_first, preferred: hinted.preferred },
    Strategy { sequence: most_urgent_first, preferred: List.filled(work.jobs.size, none) },
    hinted,
  ]

  count = work.jobs.size
  trials = effort.trials_per_job * min(count, (large_backlog * large_backlog).ceil_div(count))
  var rng = random.new(seed)
  for start in 0..effort.starts {
    if improve(work, guesses[start % guesses.size], trials, edit rng) is some(layout) {
      return layout
    }
  }

  none
}

// If the hint fits, so does this: jobs that pick in the order in which they ended end no later.
fn as_in_hint(work: Backlog, hint: Workbook) -> Strategy {
  var ends = due_times(work)
  for index, job in work.jobs {
    if hint.step(job.id).sessions.last() is some(span) { ends[index] = min(span.end, job.latest) }
  }

  preferred = work.jobs.map(job => {
    if hint.step(job.id).worker is some(worker) and job.candidates.has(worker) {
      some(worker)
    } else {
      none
    }
  })

  Strategy { sequence: sequence_by(work, ends), preferred }
}

// Roughly when each job has to end, to leave time for the ones after it.
fn due_times(work: Backlog) -> List<Minute> {
  var due = work.jobs.map(job => job.latest)
  for index, job in reverse work.jobs {
    if work.has_successor(index) {
      // The work is doubled to allow for nights and other jobs.
      due[index] = min(due[index], due[index + 1] - 2 * work.jobs[index + 1].minutes)
    }

    if job.needs_visit and work.visits.last_where(each => each.start < due[index]) is some(visit) {
      due[index] = min(due[index], visit.end)
    }
  }

  due
}

fn sequence_by(work: Backlog, take due: List<Minute>) -> List<Size> {
  for index in reverse 0..due.size {
    if work.has_successor(index) { due[index] = min(due[index], due[index + 1]) }
  }

  List.filled_by(due.size, index => Size(index)).sorted_by(index => due[index])
}

// Keeps each change that makes things no worse, until nothing is late. A job that stays late counts
// for more and more, until it's worth making others late in its place.
fn improve(
  take work: Backlog,
  take strategy: Strategy,
  trials: Int,
  edit rng: random.Rng,
) -> Layout? {
  var layout = try work.lay_out(strategy), stuck_for = 0
  for _ in 0..trials {
    if layout.lateness == 0 { break }
    stuck_for += 1
    if stuck_for > patience {
      work.stress_late_jobs(layout)
      layout = try work.lay_out(strategy)
      stuck_for = 0
    }

    var trial = copy strategy
    loop {
      change(edit trial, work, layout, edit rng)

      // Some changes only help together, as when two people swap jobs.
      if rng.chance(0.6) { break }
    }

    next = work.lay_out(trial, max_lateness: layout.lateness) else continue
    if next.lateness < layout.lateness { stuck_for = 0 }
    (strategy, layout) = (trial, next)
  }

  if layout.lateness == 0 { layout } else { none }
}

// Helps one job: by letting it pick before a job that's in its way, or by reassigning either.
fn change(edit strategy: Strategy, work: Backlog, layout: Layout, edit rng: random.Rng) {
  position = pick_held_up(work, layout, edit rng)
  held_up = layout.placements[position]
  obstacles = layout.placements[..position].filter_map(other => {
    if is_in_the_way(work, other, held_up) { some(other.job) } else { none }
  })

  obstacle =
    rng.choice(obstacles) else return reassign(edit strategy, work.jobs, held_up.job, edit rng)
  match rng.below(4) {
    0 => reassign(edit strategy, work.jobs, held_up.job, edit rng)
    1 => reassign(edit strategy, work.jobs, obstacle, edit rng)
    else => overtake(edit strategy.sequence, work.jobs, held_up.job, obstacle, edit rng)
  }
}

// Returns the position of a job that's no later in the sequence than some late one. It's usually of
// the same garment, but a job of another can be what holds up an obstacle.
fn pick_held_up(work: Backlog, layout: Layout, edit rng: random.Rng) -> Size {
  placements = layout.placements
  positions = List.filled_by(placements.size, at => Size(at))
  late = rng.choice(positions.filter(at => placements[at].late_minutes > 0))
    else panic("a layout with lateness has a late job")
  if rng.chance(0.2) { return rng.below(late + 1) }

  garment = work.jobs[placements[late].job].id.garment
  rng.choice(
    positions[..late + 1].filter(at => work.jobs[placements[at].job].id.garment == garment)
  ) else panic("the late job is of its own garment")
}

fn is_in_the_way(work: Backlog, other: Placement, held_up: Placement) -> Bool {
  job = work.jobs[held_up.job]
  other_job = work.jobs[other.job]
  other_job.id.garment != job.id.garment
    and other.end > held_up.ready
    and (job.candidates.has(other.worker) or (job.needs_visit and other_job.needs_visit))
}

fn reassign(edit strategy: Strategy, jobs: [Job], index: Size, edit rng: random.Rng) {
  job = jobs[index]
  worker = if rng.chance(0.2) { none } else { rng.choice(job.candidates) }
  strategy.preferred[index] = worker
  if not job.needs_maker { return }
  for at, other in jobs {
    if other.needs_maker and other.id.garment == job.id.garment { strategy.preferred[at] = worker }
  }
}

// Brings `job` forward past `obstacle`, or sends that back past it. Whichever moves takes along its
// garment's jobs in between, so that they stay in order.
fn overtake(
  edit sequence: List<Size>,
  jobs: [Job],
  job: Size,
  obstacle: Size,
  edit rng: random.Rng,
) {
  from = sequence.find(obstacle) else panic("every job is in the sequence")
  to = sequence.find(job) else panic("every job is in the sequence")
  if from > to { return }  // An earlier change in this trial has done it.
  if rng.chance(0.5) {
    sequence[from..to + 1].sort_by(each => jobs[each].id.garment != jobs[job].id.garment)
  } else {
    sequence[from..to + 1].sort_by(each => jobs[each].id.garment == jobs[obstacle].id.garment)
  }
}
