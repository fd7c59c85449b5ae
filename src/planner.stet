// Books a workbook's unbooked work, and moves other jobs only where it has to.
import random
import ./rules
import ./search { Effort }
import ./times { Cutoffs, Minute, Span }
import ./workbook { Promise, StepId, Workbook }
import ./backlog { Appointment }

// The effort that goes into trading one move for another.
const max_trades = 100
const max_fruitless_trades = 30  // In a row.
const max_neighbors = 30         // The jobs whose garments a trade may free.
const max_retried = 10           // The other moved jobs that it then tries to put back.

// What a plan has to achieve, and what it may use.
pub data Terms {
  movable: List<StepId> = [],
  visits: List<Span> = [],        // When the visitor's fittings may be held.
  fixed: List<Appointment> = [],  // The fittings of customers who keep their times.
  promises: List<Promise> = [],   // One for each of the visitor's garments.
}

// What this run has put in a planner's base, and the tailor's file doesn't have yet.
pub data Proposals {
  makers: List<Size> = [],  // These garments may change maker, even if they're begun.
  jobs: List<StepId> = [],  // What remains of these may move, and does so before other jobs.
}

// Holds the last terms that could be met, and their plan. Callers improve it by trying harder ones.
pub type Planner {
  pub readonly base: Workbook,
  pub readonly cutoffs: Cutoffs,
  pub readonly wanted: List<Size>,  // The positions of the visitor's garments.
  pub readonly proposals: Proposals,
  doubtful: List<StepId>,  // Their bookings in the base may not stand, so each attempt checks them.
  pub readonly terms: Terms,
  pub readonly plan: Workbook,
}

pub fn Planner.new(
  base: Workbook,
  cutoffs: Cutoffs,
  wanted: [Size] = [],
  proposals: Proposals = Proposals {},
  doubtful: [StepId] = [],
) -> Planner {
  Planner {
    base: copy base,
    cutoffs,
    wanted,
    proposals,
    doubtful,
    terms: Terms {},
    plan: copy base,
  }
}

// Has the next search stay close to `hint`, which is the base with more of its work booked.
pub fn Planner.start_from(edit self, take hint: Workbook) { @plan = hint }

// Adopts the terms if a plan is found for them.
pub fn Planner.attempt(edit self, terms: Terms, effort: Effort = :fair) -> Bool {
  var draft = copy @base
  for id in terms.movable { draft.release(id, @cutoffs) }
  for id in terms.movable.filter(each => @proposals.makers.has(each.garment)) {
    edit step = draft.garments[id.garment].steps[id.step]
    if not step.has_begun(draft.crew, @cutoffs.begun_by) { step.worker = none }
  }

  if @doubtful.any(id => is_badly_booked(draft, id, @cutoffs.begun_by)) { return false }

  for index, promise in terms.promises {
    edit garment = draft.garments[@wanted[index]]
    if garment.finish_time(@cutoffs.begun_by) > promise.deadline() { return false }
    garment.promise = promise
  }

  @plan = search.complete(draft, terms.visits, @cutoffs.start, @plan, effort, terms.fixed)
    else return false
  @terms = terms
  true
}

// Whether the step has a fault that booking more time wouldn't mend.
pub fn is_badly_booked(book: Workbook, id: StepId, now: Minute) -> Bool {
  rules.problem_with(book, id, now) is some(problem)
    and (problem != :short or book.step(id).has_lost_minutes(book.crew))
}

// Tries the gaps in the diary first, then moving what this run has booked, and then every job.
pub fn Planner.make_room(edit self, terms: Terms) -> Bool {
  movable = @base.step_ids().filter(id => {
    (@base.can_move(id, @cutoffs.begun_by) or @proposals.jobs.has(id))
      and not @base.step(id).sessions.is_empty()
  })

  proposed = terms.movable + movable.filter(id => @proposals.jobs.has(id))
  for jobs in Set.of([terms.movable, proposed, movable]) {
    if @attempt(Terms { ..copy terms, movable: jobs }, :full) { return true }
  }

  false
}

// Returns each job that needn't have moved to its own place. The latest go first, since they're the
// least likely to be in the way, and the rest then have less to search.
pub fn Planner.put_jobs_back(edit self) {
  jobs = @terms.movable.sorted_by(id => -@base.step(id).sessions[0].start)
  existing = jobs.filter(id => not @proposals.jobs.has(id))
  @put_garments_back(existing)
  @trade_moves(existing)
  @put_garments_back(jobs.filter(id => @proposals.jobs.has(id)))
}

// Whole garments go first. A job that went back alone would hem in the rest of its garment's, and
// the search can't fit hundreds of jobs that have no slack.
fn Planner.put_garments_back(edit self, jobs: [StepId]) {
  @put_back(jobs.reversed().group_by(id => id.garment).values().reversed())
  @put_each_back(jobs.filter(id => @terms.movable.has(id)))
}

fn Planner.put_each_back(edit self, jobs: [StepId]) {
  @put_back(jobs.map(id => List.filled(1, id)))
}

// Each group goes back whole, or not at all. Trying many at once saves a search for each.
fn Planner.put_back(edit self, groups: [List<StepId>]) {
  if groups.is_empty() { return }
  returning = Set.of(groups.flat_map(group => group))
  movable = @terms.movable.filter(id => not returning.has(id))
  if @attempt(Terms { ..@terms, movable }, :slight) or groups.size == 1 { return }
  @put_back(groups[..groups.size / 2])
  @put_back(groups[groups.size / 2..])
}

// Though no moved job can go back alone, one other job might move in place of several. So this
// tries trading them for others among `jobs`, and keeps the first plan with the fewest moves.
fn Planner.trade_moves(edit self, jobs: [StepId]) {
  var rng = random.new(search.seed), current = copy self, fruitless = 0
  for _ in 0..max_trades {
    if @moves().size <= 1 or fruitless == max_fruitless_trades { return }
    fruitless += 1
    trial = current.after_trade(jobs, edit rng) else continue
    if trial.moves().size > @moves().size { continue }
    if trial.moves().size < @moves().size { (self, fruitless) = (copy trial, 0) }

    // An even trade may open the way to a better one.
    current = trial
  }
}

fn Planner.moves(self) -> List<StepId> { @terms.movable.filter(id => not @proposals.jobs.has(id)) }

// Returns one moved job to its place, by freeing some of the garments that have work nearby.
fn Planner.after_trade(take self, jobs: [StepId], edit rng: random.Rng) -> Planner? {
  returning = try rng.choice(@moves())
  retried = @nearest_to(returning, @moves().filter(id => id != returning), max_retried)
  var neighbors = @nearest_to(returning, jobs, max_neighbors)
  rng.shuffle(edit neighbors)
  neighbors.truncate(rng.between(1, max_neighbors))
  garments = (neighbors + [returning]).map(id => id.garment)
  var freed = jobs.filter(id => garments.has(id.garment) and not @terms.movable.has(id))
  rng.shuffle(edit freed)
  movable = @terms.movable.filter(id => id != returning) + freed
  if not @attempt(Terms { ..@terms, movable }, :slight) { return none }

  @put_each_back(freed + retried)
  self
}

// Those of the jobs whose old places are closest to the moved job's old or new one.
fn Planner.nearest_to(self, moved: StepId, jobs: [StepId], count: Size) -> List<StepId> {
  was = @base.step(moved).sessions[0].start
  planned = @plan.step(moved).sessions[0].start
  sorted = jobs.sorted_by(id => {
    start = @base.step(id).sessions[0].start
    min((start - was).abs(), (start - planned).abs())
  })

  sorted.first_items(count)
}

// The search can miss a way to put a job back, and later attempts can free its old place. So this
// comes last, and returns each job that the plan has room for as it stands.
pub fn Planner.undo_needless_moves(edit self) {
  loop {
    needless = @terms.movable.find_where(id => {
      @plan.step(id) != @base.step(id)
        and rules.faults(@plan_with_unmoved(id), @cutoffs.begun_by).is_empty()
    }) else return

    returning = @terms.movable.remove(needless)
    @plan = @plan_with_unmoved(returning)
  }
}

// The same, for a plan that several planners have had a hand in since it was `base`.
pub fn without_needless_moves(
  base: Workbook,
  take plan: Workbook,
  jobs: [StepId],
  now: Minute,
) -> Workbook {
  var planner = Planner { ..Planner(base, Cutoffs.at(now)), terms: Terms { movable: jobs }, plan }
  planner.undo_needless_moves()
  planner.plan
}

fn Planner.plan_with_unmoved(self, id: StepId) -> Workbook {
  var plan = copy @plan
  plan.garments[id.garment].steps[id.step] = @base.step(id)
  plan
}
