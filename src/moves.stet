// Cuts down the jobs that a plan moves, in two ways. Pinning a job holds it in its old place, and
// searches for a new plan around it. Restoring one returns it to a place that the plan has left
// free, and changes nothing else.
import random
import ./planner { Planner, Terms }
import ./rules
import ./search
import ./times { Minute }
import ./workbook { StepId, Workbook }

// The effort that goes into trading one move for another.
const max_trades = 100
const max_fruitless_trades = 30  // In a row.
const max_neighbors = 30         // The jobs whose garments a trade may free.
const max_retried = 10           // The other moved jobs that it then tries to pin.

// Pins as many of the movable jobs as it can. The latest go first, since they're the least likely
// to be in the way, and the rest then have less to search.
pub fn pin_where_possible(edit planner: Planner) {
  jobs = planner.terms.movable.sorted_by(id => -planner.base.step(id).sessions[0].start)
  existing = jobs.filter(id => not planner.proposals.jobs.has(id))
  proposed = jobs.filter(id => planner.proposals.jobs.has(id))
  pin_garments_then_jobs(edit planner, existing)
  trade_moves(edit planner, existing)
  pin_garments_then_jobs(edit planner, proposed)
}

// A job that was pinned alone would hem in the rest of its garment's, and the search can't fit
// hundreds of jobs that have no slack.
fn pin_garments_then_jobs(edit planner: Planner, jobs: [StepId]) {
  pin_groups(edit planner, jobs.reversed().group_by(id => id.garment).values().reversed())
  loose = jobs.filter(id => planner.terms.movable.has(id))
  pin_groups(edit planner, singly(loose))
}

fn singly(jobs: [StepId]) -> List<List<StepId>> { jobs.map(id => List.filled(1, id)) }

// Each group is pinned whole, or not at all. Trying many at once saves a search for each.
fn pin_groups(edit planner: Planner, groups: [List<StepId>]) {
  if groups.is_empty() { return }
  pinned = Set.of(groups.flat_map(group => group))
  movable = planner.terms.movable.filter(id => not pinned.has(id))
  if planner.attempt(Terms { ..planner.terms, movable }, :slight) or groups.size == 1 { return }
  pin_groups(edit planner, groups[..groups.size / 2])
  pin_groups(edit planner, groups[groups.size / 2..])
}

// Though no moved job can be pinned alone, one other job might move in place of several. So this
// tries trading them for others among `jobs`, and keeps the first plan with the fewest moves.
fn trade_moves(edit best: Planner, jobs: [StepId]) {
  var rng = random.new(search.seed), current = copy best, fruitless = 0
  for _ in 0..max_trades {
    fewest = moved_jobs(best).size
    if fewest <= 1 or fruitless == max_fruitless_trades { return }
    fruitless += 1
    trial = after_trade(current, jobs, edit rng) else continue
    if moved_jobs(trial).size > fewest { continue }
    if moved_jobs(trial).size < fewest { (best, fruitless) = (copy trial, 0) }

    // An even trade may open the way to a better one.
    current = trial
  }
}

fn moved_jobs(planner: Planner) -> List<StepId> {
  planner.terms.movable.filter(id => not planner.proposals.jobs.has(id))
}

// Pins one moved job, by freeing some of the garments that have work nearby.
fn after_trade(take planner: Planner, jobs: [StepId], edit rng: random.Rng) -> Planner? {
  moved = moved_jobs(planner)
  pinned = try rng.choice(moved)
  retried = nearest_to(planner, pinned, moved.filter(id => id != pinned), max_retried)
  var neighbors = nearest_to(planner, pinned, jobs, max_neighbors)
  rng.shuffle(edit neighbors)
  neighbors.truncate(rng.between(1, max_neighbors))
  garments = (neighbors + [pinned]).map(id => id.garment)
  var freed = jobs.filter(id => garments.has(id.garment) and not planner.terms.movable.has(id))
  rng.shuffle(edit freed)
  movable = planner.terms.movable.filter(id => id != pinned) + freed
  if not planner.attempt(Terms { ..planner.terms, movable }, :slight) { return none }

  pin_groups(edit planner, singly(freed + retried))
  planner
}

// Those of the jobs whose old places are closest to the moved job's old or new one.
fn nearest_to(planner: Planner, moved: StepId, jobs: [StepId], count: Size) -> List<StepId> {
  was = planner.base.step(moved).sessions[0].start
  planned = planner.plan.step(moved).sessions[0].start
  sorted = jobs.sorted_by(id => {
    start = planner.base.step(id).sessions[0].start
    min((start - was).abs(), (start - planned).abs())
  })

  sorted.first_items(count)
}

// The search can miss a way to pin a job, and later attempts can free its old place. So this comes
// last, and gives the planner's plan with such jobs restored.
pub fn restored_plan(planner: Planner) -> Workbook {
  var plan = copy planner.plan
  restore_where_free(edit plan, planner.base, planner.terms.movable, planner.cutoffs.begun_by)
  plan
}

// Books each of the jobs as it is in `base`, if the plan then has no fault as of `now`.
pub fn restore_where_free(edit plan: Workbook, base: Workbook, jobs: [StepId], now: Minute) {
  loop {
    needless = jobs.first_where(id => is_needless_move(plan, base, id, now)) else return
    plan.garments[needless.garment].steps[needless.step] = base.step(needless)
  }
}

fn is_needless_move(plan: Workbook, base: Workbook, id: StepId, now: Minute) -> Bool {
  if plan.step(id) == base.step(id) { return false }
  var restored = copy plan
  restored.garments[id.garment].steps[id.step] = base.step(id)
  rules.faults(restored, now).is_empty()
}
