// Finds a plan that meets given terms: it books a workbook's unbooked work, and frees other jobs to
// move if the gaps aren't enough. moves.stet then cuts down those moves.
import ./rules
import ./search { Effort }
import ./times { Cutoffs, Minute, Span }
import ./workbook { Promise, StepId, Workbook }
import ./backlog { FixedFitting }

// What a plan has to achieve, and what it may use.
pub data Terms {
  movable: List<StepId> = [],
  visits: List<Span> = [],         // When the visitor's fittings may be held.
  fixed: List<FixedFitting> = [],  // The fittings of customers who keep their times.
  promises: List<Promise> = [],    // One for each of the visitor's garments.
}

// What this run has put in a planner's base, and the tailor's file doesn't have yet.
pub data Proposals {
  makers: List<Size> = [],  // These garments may change maker, even if they're begun.
  jobs: List<StepId> = [],  // What remains of these may move, and does so before other jobs.
}

// Holds the last terms that could be met, and their plan. Callers improve it by trying harder ones.
pub type Planner {
  pub readonly base: Workbook,
  pub readonly cutoffs: Cutoffs,
  pub readonly wanted: List<Size>,  // The positions of the visitor's garments.
  pub readonly proposals: Proposals,
  doubtful: List<StepId>,  // Their bookings in the base may not stand, so each attempt checks them.
  pub readonly terms: Terms,
  pub readonly plan: Workbook,
}

pub fn Planner.new(
  base: Workbook,
  cutoffs: Cutoffs,
  wanted: [Size] = [],
  proposals: Proposals = Proposals {},
  doubtful: [StepId] = [],
) -> Planner {
  Planner {
    base: copy base,
    cutoffs,
    wanted,
    proposals,
    doubtful,
    terms: Terms {},
    plan: copy base,
  }
}

// Has the next search stay close to `hint`, which is the base with more of its work booked.
pub fn Planner.start_from(edit self, take hint: Workbook) { @plan = hint }

// Adopts the terms if a plan is found for them.
pub fn Planner.attempt(edit self, terms: Terms, effort: Effort = :fair) -> Bool {
  var draft = copy @base
  for id in terms.movable { draft.release(id, @cutoffs) }
  for id in terms.movable.filter(each => @proposals.makers.has(each.garment)) {
    edit step = draft.garments[id.garment].steps[id.step]
    if not step.has_begun(draft.crew, @cutoffs.begun_by) { step.worker = none }
  }

  if @doubtful.any(id => is_badly_booked(draft, id, @cutoffs.begun_by)) { return false }

  for index, promise in terms.promises {
    edit garment = draft.garments[@wanted[index]]
    if garment.finish_time(@cutoffs.begun_by) > promise.deadline() { return false }
    garment.promise = promise
  }

  @plan = search.complete(draft, terms.visits, @cutoffs.start, @plan, effort, terms.fixed)
    else return false
  @terms = terms
  true
}

// Whether the step has a fault that booking more time wouldn't mend.
pub fn is_badly_booked(book: Workbook, id: StepId, now: Minute) -> Bool {
  rules.problem_with(book, id, now) is some(problem)
    and (problem != :short or book.step(id).has_lost_minutes(book.crew))
}

// Tries the gaps in the diary first, then moving what this run has booked, and then every job.
pub fn Planner.make_room(edit self, terms: Terms) -> Bool {
  movable = @base.step_ids().filter(id => {
    (@base.can_move(id, @cutoffs.begun_by) or @proposals.jobs.has(id))
      and not @base.step(id).sessions.is_empty()
  })

  proposed = terms.movable + movable.filter(id => @proposals.jobs.has(id))
  for jobs in Set.of([terms.movable, proposed, movable]) {
    if @attempt(Terms { ..copy terms, movable: jobs }, :full) { return true }
  }

  false
}
