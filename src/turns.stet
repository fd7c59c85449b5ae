// Plans rebooked customers one at a time, around the times of those who can keep theirs.
import ./backlog { FixedFitting }
import ./offers { Offer, Refusal }
import ./planner { Proposals }
import ./rules
import ./times { ShopTime }
import ./workbook { Change, Promise, StepId, Workbook }

// A change that no plan was found for.
pub data Unmet { change: Change, reason: Refusal }

// A rebooking, after some of its customers have had their turn.
type Turns {
  book: Workbook,  // The tailor's, with the makers that the changes ask for.
  named: List<Size>,
  clock: ShopTime,
  plan: Workbook,
  // Those who have their old times in the plan, even before their turn.
  keepers: List<Change> = [],
}

// An offer for one customer, and those whose old times it has room for.
data Turn { offer: Offer, keepers: List<Change> }

// `others` is `book` with the named garments' unbegun work set aside, and must have no faults.
pub fn plan_in_turn(
  book: Workbook,
  others: Workbook,
  changes: [Change],
  clock: ShopTime,
) -> Workbook {
  start = Turns { book, named: changes.flat_map(change => change.garments), clock, plan: others }

  var turns = copy start
  for index, change in changes {
    later = changes[index + 1..]
    spared = later.filter(each => turns.keepers.has(each))
    turns.take_turn(change, later)
    if spared.all(each => turns.keepers.has(each)) { continue }

    // Someone gave way. They needn't have, if an earlier customer can do as well at another time.
    earlier = changes[..index]
    if earlier.all(each => turns.keepers.has(each)) { continue }
    reordered = start.after_turns([change] + earlier, later) catch _ { continue }
    if reordered.is_better_than(turns) { turns = reordered }
  }

  turns.plan
}

fn Turns.after_turns(take self, changes: [Change], later: [Change]) -> Turns {
  for index, change in changes { @take_turn(change, changes[index + 1..] + later) }
  self
}

// Whether more customers keep their times, and nobody loses theirs or collects less.
fn Turns.is_better_than(self, other: Turns) -> Bool {
  @keepers.size > other.keepers.size
    and other.keepers.all(keeper => @keepers.has(keeper))
    and @named.all(position => {
      @plan.garments[position].promise is :collect(_)
        or other.plan.garments[position].promise is :ship(_)
    })
}

// The customer keeps their times, or else collects as much as if the later ones weren't there. Only
// once those have been spared is the collection brought forward, or a trip saved.
fn Turns.take_turn(edit self, change: Change, later: [Change]) {
  waiting = later.filter(each => @may_keep_times(each))
  positions = ([change] + later).flat_map(each => each.garments)
  var draft = copy @plan
  for position in positions { draft.garments[position] = @book.garments[position] }
  draft = draft.without_unbegun_work(positions, @clock.now)

  turn = @with_old_times(draft, change, waiting) else @with_new_times(draft, change, waiting)
  @keepers = @keepers.filter(each => each != change and not later.has(each)) + turn.keepers
  @plan = turn.offer.best_plan()
}

// Whether the customer's times suit the change, and each fitting to come has one of its own.
fn Turns.may_keep_times(self, change: Change) -> Bool {
  fittings = @book.step_ids().filter(id => {
    @book.garments[id.garment].customer == change.visitor.customer
      and @book.step(id).kind == :fitting
  })

  booked = fittings.flat_map(id => @book.step(id).sessions)
  rules.has_suitable_times(change, @book, @clock.now) and @fittings_to_come(change).all(id => {
    rules.is_confirmed(@book.step(id))
      and booked.count(span => span.overlaps(@book.step(id).sessions[0])) == 1
  })
}

fn Turns.fittings_to_come(self, change: Change) -> List<StepId> {
  @book.step_ids().filter(id => {
    change.garments.has(id.garment) and @book.step(id).is_fitting_to_come(@book.crew, @clock.now)
  })
}

fn Turns.with_old_times(self, draft: Workbook, change: Change, waiting: [Change]) -> Turn? {
  if not @may_keep_times(change) { return none }
  nothing_to_promise = Change { ..change, garments: [] }
  spare(waiting, spared => @turn_around([change] + spared, draft, nothing_to_promise, [], draft))
}

fn Turns.with_new_times(self, take draft: Workbook, change: Change, waiting: [Change]) -> Turn {
  for position in change.garments { @reopen(edit draft, position) }
  alone = offers.offer_for_change(draft, change, @clock, @proposals(draft)) catch reason {
    fail Unmet { change, reason }
  }

  spare(waiting, spared => {
    if spared.is_empty() { return Turn { offer: alone, keepers: [] } }
    @turn_around(spared, draft, change, alone.planner.terms.promises, alone.planner.plan)
  }) else panic("there's a turn that spares nobody")
}

// Spares each of the customers who can be, along with those before them.
fn spare(customers: [Change], attempt: fn([Change]) -> Turn?) -> Turn? {
  if attempt(customers) is some(turn) { return turn }
  if customers.is_empty() { return none }
  var best = try attempt([]), spared = List<Change>()
  for customer in customers {
    spared.push(customer)
    if attempt(spared) is some(turn) { best = turn } else { _ = spared.pop() }
  }

  best
}

// Makes room in the draft for the keepers' old times, and for the visitor's promises.
fn Turns.turn_around(
  self,
  keepers: [Change],
  take draft: Workbook,
  visitor: Change,
  promises: [Promise],
  take hint: Workbook,
) -> Turn? {
  // Begun work can't move, so what this run added to it is booked again.
  for id in draft.step_ids()
      .filter(each => not @named.has(each.garment) and not @book.can_move(each, @clock.now)) {
    draft.garments[id.garment].steps[id.step] = @book.step(id)
  }

  for position in keepers.flat_map(keeper => keeper.garments) {
    @reopen(edit draft, position)
    promise = @book.garments[position].promise
    if draft.garments[position].finish_time(@clock.now) > promise.deadline() { return none }
    draft.garments[position].promise = promise
    hint.garments[position] = @book.garments[position]
  }

  // The tailor's bookings have the makers to stay with. Failing that, the last turn knew a way.
  var proven = copy hint
  for position in keepers.filter(each => @keepers.has(each)).flat_map(each => each.garments) {
    proven.garments[position] = @plan.garments[position]
  }

  hints: List<Workbook> = if proven == hint { [hint] } else { [hint, proven] }

  // These times were promised, so the plan may use the notice if they depend on it.
  fixed = keepers
    .flat_map(keeper => @fittings_to_come(keeper))
    .map(id => FixedFitting { id, span: @book.step(id).sessions[0] })
  for clock in @clock.with_then_without_notice() {
    for start in hints {
      var offer = Offer(draft, visitor, clock, @proposals(draft))
      if offer.make_room_around(promises, fixed, start) { return Turn { offer, keepers } }
    }
  }

  none
}

fn Turns.reopen(self, edit draft: Workbook, position: Size) {
  draft.garments[position] = @book.garments[position]
  draft.reopen(position, @clock.now)
}

fn Turns.proposals(self, draft: Workbook) -> Proposals {
  Proposals {
    makers: @book.unassigned_garments(),
    jobs: draft.step_ids().filter(id => {
      @book.can_move(id, @clock.now)
        and (@named.has(id.garment) or draft.step(id) != @book.step(id))
    }),
  }
}
