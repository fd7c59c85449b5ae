// Plans rebooked customers one at a time, around the times of those who can keep theirs.
import ./backlog { FixedFitting }
import ./moves
import ./offers { Offer, Refusal }
import ./planner { Planner, Proposals, Terms }
import ./rules
import ./times { ShopTime }
import ./workbook { Change, StepId, Workbook, named_by }

// A change that no plan was found for.
pub data Unmet { change: Change, reason: Refusal }

// A rebooking, after some of its customers have had their turn.
type Turns {
  book: Workbook,  // The tailor's, with the makers that the changes ask for.
  named: List<Size>,
  clock: ShopTime,
  plan: Workbook,
  // Those who have their old times in the plan, even before their turn.
  keepers: List<Change> = [],
}

// The plan after one customer's turn, and those from that customer on who keep their old times.
data Turn { plan: Workbook, keepers: List<Change> }

// A draft in which some keepers have their old promises again, and the fittings to hold for them.
data Reservation { draft: Workbook, fittings: List<FixedFitting>, proposals: Proposals }

// `others` is `book` with the named garments' unbegun work set aside, and must have no faults.
pub fn plan_in_turn(
  book: Workbook,
  others: Workbook,
  changes: [Change],
  clock: ShopTime,
) -> Workbook {
  start = Turns { book, named: named_by(changes), clock, plan: others }

  var turns = copy start
  for index, change in changes {
    later = changes[index + 1..]
    spared = later.filter(each => turns.keepers.has(each))
    turns.take_turn(change, later)
    if spared.all(each => turns.keepers.has(each)) { continue }

    // Someone gave way. They needn't have, if an earlier customer can do as well at another time.
    earlier = changes[..index]
    if earlier.all(each => turns.keepers.has(each)) { continue }
    reordered = start.after_turns([change] + earlier, later) catch _ { continue }
    if reordered.is_better_than(turns) { turns = reordered }
  }

  turns.finished_plan()
}

// One customer's turn can bring forward the work of another who came before, so the shipping dates
// are settled last.
fn Turns.finished_plan(take self) -> Workbook {
  for position in @named {
    edit garment = @plan.garments[position]
    if garment.promise is :ship(_) { garment.promise = :ship(garment.shipping_day(@clock.now)) }
  }

  @plan
}

fn Turns.after_turns(take self, changes: [Change], later: [Change]) -> Turns {
  for index, change in changes { @take_turn(change, changes[index + 1..] + later) }
  self
}

// Whether more customers keep their times, and nobody loses theirs or collects less.
fn Turns.is_better_than(self, other: Turns) -> Bool {
  @keepers.size > other.keepers.size
    and other.keepers.all(keeper => @keepers.has(keeper))
    and @named.all(position => {
      @plan.garments[position].promise is :collect(_)
        or other.plan.garments[position].promise is :ship(_)
    })
}

// The customer keeps their times, or else collects as much as if the later ones weren't there. Only
// once those have been spared is the collection brought forward, or a trip saved.
fn Turns.take_turn(edit self, change: Change, later: [Change]) {
  waiting = later.filter(each => @may_keep_times(each))
  positions = named_by([change] + later)
  var draft = copy @plan
  for position in positions { draft.garments[position] = @book.garments[position] }
  draft = draft.without_unbegun_work(positions, @clock.now)

  turn = @with_old_times(draft, change, waiting) else @with_new_times(draft, change, waiting)
  @keepers = @keepers.filter(each => each != change and not later.has(each)) + turn.keepers
  @plan = turn.plan
}

// Whether the customer's times suit the change, and each fitting to come has one of its own.
fn Turns.may_keep_times(self, change: Change) -> Bool {
  fittings = @book.step_ids().filter(id => {
    @book.garments[id.garment].customer == change.visitor.customer
      and @book.step(id).kind == :fitting
  })

  booked = fittings.flat_map(id => @book.step(id).sessions)
  rules.has_suitable_times(change, @book, @clock.now) and @fittings_to_come(change).all(id => {
    rules.is_confirmed(@book.step(id))
      and booked.count(span => span.overlaps(@book.step(id).sessions[0])) == 1
  })
}

fn Turns.fittings_to_come(self, change: Change) -> List<StepId> {
  @book.step_ids().filter(id => {
    change.garments.has(id.garment) and @book.step(id).is_fitting_to_come(@book.crew, @clock.now)
  })
}

// There's nothing new to promise this customer, so all that's left to aim for is few moves.
fn Turns.with_old_times(self, draft: Workbook, change: Change, waiting: [Change]) -> Turn? {
  if not @may_keep_times(change) { return none }
  (found, spared) =
    try spare_in_order(waiting, others => @planner_keeping([change] + others, draft))
  var planner = found
  moves.pin_where_possible(edit planner)
  Turn { plan: moves.restored_plan(planner), keepers: [change] + spared }
}

fn Turns.with_new_times(self, take draft: Workbook, change: Change, waiting: [Change]) -> Turn {
  for position in change.garments { @reopen(edit draft, position) }
  alone = offers.offer_for_change(draft, change, @clock, @proposals(draft)) catch reason {
    fail Unmet { change, reason }
  }

  (offer, spared) = spare_in_order(waiting, others => {
    if others.is_empty() { some(alone) } else { @offer_keeping(others, draft, change, alone) }
  }) else panic("there's an offer that spares nobody")

  Turn { plan: offer.best_plan(), keepers: spared }
}

// Spares each of the customers who can be, along with those before them. Returns what `attempt`
// found for those who are spared, and who they are.
fn spare_in_order<T: Owned>(
  customers: [Change],
  attempt: fn([Change]) -> T?,
) -> (T, List<Change>)? {
  if attempt(customers) is some(found) { return (found, copy customers) }
  if customers.is_empty() { return none }
  var best = try attempt([]), spared = List<Change>()
  for customer in customers {
    spared.push(customer)
    if attempt(spared) is some(found) { best = found } else { _ = spared.pop() }
  }

  (best, spared)
}

// Makes room in the draft for the keepers' old times.
fn Turns.planner_keeping(self, keepers: [Change], draft: Workbook) -> Planner? {
  reserved = try @reserve(keepers, draft)
  @search_from(@hints(keepers, draft), (clock, hint) => {
    var planner = Planner(reserved.draft, clock.cutoffs_for_offer(), proposals: reserved.proposals)
    planner.start_from(hint)
    if planner.make_room(Terms { fixed: reserved.fittings }) { some(planner) } else { none }
  })
}

// The same, and for the change to collect as much as it does in the offer that it has `alone`.
fn Turns.offer_keeping(
  self,
  keepers: [Change],
  draft: Workbook,
  change: Change,
  alone: Offer,
) -> Offer? {
  reserved = try @reserve(keepers, draft)
  promises = alone.planner.terms.promises
  @search_from(@hints(keepers, alone.planner.plan), (clock, hint) => {
    var offer = Offer(reserved.draft, change, clock, reserved.proposals)
    if offer.make_room_around(promises, reserved.fittings, hint) { some(offer) } else { none }
  })
}

// The keepers' times were promised, so the search may use the notice if they depend on it.
fn Turns.search_from<T>(self, hints: [Workbook], search: fn(ShopTime, Workbook) -> T?) -> T? {
  for clock in @clock.with_then_without_notice() {
    for hint in hints {
      if search(clock, hint) is some(found) { return found }
    }
  }

  none
}

// Returns none if a keeper's begun work already runs past their promise.
fn Turns.reserve(self, keepers: [Change], take draft: Workbook) -> Reservation? {
  @unbook_additions_to_begun_work(edit draft)
  for position in named_by(keepers) {
    @reopen(edit draft, position)
    promise = @book.garments[position].promise
    if draft.garments[position].finish_time(@clock.now) > promise.deadline() { return none }
    draft.garments[position].promise = promise
  }

  fittings = keepers
    .flat_map(keeper => @fittings_to_come(keeper))
    .map(id => FixedFitting { id, span: @book.step(id).sessions[0] })
  Reservation { proposals: @proposals(draft), fittings, draft }
}

// Begun work can't move, so what this run added to it has to be booked again, around the keepers.
fn Turns.unbook_additions_to_begun_work(self, edit draft: Workbook) {
  for id in draft.step_ids() {
    if @named.has(id.garment) or @book.can_move(id, @clock.now) { continue }
    draft.garments[id.garment].steps[id.step] = @book.step(id)
  }
}

// Plans for a search to stay close to, which are `plan` with the keepers' work added. The tailor's
// bookings come first, since they have the makers to stay with. Failing that, the last turn knew a
// way.
fn Turns.hints(self, keepers: [Change], take plan: Workbook) -> List<Workbook> {
  for position in named_by(keepers) { plan.garments[position] = @book.garments[position] }
  var proven = copy plan
  for position in named_by(keepers.filter(each => @keepers.has(each))) {
    proven.garments[position] = @plan.garments[position]
  }

  if proven == plan { [plan] } else { [plan, proven] }
}

fn Turns.reopen(self, edit draft: Workbook, position: Size) {
  draft.garments[position] = @book.garments[position]
  draft.reopen(position, @clock.now)
}

fn Turns.proposals(self, draft: Workbook) -> Proposals {
  Proposals {
    makers: @book.unassigned_garments(),
    jobs: draft.step_ids().filter(id => {
      @book.can_move(id, @clock.now)
        and (@named.has(id.garment) or draft.step(id) != @book.step(id))
    }),
  }
}
