// Gives customers whose plans have changed new fittings and promises, and says whose have to
// change.
import ./guarantees
import ./moves
import ./replanning { Unworkable }
import ./rules
import ./times { Minute, ShopTime }
import ./turns { Unmet }
import ./workbook { Change, StepId, Workbook, named_by }

// Plans the changes in turn. Fails with `Unworkable` if the obstacle isn't the named garments'
// unbegun work. Nothing new starts during the notice, unless a promise depends on that.
pub fn plan_changes(book: Workbook, changes: [Change], clock: ShopTime) -> Workbook {
  // If `check` passes, everyone's times suit and nobody asks for another maker, nothing moves.
  spec asked = book.with_asked_makers(changes)
  claim if rules.faults(asked, clock.now).is_empty()
      and every change in changes { guarantees.has_suitable_times(change, asked, clock.now) } {
    succeeds and result == asked
  }

  now = clock.now
  wanted = book.with_asked_makers(changes)
  if changes.all(change => rules.has_suitable_times(change, wanted, now))
      and rules.faults(wanted, now).is_empty() {
    return wanted
  }

  for change in changes { refuse_change_of_hands(wanted, change, now) }
  named = named_by(changes)
  others = replanning.replan(wanted.without_unbegun_work(named, now), clock)
  var plan = turns.plan_in_turn(wanted, others, changes, clock)

  // Each planner knew only the plan before its own, and not the tailor's bookings.
  jobs = book.step_ids().filter(id => book.can_move(id, now))
  moves.restore_where_free(edit plan, book, jobs.filter(id => not named.has(id.garment)), now)
  plan.rejoin_sittings(book, jobs, [now, clock.start()])
  plan
}

// A begun jacket stays with its maker, so there's no plan with any other.
fn refuse_change_of_hands(book: Workbook, change: Change, now: Minute) {
  for garment in book.garments_at(change.garments) {
    if garment.maker() is some(maker) and garment.is_begun_with_another(book.crew, now) {
      fail Unmet { change, reason: :begun_with_another(garment.name, book.crew[maker].name) }
    }
  }
}

// The customers who have to be rebooked as well as `changes`, in the workbook's order. There are
// none unless the refusal is for want of time, or over a lost fitting.
pub fn who_gives_way(
  book: Workbook,
  changes: [Change],
  reason: Unworkable,
  now: Minute,
) -> List<Text> {
  if reason is :faults(found) and not found.any(fault => is_lost_fitting(book, fault.id, now)) {
    return []
  }

  var shop = book.with_asked_makers(changes).without_unbegun_work(named_by(changes), now)
  var customers = List<Text>()
  for garment in shop.garments { customers.push_unique(garment.customer) }

  // A fault that's left when everyone gives way needs an edit by hand, so it counts against nobody.
  for fault in rules.faults(without_customers(shop, Set.of(customers), now), now) {
    shop.garments[fault.id.garment].steps.clear()
  }

  // So does a begun garment that's booked to the wrong maker, even if they've yet to work on it.
  for edit garment in shop.garments {
    if garment.is_begun_with_another(book.crew, now) { garment.steps.clear() }
  }

  var giving_way = Set.of(customers)
  cross_off(edit giving_way, customers, shop, now)
  customers.filter(customer => giving_way.has(customer))
}

fn is_lost_fitting(book: Workbook, id: StepId, now: Minute) -> Bool {
  book.step(id).is_fitting_to_come(book.crew, now) and book.step(id).has_lost_minutes(book.crew)
}

// Takes each of the customers off the list in turn, if their work can be done along with that of
// those who are off it already. Trying many at once saves a search for each.
fn cross_off(edit giving_way: Set<Text>, customers: [Text], shop: Workbook, now: Minute) {
  others = giving_way.difference(Set.of(customers))
  if replanning.is_workable(without_customers(shop, others, now), now) {
    giving_way = others
  } else if customers.size > 1 {
    cross_off(edit giving_way, customers[..customers.size / 2], shop, now)
    cross_off(edit giving_way, customers[customers.size / 2..], shop, now)
  }
}

fn without_customers(book: Workbook, customers: Set<Text>, now: Minute) -> Workbook {
  positions = List.filled_by(book.garments.size, index => Size(index))
  book.without_unbegun_work(
    positions.filter(each => customers.has(book.garments[each].customer)),
    now,
  )
}
