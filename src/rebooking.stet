// Gives customers whose plans have changed new fittings and promises.
import ./offers { Refusal }
import ./planner
import ./times { Minute }
import ./workbook { Visitor, Workbook }

// A change that no plan was found for.
pub data Unmet { change: Visitor, reason: Refusal }

// Plans the changes in turn. Fails with `Unworkable` if the obstacle isn't the named garments'
// unbegun work. Nothing new starts in the next `notice` minutes, unless a promise depends on that.
pub fn plan_changes(book: Workbook, changes: [Visitor], now: Minute, notice: Int = 0) -> Workbook {
  named = changes.flat_map(change => change.garments)
  var reopened = copy book
  for position in named { reopened.reopen(position, now) }

  var plan = planner.replan(book.without_unbegun_work(named, now), now, notice)
  for change in changes {
    for position in change.garments { plan.garments[position] = reopened.garments[position] }
    unassigned = book.unassigned_garments()
    if offers.keep_times(book, plan, change, now, notice, unassigned) is some(kept) {
      plan = kept
      continue
    }

    plan = offers.plan_change(plan, change, now, notice, unassigned) catch reason {
      fail Unmet { change, reason }
    }
  }

  // A sitting that's under way was cut at the present, and may well carry on from there.
  for id in book.step_ids().filter(each => book.step(each) != plan.step(each)) {
    if book.can_move(id, now) { plan.garments[id.garment].steps[id.step].rejoin(now) }
  }

  // One customer's plan can bring forward the work of another who came before.
  for position in named {
    edit garment = plan.garments[position]
    if garment.promise is :ship(_) { garment.promise = :ship(garment.shipping_day(now)) }
  }

  plan
}
