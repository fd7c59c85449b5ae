// Gives customers whose plans have changed new fittings and promises.
import ./offers { Refusal }
import ./planner { Proposals }
import ./times { Minute }
import ./workbook { Visitor, Workbook }

// A change that no plan was found for.
pub data Unmet { change: Visitor, reason: Refusal }

// Plans the changes in turn. Fails with `Unworkable` if the obstacle isn't the named garments'
// unbegun work. Nothing new starts in the next `notice` minutes, unless a promise depends on that.
pub fn plan_changes(book: Workbook, changes: [Visitor], now: Minute, notice: Int = 0) -> Workbook {
  named = changes.flat_map(change => change.garments)
  var reopened = copy book
  for position in named { reopened.reopen(position, now) }

  var plan = planner.replan(book.without_unbegun_work(named, now), now, notice)
  for change in changes {
    for position in change.garments { plan.garments[position] = reopened.garments[position] }
    proposals = Proposals {
      makers: book.unassigned_garments(),
      jobs: plan.step_ids().filter(id => {
        book.can_move(id, now) and (named.has(id.garment) or plan.step(id) != book.step(id))
      }),
    }

    if offers.keep_times(book, plan, change, now, notice, proposals) is some(kept) {
      plan = kept
      continue
    }

    plan = offers.plan_change(plan, change, now, notice, proposals) catch reason {
      fail Unmet { change, reason }
    }
  }

  jobs = book.step_ids().filter(id => book.can_move(id, now))
  plan =
    planner.without_needless_moves(book, plan, jobs.filter(id => not named.has(id.garment)), now)

  // A sitting that's under way was cut where a plan starts, and may well carry on from there.
  for id in jobs.filter(each => book.step(each) != plan.step(each)) {
    for cut in [now, now + notice] { plan.garments[id.garment].steps[id.step].rejoin(cut) }
  }

  // One customer's plan can bring forward the work of another who came before.
  for position in named {
    edit garment = plan.garments[position]
    if garment.promise is :ship(_) { garment.promise = :ship(garment.shipping_day(now)) }
  }

  plan
}
