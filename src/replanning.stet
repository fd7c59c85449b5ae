// Mends a workbook that has faults, with every promise and fitting kept.
import ./backlog { Backlog }
import ./moves
import ./planner { Planner, Terms, is_badly_booked }
import ./rules { Fault }
import ./times { Cutoffs, Minute, ShopTime }
import ./workbook { StepId, Workbook }

// Why the promises that are already in a workbook can't be kept.
pub type Unworkable =
  | faults(List<Fault>)  // Moving jobs can't mend these.
  | no_time_for(StepId)
  | too_much_work

// Books whatever work has no time, has lost minutes, or is unstarted and has a time that can't
// stand. It leaves the notice free, unless a promise depends on that.
pub fn replan(book: Workbook, clock: ShopTime) -> Workbook {
  if rules.faults(book, clock.now).is_empty() { return book }

  var planner = mend(book, clock)
  moves.pin_where_possible(edit planner)
  var plan = moves.restored_plan(planner)
  plan.rejoin_sittings(book, planner.terms.movable, [planner.cutoffs.start])
  plan
}

// Whether `replan` finds a way to keep every promise and fitting.
pub fn is_workable(book: Workbook, now: Minute) -> Bool {
  _ = mend(book, ShopTime { now }) catch _ { return false }
  true
}

// Finds a plan with no faults, however many jobs that moves.
fn mend(book: Workbook, clock: ShopTime) -> Planner {
  now = clock.now
  bad = bad_bookings(book, now).map(fault => fault.id)
  movable = bad.filter(id => book.can_move(id, now))
  var cleared = copy book
  for id in movable { cleared.release(id, Cutoffs.at(now)) }
  lasting = bad_bookings(cleared, now)
  if not lasting.is_empty() { fail Unworkable.faults(lasting) }

  // Both sides of a clash are at fault, so one of them may yet go back to its place. That can
  // settle who its garment's maker is, and so the garment's other steps are in doubt too.
  garments = Set.of(bad.map(id => id.garment))
  doubtful = book.step_ids().filter(id => garments.has(id.garment))
  for each in clock.with_then_without_notice() {
    var planner = Planner(book, each.cutoffs_for_mending(), doubtful: doubtful)
    planner.start_from(cleared)
    if planner.make_room(Terms { movable: copy movable }) { return planner }
  }

  fail why_unworkable(cleared, now)
}

fn bad_bookings(book: Workbook, now: Minute) -> List<Fault> {
  rules.faults(book, now).filter(fault => is_badly_booked(book, fault.id, now))
}

fn why_unworkable(take book: Workbook, now: Minute) -> Unworkable {
  for id in book.step_ids() {
    if book.can_move(id, now) { book.release(id, Cutoffs.at(now)) }
  }

  if Backlog(book, [], now).hopeless_job() is some(id) { :no_time_for(id) } else { :too_much_work }
}
