// What must never happen to a customer, worded from their side and not from the rules. Each is
// proved from the guarantees, so it fails if one of those is loosened.
import ./guarantees { honors }
import ./workbook { Step, Workbook }

spec fn is_booked_at(step: Step, minute: Int) -> Bool {
  any span in step.sessions { span.start <= minute < span.end }
}

// No change counts a minute as worked that wasn't, forgets one that was, or credits it to someone
// else.
pub proof fn the_past_is_never_rewritten(
  before: Workbook,
  after: Workbook,
  now: Int,
  garment: Size,
  position: Size,
  minute: Int,
) {
  require honors(before, after, now), minute < now
  require garment < before.garments.size and position < before.garments[garment].steps.size

  spec was = before.garments[garment].steps[position]
  spec step = after.garments[garment].steps[position]
  claim is_booked_at(step, minute) == is_booked_at(was, minute)
  claim if is_booked_at(was, minute) { step.worker == was.worker }
}
