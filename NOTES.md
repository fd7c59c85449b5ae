# Notes

## Open questions
- **Does a jacket's maker also cut and press it?** The spec doesn't say. The maker does every stage
  and alteration, unless the tailor marks one `anyone`. Any fitter may hold a fitting.
- **When is a jacket begun?** As soon as any of its steps is, even cutting by someone else.
- **What is a "job"?** One stage, or one round of alterations. So the later stages of a garment that
  is under way may still move.
- **May a garment be shipped without one of its fittings?** No. If a fitting can't be held before
  departure, the order is refused.
- **Is an earlier collection worth moving other people's jobs?** No. They move only to get the order
  fitted, or more of it collected, before departure.
- **Should a promised collection that nobody is at work for stop new orders?** No. Only `check` lists
  it, since the tailor may mean to hand it over out of hours.
- **Should `book` refuse a plan that differs from the last quote?** It plans afresh and prints what
  it saved, so the times can change if the clock or the workbook has. Only shipping needs consent.
- **Is a "blazer" or a "suit" a jacket?** Only with a `one maker` line.

## Rules that must always hold
1. A new order never breaks an existing promise: the promise stays as it was, and all of the
   garment's work is booked to end by then.
2. A confirmed fitting never moves. Nor does a step that has begun, except for what remains of one
   that lost minutes. Nothing is booked or moved into the past.
3. Every garment reaches the required stage before its fitting, with its full alteration minutes
   reserved afterward.
4. A jacket stays with the same maker once it's begun.
5. Nobody is booked for two things at once, outside their hours, or for a skill that they lack.
6. A visitor is only asked to come at times that they gave, before their departure.
7. A quote changes nothing, and a booking is saved whole or not at all.
8. A fitting is never split, and no step begins until those before it are finished.
9. An order has one collection, after all of its fittings, while someone is at work.
10. What the report promises is what's saved.
11. A booked minute inside an `away` of its craftsperson is lost, and never worked, unless its step
    is marked `done`. No garment is passed as ready on the strength of lost minutes.
12. No plan forgets a minute that was worked, or gives it or the rest of its step to someone else.
13. An absence never moves a confirmed fitting, changes a promise, or takes a begun jacket from its
    maker.

## Other rules
- The aims, in order: garments collected, in the order listed; few jobs moved; collection at an
  early visit; few trips for fittings; collection early in that visit; early shipping.
- A job is done by one person, who may put it down and pick it up again, for however short a sitting.
  A customer tries on one garment at a time.
- A collection is on a quarter hour, or at the very start or end of a time when the customer can
  come and someone is at work.
- A shipping date is the day on which the garment is finished. Transit time isn't counted.
- A visit has to end before the departure. No time is added for the trip to the airport.
- An order is refused if its departure has passed, or its customer already has a garment of that name.
- `quote` and `book` first do what `replan` would. If the existing promises can't be kept, they
  offer nothing until the tailor has mended the workbook.
- A step has begun only if it's marked, or one of its minutes was worked.
- `check` lists one problem for a step, and lists its lost minutes only if it has no other.
- A step that's short of booked minutes gets the rest after its last sitting. If it lost minutes,
  all that remains of it is booked afresh, so its later sittings may move too. A new order doesn't
  then move a begun one again.
- Names and skills are compared without regard to case.
- All times are on the shop's wall clock, and no shift or visit crosses midnight.
