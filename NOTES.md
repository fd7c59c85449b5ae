# Notes

## Open questions
- **Should `book` and `replan` say that they saved, if the reader of their pipe has gone?** They end
  silently with 141, like the other commands. Saying so would mean a message, and exit code 3.

## Rules that must always hold
1. A new order never breaks an existing promise: the promise stays as it was, and all of the
   garment's work is booked to end by then.
2. A confirmed fitting never moves. Nor does a step that has begun, except for what remains of one
   that lost minutes. Nothing is booked or moved into the past.
3. Every garment reaches the required stage before its fitting, with its full alteration minutes
   reserved afterward.
4. A jacket stays with the same maker once it's begun.
5. Nobody is booked for two things at once, outside their hours, or for a skill that they lack.
6. A visitor is only asked to come at times that they gave, before their departure.
7. A quote changes nothing, and a booking is saved whole or not at all.
8. A fitting is never split, and no step begins until those before it are finished.
9. An order has one collection, after all of its fittings, while someone is at work.
10. What the report promises is what's saved.
11. A booked minute inside an `away` of its craftsperson is lost, and never worked, unless its step
    is marked `done`. No garment is passed as ready on the strength of lost minutes.
12. No plan forgets a minute that was worked, or gives it or the rest of its step to someone else.
13. An absence never moves a confirmed fitting, changes a promise, or takes a begun jacket from its
    maker.

## Other rules
- A jacket's maker does every stage and alteration, unless the tailor marks one `anyone`. Any fitter
  may hold a fitting. A "blazer" or a "suit" has one maker only with a `one maker` line.
- A step has begun only if it's marked, or one of its minutes was worked. A jacket is begun as soon
  as any of its steps is, even cutting by someone else.
- A job is one stage, or one round of alterations. So the later stages of a garment that is under
  way may still move.
- No garment is shipped without one of its fittings. If a fitting can't be held before departure,
  the order is refused.
- Other people's jobs move only to get an order fitted, or more of it collected, before departure,
  and never for an earlier collection.
- A promised collection that nobody is at work for doesn't stop new orders. Only `check` lists it.
- `book` plans afresh and prints what it saved, so its times can differ from the last quote's if the
  clock or the workbook has changed. Only shipping needs consent.
- The aims, in order: garments collected, in the order listed; few jobs moved; collection at an
  early visit; few trips for fittings; collection early in that visit; early shipping.
- A job is done by one person, who may put it down and pick it up again, for however short a sitting.
  A customer tries on one garment at a time.
- A collection is on a quarter hour, or at the very start or end of a time when the customer can
  come and someone is at work.
- A shipping date is the day on which the garment is finished. Transit time isn't counted.
- A visit has to end before the departure. No time is added for the trip to the airport.
- An order is refused if its departure has passed, or its customer already has a garment of that name.
- `quote` and `book` first do what `replan` would. If the existing promises can't be kept, they
  offer nothing until the tailor has mended the workbook.
- `check` lists one problem for a step, and lists its lost minutes only if it has no other.
- A step that's short of booked minutes gets the rest after its last sitting. If it lost minutes,
  all that remains of it is booked afresh, so its later sittings may move too. A new order doesn't
  then move a begun one again.
- A `replan` that moves nothing still counts as having saved the workbook.
- Names and skills are compared without regard to case.
- All times are on the shop's wall clock, and no shift or visit crosses midnight.
