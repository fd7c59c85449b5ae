# Notes

## Open questions
- **Should times that suit give way, to save an earlier customer from collecting in the last minute
  of their visit?** They don't, by rule 19. Case 3 of the ticket "Five faults" has Ms Silva give way
  so that Mr Harris collects at 15:00. But he can be fitted at 15:00 and collect at 16:00, so he'd
  gain only an earlier collection, which that ticket rules out. If his visit ends at 15:59, the
  answer is just as in the case.

## Rules that must always hold
1. A new order never breaks an existing promise: the promise stays as it was, and all of the
   garment's work is booked to end by then.
2. A confirmed fitting never moves, unless it's unbegun and a rebooking names its garment. Nor does
   a step that has begun, except for what remains of a job that lost minutes. Nothing is booked or
   moved into the past.
3. Every garment reaches the required stage before its fitting, with its full alteration minutes
   reserved afterward.
4. A jacket stays with the same maker once it's begun.
5. Nobody is booked for two things at once, outside their hours, or for a skill that they lack.
6. A visitor is only asked to come at times that they gave, before their departure.
7. A quote changes nothing, and a booking is saved whole or not at all.
8. A fitting is never split, and no step begins until those before it are finished.
9. An order has one collection, after all of its fittings, while someone is at work.
10. What the report promises is what's saved.
11. A booked minute inside an `away` of its craftsperson is lost, and never worked, unless its step
    is marked `done`. No garment is passed as ready on the strength of lost minutes.
12. No plan forgets a minute that was worked, or gives it or the rest of its step to someone else.
13. An absence never moves a confirmed fitting, changes a promise, or takes a begun jacket from its
    maker.
14. A rebooking changes no promise and moves no fitting except those of the garments that it names,
    and it's saved whole or not at all.
15. A rebooked customer is asked to come only at their new times, before their new departure, and
    finds each garment ready for its fitting, with its full alteration minutes reserved afterward.
16. A rebooking forgets no minute that was worked, books nothing in the past, and never takes a
    begun jacket from its maker.
17. No plan gives a garment's making to someone other than the maker who was asked for.
18. Asking for a maker never changes another customer's promise, or moves their fitting.
19. Customers whose times all suit, and can all be kept, keep them, in whatever order their changes
    are given.
20. A rebooking's report names every garment of its customers that's left with a collection or a
    fitting after their flight.

## Other rules
- A jacket's maker does every stage and alteration, unless the tailor marks one `anyone`. Any fitter
  may hold a fitting. A "blazer" or a "suit" has one maker only with a `one maker` line.
- A step has begun only if it's marked, or one of its minutes was worked. A jacket is begun as soon
  as any of its steps is, even cutting by someone else.
- If a begun jacket is with one maker and another is asked for, there's no plan, even if it's
  finished. A change that asks for that is refused. A `maker` line in the workbook that does needs
  an edit by hand, or a change that asks for the maker that the jacket has.
- Asking for a maker who lacks a skill means a refusal, and isn't bad input.
- In the workbook, a `maker` line belongs to one garment. One directly under `order` is bad input.
- A refusal for want of time or skill names the makers who were asked for, even by saved lines.
- A job is one stage, or one round of alterations. So the later stages of a garment that is under
  way may still move.
- No garment is shipped without one of its fittings. If a fitting can't be held before departure,
  the order is refused.
- Other people's jobs move only to get an order fitted, or more of it collected, before departure,
  or to keep a rebooked customer's times, and never for an earlier collection.
- `book` plans afresh and prints what it saved, so its times can differ from the last quote's if the
  clock or the workbook has changed. Only shipping needs consent.
- The aims, in order: garments collected, in the order listed; few jobs moved; collection at an
  early visit; few trips for fittings; collection early in that visit; early shipping.
- A job is done by one person, who may put it down and pick it up again, for however short a sitting.
  A customer tries on one garment at a time.
- A collection is on a quarter hour, or at the very start or end of a time when the customer can
  come and someone is at work.
- A shipping date is the day on which the garment is finished, or today if that has passed. Transit
  time isn't counted.
- A visit has to end before the departure.
- An order is refused if its departure has passed, or its customer already has a garment of that name.
  A change whose departure has passed is refused only if a named garment has an unbegun fitting.
- `quote` and `book` first do what `replan` would. If the existing promises can't be kept, they
  offer nothing until the tailor has mended the workbook.
- `check` lists one problem for a step, and lists its lost minutes only if it has no other.
- A step that's short of booked minutes gets the rest after its last sitting. If it lost minutes,
  all that remains of it is booked afresh, so its later sittings may move too. A new order doesn't
  then move a begun one again, but a rebooking may.
- Unless nothing has to move, a rebooking sets the named garments' unbegun work aside, does what
  `replan` would for the rest, and then plans each customer like a new order. A later one may move
  an earlier one's jobs, but not their new fittings or promises.
- A customer gets the first choice of new times, ahead of their turn, if that lets another keep their
  old ones and nobody collects less.
- Of the later customers whose times suit, those who come first are spared first. Their jobs, their
  fitters and an unbegun jacket's maker may change for any aim of an earlier customer's.
- A rebooked customer's times stay all together or not at all, so a fitting with no time means that
  all are chosen afresh. A fitting that keeps its time may get another fitter.
- A fitting that's under way stays, whatever the change says, and isn't listed as still to come.
- A left-out garment is named even if its time after the flight has passed, unless that's a fitting
  that's marked `done`. A new order's report says nothing of its customer's earlier garments.
- A change that names no garment, or one garment twice, is bad input.
- For the `Rebook:` lines, an unbegun fitting that loses any minute is wholly lost, since it can't
  be split. A customer's place is that of their first garment. `quote` and `book` give no such
  lines.
- A garment that needs an edit by hand doesn't count toward whom to ring, so the list may differ
  after the edit.
- A `replan` that moves nothing still counts as having saved the workbook.
- Names and skills are compared without regard to case.
- All times are on the shop's wall clock, and no shift or visit crosses midnight.
