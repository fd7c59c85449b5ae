# Notes

## Rules that must always hold
1. No plan changes a promise or moves a confirmed fitting, except that a rebooking may change the
   promises and unbegun fittings of the garments that it names. All of a garment's work is booked to
   end by its promise.
2. No step begins until those before it are finished. So every garment reaches the required stage
   before its fitting, which is never split, and has its full alteration minutes reserved afterward.
3. A customer who orders or is rebooked is asked to come only at the times that they last gave,
   before their departure. They have at most one collection for those garments, after all of their
   fittings, while someone is at work.
4. No plan undoes what has begun. A begun jacket stays with its maker, a begun step stays with its
   craftsperson, and no minute that was worked is forgotten or given to someone else. A begun step
   never moves, except for what remains of a job that lost minutes. Nothing is booked or moved into
   the past.
5. Nobody is booked for two things at once, outside their hours, or for a skill that they lack.
6. A booked minute inside an `away` of its craftsperson is lost, and never worked, unless its step
   is marked `done`. No garment is passed as ready on the strength of lost minutes.
7. No plan gives a garment's making to someone other than the maker who was asked for.
8. Customers whose times all suit, and can all be kept, keep them, in whatever order their changes
   are given.
9. A quote changes nothing, and a booking or a rebooking is saved whole or not at all.
10. What the report promises is what's saved. A rebooking's report also names every garment of its
    customers that's left with a collection or a fitting after their flight.

## Other rules

### Work and makers
- A job is one stage, or one round of alterations. So the later stages of a garment that is under
  way may still move.
- A job is done by one person, who may put it down and pick it up again, for however short a
  sitting. Any fitter may hold a fitting, and a customer tries on one garment at a time.
- A step has begun only if it's marked, or one of its minutes was worked. A jacket is begun as soon
  as any of its steps is, even cutting by someone else.
- If a begun jacket is with one maker and another is asked for, there's no plan, even if it's
  finished. A change that asks for the maker that it has puts a wrong `maker` line right.
- Asking for a maker who lacks a skill means a refusal, and isn't bad input.
- `book` and `rebook` save a `maker` line directly under the promise of each garment that has one
  maker, in place of any earlier line. A change with no `maker` line keeps the saved ones.
- `check` lists work that's booked to someone other than the maker who was asked for, and `replan`
  hands it over. If the jacket is begun, `replan`, `quote` and `book` refuse until the tailor
  corrects the line, or deletes the `booked` lines of a maker who hasn't started on it.
- A refusal for want of time or skill names the makers who were asked for, even by saved lines.

### Offers
- The aims, in order: garments collected, in the order listed; few jobs moved; collection at an
  early visit; few trips for fittings; collection early in that visit; early shipping.
- Other people's jobs move only to get an order fitted, or more of it collected, before departure,
  or to keep a rebooked customer's times, and never for an earlier collection.
- No garment is shipped without one of its fittings. If a fitting can't be held before departure,
  the order is refused.
- A collection is on a quarter hour, or at the very start or end of a time when the customer can
  come and someone is at work.
- A shipping date is the day on which the garment is finished, or today if that has passed. Transit
  time isn't counted.
- An order is refused if its departure has passed. A change whose departure has passed is refused
  only if a named garment has an unbegun fitting.
- `book` plans afresh and prints what it saved, so its times can differ from the last quote's if the
  clock or the workbook has changed. Only shipping needs consent.
- `quote` and `book` first do what `replan` would. If the existing promises can't be kept, they
  offer nothing until the tailor has mended the workbook.

### Checking and replanning
- `check` lists one problem for a step, and lists its lost minutes only if it has no other.
- `replan` takes lost minutes out of a step's `booked` lines, and books the rest from now on. A step
  that was wholly lost hasn't begun, so it may go to someone else.
- A step that's short of booked minutes gets the rest after its last sitting. If it lost minutes,
  all that remains of it is booked afresh, so its later sittings may move too. A new order doesn't
  then move a begun one again, but a rebooking may.
- For the `Rebook:` lines, customers who come earlier in the workbook are spared first, and a
  customer's place is that of their first garment. An unbegun fitting that loses any minute is
  wholly lost, since it can't be split. `quote` and `book` give no such lines.
- A garment that needs an edit by hand doesn't count toward whom to ring, so the list may differ
  after the edit.

### Rebooking
- Unless nothing has to move, a rebooking sets the named garments' unbegun work aside, does what
  `replan` would for the rest, and then plans each customer like a new order, in the order given. A
  later one may move an earlier one's jobs, but not their new fittings or promises. If any can't be
  fitted, nothing is saved.
- A rebooked customer's times stay only if the named garments were all to be collected together.
  They stay all together or not at all, so a fitting with no time means that all are chosen afresh.
  A fitting that keeps its time may get another fitter.
- Times that suit give way only so that an earlier customer can keep their own times, be fitted, or
  collect more, and never for an earlier collection. Those who come first are spared first. Their
  jobs, their fitters and an unbegun jacket's maker may change for any aim of an earlier customer's.
- A customer gets the first choice of new times, ahead of their turn, if that lets another keep
  their old ones and nobody collects less.
- A fitting that's under way stays, whatever the change says, and isn't listed as still to come.
- If a change leaves garments out, the summary speaks only for the named ones. The next line names
  each left-out garment whose collection, or the end of a booked fitting, is at or after the
  departure, even if that time has passed. A shipping date or a fitting that's marked `done` doesn't
  count. A new order's report says nothing of its customer's earlier garments.

### Input and output
- Without `--now`, a plan starts at the next quarter hour by the local clock, or sooner if an
  existing promise depends on it.
- If `book`, `rebook` or `replan` loses only its output, the message says "the workbook was saved",
  even if `replan` moved nothing. A pipe whose reader has gone ends any command silently, with 141,
  and by then those three have saved.
- A garment's steps have to begin with a stage.
- Names and skills are compared without regard to case.
- All times are on the shop's wall clock, and no shift or visit crosses midnight.
- A visit has to end before the departure.
- An order can't have a garment with the name of one that its customer already has.
- A change that names no garment, or one garment twice, is bad input.
- In the workbook, a `maker` line belongs to one garment. One directly under `order` is bad input.
