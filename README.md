# Fittings Before the Flight

`fittings` fits a visitor's order into a tailor's workbook, and says what can be promised before
departure. It offers a collection time, or a plan to finish the fittings and ship some garments
later. Unstarted jobs move only if that's needed.

Build it with `stet build -o tmp/fittings`. Then, for two suits and a flight on Saturday:

    $ tmp/fittings quote examples/workbook.txt examples/late-order.txt --now "2027-01-07 09:30"
    Ms Silva departs Sat 2027-01-09 21:00.
    All of the fittings can be finished, but 1 of the 4 garments must be shipped.

    Garments
      navy jacket    collect  Sat 2027-01-09 17:45  made by Chan
      navy trousers  collect  Sat 2027-01-09 17:45
      grey jacket    ship     Sat 2027-01-09        made by Lee
      grey trousers  collect  Sat 2027-01-09 17:45

    Fittings, in 2 appointments
      Fri 2027-01-08  17:00-17:20  navy jacket: fitting 1    with Wong
      Fri 2027-01-08  17:20-17:40  grey jacket: fitting 1    with Wong
      Fri 2027-01-08  17:40-17:50  navy trousers: fitting 1  with Wong
      Fri 2027-01-08  17:50-18:00  grey trousers: fitting 1  with Wong
      Sat 2027-01-09  16:00-16:15  navy jacket: fitting 2    with Wong
      Sat 2027-01-09  16:15-16:30  grey jacket: fitting 2    with Wong

    No existing job moves.

The customer in examples/order.txt can come on Thursday too. One job moves, and he collects it all.

| Command | What it does |
|-|-|
| `quote WORKBOOK ORDER` | Says what can be promised, and changes nothing. |
| `book WORKBOOK ORDER` | Saves that plan in the workbook. If anything is shipped, it needs `--ship`. |
| `requote WORKBOOK CHANGE...` | Says what can be promised when plans change, and saves nothing. |
| `rebook WORKBOOK CHANGE...` | Saves that plan. If a named garment is shipped, it needs `--ship`. |
| `diary WORKBOOK` | Lists each craftsperson's bookings. |
| `check WORKBOOK` | Lists what's wrong with a workbook, as after an edit by hand. |
| `replan WORKBOOK` | Books work that has no time, or a time that can't stand, as when someone is ill. |

Without `--now`, planning starts at the next quarter hour by the local clock, or sooner if an
existing promise depends on it. The exit code is 1 for a refusal or a workbook with problems, 2 for
bad input, and 3 if the workbook couldn't be updated or the output was lost. If `book`, `rebook` or
`replan` loses only its output, the message says "the workbook was saved". A pipe whose reader has
gone ends any command silently, with 141, and by then those three have saved.

## The workbook
It's a text file that you edit. Indentation is optional, and a line that begins with `#` is a
comment. Saving adds the new order, changes `booked` lines and a rebooked garment's promise and
`maker` line, and leaves the other lines alone.

    craftsperson Wong
      skills cutting, fitting
      hours Mon-Sat 09:00-13:00, 14:00-20:00
      away 2027-01-08 09:00-11:00
      away 2027-02-06 to 2027-02-09

    craftsperson Chan
      skills coats
      hours Mon-Fri 09:00-18:00
      hours Sat 09:00-13:00

    pattern jacket
      stage cut, 1h, cutting, anyone
      stage baste, 4h, coats
      fitting 20m, fitting
      alterations 1h30m, coats

    order Mr Harris
      garment tweed jacket
        collect 2027-01-13 17:00
        stage cut, 1h, cutting, anyone
          done Wong
        stage baste, 4h, coats
          begun Chan
        fitting 20m, fitting
          booked Wong, 2027-01-08 18:00-18:20
        alterations 90m, coats

- A garment's steps happen in order. Each has a length and a skill, and a stage has a name too. A
  fitting needs everything above it, and is always followed by its alterations.
- A promise is `collect DATE TIME` or `ship DATE`.
- A garment with "jacket" in its name, or a `one maker` line before its steps, has one person for
  all of its stages and alterations, apart from those marked `anyone`.
- A confirmed fitting needs its `booked` line. Other steps have one for each sitting, or you can
  leave them for `replan` to book.
- Booked time that has passed counts as worked, even outside the weekly hours, unless its
  craftsperson was `away`. If it wasn't worked for another reason, delete its line and run `replan`.
  For work that's ahead of the diary, write `begun NAME` or `done NAME`.
- To cancel an order, or clear away one that's collected, delete its lines.

## When someone is away
Give them an `away` line, before or after the fact. Their booked minutes inside it are lost, unless
the step is marked `done`. `check` lists the step. `replan` takes those minutes out of its `booked`
lines, keeps the ones that were worked, and books the rest from now on, with the same person. A step
that was wholly lost hasn't begun, so it may go to someone else, but a begun jacket keeps its maker.

In three cases `replan` can't mend an absence, and saves nothing. `quote` and `book` then refuse too,
even if the garment has long been collected. Put the workbook right, and run it again.
- **A step lost minutes, and a later one has begun.** Only you know what really happened.
  - If the step was finished after all, write `done NAME` under it. If that isn't who was booked,
    delete its `booked` lines too. If the `away` line is wrong, correct that instead.
  - If it wasn't, delete the `booked`, `begun` and `done` lines of the later steps that didn't
    really happen. If a fitting is among them, `rebook` its customer.
- **A fitting lost minutes.** If it was held, mark it `done` in the same way. Otherwise change its
  `booked` line to another fitter, or `rebook` its customer. If it had begun, first delete its
  `booked` line and any `begun` line.
- **The promises can't be kept.** Add hours, or `rebook` the customers that the message lists.

## An order

    order Ms Silva
      departs 2027-01-09 21:00
      available 2027-01-08 17:00-20:00
      available 2027-01-09 15:00-18:00
      garment navy jacket
      garment pocket square
        stage hem, 20m, coats

A garment with no steps takes those of the pattern that its name ends with. List the most wanted
garments first, since they get the first chance to be collected.

## Asking for a maker
An order or a change may have one line such as `maker Lee`, above its garments. Each of its garments
that has one maker is then made by Lee, apart from the fittings and the steps marked `anyone`. If
Lee can't finish in time, it's shipped, even if someone else could. If there's no plan with Lee, the
command refuses:

    fittings: no way was found to hold every fitting before Ms Silva departs (maker asked for: Lee)

`book` and `rebook` save the line under each such garment's promise, in place of any earlier one. A
change with no `maker` line keeps the saved ones. Every later plan respects them, even when Lee is
away.

You can also write, alter or delete the line in the workbook, between a `garment` line and its
steps. If the work is booked to someone else, `check` lists it, and `replan` hands it to Lee.

**A begun jacket still stays with its maker,** even if it has only been cut. A change that asks for
someone else is refused. If a line in the workbook does, `replan`, `quote` and `book` refuse until
you put it right. If its maker hasn't started on it, you can delete their `booked` lines instead.

## When plans change
A change is an order file with the customer's new times. Its `garment` lines name garments that they
already have, most wanted first, with nothing under them. Those garments get new promises, and their
unbegun fittings and jobs are booked afresh, as a new order's would be. What has begun stays. If
they were all to be collected together, and that time and their fittings still suit and can be kept,
those times stay.

With several changes, such times stay wherever their customer comes in the list. They give way only
so that an earlier customer can keep their own times, be fitted, or collect more. If `check` passes,
everyone's times suit, and no change asks for another maker, nothing moves at all.

**A garment that a change leaves out** keeps its promise and its fittings, and the summary then
speaks only for the named ones. If its collection, or the end of a booked fitting, is at or after
the new departure, the next line says so. A shipping date alone doesn't count.

    The named garments can be collected before the flight.
    Not in this change, and still booked after the flight: waistcoat, cape

A refusal may say `The rest could be fitted if these were cancelled: cape`. That means deleting the
cape from the workbook, and not just from the change.

**A changed flight.** Mr Harris now leaves on Saturday, so examples/change.txt says:

    order Mr Harris
      departs 2027-01-09 15:00
      available 2027-01-07 17:00-18:00
      available 2027-01-09 09:00-12:00
      garment tweed jacket

    $ tmp/fittings requote examples/workbook.txt examples/change.txt --now "2027-01-07 09:00"
    Mr Harris departs Sat 2027-01-09 15:00.
    Everything can be collected before the flight.

    Garments
      tweed jacket  collect  Sat 2027-01-09 09:00  made by Chan

    Fittings, in 1 appointment
      Thu 2027-01-07  17:00-17:20  tweed jacket: fitting 1  with Wong

    No existing job moves.

If he agrees, `rebook` saves it. For a customer who has already left, give the departure and no
`available` lines. Their garments are shipped, provided that no fitting is left to hold.

**A sick day.** Copy the example workbook to ill.txt, and write `away 2027-01-07` under Chan.

    $ tmp/fittings replan ill.txt --now "2027-01-07 09:00"
    fittings: nobody who may do it has time for Mr Harris, tweed jacket: baste
    Rebook: Mr Harris

Ring each customer who's listed, and write a change with the times that they can come.

    $ tmp/fittings rebook ill.txt examples/later-fitting.txt --now "2027-01-07 09:00"
    Mr Harris departs Wed 2027-01-13 23:00.
    Everything can be collected before the flight.

    Garments
      tweed jacket  collect  Wed 2027-01-13 16:00  made by Chan

    Fittings, in 1 appointment
      Fri 2027-01-08  18:00-18:20  tweed jacket: fitting 1  with Wong

    No existing job moves.

    The changes are saved.

That also does what `replan` would for everyone else. Customers who come earlier in the workbook are
spared first. If several are listed, give all of their changes to one command. They're planned in
the order given, and if any can't be fitted, nothing is saved.

## Limits
- **A `maker` line can apply to nothing.** If none of the garments has one maker, as with a blazer
  that has no `one maker` line, the request is dropped with no warning.
- **One step under an order's garment replaces its whole pattern,** with no warning.
- **No time is left for the airport.** A collection can be a minute before the departure, if an
  `available` line allows it.
- **Shipping can be promised for a day when the shop is shut,** if the garment is already finished.
- **Only `check` lists a promised collection that nobody is at work for.** `replan` is silent, and
  new orders are still taken.
- **Bookings in the past are taken on trust.** One with a mistyped year counts as worked, and past
  clashes aren't listed.
- **The order of the changes can decide a rebooking.** Of two customers who need new times, the
  first may take the only one that suits the second. Try them the other way round.
- **The clock is read once,** as the command starts. A run that waits or is slow can save work that
  starts in the past, and so counts as begun.
- One Windows line ending in a workbook makes the next save give them to every line.
- A move shows only where a job starts and ends, so `was` and `now` can read the same.

## What's sure
**Checked on every call.** Before a plan is shown or saved, the new workbook is read back and
checked, and the program stops if the check fails. It's proved that a plan which passes has these
properties (src/guarantees.stet and src/harms.stet):
- Existing promises and confirmed fittings are unchanged, except that a rebooking may change the
  promises and unbegun fittings of the garments that it names. All booked work ends by its promise.
- Work that has begun keeps its craftsperson, and its times too unless it lost minutes. Nothing is
  booked or moved into the past, and a plan never changes which minutes were worked, or by whom.
- No step relies on a minute, past or to come, when its craftsperson is away.
- Each garment's steps are in order, and each that isn't marked done has its full minutes. So stages
  end before their fitting, and its alterations are reserved after it.
- A fitting is never split, and the steps before one that's begun or done are all finished.
- In a garment that has one maker, one person does every stage and alteration that isn't marked
  `anyone`. Once the garment is begun, it stays with that person.
- If a maker was asked for, they are that person. The request is saved with each garment that has
  one maker, and only a change that asks for someone else alters it. Other garments ignore it.
- From now on, nobody is in two places at once, or works outside their hours or skills. Bookings in
  the past aren't checked for that.
- The new garments are just those that were ordered. The visitor's fittings and collection are at
  times that they gave, before departure.
- A new order has at most one collection, after all of its fittings, while someone is at work or
  just leaving. A garment that's shipped goes on the day that it's finished.
- The garments that a change names have their unbegun fittings and at most one collection in the
  same way, at the new times. One that's shipped goes on the day that it's finished, or today if
  that has passed.

The last three are checked when an order or a change is taken. Of those, `check` repeats only that
someone is at work, since the workbook doesn't keep a visitor's times or say which garments were
ordered together.

**Proved.**
- What `quote`, `book`, `requote` and `rebook` print on success is the report of the workbook text
  that was checked.
- That report gives each new or named garment's promise, and the day and hours of just those of its
  fittings that are still to come. A customer's summary is "Everything can be collected" just when
  none of those garments is shipped, and their change leaves none out. The list of moves is empty
  just when no other garment's job moves.
- A rebooking's report has the name of each left-out garment that has a collection or a fitting
  after its customer's flight.
- If `check` passes, everyone's times suit, and no change asks for another maker, a rebooking's plan
  moves nothing.
- Only `book`, `rebook` and `replan` can change a file. They hand the checked text to the library's
  save, and report success only after that has succeeded. Without `--ship`, no new or named garment
  is saved as shipped.
- A command that's refused, or can't save the workbook, never exits with 0.
- `check` passes a workbook only if all work ends by its promise, the bookings keep the rules above
  on order, minutes, absences, fittings, makers, hours, skills and clashes, and someone is at work
  for each collection to come. It sees only the workbook as it stands, so it can't tell that an edit
  by hand has changed a promise, a fitting or a begun jacket's maker.
- A garment's steps are read only if a stage comes first and each fitting has its alterations.
- A date from 1970 on, or a time of day, is written as text that reads back as the same one.

**Only tested.** The proofs start from what was read, and stop at the report's rows and at the
library's save. These are left to tests:
- The rest of reading the command line, the clock and the files, including which garments are
  jackets, which ones a change names, whom a `maker` line names, and that a step marked `done` has
  its `booked` lines ignored.
- That a file which can't be read ends the command with an error.
- Putting dates, weekdays and times together in a row, and the rows in columns. Generated orders
  compare that text with the saved lines.
- The report's other words, such as who does the work and which jobs move, the diary, and refusals.
  That includes the wording of the line on left-out garments, and that it names no others.
- That a save is whole, despite crashes and other runs, and leaves the tailor's other lines alone.
- That a `maker` line is saved directly under its promise.
- That a plan is found at all, that it's a good one, and that the check accepts it or a sound
  workbook. Generated runs book orders and replan between edits by hand, and compare what's done
  about an absence with an answer that's worked out a minute at a time.
- That `replan` refuses lost minutes before a step that has begun, even if they weren't needed.
- That times which suit stay when the workbook has problems or someone else's times change, and whom
  to ring. In 400 tiny shops, the `Rebook:` lines are those that trying every timetable gives.

## How good the search is
It's by trial and error. So a refusal, a shipped garment, new times or a moved job means that no
better plan was found, and not that none exists.

slow/busy.py fills the example shop with six random orders, 300 times over. It also quotes each
order with each coat maker asked for, and with each visit left out, since those plans would suit it
too. The rates count only the misses that this reveals, so the true ones are somewhat higher.
- **2 of the 1,800 orders (0.1%)** were refused, or had a garment shipped, where one of those did
  better.
- **3 of the 436 orders that moved a job (0.7%)** moved more than one of those did.

In 900 tiny shops it gets the same garments collected as trying every timetable does. In shops of
one person and seven jobs, it moves as few as trying every set of jobs does.

The examples take under 0.1 seconds. An order in a small shop that's nearly full can take 3 or 4,
and in one of eight people and 125 garments, up to 12. These are for test/large.py's shop, which has
400 garments booked solid. In the tight one, each is due two days after its last booking.

| Command | Seconds | Jobs moved |
|-|-|-|
| A quote for two suits, with any coat maker asked for or none | 2 | 20 to 23 |
| The same in the tight shop | 9 to 26 | 37 to 47 |
| A changed flight | 1 | 7 |
| A changed flight, when a maker is away for a week | 2 | 28 |
| `replan` around a maker's three weeks away | 2 | 62 |
| The same in the tight shop, which lists 16 customers to ring | 23 | |
