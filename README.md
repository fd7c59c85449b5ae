# Fittings Before the Flight

`fittings` is a command for a tailor whose customers are only in town for a few days. It fits a
visitor's order in among the work that the shop has already promised, and says what can be ready
before their flight. It offers a time to collect, or a plan to finish the fittings and ship some
garments later. It moves other jobs only if they haven't started and the order needs the room.

## Quoting and booking an order
You give it two text files. The *workbook* lists the shop's people and their hours, how each kind of
garment is made, and the orders that are already booked. The *order* says what a visitor wants, and
when they can come.

Build the program with `stet build -o tmp/fittings`, and take a copy of the example workbook. Mr
Okafor wants two suits, and flies on Saturday night.

    $ cp examples/workbook.txt tmp/workbook.txt
    $ cat examples/order.txt
    order Mr Okafor
      departs 2027-01-09 23:00
      available 2027-01-07 17:00-20:00
      available 2027-01-08 17:00-20:00
      available 2027-01-09 10:00-16:00
      garment navy jacket
      garment navy trousers
      garment grey jacket
      garment grey trousers

`quote` says what you can promise him, and changes nothing. The examples give the time with `--now`,
which you'd leave out in the shop.

    $ tmp/fittings quote tmp/workbook.txt examples/order.txt --now "2027-01-07 09:30"
    Mr Okafor departs Sat 2027-01-09 23:00.
    Everything can be collected before the flight.

    Garments
      navy jacket    collect  Fri 2027-01-08 19:15  made by Lee
      navy trousers  collect  Fri 2027-01-08 19:15
      grey jacket    collect  Fri 2027-01-08 19:15  made by Chan
      grey trousers  collect  Fri 2027-01-08 19:15

    Fittings, in 2 appointments
      Thu 2027-01-07  17:00-17:20  grey jacket: fitting 1    with Wong
      Thu 2027-01-07  17:20-17:40  navy jacket: fitting 1    with Wong
      Thu 2027-01-07  17:40-17:50  navy trousers: fitting 1  with Wong
      Fri 2027-01-08  17:00-17:10  grey trousers: fitting 1  with Wong
      Fri 2027-01-08  17:10-17:25  navy jacket: fitting 2    with Wong
      Fri 2027-01-08  17:25-17:40  grey jacket: fitting 2    with Wong

    Jobs that move
      Mr Harris, tweed jacket: finish  was  Fri 2027-01-08 10:30 to 17:30, Chan
                                       now  Fri 2027-01-08 17:20 to Sat 2027-01-09 15:20, Chan

If he agrees, `book` saves the plan in the workbook. It prints the plan again, and one more line.

    $ tmp/fittings book tmp/workbook.txt examples/order.txt --now "2027-01-07 09:30" | tail -n 1
    The order is booked.

The customer in examples/late-order.txt can't come until Friday. Quote her order against
examples/workbook.txt, and one of her jackets has to be shipped.

| Command | What it does |
|-|-|
| `quote WORKBOOK ORDER` | Says what can be promised, and changes nothing. |
| `book WORKBOOK ORDER` | Saves that plan in the workbook. If anything is shipped, it needs `--ship`. |
| `requote WORKBOOK CHANGE...` | Says what can be promised when plans change, and saves nothing. |
| `rebook WORKBOOK CHANGE...` | Saves that plan. If a named garment is shipped, it needs `--ship`. |
| `diary WORKBOOK` | Lists each craftsperson's bookings. |
| `check WORKBOOK` | Lists what's wrong with a workbook, as after an edit by hand. |
| `replan WORKBOOK` | Books work that has no time, or a time that can't stand, as when someone is ill. |

The exit code is 1 for a refusal or a workbook with problems, 2 for bad input, and 3 if the workbook
couldn't be updated or the output was lost.

## What is proved, and what is only tested
**Every plan is checked before it's shown or saved,** and the program stops if the check fails. It's
proved that a plan which passes keeps these rules (src/guarantees.stet and src/harms.stet):
- No promise or confirmed fitting changes, unless a rebooking names its garment, and all work ends
  by its promise.
- Each garment is ready for its fitting, and has its full alteration minutes afterward. No step
  counts on time when its craftsperson is away.
- A begun jacket stays with its maker, and a jacket is made by whoever was asked for. No plan
  changes what has been worked, or books anything in the past.
- From now on, nobody is in two places at once, or works outside their hours or skills.
- A visitor gets just what they ordered. Their new fittings and any collection are at times that
  they gave, before their departure.

**These are proved as well:**
- A report is of the plan that was checked, and has each new or named garment's promise and coming
  fittings. After a change, it also names each left-out garment that misses the flight.
- Only `book`, `rebook` and `replan` can change a file, and no new or named garment is saved as
  shipped without `--ship`. A command that's refused, or can't save, never exits with 0.
- `check` passes a workbook only if its work is all booked, in order and on time, and keeps the
  rules on makers, absences, hours, skills and clashes. It sees only the workbook as it stands, so
  it can't tell that an edit by hand has changed a promise, a fitting or a begun jacket's maker.
- If `check` passes, everyone's times suit, and no change asks for another maker, a rebooking moves
  nothing.

**These are only tested:**
- That a plan is found at all, that it's a good one, and that `check` accepts a sound workbook. This
  includes keeping times that suit in other cases, whom to ring, and what's left for you to settle.
- Reading the command line, the clock and the files, including which garments are jackets.
- The layout and most of the wording of reports, the diary and refusals.
- That a save is whole, despite crashes and other runs, and leaves your other lines alone.

## The files
### The workbook
It's a text file that you edit. Indentation is optional, and a line that begins with `#` is a
comment. Saving adds the new order, changes `booked` lines and a rebooked garment's promise and
`maker` line, and leaves the other lines alone.

    craftsperson Wong
      skills cutting, fitting
      hours Mon-Sat 09:00-13:00, 14:00-20:00
      away 2027-01-08 09:00-11:00
      away 2027-02-06 to 2027-02-09

    craftsperson Chan
      skills coats
      hours Mon-Fri 09:00-18:00
      hours Sat 09:00-13:00

    pattern jacket
      stage cut, 1h, cutting, anyone
      stage baste, 4h, coats
      fitting 20m, fitting
      alterations 1h30m, coats

    order Mr Harris
      garment tweed jacket
        collect 2027-01-13 17:00
        stage cut, 1h, cutting, anyone
          done Wong
        stage baste, 4h, coats
          begun Chan
        fitting 20m, fitting
          booked Wong, 2027-01-08 18:00-18:20
        alterations 90m, coats

- A garment's steps happen in order. Each has a length and a skill, and a stage has a name too. A
  fitting needs everything above it, and is always followed by its alterations.
- A promise is `collect DATE TIME` or `ship DATE`.
- A garment with "jacket" in its name, or a `one maker` line before its steps, has one person for
  all of its stages and alterations, apart from those marked `anyone`.
- A confirmed fitting needs its `booked` line. Other steps have one for each sitting, or you can
  leave them for `replan` to book.
- Booked time that has passed counts as worked, even outside the weekly hours, unless its
  craftsperson was `away`. If it wasn't worked for another reason, delete its line and run `replan`.
  For work that's ahead of the diary, write `begun NAME` or `done NAME`.
- To cancel an order, or clear away one that's collected, delete its lines.

### An order

    order Ms Silva
      departs 2027-01-09 21:00
      available 2027-01-08 17:00-20:00
      available 2027-01-09 15:00-18:00
      garment navy jacket
      garment pocket square
        stage hem, 20m, coats

A garment with no steps takes those of the pattern that its name ends with. List the most wanted
garments first, since they get the first chance to be collected.

### A change
A change is an order file with a customer's new times. Its `garment` lines name garments that they
already have, most wanted first, with nothing under them.

### Asking for a maker
An order or a change may have one line such as `maker Lee`, above its garments. Lee then makes each
of its garments that has one maker. What Lee can't finish in time is shipped, even if someone else
could, and if there's no plan with Lee, the command refuses. The line is saved with the garment, and
every later plan respects it, even when Lee is away.

You can also write, alter or delete the line in the workbook, between a `garment` line and its
steps, and then run `replan`. But a begun jacket stays with its maker, even if it has only been cut,
so asking for someone else is refused.

## When plans change
`requote` and `rebook` book the named garments' unbegun work afresh, and give them new promises.
Times that still suit and can be kept stay as they are. Here Mr Harris has to leave on Saturday.

    $ cat examples/change.txt
    order Mr Harris
      departs 2027-01-09 15:00
      available 2027-01-07 17:00-18:00
      available 2027-01-09 09:00-12:00
      garment tweed jacket
    $ tmp/fittings requote examples/workbook.txt examples/change.txt --now "2027-01-07 09:00"
    Mr Harris departs Sat 2027-01-09 15:00.
    Everything can be collected before the flight.

    Garments
      tweed jacket  collect  Sat 2027-01-09 09:00  made by Chan

    Fittings, in 1 appointment
      Thu 2027-01-07  17:00-17:20  tweed jacket: fitting 1  with Wong

    No existing job moves.

If he agrees, `rebook` saves it. For a customer who has already left, give the departure and no
`available` lines. Their garments are shipped, provided that no fitting is left to hold.

A garment that a change leaves out keeps its promise and its fittings, and the report warns you if
those are after the flight. When a refusal says that the rest could be fitted if a garment were
cancelled, that means deleting it from the workbook, and not just from the change.

## When someone is away
Give them an `away` line, before or after the fact, and run `replan`. It books their lost minutes
again. If it can't keep every promise, it saves nothing, and lists the customers to ring.

    $ awk '1; /^craftsperson Chan/ { print "away 2027-01-07" }' examples/workbook.txt > tmp/ill.txt
    $ tmp/fittings replan tmp/ill.txt --now "2027-01-07 09:00"
    fittings: nobody who may do it has time for Mr Harris, tweed jacket: baste
    Rebook: Mr Harris

Add hours, or write a change for each of them with the times that they can come. Give all of the
changes to one `rebook`, which also does what `replan` would for everyone else.

    $ tmp/fittings rebook tmp/ill.txt examples/later-fitting.txt --now "2027-01-07 09:00"
    Mr Harris departs Wed 2027-01-13 23:00.
    Everything can be collected before the flight.

    Garments
      tweed jacket  collect  Wed 2027-01-13 16:00  made by Chan

    Fittings, in 1 appointment
      Fri 2027-01-08  18:00-18:20  tweed jacket: fitting 1  with Wong

    No existing job moves.

    The changes are saved.

Two other cases need you to put the workbook right. Until then `replan`, `quote` and `book` refuse,
even if the garment has long been collected.
- **A step lost minutes, and a later one has begun.** Only you know what really happened.
  - If the step was finished after all, write `done NAME` under it. If that isn't who was booked,
    delete its `booked` lines too. If the `away` line is wrong, correct that instead.
  - If it wasn't, delete the `booked`, `begun` and `done` lines of the later steps that didn't
    really happen. If a fitting is among them, `rebook` its customer.
- **A fitting lost minutes.** If it was held, mark it `done` in the same way. Otherwise change its
  `booked` line to another fitter, or `rebook` its customer. If it had begun, first delete its
  `booked` line and any `begun` line.

## Limits
- **A `maker` line can apply to nothing.** If none of the garments has one maker, as with a blazer
  that has no `one maker` line, the request is dropped with no warning.
- **One step under an order's garment replaces its whole pattern,** with no warning.
- **No time is left for the airport.** A collection can be a minute before the departure, if an
  `available` line allows it.
- **Shipping can be promised for a day when the shop is shut,** if the garment is already finished.
- **Only `check` lists a promised collection that nobody is at work for.** `replan` is silent, and
  new orders are still taken.
- **Bookings in the past are taken on trust.** One with a mistyped year counts as worked, and past
  clashes aren't listed.
- **The order of the changes can decide a rebooking.** Of two customers who need new times, the
  first may take the only one that suits the second. Try them the other way round.
- **The clock is read once,** as the command starts. A run that waits or is slow can save work that
  starts in the past, and so counts as begun.
- One Windows line ending in a workbook makes the next save give them to every line.
- A move shows only where a job starts and ends, so `was` and `now` can read the same.

## How good the search is
It's by trial and error. So a refusal, a shipped garment, new times or a moved job means that no
better plan was found, and not that none exists.

slow/busy.py fills the example shop with six random orders, 300 times over. It also quotes each
order with each coat maker asked for, and with each visit left out, since those plans would suit it
too. The rates count only the misses that this reveals, so the true ones are somewhat higher.
- **2 of the 1,800 orders (0.1%)** were refused, or had a garment shipped, where one of those did
  better.
- **3 of the 436 orders that moved a job (0.7%)** moved more than one of those did.

In 900 tiny shops it gets the same garments collected as trying every timetable does. In shops of
one person and seven jobs, it moves as few as trying every set of jobs does.

Timings vary a good deal with the machine and its load, so take these as a guide. The examples take
about 0.1 seconds. An order in a small shop that's nearly full can take 3 or 4, and in one of eight
people and 125 garments, up to 12. The table is for the shop of test/large_shop.py, which has 400
garments booked solid. In the tight one, each is due two days after its last booking. Its quotes
took 9 to 26 seconds on one machine, and 22 to 52 on another.

| Command | Seconds | Jobs moved |
|-|-|-|
| A quote for two suits, with any coat maker asked for or none | 2 | 20 to 23 |
| The same in the tight shop | 9 to 52 | 37 to 47 |
| A changed flight | 1 | 7 |
| A changed flight, when a maker is away for a week | 2 | 28 |
| `replan` around a maker's three weeks away | 2 | 62 |
| The same in the tight shop, which lists 16 customers to ring | 23 | |
