# Reviews

## 2027-01-08, of ccbd01b (asking for a maker)
Two bugs. In neither is a promise broken or data lost. Every command below is given
`--now "2027-01-07 09:00"`.

### 1. An order is refused, though it's taken in full once it also asks for a maker
**Input.** In an empty folder, with `$PROGRAM` the built program and a copy of examples/workbook.txt:

    order() {  # the customer, the days of January when they can come, and the garments
      who=$1 days=$2; shift 2
      { echo "order $who"; echo "departs 2027-01-${days##* } 23:00"
        for day in $days; do echo "available 2027-01-$day 15:00-19:00"; done
        for name; do echo "garment $name"; done; } > "$who"
    }
    run() { "$PROGRAM" "$@" --now "2027-01-07 09:00"; }
    order A "08 11" "navy jacket" "grey jacket"
    order B "09 11 13" "navy jacket" "navy trousers" "grey jacket"
    order C "07 11 12" "navy jacket" "navy trousers" "grey jacket"
    order D "09 13" "navy jacket" "navy trousers"
    for who in A B C; do run book workbook.txt $who; done
    run quote workbook.txt D
    sed '1a maker Lee' D > D-Lee
    run quote workbook.txt D-Lee

**The right answer.** D collects both garments on Wednesday the 13th. The program itself offers that
for D-Lee, and any plan with Lee also suits a customer who asked for nobody. Booking D-Lee and
deleting its `maker` line gives a workbook that `check` passes.

**What it did.** It refused D, with exit code 1:

    fittings: no way was found to hold every fitting before D departs
    The order could be taken without: navy trousers

README.md allows that a plan may be missed, but its figures (none in 900, and 3 in 2,000 with no
slack) make that sound remote. This is one suit, in the example shop, with ten garments on the books.
In about 2,150 runs of five random orders in that shop, 28 had an order that was refused, or had a
garment shipped, where adding `maker Lee` or `maker Chan` did better. In three busier shops, of up to
142 garments, 7 of 270 orders were refused without a `maker` line and taken with one. Those count
only the misses that a `maker` line happens to reveal.

### 2. Two suits take seven minutes to book, and move 444 jobs where 36 would do
**Input.** The `workbook` and `order` that test/large.py has made just before its `book`, with
`maker coats 0` as the order's second line. Run `book workbook order`, or `quote`.

**The right answer.** A few dozen moves, in seconds. README.md gives about 15 seconds for two suits
with one maker in this shop, and NOTES.md says that other people's jobs move only to get an order
fitted or more of it collected, with few moves as the second aim. Keep the visitor's bookings just as
the program saved them, and move to April only the jobs that clash with them and those garments'
later steps: that's 36 moves, and `check` passes it.

**What it did.** The four coat makers have the same skills and hours, and each row ends with
everything collected on Saturday at 16:00.

| The order asks for | Time | Jobs moved | Customers whose jobs move | Moves that are enough |
|-|-|-|-|-|
| nobody | 10 s | 24 | 13 | |
| `maker coats 1` | 19 s | 24 | 13 | |
| `maker coats 2` | 361 s | 407 | 256 | 43 |
| `maker coats 0` | 432 s | 444 | 268 | 36 |

Three ran at once, on four cores. An earlier run of the last took 371 s. It doesn't take a `maker`
line: with each `ship` date in that workbook set to two days after the garment's last booking, the
same two suits with no such line took 395 s, and moved 445 jobs.

### For the owner to decide
README.md or NOTES.md allows each of these. I tried them, and they could hurt.
- **A request for a maker can be dropped without a word.** An order with `maker Chan`, and a `blazer`
  that has no `one maker` line, is booked to Lee. The report names no maker and gives no warning.
  Should it say that the request applied to nothing?
- **`replan` is silent about a collection when the shop is shut.** With everyone
  `away 2027-01-13 16:00-20:00` in the example, it prints "No existing job moves." and exits with 0.
  Only `check` says that nobody is in for Mr Harris at 17:00. Should `replan` say so too?
- **A booking in the past is taken on trust.** Mistype the year of Mrs Lau's `booked` line as 2026,
  and her unsewn trousers leave the diary, while `check` says that every promise is kept. It also
  passes two past jobs that one person had at the same time. Should it question such lines?
- **The order of the changes can decide a rebooking.** If A can come all day, and B only from 10:00
  to 10:30, `requote` with A first gives A that half hour and refuses B. With B first, both fit.
  Should the refusal suggest another order, or the program try one?
- **No time is left for the airport.** A collection at 11:00 is offered for a departure at 11:01,
  if the `available` line allows it. Should there be a margin?

### Also tried, with nothing found
- About 30,000 commands in 460 generated shops, 100 of them by the real clock: orders, changes for up
  to three customers, absences, `maker` lines and marks written by hand. None panicked. `book` matched
  its quote, a second `replan` changed nothing, and an unchanged `requote` kept the collection.
- Handing up to 30 jackets to Lee, with no slack. An order of 24 garments. 6,000 old garments (3 s).
- Six bookings at once, the same order twice, a symbolic link, pipes, swapped files, a file cut short
  and CRLF. A save through a hard link leaves the other name with the old text.
- Names and skills with Chinese, commas, odd spaces and mixed case.

## 2027-01-08, a second review of the same code, at 2d87eaa
Two more bugs, and the two above are still open. Neither new one loses data, or changes the promise
of a customer who wasn't named. The inputs run in an empty folder, with `$PROGRAM` the built
program, a copy of examples/workbook.txt, and these:

    order() {  # the customer, their garments, and their visits in January
      who=$1 garments=$2; shift 2
      { echo "order $who"; echo "departs 2027-01-20 23:00"
        for visit; do echo "available 2027-01-$visit"; done
        for name in $garments; do echo "garment $name" | tr _ ' '; done; } > "$who"
    }
    run() { "$PROGRAM" "$@" --now "2027-01-07 09:00"; }

### 3. Rebooking two customers together takes away times that suit and can be kept
**Input.** Six orders are booked, all for collection. Two are then given back as changes, unaltered.

    sed '/^order/,$d' workbook.txt > shop
    order A navy_jacket "07 17:00-20:00" "09 15:00-19:00"
    order B navy_jacket "08 15:00-19:00" "09 15:00-19:00"
    order C "navy_jacket navy_trousers grey_jacket grey_trousers" "07 17:00-20:00" "14 09:00-20:00"
    order D "navy_trousers grey_trousers" "07 09:00-20:00" "10 09:00-20:00"
    order E "navy_trousers grey_trousers" "09 09:00-20:00"
    order F navy_trousers "12 17:00-20:00"
    for who in A B C D E F; do run book shop $who; done
    run requote shop B D

**The right answer.** Both keep their times, and D collects both pairs on Thursday at 17:00.
README.md says that times stay if they "still suit and can be kept". The workbook as it stands keeps
them, and `check` passes it. `requote shop D B` keeps them too, as does rebooking B and then D in
two commands.

**What it did.** B's times stay as they were, so B has no use for any of D's. Yet D is told:

    All of the fittings can be finished, but 1 of the 2 garments must be shipped.
      navy trousers  collect  Thu 2027-01-07 16:15
      grey trousers  ship     Thu 2027-01-07

It's the same if B really has a change, and can now come on the 11th too. In 400 shops of up to eight
orders, I gave 1,600 sets of two to four unaltered changes, all for customers who were to collect
everything. 33 got new times, 6 had a garment shipped, 2 were refused, and 5 more moved another
customer's job. New times need no `--ship`, so `rebook` saves them, and the report doesn't say that
they differ from those that the customer has.

### 4. Nine jobs move where two would do, and all that it gains is an earlier collection
**Input.**

    cp workbook.txt shop; am=10:00-13:00
    order A "navy_jacket navy_trousers" "08 $am" "11 $am" "13 $am"
    order B "navy_jacket navy_trousers grey_jacket grey_trousers" "07 $am" "08 $am" "13 $am"
    order C navy_trousers "07 $am" "09 $am" "13 $am"
    order D "navy_trousers grey_trousers" "07 $am" "08 $am" "09 $am"
    for who in A B C; do run book shop $who; done
    run quote shop D
    sed /01-08/d D > D-less
    run quote shop D-less

**The right answer.** At most two moves. The program finds that for D-less: one trip for fittings,
and both pairs collected on Saturday at 12:15. That plan suits D too. NOTES.md ranks few moves above
an early collection, and says that other people's jobs never move for an earlier one.

**What it did.** It moved nine jobs, for one trip and a collection on Saturday at 10:00. Of 272
random orders in the example shop that moved a job, 18 moved fewer with one visit left out, and had
the same garments collected. Like bug 2, this is too many moves, but it needs only nine garments on
the books and no `maker` line, so try it against any cure for that one.

### More for the owner to decide
I tried each of these, and they could hurt.
- **A refused change gives advice that's easy to misread.** Book examples/order.txt, and have Mr
  Okafor leave on Thursday at 23:00, with only his Thursday visit. `requote` says "The order could be
  taken without: navy jacket, grey jacket". Leave those out of the change, and `rebook` says
  "Everything can be collected before the flight", though both jackets keep their second fittings
  and their collection on Friday. `check` passes. In 31 of 231 other such refusals, the shorter
  change was refused as well. The advice is about cancelling the garments. Should it say so, and
  should a report name the customer's garments that are left until after the flight?
- **One extra stage replaces the whole pattern.** Order a `navy jacket` with only
  `stage monogram, 30m, coats` under it, and it's promised within the hour, uncut and with no
  fitting. Should a garment that has its own steps, and a pattern's name, get a warning?
- **Shipping can be promised for a day when the shop is shut.** Requote Mrs Lau's finished trousers
  on Sunday the 10th, after she has left, and they ship that Sunday. Should it be the next open day?
- **The clock is read once, before any waiting.** I began a `book` at 10:14, with its order arriving
  through a pipe four minutes later. At 10:18 it saved a cut from 10:15, which then counts as begun.
  A run as slow as bug 2 has the same gap. Should it look at the clock again before it saves?

### Also tried
- Two blemishes. One Windows line ending in a workbook makes the next save give them to every line.
  And a job whose middle sitting moves can be listed with the same `was` and `now` (1 in 1,190
  replans).
- 4 of 936 bookings asked the customer in on more days than the same order with a visit left out.
- Nothing else in 100 shops with days passing and people away. Rebooking just the customers on the
  `Rebook:` lines always worked, and shuffling the workbook never turned a refused `replan` into a
  plan. For new orders, "could be taken without" was right all 166 times.
- No panic in 4,800 commands by the real clock, at odd minutes, with an absence about to start or
  just begun. Nor with about 5,400 accents, spaces, marks and cased letters in names and skills.
- An edit to the workbook during a slow `book` is kept. A `book` that's killed, or hits a limit on
  file size, leaves the workbook as it was, and a killed one doesn't block the next command.
- Shops of eight people, filled an order at a time to between 159 and 207 garments: no command took
  over 30 seconds. Nor did four other quotes in test/large.py's shop.
