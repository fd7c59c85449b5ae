# Reviews

## 2027-01-08, of ccbd01b (asking for a maker)
Two bugs. In neither is a promise broken or data lost. Every command below is given
`--now "2027-01-07 09:00"`.

### 1. An order is refused, though it's taken in full once it also asks for a maker
**Input.** In an empty folder, with `$PROGRAM` the built program and a copy of examples/workbook.txt:

    order() {  # the customer, the days of January when they can come, and the garments
      who=$1 days=$2; shift 2
      { echo "order $who"; echo "departs 2027-01-${days##* } 23:00"
        for day in $days; do echo "available 2027-01-$day 15:00-19:00"; done
        for name; do echo "garment $name"; done; } > "$who"
    }
    run() { "$PROGRAM" "$@" --now "2027-01-07 09:00"; }
    order A "08 11" "navy jacket" "grey jacket"
    order B "09 11 13" "navy jacket" "navy trousers" "grey jacket"
    order C "07 11 12" "navy jacket" "navy trousers" "grey jacket"
    order D "09 13" "navy jacket" "navy trousers"
    for who in A B C; do run book workbook.txt $who; done
    run quote workbook.txt D
    sed '1a maker Lee' D > D-Lee
    run quote workbook.txt D-Lee

**The right answer.** D collects both garments on Wednesday the 13th. The program itself offers that
for D-Lee, and any plan with Lee also suits a customer who asked for nobody. Booking D-Lee and
deleting its `maker` line gives a workbook that `check` passes.

**What it did.** It refused D, with exit code 1:

    fittings: no way was found to hold every fitting before D departs
    The order could be taken without: navy trousers

README.md allows that a plan may be missed, but its figures (none in 900, and 3 in 2,000 with no
slack) make that sound remote. This is one suit, in the example shop, with ten garments on the books.
In about 2,150 runs of five random orders in that shop, 28 had an order that was refused, or had a
garment shipped, where adding `maker Lee` or `maker Chan` did better. In three busier shops, of up to
142 garments, 7 of 270 orders were refused without a `maker` line and taken with one. Those count
only the misses that a `maker` line happens to reveal.

### 2. Two suits take seven minutes to book, and move 444 jobs where 36 would do
**Input.** The `workbook` and `order` that test/large.py has made just before its `book`, with
`maker coats 0` as the order's second line. Run `book workbook order`, or `quote`.

**The right answer.** A few dozen moves, in seconds. README.md gives about 15 seconds for two suits
with one maker in this shop, and NOTES.md says that other people's jobs move only to get an order
fitted or more of it collected, with few moves as the second aim. Keep the visitor's bookings just as
the program saved them, and move to April only the jobs that clash with them and those garments'
later steps: that's 36 moves, and `check` passes it.

**What it did.** The four coat makers have the same skills and hours, and each row ends with
everything collected on Saturday at 16:00.

| The order asks for | Time | Jobs moved | Customers whose jobs move | Moves that are enough |
|-|-|-|-|-|
| nobody | 10 s | 24 | 13 | |
| `maker coats 1` | 19 s | 24 | 13 | |
| `maker coats 2` | 361 s | 407 | 256 | 43 |
| `maker coats 0` | 432 s | 444 | 268 | 36 |

Three ran at once, on four cores. An earlier run of the last took 371 s. It doesn't take a `maker`
line: with each `ship` date in that workbook set to two days after the garment's last booking, the
same two suits with no such line took 395 s, and moved 445 jobs.

### For the owner to decide
README.md or NOTES.md allows each of these. I tried them, and they could hurt.
- **A request for a maker can be dropped without a word.** An order with `maker Chan`, and a `blazer`
  that has no `one maker` line, is booked to Lee. The report names no maker and gives no warning.
  Should it say that the request applied to nothing?
- **`replan` is silent about a collection when the shop is shut.** With everyone
  `away 2027-01-13 16:00-20:00` in the example, it prints "No existing job moves." and exits with 0.
  Only `check` says that nobody is in for Mr Harris at 17:00. Should `replan` say so too?
- **A booking in the past is taken on trust.** Mistype the year of Mrs Lau's `booked` line as 2026,
  and her unsewn trousers leave the diary, while `check` says that every promise is kept. It also
  passes two past jobs that one person had at the same time. Should it question such lines?
- **The order of the changes can decide a rebooking.** If A can come all day, and B only from 10:00
  to 10:30, `requote` with A first gives A that half hour and refuses B. With B first, both fit.
  Should the refusal suggest another order, or the program try one?
- **No time is left for the airport.** A collection at 11:00 is offered for a departure at 11:01,
  if the `available` line allows it. Should there be a margin?

### Also tried, with nothing found
- About 30,000 commands in 460 generated shops, 100 of them by the real clock: orders, changes for up
  to three customers, absences, `maker` lines and marks written by hand. None panicked. `book` matched
  its quote, a second `replan` changed nothing, and an unchanged `requote` kept the collection.
- Handing up to 30 jackets to Lee, with no slack. An order of 24 garments. 6,000 old garments (3 s).
- Six bookings at once, the same order twice, a symbolic link, pipes, swapped files, a file cut short
  and CRLF. A save through a hard link leaves the other name with the old text.
- Names and skills with Chinese, commas, odd spaces and mixed case.
