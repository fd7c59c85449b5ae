// The shop's people, and the work that it has promised.
import ./guarantees
import ./times { Cutoffs, Minute, Span }

// A position in the workbook's crew.
pub type PersonId = Size

pub data Person {
  name: Text,
  skills: List<Text>,
  hours: [List<Span>; 7],  // For each weekday from Monday, sorted, in minutes after midnight.
  away: List<Span>,        // Sorted, and apart from each other.
}

pub type Kind = stage | fitting | alterations

// What the tailor has said about a step's progress. Without a mark, the clock decides.
pub type Mark = unmarked | begun | done

// One of the things that happen to a garment, which all happen in order.
pub data Step {
  kind: Kind,
  name: Text,
  minutes: Int,
  skill: Text,
  is_for_anyone: Bool = false,  // It needn't be done by a jacket's own maker.
  mark: Mark = :unmarked,
  worker: PersonId? = none,
  sessions: List<Span> = [],  // In order. A step that's marked as done has none.
}

// `ship` holds the start of the day on which the garment is sent.
pub type Promise = collect(Minute) | ship(Minute)

// Stands for a shipping date until a plan says what that can be.
pub const some_day: Promise = :ship(times.end_of_calendar - times.minutes_per_day)

pub data Garment {
  customer: Text,
  name: Text,
  has_one_maker: Bool,
  asked_maker: PersonId? = none,  // Only a garment that has one maker has this.
  promise: Promise,
  steps: List<Step>,
}

pub data Workbook { crew: List<Person>, garments: List<Garment> }

// How a garment is made. None of the steps is booked.
pub data Pattern { name: Text, has_one_maker: Bool, steps: List<Step> }

// What a customer says of themselves, whether they're ordering or changing their plans.
pub data Visitor {
  customer: Text,
  departure: Minute,
  visits: List<Span>,       // When they can come. These are sorted, and end before the departure.
  maker: PersonId? = none,  // Who is to make those of their garments that have one maker.
}

// New garments for a visitor. The most wanted comes first.
pub data Order { visitor: Visitor, garments: List<Pattern> }

// The positions in a workbook of the garments that are to be planned around a visitor's times. The
// most wanted comes first.
pub data Change { visitor: Visitor, garments: List<Size> }

// The position of a garment in the workbook, and of a step in that garment.
pub data StepId { garment: Size, step: Size }

// A stretch of time that's booked for a step.
pub data Session { id: StepId, worker: PersonId, span: Span }

// When all of the work has to have ended.
pub fn Promise.deadline(self) -> Minute {
  match self {
    :collect(at) => at
    :ship(day) => day + times.minutes_per_day
  }
}

// An order is planned and reported as a change to its garments, once they've been added to `book`.
pub fn Order.as_change(self, book: Workbook) -> Change {
  claim result.garments.size == @garments.size
  claim every index, position in result.garments { position == book.garments.size + index }

  Change {
    visitor: @visitor,
    garments: List.filled_by(@garments.size, index => Size(book.garments.size + index)),
  }
}

// The positions of the garments that the changes name.
pub fn named_by(changes: [Change]) -> List<Size> { changes.flat_map(change => change.garments) }

pub fn Workbook.garments_at(self, positions: [Size]) -> List<Garment> {
  claim result.size == positions.size
  claim every index, position in positions { @garments.get(position) == result[index] }

  positions.map(position => @garments[position])
}

pub fn Workbook.step(self, id: StepId) -> read Step { @garments[id.garment].steps[id.step] }

pub fn Workbook.step_ids(self) -> List<StepId> {
  claim every id: StepId { result.has(id) == guarantees.has_step(self, id) }

  var ids = List<StepId>()
  for index, garment in @garments {
    for step in 0..garment.steps.size {
      invariant every id: StepId {
        ids.has(id) == (guarantees.has_step(self, id) and (id.garment, id.step) < (index, step))
      }

      ids.push(StepId { garment: index, step })
    }
  }

  ids
}

// The sessions that haven't ended yet, earliest first.
pub fn Workbook.sessions_after(self, now: Minute) -> List<Session> {
  claim every session: Session {
    result.has(session) == guarantees.is_coming(self, session, now)
  }

  var sessions = List<Session>()
  ids = @step_ids()
  for index, id in ids {
    invariant every session: Session {
      sessions.has(session)
        == (guarantees.is_coming(self, session, now) and ids[..index].has(session.id))
    }

    worker = @step(id).worker else continue
    coming = @step(id).sessions.filter(span => span.end > now)
    sessions.append(coming.map(span => Session { id, worker, span }))
  }

  sessions.sorted_by(session => session.span.start)
}

// A booked minute is lost if its craftsperson is away for it, whether it's past or still to come.
pub fn Step.has_lost_minutes(self, crew: [Person]) -> Bool {
  claim result == not guarantees.loses_nothing(crew, self)

  worker = @worker else return false
  away = crew[worker].away
  prove every span in @sessions {
    every absence in away {
      first = max(span.start, absence.start)
      if first < min(span.end, absence.end) { guarantees.is_away(crew, self, first) }
    }
  }

  @sessions.any(span => away.any(absence => {
    max(span.start, absence.start) < min(span.end, absence.end)
  }))
}

// The booked time before `now` that wasn't lost.
pub fn Step.worked(self, crew: [Person], now: Minute) -> List<Span> {
  claim every minute: Int {
    guarantees.holds(result, minute) == guarantees.is_worked(crew, self, minute, now)
  }

  var spans = times.before(@sessions, now)
  worker = @worker else return spans
  for absence in crew[worker].away { spans = times.without(spans, absence) }
  spans
}

pub fn Step.has_begun(self, crew: [Person], now: Minute) -> Bool {
  claim result == guarantees.is_begun(crew, self, now)

  worked = @worked(crew, now)
  prove every span in worked {
    if span.start < span.end { guarantees.is_worked(crew, self, span.start, now) }
  }

  @mark != :unmarked or worked.any(span => span.start < span.end)
}

pub fn Step.is_fitting_to_come(self, crew: [Person], now: Minute) -> Bool {
  @kind == :fitting and not @has_begun(crew, now)
}

// Whether a plan may book afresh all that remains of the step.
pub fn Workbook.can_move(self, id: StepId, now: Minute) -> Bool {
  step = @step(id)
  if step.kind == :fitting { return false }
  if not step.has_lost_minutes(@crew) { return not step.has_begun(@crew, now) }

  // If a later step has begun, only the tailor knows what really happened.
  not @garments[id.garment].steps[id.step + 1..].any(later => later.has_begun(@crew, now))
}

// A sitting that's under way is cut where a plan starts, and may well carry on from there. This
// undoes those cuts, in each of the jobs that's booked otherwise than in `before`.
pub fn Workbook.rejoin_sittings(edit self, before: Workbook, jobs: [StepId], cuts: [Minute]) {
  for id in jobs {
    if @step(id) == before.step(id) { continue }
    for cut in cuts { @garments[id.garment].steps[id.step].rejoin(cut) }
  }
}

// Makes one sitting of two that meet at `cut`, unless that's midnight, which no sitting crosses.
fn Step.rejoin(edit self, cut: Minute) {
  second = @sessions.find_where(span => span.start == cut) else return
  if second == 0 or @sessions[second - 1].end != cut or cut == times.start_of_day(cut) { return }
  rest = @sessions.remove(second)
  @sessions[second - 1].end = rest.end
}

pub fn Step.minutes_to_book(self) -> Int {
  if @mark == :done {
    0
  } else {
    max(@minutes - @sessions.sum(span => span.end - span.start), 0)
  }
}

pub fn Step.is_finished(self, crew: [Person], now: Minute) -> Bool {
  @minutes_to_book() == 0
    and @sessions.all(span => span.end <= now)
    and (@mark == :done or @worked(crew, now).sum(span => span.minutes()) >= @minutes)
}

// Whether the step has to be done by the garment's own maker.
pub fn Garment.needs_maker(self, step: Step) -> Bool {
  @has_one_maker and step.kind != :fitting and not step.is_for_anyone
}

// The maker that the garment is booked to, who may not be the one that was asked for.
pub fn Garment.maker(self) -> PersonId? {
  @steps.first_where(step => @needs_maker(step) and step.worker is not none)?.worker
}

// Who has to do all of the steps that need the garment's maker, if that's settled.
pub fn Garment.rightful_maker(self) -> PersonId? { @asked_maker else @maker() }

// Whether the maker who was asked for can't have the garment, since it has to stay with another.
pub fn Garment.is_begun_with_another(self, crew: [Person], now: Minute) -> Bool {
  @maker() is some(maker)
    and maker != @rightful_maker()
    and @steps.any(step => step.has_begun(crew, now))
}

// When the last of its booked work ends, or `now` if that's later.
pub fn Garment.finish_time(self, now: Minute) -> Minute {
  max(@steps.flat_map(step => step.sessions.map(span => span.end)).max() else now, now)
}

// The day on which its booked work ends, or today if that's later.
pub fn Garment.shipping_day(self, now: Minute) -> Minute {
  times.start_of_day(max(@finish_time(now) - 1, now))
}

// The positions of the garments that need one maker, and haven't been given one.
pub fn Workbook.unassigned_garments(self) -> List<Size> {
  List
    .filled_by(@garments.size, index => Size(index))
    .filter(index => @garments[index].has_one_maker and @garments[index].maker() is none)
}

// Each change that asks for a maker overrides what its garments asked for. No work changes hands.
pub fn Workbook.with_asked_makers(self, changes: [Change]) -> Workbook {
  // If no change asks for a maker that its garments don't have already, nothing differs.
  spec asks_nothing_new = every change in changes {
    every position in change.garments {
      if change.visitor.maker is not none and @garments.get(position) is some(garment) {
        not garment.has_one_maker or garment.asked_maker == change.visitor.maker
      }
    }
  }

  claim if asks_nothing_new { result == self }

  var book = copy self
  for change in changes {
    maker = change.visitor.maker else continue
    for position in change.garments {
      edit garment = book.garments[position]
      if garment.has_one_maker { garment.asked_maker = maker }
    }
  }

  book
}

// Takes a step out of the diary, to be booked again. A jacket that's begun keeps its maker. A step
// that's begun keeps its craftsperson, and what they'll have worked when the plan starts.
pub fn Workbook.release(edit self, id: StepId, cutoffs: Cutoffs) {
  edit garment = @garments[id.garment]
  if garment.steps[id.step].has_begun(@crew, cutoffs.begun_by) {
    garment.steps[id.step].sessions = garment.steps[id.step].worked(@crew, cutoffs.start)
    return
  }

  keeps_maker = garment.needs_maker(garment.steps[id.step])
    and garment.steps.any(step => step.has_begun(@crew, cutoffs.begun_by))
  garment.steps[id.step].worker = if keeps_maker { garment.maker() } else { none }
  garment.steps[id.step].sessions.clear()
}

// Withdraws a garment's promise, and takes its unbegun jobs and fittings out of the diary.
pub fn Workbook.reopen(edit self, position: Size, now: Minute) {
  @garments[position].promise = some_day
  for step in 0..@garments[position].steps.size {
    id = StepId { garment: position, step }
    if @can_move(id, now) or not @step(id).has_begun(@crew, now) { @release(id, Cutoffs.at(now)) }
  }
}

// The workbook as it would be if these garments had no promise, and needed nothing beyond what has
// begun. Every garment and every step that's left keeps its position.
pub fn Workbook.without_unbegun_work(self, positions: [Size], now: Minute) -> Workbook {
  var book = copy self
  for position in positions {
    edit garment = book.garments[position]
    garment.promise = some_day
    last = garment.steps.find_last_where(step => step.has_begun(@crew, now)) else {
      garment.steps.clear()
      continue
    }

    garment.steps.truncate(last + 1)
    edit step = garment.steps[last]
    if step.kind == :fitting { continue }
    if step.has_lost_minutes(@crew) { step.sessions = step.worked(@crew, now) }
    step.minutes -= step.minutes_to_book()
  }

  book
}
