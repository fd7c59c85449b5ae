// Compares offers with a model that tries every possible timetable, in shops small enough for that.
// They have two people, and eight one-hour slots before departure: 09:00 to 13:00 on two days.
import random { Rng }
import ./helpers { at, clock_at, order_for, random_order, small_shop }
import ./offers
import ./replanning
import ./reading
import ./rebooking
import ./times { ShopTime }
import ./writing

const slots = 8

data Spot { slot: Int, person: Int }

// A garment has one stage, and then a fitting and alterations that take a slot each.
data Piece {
  is_jacket: Bool,
  stage_slots: Int,
  skills: List<Int>,        // Of the stage, the fitting and the alterations.
  booked: List<Spot> = [],  // This is empty for the visitor's.
  last_slot: Int? = none,   // This is none if it's shipped.
  maker: Int? = none,       // Who was asked for, if it's a jacket.
}

data Shop {
  skills: List<List<Int>>,  // By person.
  visits: List<Int>,
  now: Int,
  pieces: List<Piece>,
  away: List<Spot> = [],
}

fn Piece.skill_at(self, hour: Int) -> Int { @skills[max(hour - @stage_slots + 1, 0)] }

// Whether a garment's next hour may go in this spot, after the hours that are in `own`.
fn Shop.allows(self, piece: Piece, own: [Spot], spot: Spot) -> Bool {
  hour = own.size
  has_skills = @skills[spot.person].has(piece.skill_at(hour))
    and (hour > 0 or not piece.is_jacket or @skills[spot.person].has(piece.skills[2]))
  if not has_skills or @away.has(spot) or spot.slot > (piece.last_slot else slots) { return false }
  if hour != piece.stage_slots and piece.maker is some(asked) and spot.person != asked {
    return false
  }

  if hour == 0 { return true }
  is_same_person = hour < piece.stage_slots or (piece.is_jacket and hour > piece.stage_slots)
  own[hour - 1].slot < spot.slot and (not is_same_person or spot.person == own[0].person)
}

fn Shop.respects_booking(self, piece: Piece, hour: Int, spot: Spot, may_move: Bool) -> Bool {
  is_fitting = hour == piece.stage_slots
  if piece.booked.is_empty() {
    return spot.slot >= @now and (not is_fitting or @visits.has(spot.slot))
  }

  has_begun = piece.booked[if hour < piece.stage_slots { 0 } else { hour }].slot < @now
  if is_fitting or has_begun or not may_move { return spot == piece.booked[hour] }
  spot.slot >= @now
}

// Whether the timetable so far, which has a list of spots for each garment, can be completed.
fn Shop.can_finish(self, timetable: List<List<Spot>>, may_move: Bool) -> Bool {
  index = timetable.size - 1
  piece = @pieces.get(index) else return true
  own = timetable[index]

  // A garment that's shipped can be altered in some later week.
  hours = piece.stage_slots + if piece.last_slot is none { 1 } else { 2 }
  if own.size == hours { return @can_finish(timetable + [[]], may_move) }

  all_spots().any(spot => {
    is_visitor_busy = own.size == piece.stage_slots and any other in 0..index {
      @pieces[other].booked.is_empty()
        and timetable[other][@pieces[other].stage_slots].slot == spot.slot
    }

    if is_visitor_busy or timetable.any(spots => spots.has(spot)) { return false }
    if not @allows(piece, own, spot) or not @respects_booking(piece, own.size, spot, may_move) {
      return false
    }

    var longer = copy timetable
    longer[index].push(spot)
    @can_finish(longer, may_move)
  })
}

fn all_spots() -> List<Spot> {
  List.filled_by(2 * slots, n => Spot { slot: n / 2, person: n % 2 })
}

// Which of the visitor's two garments can be collected, or none if they can't even be fitted.
fn best_offer(take shop: Shop, may_move: Bool) -> List<Bool>? {
  for collected in [[true, true], [true, false], [false, true], [false, false]] {
    for index, is_collected in collected {
      shop.pieces[shop.pieces.size - 2 + index].last_slot = if is_collected {
        shop.visits.max()
      } else {
        none
      }
    }

    if shop.can_finish([[]], may_move) { return [collected[0], collected[1]] }
  }

  none
}

fn random_piece(edit rng: Rng) -> Piece {
  Piece {
    is_jacket: rng.chance(0.6),
    stage_slots: rng.between(1, 2),
    skills: List.filled_by(3, _ => rng.below(2)),
  }
}

fn random_shop(edit rng: Rng, customers: Int = 2) -> Shop {
  var shop = Shop {
    skills: [[0, 1], if rng.chance(0.5) { [0, 1] } else { [0] }],
    visits: List.filled_by(rng.between(2, 5), _ => rng.between(1, slots - 1)),
    now: rng.below(2),
    pieces: [],
  }

  for _ in 0..customers {
    var piece = random_piece(edit rng)
    for spot in all_spots() {
      is_free = not shop.pieces.any(other => other.booked.has(spot))
      if not is_free or not shop.allows(piece, piece.booked, spot) or rng.chance(0.4) { continue }
      piece.booked.push(spot)
      if piece.booked.size < piece.stage_slots + 2 { continue }
      shop.pieces.push(Piece { ..piece, last_slot: rng.between(spot.slot, slots - 1) })
      break
    }
  }

  for _ in 0..2 { shop.pieces.push(random_piece(edit rng)) }
  shop
}

fn day(slot: Int) -> Text { "2027-01-0{7 + slot / 4}" }
fn hour_text(slot: Int) -> Text { "{day(slot)} {9 + slot % 4}:00-{10 + slot % 4}:00" }

fn Piece.text(self, number: Int) -> Text {
  var text = "garment {if @is_jacket { "jacket" } else { "cape" }} {number}\n"
  if @last_slot is some(slot) { text.add("collect {day(slot)} {10 + slot % 4}:00\n") }
  if not @booked.is_empty() and @maker is some(maker) { text.add("maker {maker}\n") }
  for hour in 0..@stage_slots + 2 {
    if hour == 0 { text.add("stage sew, {@stage_slots}h, {@skills[0]}\n") }
    if hour == @stage_slots { text.add("fitting 1h, {@skills[1]}\n") }
    if hour > @stage_slots { text.add("alterations 1h, {@skills[2]}\n") }
    if @booked.get(hour) is some(spot) {
      text.add("booked {spot.person}, {hour_text(spot.slot)}\n")
    }
  }

  text
}

// The workbook and the order.
fn Shop.texts(self) -> (Text, Text) {
  var book = "", order = "order Visitor\ndeparts 2027-01-08 20:00\n"
  for person, skills in @skills {
    book.add("craftsperson {person}\nhours Thu-Fri 09:00-13:00\n")
    for skill in skills { book.add("skills {skill}\n") }
    for spot in @away.filter(each => each.person == person) {
      book.add("away {hour_text(spot.slot)}\n")
    }
  }

  if @pieces.first_where(piece => piece.booked.is_empty() and piece.is_jacket)?.maker
      is some(maker) {
    order.add("maker {maker}\n")
  }

  for slot in @visits { order.add("available {hour_text(slot)}\n") }
  for number, piece in @pieces {
    if piece.booked.is_empty() {
      order.add(piece.text(number))
    } else {
      book.add("order {number}\n{piece.text(number)}")
    }
  }

  (book, order)
}

// Returns the offers that came up, each with whether it needed moves.
fn check_offers(shops: [Shop]) -> Set<(List<Bool>?, Bool)> {
  var outcomes = Set<(List<Bool>?, Bool)>()
  for shop in shops {
    (text, order_text) = shop.texts()
    file = reading.read_workbook(text)
    order = reading.read_order(order_text, file)
    now = at("07 {9 + shop.now}:00")
    best = best_offer(shop, may_move: true)
    needs_moves = best_offer(shop, may_move: false) != best
    outcomes.add((best, needs_moves))

    plan = offers.plan_order(file.book, order, ShopTime { now }) catch _ {
      expect best is none
      continue
    }

    expect best == plan.garments.last_items(2).map(garment => garment.promise is :collect(_))
    expect needs_moves == (plan.garments[..file.book.garments.size] != file.book.garments)

    // This panics if the plan breaks a rule.
    _ = writing.checked_text(text, file, order, plan, now)
  }

  outcomes
}

test "the offer is the best possible, and moves jobs only if that's needed for it" {
  set_time_limit(120s)
  var rng = random.new(2027)

  // The shops were varied enough for a refusal, and for each offer both with moves and without.
  expect check_offers(List.filled_by(500, _ => random_shop(edit rng))).size == 9
}

test "the offer is the best possible with the makers who were asked for" {
  set_time_limit(120s)
  var rng = random.new(2030)
  var shops = List.filled_by(400, _ => random_shop(edit rng))
  for edit shop in shops {
    asked = rng.below(2)
    for edit piece in shop.pieces {
      if piece.is_jacket and (piece.booked.is_empty() or rng.chance(0.5)) {
        piece.maker = piece.booked.first()?.person else asked
      }
    }
  }

  expect check_offers(shops).size == 9
}

test "a rebooking of garments that haven't begun is the best possible too" {
  set_time_limit(120s)
  var rng = random.new(2028), outcomes = Set<List<Bool>?>()
  for _ in 0..150 {
    shop = random_shop(edit rng)
    (others, order_text) = shop.texts()
    (stay, some(garments)) = order_text.cut_text("garment") else panic("an order has garments")
    promised = "garment{garments}".replace("stage", "ship 2027-01-01\nstage")
    text = "order Visitor\n{promised}{others}"
    file = reading.read_workbook(text)
    names = file.book.garments[..2].map(garment => "garment {garment.name}\n")
    change = reading.read_change(stay + names.join(""), file.book)
    now = at("07 {9 + shop.now}:00")
    best = best_offer(shop, may_move: true)
    outcomes.add(best)

    plan = rebooking.plan_changes(file.book, [change], ShopTime { now }) catch _ {
      expect best is none
      continue
    }

    expect best == plan.garments[..2].map(garment => garment.promise is :collect(_))
    expect (best_offer(shop, may_move: false) != best)
      == (plan.garments[2..] != file.book.garments[2..])

    // This panics if the plan breaks a rule.
    _ = writing.checked_rebooking_text(text, file, [change], plan, now)
  }

  expect outcomes.size == 5
}

// Each customer is listed if no timetable has room for them and the unlisted ones above them.
fn must_give_way(shop: Shop) -> List<Text> {
  var spared = Shop { ..shop, pieces: [] }, listed = List<Text>()
  for number, piece in shop.pieces {
    spared.pieces.push(piece)
    if spared.can_finish([[]], may_move: true) { continue }
    _ = spared.pieces.pop()
    listed.push("{number}")
  }

  listed
}

// Returns the customers that `replan` lists.
fn check_whom_to_ring(shop: Shop) -> List<Text> {
  book = reading.read_workbook(shop.texts().0).book
  var listed = List<Text>()
  _ = replanning.replan(book, clock_at("07 09:00")) catch reason {
    listed = rebooking.who_gives_way(book, [], reason, at("07 09:00"))
    expect not listed.is_empty()
  }

  expect listed == must_give_way(shop)
  listed
}

test "after an absence, the customers to ring are just those that no timetable can spare" {
  set_time_limit(120s)
  var rng = random.new(2029), answers = Set<List<Text>>()
  for _ in 0..200 {
    var shop = Shop { ..random_shop(edit rng, customers: 4), now: 0 }
    shop.pieces.retain(piece => not piece.booked.is_empty())
    shop.away = all_spots().filter(_ => rng.chance(0.15))
    answers.add(check_whom_to_ring(shop))
  }

  expect answers.size == 11  // The shops were varied enough for many different lists.
}

test "maker lines that are written by hand are met if any timetable can, or else say whom to ring" {
  set_time_limit(120s)
  var rng = random.new(2031), answers = Set<List<Text>>()
  for _ in 0..200 {
    var shop = Shop { ..random_shop(edit rng, customers: 4), now: 0 }
    shop.pieces.retain(piece => not piece.booked.is_empty())
    shop.away = all_spots().filter(_ => rng.chance(0.03))
    for edit piece in shop.pieces {
      if piece.is_jacket and rng.chance(0.6) { piece.maker = rng.below(2) }
    }

    answers.add(check_whom_to_ring(shop))
  }

  expect answers.has([]) and answers.size > 5  // The shops were varied enough for many lists.
}

// Unlike the model's, these orders have odd lengths and two fittings, and arrive as time passes.
test "order after order is booked, and the rules still hold" (seed: u16) {
  var rng = random.new(seed), text = copy small_shop, now = at("07 08:00")
  for customer in 0..5 {
    now += rng.below(600)
    file = reading.read_workbook(text)
    order = reading.read_order(random_order(customer, edit rng), file)
    plan = offers.plan_order(file.book, order, ShopTime { now }) catch _ { continue }
    text = writing.checked_text(text, file, order, plan, now)
  }
}

// One person sews every morning from 09:00 to 13:00. A job's `start` and `due` count those hours.
data Sewing { start: Int, hours: Int, due: Int }

fn sewing_hour(hour: Int) -> Text { "2027-01-{(7 + hour / 4).zero_pad(2)} {9 + hour % 4}:00" }

// Whether the new job fits if just the jobs in the bit set `moving` may move.
fn fits_by_moving(jobs: [Sewing], moving: Int, new: Sewing) -> Bool {
  var loose: List<Sewing> = [new], staying = List<Sewing>()
  for index, job in jobs {
    if (moving >> index) % 2 == 1 { loose.push(job) } else { staying.push(job) }
  }

  loose.all(last => {
    taken = staying.sum(job => (last.due - job.start).clamp(0, job.hours))
    taken + loose.filter(job => job.due <= last.due).sum(job => job.hours) <= last.due
  })
}

test "an order moves as few jobs as trying every set of them does" {
  set_time_limit(120s)
  var rng = random.new(2032), counts = Set<Int>()
  for _ in 0..100 {
    var text = "craftsperson Mei\nskills silk\nhours Mon-Sun 09:00-13:00\norder Lau\n"
    var jobs = List<Sewing>(), start = 0
    for number in 0..7 {
      hours = rng.between(1, 4)
      job = Sewing { start, hours, due: start + hours + rng.below(24) }
      text.add("garment {number}\ncollect {sewing_hour(job.due)}\nstage sew, {hours}h, silk\n")
      for hour in start..start + hours {
        text.add("booked Mei, {sewing_hour(hour)}-{10 + hour % 4}:00\n")
      }

      jobs.push(job)
      start += hours
    }

    new = Sewing { start: 0, hours: rng.between(2, 7), due: rng.between(7, 14) }
    sets = List.filled_by(128, moving => moving).filter(moving => fits_by_moving(jobs, moving, new))
    fewest = sets.map(moving => moving.to_radix(2, 0).count("1")).min() else continue
    counts.add(fewest)

    file = reading.read_workbook(text)
    visit = "{sewing_hour(new.due).trim_prefix("2027-01-")}-{9 + new.due % 4}:01"
    order = reading.read_order(
      order_for("Silva", [visit], ["blouse\nstage sew, {new.hours}h, silk"]),
      file,
    )
    plan = offers.plan_order(file.book, order, clock_at("07 09:00"))
    expect plan.garments[7].promise is :collect(_)
    expect file.book.step_ids().count(id => plan.step(id) != file.book.step(id)) == fewest
  }

  expect counts.has_all(Set.of([1, 2, 3]))  // The shops were varied enough.
}
