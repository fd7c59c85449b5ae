import ./helpers { at, sessions_in }
import ./reading
import ./rules

fn completed(text: Str) -> Workbook? {
  draft = reading.read_workbook(text).book
  complete(draft, [], at("07 09:00"), hint: draft, effort: :full)
}

const crew = """
  craftsperson Wong
    skills cutting, pressing
    hours Mon-Sat 09:00-18:00
  craftsperson Chan
    skills coats, trousers
    hours Mon-Sat 09:00-18:00
  craftsperson Mei
    skills trousers, pressing
    hours Mon-Fri 10:00-16:00
  order Harris

  """

test "a job goes to the slower person if the quicker one is needed elsewhere" {
  book = completed(
    crew + """
      garment trousers
        collect 2027-01-07 12:00
        stage sew, 2h, trousers
      garment coat
        collect 2027-01-07 13:00
        stage line, 4h, coats
      """
  )
  expect book.map(sessions_in) == ["Chan 07 09:00-13:00 line", "Mei 07 10:00-12:00 sew"]
}

test "two jobs that each fit alone are refused if they don't fit together" {
  coat = "collect 2027-01-07 12:59\nstage line, 2h, coats\n"
  expect completed("{crew}garment one\n{coat}garment two\n{coat}") is none
}

// Makes a workbook that's known to be possible: its work is laid out in a random way, and each
// garment is promised for the very minute at which it then ends.
fn planted_workbook(garment_count: Size, edit rng: random.Rng) -> Workbook {
  var text = copy crew
  for number in 0..garment_count {
    text.add("garment {["jacket", "cape"][rng.below(2)]} {number}\nship 2028-01-01\n")
    for skill in ["cutting, anyone", "trousers", "trousers", "pressing, anyone"] {
      text.add("stage work, {10 * rng.between(1, 18)}m, {skill}\n")
    }
  }

  var book = reading.read_workbook(text).book
  work = Backlog(book, [], at("07 09:00"))
  strategy = Strategy {
    sequence: sequence_by(work, work.jobs.map(_ => rng.below(1000))),
    preferred: work.jobs.map(job => rng.choice(job.candidates)),
  }

  layout = work.lay_out(strategy) else panic("someone has each skill")
  for placement in layout.placements {
    book.garments[work.jobs[placement.job].id.garment].promise = :collect(placement.end)
  }

  book
}

test "a schedule is found where one was planted with no slack" {
  var rng = random.new(7), missed = List<Int>()
  for round in 0..200 {
    draft = planted_workbook(2 + round % 7, edit rng)
    if complete(draft, [], at("07 09:00"), hint: draft, effort: :full) is some(book) {
      expect rules.faults(book, at("07 09:00")) == []
    } else {
      missed.push(round)
    }
  }

  expect missed == []
}

test "a jacket isn't given to a maker who leaves for good before it's finished" {
  leaving = crew.replace("person Chan", "person Chan\naway 2027-01-08 to 9999-12-31")
  jacket = "garment jacket\nship 2027-01-08\nstage baste, 1h, trousers\nstage finish, 9h, trousers"
  expect completed(leaving + jacket).map(book => book.garments[0].maker() == 2) == true
}
