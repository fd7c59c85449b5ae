// What this folder's tests share. They run the real main on a simulated machine.
import server/scenarios
import ../helpers { jacket_pattern, small_shop }
import ../main

pub const shop = jacket_pattern + small_shop
pub const thursday = "--now '2027-01-07 09:00'"

// Runs the scene with this workbook in the file "shop".
pub fn with_shop(text: Str, scene: fn()) {
  scenarios.run(main.main, autostart: false, files: [("shop", text)], scene)
}

// The same for a scene that makes its own workbooks.
pub fn with_no_shop(scene: fn()) { scenarios.run(main.main, autostart: false, scene) }

// The same, with an order in the file "order" too.
pub fn with_order(text: Str, order: Str, scene: fn()) {
  scenarios.run(main.main, autostart: false, files: [("shop", text), ("order", order)], scene)
}

pub fn craftsperson(name: Str, skills: Str, hours: Str) -> Text {
  "craftsperson {name}\n  skills {skills}\n  hours Mon-Sat {hours}\n"
}

pub const wong = craftsperson("Wong", "cutting, fitting", "09:00-19:00")

pub fn coat_maker(name: Str, hours: Str) -> Text { craftsperson(name, "coats", hours) }

pub const wong_and_chan = wong + coat_maker("Chan", "09:00-19:00")

// Chan is to sew a cape on Thursday morning.
pub fn cape_for_lau(collection: Str) -> Text {
  wong_and_chan + """
    order Mrs Lau
      garment cape
        collect 2027-01-{collection}
        stage sew, 2h, coats
          booked Chan, 2027-01-07 09:00-11:00

    """
}

// Chan is to baste a jacket on Thursday morning, for a fitting on Friday evening.
pub const harris = wong + coat_maker("Chan", "09:00-18:00") + coat_maker("Lee", "09:00-18:00") + """
  order Mr Harris
    garment tweed jacket
      collect 2027-01-09 17:00
      stage baste, 4h, coats
        booked Chan, 2027-01-07 09:00-13:00
      fitting 20m, fitting
        booked Wong, 2027-01-08 18:00-18:20
      alterations 1h, coats
        booked Chan, 2027-01-09 09:00-10:00

  """

pub const friday_flight = """
  order Mr Harris
    departs 2027-01-08 15:00
    available 2027-01-07 17:00-17:20
    available 2027-01-08 10:00-12:00
    garment tweed jacket

  """

// Chan alone has two jackets to baste on Thursday, for fittings on Friday.
pub const busy_chan = wong + coat_maker("Chan", "09:00-18:00") + """
  order Mr Harris
    garment tweed jacket
      collect 2027-01-09 17:00
      stage baste, 4h, coats
        booked Chan, 2027-01-07 09:00-13:00
      fitting 20m, fitting
        booked Wong, 2027-01-08 13:00-13:20
      alterations 40m, coats
        booked Chan, 2027-01-08 13:20-14:00
  order Ms Silva
    garment navy jacket
      collect 2027-01-09 17:00
      stage baste, 4h, coats
        booked Chan, 2027-01-07 13:00-17:00
      fitting 20m, fitting
        booked Wong, 2027-01-08 13:20-13:40
      alterations 40m, coats
        booked Chan, 2027-01-08 14:00-14:40

  """

// The part of a report for a coat that's fitted and collected on Friday.
pub fn coat_on_friday(customer: Str, fitting: Str, collection: Str) -> Text {
  """
    {customer} departs Fri 2027-01-08 21:00.
    Everything can be collected before the flight.

    Garments
      coat  collect  Fri 2027-01-08 {collection}

    Fittings, in 1 appointment
      Fri 2027-01-08  {fitting}  coat: fitting 1  with Wong

    """
}
