# For src/commands/orders.tests: the example shop after three more orders, on 7 January 2027.
# One more suit only just fits by the 13th. An earlier search refused it.

craftsperson Wong
  skills cutting, fitting, pressing
  hours Mon-Sat 09:00-13:00, 14:00-20:00

craftsperson Chan
  skills coats
  hours Mon-Sat 09:00-13:00, 14:00-19:00

craftsperson Lee
  skills coats, trousers
  hours Mon-Sat 09:00-13:00, 14:00-19:00

craftsperson Mei
  skills trousers, pressing
  hours Mon-Fri 09:00-13:00, 14:00-19:00
  away 2027-01-11 to 2027-01-12

pattern jacket
  stage cut, 1h, cutting, anyone
  stage baste, 4h, coats
  fitting 20m, fitting
  alterations 90m, coats
  stage finish, 6h, coats
  fitting 15m, fitting
  alterations 1h, coats
  stage press, 30m, pressing, anyone

pattern trousers
  stage cut, 30m, cutting
  stage sew, 3h, trousers
  fitting 10m, fitting
  alterations 45m, trousers
  stage press, 15m, pressing

order Mr Harris
  garment tweed jacket
    collect 2027-01-13 17:00
    stage cut, 1h, cutting, anyone
      done Wong
    stage baste, 4h, coats
      booked Chan, 2027-01-06 17:00-19:00
      booked Chan, 2027-01-07 09:00-11:00
    fitting 20m, fitting
      booked Wong, 2027-01-07 18:00-18:20
    alterations 90m, coats
      booked Chan, 2027-01-08 09:00-10:30
    stage finish, 6h, coats
      booked Chan, 2027-01-08 15:30-17:30
      booked Chan, 2027-01-09 17:00-17:20
      booked Chan, 2027-01-12 16:20-16:50
      booked Chan, 2027-01-12 17:50-19:00
      booked Chan, 2027-01-13 09:00-11:00
    stage press, 30m, pressing, anyone
      booked Mei, 2027-01-13 11:00-11:30

order Mrs Lau
  garment linen trousers
    collect 2027-01-08 12:00
    stage cut, 30m, cutting
      done Wong
    stage sew, 3h, trousers
      booked Mei, 2027-01-07 09:00-12:00

order A
  garment navy jacket
    one maker
    collect 2027-01-11 17:15
    stage cut, 1h, cutting, anyone
      booked Wong, 2027-01-07 09:00-10:00
    stage baste, 4h, coats
      booked Lee, 2027-01-07 10:00-13:00
      booked Lee, 2027-01-07 14:00-15:00
    fitting 20m, fitting
      booked Wong, 2027-01-08 15:00-15:20
    alterations 90m, coats
      booked Lee, 2027-01-08 15:20-16:50
    stage finish, 6h, coats
      booked Lee, 2027-01-08 16:50-19:00
      booked Lee, 2027-01-09 09:00-12:50
    fitting 15m, fitting
      booked Wong, 2027-01-11 15:00-15:15
    alterations 1h, coats
      booked Lee, 2027-01-11 15:15-16:15
    stage press, 30m, pressing, anyone
      booked Wong, 2027-01-11 16:15-16:45
  garment grey jacket
    one maker
    collect 2027-01-11 17:15
    stage cut, 1h, cutting, anyone
      booked Wong, 2027-01-07 10:00-11:00
    stage baste, 4h, coats
      booked Chan, 2027-01-07 11:00-13:00
      booked Chan, 2027-01-07 14:00-16:00
    fitting 20m, fitting
      booked Wong, 2027-01-08 15:20-15:40
    alterations 90m, coats
      booked Chan, 2027-01-08 17:30-19:00
    stage finish, 6h, coats
      booked Chan, 2027-01-09 09:00-13:00
      booked Chan, 2027-01-09 14:00-16:00
    fitting 15m, fitting
      booked Wong, 2027-01-11 15:15-15:30
    alterations 1h, coats
      booked Chan, 2027-01-11 15:30-16:30
    stage press, 30m, pressing, anyone
      booked Wong, 2027-01-11 16:45-17:15

order B
  garment navy jacket
    one maker
    collect 2027-01-11 19:00
    stage cut, 1h, cutting, anyone
      booked Wong, 2027-01-07 11:00-12:00
    stage baste, 4h, coats
      booked Chan, 2027-01-07 16:00-19:00
      booked Chan, 2027-01-09 16:00-17:00
    fitting 20m, fitting
      booked Wong, 2027-01-09 17:00-17:20
    alterations 90m, coats
      booked Chan, 2027-01-09 17:20-18:50
    stage finish, 6h, coats
      booked Chan, 2027-01-09 18:50-19:00
      booked Chan, 2027-01-11 09:00-13:00
      booked Chan, 2027-01-11 14:00-15:30
      booked Chan, 2027-01-11 16:30-16:50
    fitting 15m, fitting
      booked Wong, 2027-01-11 17:15-17:30
    alterations 1h, coats
      booked Chan, 2027-01-11 17:30-18:30
    stage press, 30m, pressing, anyone
      booked Wong, 2027-01-11 18:30-19:00
  garment navy trousers
    collect 2027-01-11 19:00
    stage cut, 30m, cutting
      booked Wong, 2027-01-07 14:00-14:30
    stage sew, 3h, trousers
      booked Lee, 2027-01-07 15:00-18:00
    fitting 10m, fitting
      booked Wong, 2027-01-09 15:20-15:30
    alterations 45m, trousers
      booked Lee, 2027-01-11 12:50-13:00
      booked Lee, 2027-01-11 14:00-14:35
    stage press, 15m, pressing
      booked Wong, 2027-01-11 14:35-14:50
  garment grey jacket
    one maker
    collect 2027-01-11 19:00
    stage cut, 1h, cutting, anyone
      booked Wong, 2027-01-07 12:00-13:00
    stage baste, 4h, coats
      booked Lee, 2027-01-07 18:00-19:00
      booked Lee, 2027-01-08 09:00-12:00
    fitting 20m, fitting
      booked Wong, 2027-01-09 15:00-15:20
    alterations 90m, coats
      booked Lee, 2027-01-09 15:20-16:50
    stage finish, 6h, coats
      booked Lee, 2027-01-09 16:50-19:00
      booked Lee, 2027-01-11 09:00-12:50
    fitting 15m, fitting
      booked Wong, 2027-01-11 15:30-15:45
    alterations 1h, coats
      booked Lee, 2027-01-11 16:15-17:15
    stage press, 30m, pressing, anyone
      booked Wong, 2027-01-11 17:30-18:00

order C
  garment navy jacket
    one maker
    collect 2027-01-12 19:00
    stage cut, 1h, cutting, anyone
      booked Wong, 2027-01-07 15:30-16:30
    stage baste, 4h, coats
      booked Chan, 2027-01-08 10:30-13:00
      booked Chan, 2027-01-08 14:00-15:30
    fitting 20m, fitting
      booked Wong, 2027-01-11 15:45-16:05
    alterations 90m, coats
      booked Chan, 2027-01-11 16:50-17:30
      booked Chan, 2027-01-11 18:30-19:00
      booked Chan, 2027-01-12 09:00-09:20
    stage finish, 6h, coats
      booked Chan, 2027-01-12 09:20-13:00
      booked Chan, 2027-01-12 14:00-16:20
    fitting 15m, fitting
      booked Wong, 2027-01-12 16:35-16:50
    alterations 1h, coats
      booked Chan, 2027-01-12 16:50-17:50
    stage press, 30m, pressing, anyone
      booked Wong, 2027-01-12 17:50-18:20
  garment navy trousers
    collect 2027-01-12 19:00
    stage cut, 30m, cutting
      booked Wong, 2027-01-07 16:30-17:00
    stage sew, 3h, trousers
      booked Mei, 2027-01-07 17:00-19:00
      booked Mei, 2027-01-08 09:00-10:00
    fitting 10m, fitting
      booked Wong, 2027-01-11 16:05-16:15
    alterations 45m, trousers
      booked Lee, 2027-01-11 17:15-18:00
    stage press, 15m, pressing
      booked Wong, 2027-01-11 18:20-18:30
      booked Wong, 2027-01-11 19:00-19:05
  garment grey jacket
    one maker
    collect 2027-01-12 19:00
    stage cut, 1h, cutting, anyone
      booked Wong, 2027-01-07 14:30-15:30
    stage baste, 4h, coats
      booked Lee, 2027-01-08 12:00-13:00
      booked Lee, 2027-01-08 14:00-15:20
      booked Lee, 2027-01-09 12:50-13:00
      booked Lee, 2027-01-09 14:00-15:20
      booked Lee, 2027-01-11 14:35-14:45
    fitting 20m, fitting
      booked Wong, 2027-01-11 18:00-18:20
    alterations 90m, coats
      booked Lee, 2027-01-11 18:20-19:00
      booked Lee, 2027-01-12 09:00-09:50
    stage finish, 6h, coats
      booked Lee, 2027-01-12 09:50-13:00
      booked Lee, 2027-01-12 14:00-16:50
    fitting 15m, fitting
      booked Wong, 2027-01-12 16:50-17:05
    alterations 1h, coats
      booked Lee, 2027-01-12 17:05-18:05
    stage press, 30m, pressing, anyone
      booked Wong, 2027-01-12 18:20-18:50
