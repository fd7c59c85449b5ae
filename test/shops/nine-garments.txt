# For src/commands/orders.tests: the example shop after three more orders, on 7 January 2027.
# Two more pairs of trousers fit by Saturday if two jobs move. An earlier search moved nine.

craftsperson Wong
  skills cutting, fitting, pressing
  hours Mon-Sat 09:00-13:00, 14:00-20:00

craftsperson Chan
  skills coats
  hours Mon-Sat 09:00-13:00, 14:00-19:00

craftsperson Lee
  skills coats, trousers
  hours Mon-Sat 09:00-13:00, 14:00-19:00

craftsperson Mei
  skills trousers, pressing
  hours Mon-Fri 09:00-13:00, 14:00-19:00
  away 2027-01-11 to 2027-01-12

pattern jacket
  stage cut, 1h, cutting, anyone
  stage baste, 4h, coats
  fitting 20m, fitting
  alterations 90m, coats
  stage finish, 6h, coats
  fitting 15m, fitting
  alterations 1h, coats
  stage press, 30m, pressing, anyone

pattern trousers
  stage cut, 30m, cutting
  stage sew, 3h, trousers
  fitting 10m, fitting
  alterations 45m, trousers
  stage press, 15m, pressing

order Mr Harris
  garment tweed jacket
    collect 2027-01-13 17:00
    stage cut, 1h, cutting, anyone
      done Wong
    stage baste, 4h, coats
      booked Chan, 2027-01-06 17:00-19:00
      booked Chan, 2027-01-07 09:00-11:00
    fitting 20m, fitting
      booked Wong, 2027-01-07 18:00-18:20
    alterations 90m, coats
      booked Chan, 2027-01-08 09:00-10:30
    stage finish, 6h, coats
      booked Chan, 2027-01-08 10:30-13:00
      booked Chan, 2027-01-08 14:00-17:30
    stage press, 30m, pressing, anyone
      booked Mei, 2027-01-13 09:00-09:30

order Mrs Lau
  garment linen trousers
    collect 2027-01-08 12:00
    stage cut, 30m, cutting
      done Wong
    stage sew, 3h, trousers
      booked Mei, 2027-01-07 09:00-12:00

order A
  garment navy jacket
    one maker
    collect 2027-01-11 11:45
    stage cut, 1h, cutting, anyone
      booked Wong, 2027-01-07 09:00-10:00
    stage baste, 4h, coats
      booked Lee, 2027-01-07 10:00-13:00
      booked Lee, 2027-01-07 14:00-15:00
    fitting 20m, fitting
      booked Wong, 2027-01-08 10:00-10:20
    alterations 90m, coats
      booked Lee, 2027-01-08 10:20-11:50
    stage finish, 6h, coats
      booked Lee, 2027-01-08 11:50-13:00
      booked Lee, 2027-01-08 14:00-18:50
    fitting 15m, fitting
      booked Wong, 2027-01-11 10:00-10:15
    alterations 1h, coats
      booked Lee, 2027-01-11 10:15-11:15
    stage press, 30m, pressing, anyone
      booked Wong, 2027-01-11 11:15-11:45
  garment navy trousers
    collect 2027-01-11 11:45
    stage cut, 30m, cutting
      booked Wong, 2027-01-07 10:00-10:30
    stage sew, 3h, trousers
      booked Mei, 2027-01-07 12:00-13:00
      booked Mei, 2027-01-07 14:00-16:00
    fitting 10m, fitting
      booked Wong, 2027-01-08 10:20-10:30
    alterations 45m, trousers
      booked Mei, 2027-01-08 10:30-11:15
    stage press, 15m, pressing
      booked Mei, 2027-01-08 11:15-11:30

order B
  garment navy jacket
    one maker
    collect 2027-01-13 12:00
    stage cut, 1h, cutting, anyone
      booked Wong, 2027-01-07 10:30-11:30
    stage baste, 4h, coats
      booked Chan, 2027-01-07 11:30-13:00
      booked Chan, 2027-01-07 14:00-16:30
    fitting 20m, fitting
      booked Wong, 2027-01-08 10:30-10:50
    alterations 90m, coats
      booked Chan, 2027-01-08 17:30-19:00
    stage finish, 6h, coats
      booked Chan, 2027-01-09 09:00-13:00
      booked Chan, 2027-01-09 14:00-16:00
    fitting 15m, fitting
      booked Wong, 2027-01-13 10:00-10:15
    alterations 1h, coats
      booked Chan, 2027-01-13 10:15-11:15
    stage press, 30m, pressing, anyone
      booked Wong, 2027-01-13 11:15-11:45
  garment navy trousers
    collect 2027-01-13 12:00
    stage cut, 30m, cutting
      booked Wong, 2027-01-07 12:30-13:00
    stage sew, 3h, trousers
      booked Mei, 2027-01-07 16:00-19:00
    fitting 10m, fitting
      booked Wong, 2027-01-08 11:10-11:20
    alterations 45m, trousers
      booked Mei, 2027-01-08 14:00-14:45
    stage press, 15m, pressing
      booked Mei, 2027-01-08 14:45-15:00
  garment grey jacket
    one maker
    collect 2027-01-13 12:00
    stage cut, 1h, cutting, anyone
      booked Wong, 2027-01-07 11:30-12:30
    stage baste, 4h, coats
      booked Lee, 2027-01-07 15:00-19:00
    fitting 20m, fitting
      booked Wong, 2027-01-08 10:50-11:10
    alterations 90m, coats
      booked Lee, 2027-01-08 18:50-19:00
      booked Lee, 2027-01-09 09:00-10:20
    stage finish, 6h, coats
      booked Lee, 2027-01-09 10:20-13:00
      booked Lee, 2027-01-09 14:00-17:20
    fitting 15m, fitting
      booked Wong, 2027-01-13 10:15-10:30
    alterations 1h, coats
      booked Lee, 2027-01-13 10:30-11:30
    stage press, 30m, pressing, anyone
      booked Mei, 2027-01-13 11:30-12:00
  garment grey trousers
    collect 2027-01-13 12:00
    stage cut, 30m, cutting
      booked Wong, 2027-01-07 14:00-14:30
    stage sew, 3h, trousers
      booked Mei, 2027-01-08 09:00-10:30
      booked Mei, 2027-01-08 11:30-13:00
    fitting 10m, fitting
      booked Wong, 2027-01-13 10:30-10:40
    alterations 45m, trousers
      booked Mei, 2027-01-13 10:40-11:25
    stage press, 15m, pressing
      booked Wong, 2027-01-13 11:45-12:00

order C
  garment navy trousers
    collect 2027-01-13 10:00
    stage cut, 30m, cutting
      booked Wong, 2027-01-07 14:30-15:00
    stage sew, 3h, trousers
      booked Mei, 2027-01-08 15:00-18:00
    fitting 10m, fitting
      booked Wong, 2027-01-09 10:00-10:10
    alterations 45m, trousers
      booked Lee, 2027-01-09 17:20-18:05
    stage press, 15m, pressing
      booked Wong, 2027-01-09 18:05-18:20
