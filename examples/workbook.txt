# A shop in Kowloon, on the morning of Thursday 7 January 2027.

craftsperson Wong
  skills cutting, fitting, pressing
  hours Mon-Sat 09:00-13:00, 14:00-20:00

craftsperson Chan
  skills coats
  hours Mon-Sat 09:00-13:00, 14:00-19:00

craftsperson Lee
  skills coats, trousers
  hours Mon-Sat 09:00-13:00, 14:00-19:00

craftsperson Mei
  skills trousers, pressing
  hours Mon-Fri 09:00-13:00, 14:00-19:00
  away 2027-01-11 to 2027-01-12

pattern jacket
  stage cut, 1h, cutting, anyone
  stage baste, 4h, coats
  fitting 20m, fitting
  alterations 90m, coats
  stage finish, 6h, coats
  fitting 15m, fitting
  alterations 1h, coats
  stage press, 30m, pressing, anyone

pattern trousers
  stage cut, 30m, cutting
  stage sew, 3h, trousers
  fitting 10m, fitting
  alterations 45m, trousers
  stage press, 15m, pressing

order Mr Harris
  garment tweed jacket
    collect 2027-01-13 17:00
    stage cut, 1h, cutting, anyone
      done Wong
    stage baste, 4h, coats
      booked Chan, 2027-01-06 17:00-19:00
      booked Chan, 2027-01-07 09:00-11:00
    fitting 20m, fitting
      booked Wong, 2027-01-07 18:00-18:20
    alterations 90m, coats
      booked Chan, 2027-01-08 09:00-10:30
    stage finish, 6h, coats
      booked Chan, 2027-01-08 10:30-13:00
      booked Chan, 2027-01-08 14:00-17:30
    stage press, 30m, pressing, anyone
      booked Mei, 2027-01-13 09:00-09:30

order Mrs Lau
  garment linen trousers
    collect 2027-01-08 12:00
    stage cut, 30m, cutting
      done Wong
    stage sew, 3h, trousers
      booked Mei, 2027-01-07 09:00-12:00
