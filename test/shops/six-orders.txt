# For src/commands/joint_changes.tests: the example's crew with six orders, on 7 January 2027.
# B and D can both keep their times. An earlier rebooking of the two together took D's away.

craftsperson Wong
  skills cutting, fitting, pressing
  hours Mon-Sat 09:00-13:00, 14:00-20:00

craftsperson Chan
  skills coats
  hours Mon-Sat 09:00-13:00, 14:00-19:00

craftsperson Lee
  skills coats, trousers
  hours Mon-Sat 09:00-13:00, 14:00-19:00

craftsperson Mei
  skills trousers, pressing
  hours Mon-Fri 09:00-13:00, 14:00-19:00
  away 2027-01-11 to 2027-01-12

pattern jacket
  stage cut, 1h, cutting, anyone
  stage baste, 4h, coats
  fitting 20m, fitting
  alterations 90m, coats
  stage finish, 6h, coats
  fitting 15m, fitting
  alterations 1h, coats
  stage press, 30m, pressing, anyone

pattern trousers
  stage cut, 30m, cutting
  stage sew, 3h, trousers
  fitting 10m, fitting
  alterations 45m, trousers
  stage press, 15m, pressing


order A
  garment navy jacket
    one maker
    collect 2027-01-09 16:45
    stage cut, 1h, cutting, anyone
      booked Wong, 2027-01-07 11:00-12:00
    stage baste, 4h, coats
      booked Chan, 2027-01-07 12:00-13:00
      booked Chan, 2027-01-07 14:00-17:00
    fitting 20m, fitting
      booked Wong, 2027-01-07 17:00-17:20
    alterations 90m, coats
      booked Chan, 2027-01-08 09:00-10:30
    stage finish, 6h, coats
      booked Chan, 2027-01-08 10:30-13:00
      booked Chan, 2027-01-08 14:00-17:30
    fitting 15m, fitting
      booked Wong, 2027-01-09 15:00-15:15
    alterations 1h, coats
      booked Chan, 2027-01-09 15:15-16:15
    stage press, 30m, pressing, anyone
      booked Wong, 2027-01-09 16:15-16:45

order B
  garment navy jacket
    one maker
    collect 2027-01-09 17:15
    stage cut, 1h, cutting, anyone
      booked Wong, 2027-01-07 15:20-16:20
    stage baste, 4h, coats
      booked Lee, 2027-01-08 09:00-13:00
    fitting 20m, fitting
      booked Wong, 2027-01-08 15:00-15:20
    alterations 90m, coats
      booked Lee, 2027-01-08 15:20-16:50
    stage finish, 6h, coats
      booked Lee, 2027-01-08 16:50-19:00
      booked Lee, 2027-01-09 09:00-12:50
    fitting 15m, fitting
      booked Wong, 2027-01-09 15:15-15:30
    alterations 1h, coats
      booked Lee, 2027-01-09 15:30-16:30
    stage press, 30m, pressing, anyone
      booked Wong, 2027-01-09 16:45-17:15

order C
  garment navy jacket
    one maker
    collect 2027-01-14 11:45
    stage cut, 1h, cutting, anyone
      booked Wong, 2027-01-07 09:00-10:00
    stage baste, 4h, coats
      booked Chan, 2027-01-07 10:00-12:00
      booked Chan, 2027-01-07 17:00-19:00
    fitting 20m, fitting
      booked Wong, 2027-01-07 19:10-19:30
    alterations 90m, coats
      booked Chan, 2027-01-08 17:30-19:00
    stage finish, 6h, coats
      booked Chan, 2027-01-09 09:00-13:00
      booked Chan, 2027-01-09 14:00-15:15
      booked Chan, 2027-01-09 16:15-17:00
    fitting 15m, fitting
      booked Wong, 2027-01-14 09:00-09:15
    alterations 1h, coats
      booked Chan, 2027-01-14 09:15-10:15
    stage press, 30m, pressing, anyone
      booked Wong, 2027-01-14 10:15-10:45
  garment navy trousers
    collect 2027-01-14 11:45
    stage cut, 30m, cutting
      booked Wong, 2027-01-07 14:00-14:30
    stage sew, 3h, trousers
      booked Mei, 2027-01-07 14:30-15:10
      booked Mei, 2027-01-07 16:40-19:00
    fitting 10m, fitting
      booked Wong, 2027-01-07 19:00-19:10
    alterations 45m, trousers
      booked Lee, 2027-01-12 09:30-10:15
    stage press, 15m, pressing
      booked Wong, 2027-01-12 10:15-10:30
  garment grey jacket
    one maker
    collect 2027-01-14 11:45
    stage cut, 1h, cutting, anyone
      booked Wong, 2027-01-07 12:00-13:00
    stage baste, 4h, coats
      booked Lee, 2027-01-07 15:00-19:00
    fitting 20m, fitting
      booked Wong, 2027-01-07 19:30-19:50
    alterations 90m, coats
      booked Lee, 2027-01-09 14:00-15:30
    stage finish, 6h, coats
      booked Lee, 2027-01-11 12:30-13:00
      booked Lee, 2027-01-11 14:00-19:00
      booked Lee, 2027-01-12 09:00-09:30
    fitting 15m, fitting
      booked Wong, 2027-01-14 09:15-09:30
    alterations 1h, coats
      booked Lee, 2027-01-14 10:15-11:15
    stage press, 30m, pressing, anyone
      booked Wong, 2027-01-14 11:15-11:45
  garment grey trousers
    collect 2027-01-14 11:45
    stage cut, 30m, cutting
      booked Wong, 2027-01-07 14:30-15:00
    stage sew, 3h, trousers
      booked Mei, 2027-01-08 09:00-12:00
    fitting 10m, fitting
      booked Wong, 2027-01-14 09:30-09:40
    alterations 45m, trousers
      booked Mei, 2027-01-14 09:40-10:25
    stage press, 15m, pressing
      booked Mei, 2027-01-14 10:25-10:40

order D
  garment navy trousers
    collect 2027-01-07 17:00
    stage cut, 30m, cutting
      booked Wong, 2027-01-07 10:00-10:30
    stage sew, 3h, trousers
      booked Mei, 2027-01-07 10:30-13:00
      booked Mei, 2027-01-07 14:00-14:30
    fitting 10m, fitting
      booked Wong, 2027-01-07 15:00-15:10
    alterations 45m, trousers
      booked Mei, 2027-01-07 15:10-15:20
      booked Mei, 2027-01-07 16:05-16:40
    stage press, 15m, pressing
      booked Wong, 2027-01-07 16:40-16:55
  garment grey trousers
    collect 2027-01-07 17:00
    stage cut, 30m, cutting
      booked Wong, 2027-01-07 10:30-11:00
    stage sew, 3h, trousers
      booked Lee, 2027-01-07 11:00-13:00
      booked Lee, 2027-01-07 14:00-15:00
    fitting 10m, fitting
      booked Wong, 2027-01-07 15:10-15:20
    alterations 45m, trousers
      booked Mei, 2027-01-07 15:20-16:05
    stage press, 15m, pressing
      booked Wong, 2027-01-07 16:20-16:35

order E
  garment navy trousers
    collect 2027-01-09 18:15
    stage cut, 30m, cutting
      booked Wong, 2027-01-07 16:35-16:40
      booked Wong, 2027-01-07 16:55-17:00
      booked Wong, 2027-01-07 17:20-17:40
    stage sew, 3h, trousers
      booked Mei, 2027-01-08 12:00-13:00
      booked Mei, 2027-01-08 14:00-16:00
    fitting 10m, fitting
      booked Wong, 2027-01-09 09:00-09:10
    alterations 45m, trousers
      booked Lee, 2027-01-09 12:50-13:00
      booked Lee, 2027-01-09 16:30-17:05
    stage press, 15m, pressing
      booked Wong, 2027-01-09 17:15-17:30
  garment grey trousers
    collect 2027-01-09 18:15
    stage cut, 30m, cutting
      booked Wong, 2027-01-07 17:40-18:10
    stage sew, 3h, trousers
      booked Mei, 2027-01-08 16:00-19:00
    fitting 10m, fitting
      booked Wong, 2027-01-09 09:10-09:20
    alterations 45m, trousers
      booked Lee, 2027-01-09 17:05-17:50
    stage press, 15m, pressing
      booked Wong, 2027-01-09 17:50-18:05

order F
  garment navy trousers
    collect 2027-01-12 18:15
    stage cut, 30m, cutting
      booked Wong, 2027-01-07 18:10-18:40
    stage sew, 3h, trousers
      booked Lee, 2027-01-08 14:00-15:20
      booked Lee, 2027-01-09 17:50-19:00
      booked Lee, 2027-01-11 09:00-09:30
    fitting 10m, fitting
      booked Wong, 2027-01-12 17:00-17:10
    alterations 45m, trousers
      booked Lee, 2027-01-12 17:10-17:55
    stage press, 15m, pressing
      booked Wong, 2027-01-12 17:55-18:10
