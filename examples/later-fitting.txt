order Mr Harris
  departs 2027-01-13 23:00
  available 2027-01-08 18:00-20:00
  available 2027-01-13 16:00-18:00
  garment tweed jacket
