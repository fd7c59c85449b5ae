order Mr Harris
  departs 2027-01-09 15:00
  available 2027-01-07 17:00-18:00
  available 2027-01-09 09:00-12:00
  garment tweed jacket
