order Mr Okafor
  departs 2027-01-09 23:00
  available 2027-01-07 17:00-20:00
  available 2027-01-08 17:00-20:00
  available 2027-01-09 10:00-16:00
  garment navy jacket
  garment navy trousers
  garment grey jacket
  garment grey trousers
