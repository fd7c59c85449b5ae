order Ms Silva
  departs 2027-01-09 21:00
  available 2027-01-08 17:00-20:00
  available 2027-01-09 15:00-17:45
  garment navy jacket
  garment navy trousers
  garment grey jacket
  garment grey trousers
