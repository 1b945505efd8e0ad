groups high-street, park

calendar everyday layer 1
  12:00 to 18:00 at 0%
  18:00 to 23:00 at 80%
  23:00 to 07:00 at 30%
  07:00 to 12:00 at 0%

calendar weekend layer 2
  for high-street
  on fri, sat
  22:00 to 02:30 at 100%

calendar lantern-festival layer 3
  during 2027-10-29 to 2027-10-30
  20:00 to 01:30 at 10%   # dim, so that the lanterns show
