offset +00:00
2027-03-28 01:00 forward 1h
2027-10-31 02:00 back 1h
