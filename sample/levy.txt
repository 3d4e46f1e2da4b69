Family: Levy
Clock: 24-hour
2027-01-04 09:00 in
2027-01-04 17:00 out
2027-01-05 09:00-17:00
2027-01-06 09:00-17:00
2027-01-07 09:00-17:00
2027-01-08 09:00-13:07
