Bulletin 42 from W1AW: 2 copies
  Earliest arrival: 2027-01-05T15:00:00Z (message 1)
  Paths:
    confirmed    K1ABC*,N2XYZ* (message 1)
    confirmed    W3QRS* (message 2)
  Slowest leg: K1ABC to N2XYZ, 45 min (message 1)
  Clock runs backward: message 2
  Text (messages 1, 2):
    | Shelter open at Lincoln School, 150 beds.

2 messages: 2 copies of 1 bulletin, 0 unreadable
