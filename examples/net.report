Bulletin 42 from W1AW: 3 copies
  Earliest arrival: 2027-01-05T14:05:00Z (message 2)
  Paths:
    confirmed    K1ABC*,N2XYZ* (message 1)
    confirmed    KB1DEF*,WIDE2-1 (message 2)
    void         K1ABC,W3QRS* (message 3)
  Text (messages 1, 2):
    | Shelter open at Lincoln School, 150 beds.
  Differing text (message 3):
    | Shelter open at Lincoln School, 15 beds.

Unreadable messages:
  message 4 "Lunch?": it doesn't give both a bulletin number and an originating station

4 messages: 3 copies of 1 bulletin, 1 unreadable
