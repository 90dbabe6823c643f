Bulletin 42 from W1AW: 5 copies
  Earliest arrival: 2027-01-05T14:20:00Z (message 1)
  Paths:
    confirmed    K1ABC* (messages 1, 3, 4)
    confirmed    direct (message 2)
    void         WIDE1-1,K1ABC* (message 5)
  Text (messages 1, 2, 3, 4, 5):
    | Shelter open at Lincoln School, 150 beds.

5 messages: 5 copies of 1 bulletin, 0 unreadable
