From gateway@example.org Tue Jan  5 14:20:00 2027
X-Gateway-Trace: K1ABC*,WIDE2-1
Subject: Bulletin 42 de W1AW

Shelter open at Lincoln School, 150 beds.

From gateway@example.org Tue Jan  5 14:21:00 2027
X-Gateway-Trace: WIDE1-1,WIDE2-2
Subject: Bulletin 42 de W1AW

Shelter open at Lincoln School, 150 beds.

From gateway@example.org Tue Jan  5 14:22:00 2027
X-Gateway-Trace: K1ABC*
Subject: Bulletin 42 de W1AW

Shelter open at Lincoln School, 150 beds.

From gateway@example.org Tue Jan  5 14:23:00 2027
X-Gateway-Trace: K1ABC*,WIDE1-1,WIDE2-2
Subject: Bulletin 42 de W1AW

Shelter open at Lincoln School, 150 beds.

From gateway@example.org Tue Jan  5 14:24:00 2027
X-Gateway-Trace: WIDE1-1,K1ABC*,WIDE2-1
Subject: Bulletin 42 de W1AW

Shelter open at Lincoln School, 150 beds.

