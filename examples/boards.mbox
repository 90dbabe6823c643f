From gateway@example.org Tue Jan  5 15:00:00 2027
Subject: Bulletin 42 de W1AW

R:270105/1455Z @:N2XYZ.#NY.USA.NOAM #:123 [Albany]
R:270105/1410Z 4471@K1ABC.#CT.USA.NOAM

Shelter open at Lincoln School, 150 beds.

From gateway@example.org Tue Jan  5 15:10:00 2027
Subject: Bulletin 42 de W1AW

R:270105/1355Z @:W3QRS.#EPA.PA.USA.NOAM
R:270105/1400Z @:W1AW.#CT.USA.NOAM

Shelter open at Lincoln School, 150 beds.

