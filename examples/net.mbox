From gateway@example.org Tue Jan  5 14:20:00 2027
Received: from gw1.example.org by mail.example.org; Tue, 5 Jan 2027 14:20:00 +0000
X-Gateway-Trace: K1ABC*,N2XYZ*
X-Bulletin-Number: 42
X-Origin-Station: W1AW
Subject: Shelter open

Shelter open at Lincoln School, 150 beds.

From gateway@example.org Tue Jan  5 14:21:00 2027
Received: from gw2.example.org by mail.example.org; Tue, 5 Jan 2027 09:05:00 -0500
Subject: Bulletin 42 de w1aw: Shelter open
MIME-Version: 1.0
Content-Type: multipart/mixed; boundary=part

--part
Content-Type: text/plain

Shelter open at Lincoln School, 150 beds.
--part
Content-Type: text/plain
Content-Disposition: attachment; filename=hops.log

# station, state, remark
KB1DEF  used    14:03Z
WIDE2-1 unused
--part--

From gateway@example.org Tue Jan  5 14:40:00 2027
X-Gateway-Trace: K1ABC,W3QRS*
Subject: Bulletin 42 de W1AW: Shelter open

Shelter open at Lincoln School, 15 beds.

From ann@example.org Tue Jan  5 15:00:00 2027
Subject: Lunch?

Noon suits me.

