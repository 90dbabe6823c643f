#!/bin/sh
# Runs the built program on a mailbox that's large in each way: many bulletins, many copies of one
# that all differ, and one message with a very long hop log and text.
set -eu

awk 'function head(number) {
  printf "From gw Tue Jan  5 15:00:00 2027\nSubject: Bulletin %s de W1AW\n", number
}
BEGIN {
  for (i = 1; i <= 100000; i++) {
    head(i); printf "X-Gateway-Trace: A,B*\n\nSame\n\n"
    head(0); printf "X-Gateway-Trace: K%d*\n\nText %d\n\n", i, i
  }
  head("1L"); printf "Content-Type: multipart/mixed; boundary=b\n\n--b\n\n"
  for (i = 1; i <= 500000; i++) print "Line", i
  printf "--b\nContent-Type: text/x-hop-log\n\n"
  for (i = 1; i <= 500000; i++) print "K" i, (i == 499999 ? "unused" : "used")
  print "--b--"
}' > large.mbox

"$PROGRAM" large.mbox > out
test "$(tail -n 1 out)" = '200,001 messages: 200,001 copies of 100,002 bulletins, 0 unreadable'
test "$(grep -c '^    void ' out)" = 100001
test "$(grep -c '^    confirmed ' out)" = 100000
test "$(grep -c '^  Differing text ' out)" = 100000
test "$(grep -c '^    | Line ' out)" = 500000

# With no dates on its separator lines, all of this reaches the program's own splitting at once. The
# last message has many From lines that aren't separators.
awk 'BEGIN {
  for (i = 1; i <= 100000; i++) printf "From root\nSubject: Bulletin %d de W1AW\n\nSame\n\n", i
  for (i = 1; i <= 200000; i++) printf "From here: on\nNote: %d\n", i
}' > undated.mbox

"$PROGRAM" undated.mbox > out
test "$(tail -n 1 out)" = '100,000 messages: 100,000 copies of 100,000 bulletins, 0 unreadable'
test "$(grep -c '^    | From here: on' out)" = 200000

# One very long line has many a "From " that isn't a separator, and then many writes are interrupted.
awk 'BEGIN {
  printf "From gw Tue Jan  5 15:00:00 2027\nSubject: Bulletin 1 de W1AW\n\n"
  for (i = 1; i <= 500000; i++) printf "Word From "
  for (i = 1; i <= 100000; i++) printf "From gw Tue Jan  5 15:00:00 2027\nTo: a@b"
}' > interrupted.mbox

code=0
"$PROGRAM" interrupted.mbox > out || code=$?
test "$code" = 1
test "$(tail -n 1 out)" = '100,001 messages: 0 copies of 0 bulletins, 100,001 unreadable'

# Many exports with byte order marks are joined. Each copy has a control character and a file of its
# own, and the last has as many files as a message may, and many lines with noise.
awk 'function head() {
  printf "\357\273\277From gw Tue Jan  5 15:00:00 2027\nSubject: Bulletin 1 de W1AW\n"
  printf "Content-Type: multipart/mixed; boundary=b\n\n--b\nContent-Type: text/plain; charset=utf-8\n\n"
}
function file(name) { printf "--b\nContent-Type: application/pdf; name=%s.pdf\n\nPDF\n", name }
BEGIN {
  for (i = 1; i <= 100000; i++) { head(); printf "%d\007\n", i; file(i); print "--b--" }
  head()
  for (i = 1; i <= 100000; i++) printf "%d\351\n%d\007\n", i, i
  for (i = 1; i <= 9998; i++) file("last" i)
  print "--b--"
}' > joined.mbox

"$PROGRAM" joined.mbox > out
test "$(tail -n 1 out)" = '100,001 messages: 100,001 copies of 1 bulletin, 0 unreadable'
test "$(grep -c '^    As sent: ' out)" = 300000
test "$(grep -c '^  Not read: ' out)" = 109998

# Many copies each crossed their own board, with noise in its remark. One has a very long block, in
# which every leg but the first runs backward, and the last has as many blocks as a message may.
awk 'function head() { printf "From gw Tue Jan  5 15:00:00 2027\nSubject: Bulletin 1 de W1AW\n" }
BEGIN {
  for (i = 1; i <= 100000; i++) {
    head(); printf "\nR:270105/1410Z %d@K%d.USA \351\nR:270105/1400Z @:W1AW\n\nCaf\303\251\n\n", i, i
  }
  head(); print ""
  for (i = 0; i < 500000; i++) {
    printf "R:%02d%02d%02d/%02d%02dZ @:N%d\n",
      1 + i / 483840, 1 + i / 40320 % 12, 1 + i / 1440 % 28, i / 60 % 24, i % 60, i
  }
  printf "R:010101/0000Z @:W1AW\n\nCaf\303\251\n\n"
  head(); printf "Content-Type: multipart/mixed; boundary=b\n\n"
  for (i = 1; i <= 9999; i++) printf "--b\n\nR:270105/1400Z @:P%d\n", i
  print "--b--"
}' > boards.mbox

"$PROGRAM" --bbs boards.mbox > out
test "$(tail -n 1 out)" = '100,002 messages: 100,002 copies of 1 bulletin, 0 unreadable'
test "$(grep -c '^    confirmed ' out)" = 100001
test "$(grep -c '^    unconfirmed ' out)" = 9999
test "$(grep -c '^    | ' out)" = 1
grep -qx '  Slowest leg: W1AW to N499999, 541759 min (message 100001)' out
grep -qx '  Clock runs backward: message 100001' out

# Many copies share a line once their aliases are left out, and as many have a line each. The last
# has a very long hop log, which only its aliases make void.
awk 'function head() { printf "From gw Tue Jan  5 15:00:00 2027\nSubject: Bulletin 1 de W1AW\n" }
BEGIN {
  for (i = 1; i <= 100000; i++) {
    head(); printf "X-Gateway-Trace: K1ABC*,WIDE%d-%d,TRACE%d\n\nSame\n\n", i % 10, i / 10 % 10, i / 100 % 10
    head(); printf "X-Gateway-Trace: K%d*,RELAY\n\nSame\n\n", i
  }
  head(); printf "Content-Type: multipart/mixed; boundary=b\n\n--b\n\nSame\n"
  printf "--b\nContent-Type: text/x-hop-log\n\n"
  for (i = 1; i <= 500000; i++) print (i == 250001 ? "K1ABC used" : "WIDE2-1 unused")
  print "--b--"
}' > aliases.mbox

"$PROGRAM" --brief aliases.mbox > out
test "$(tail -n 1 out)" = '200,001 messages: 200,001 copies of 1 bulletin, 0 unreadable'
test "$(grep -c '^    confirmed ' out)" = 100001
test "$(grep -F '    confirmed    K1ABC* (messages 1, 3, ' out | tr ',' '\n' | grep -c .)" = 100000
test "$(grep '^    void ' out | tr ',' '\n' | grep -c WIDE)" = 250000

# One body in quoted-printable has many uuencoded files, each cut off by its words, and as many begin
# lines with no file. Its last file is a very long hop log, which only its last two hops make void.
awk 'BEGIN {
  printf "From gw Tue Jan  5 15:00:00 2027\nSubject: Bulletin 1 de W1AW\n"
  printf "Content-Transfer-Encoding: quoted-printable\n\n"
  for (i = 1; i <= 100000; i++) printf "begin 644 %d.gif\n#86)C\nLine %d\nbegin 0600 UTC\n", i, i
  print "begin 644 hops.log"
  for (i = 1; i <= 500000; i++) print "\04702!U<V5D\"@``"
  print ")0B!U;G5S960*\n\04702!U<V5D\"@``\n`\nend"
}' > uuencoded.mbox

"$PROGRAM" uuencoded.mbox > out
test "$(grep -c '^    | Line ' out)" = 100000
test "$(grep -c '^    | begin 0600 UTC' out)" = 100000
test "$(grep -c '^  Not read: ' out)" = 100000
test "$(grep '^    void ' out | tr ',' '\n' | grep -c .)" = 500002
