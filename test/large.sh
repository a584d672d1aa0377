#!/bin/sh
# Runs the built program, $PROGRAM, on mailboxes that are far larger than a real one.
set -eu

# Writes a mailbox of 200,000 orders, whose case, number and Supersedes line are the given awk
# expressions of i. They arrive newest first.
mailbox() {
  awk "BEGIN {
    for (i = 199999; i >= 0; i--) {
      print \"From court@example.org Mon Mar  2 09:00:00 2026\nSubject: Order\n\"
      print \"Case: \" ($1) \"\nOrder: \" ($2) \"\nSupersedes: \" ($3)
      print \"Effective: 2000-01-01\nTerm: 1 day\n\"
    }
  }"
}

# Runs the program on standard input, saves its report in the file out, and checks its exit code.
replay_expecting_exit() {
  code=0
  "$PROGRAM" - > out || code=$?
  [ "$code" = "$1" ] || { echo "expected exit code $1, but got $code"; exit 1; }
}

expect_line() {
  grep -qxF -- "$1" out || { echo "expected the line '$1', in a report that ends: $(tail -n 1 out)"; exit 1; }
}

# Many cases, each with a correction.
mailbox 'int(i / 4)' 'i % 4' 'i % 4 == 3 ? 0 : "none"' | replay_expecting_exit 0
expect_line 'Case 49999: 3 days, from 2000-01-01 to 2000-01-04'
expect_line '200,000 messages: 150,000 applied, 50,000 superseded, 0 unreadable'

# One case, with every term served.
mailbox 1 i '"none"' | replay_expecting_exit 0
expect_line 'Case 1: 200,000 days, from 2000-01-01 to 2547-08-01'

# One case, in which each order corrects the one before.
mailbox 1 i 'i - 1 < 0 ? "none" : i - 1' | replay_expecting_exit 0
expect_line 'Case 1: 1 day, from 2000-01-01 to 2000-01-02'
expect_line '200,000 messages: 1 applied, 199,999 superseded, 0 unreadable'

# One case, in which 100,000 orders all correct the last of a chain of 100,000.
mailbox 1 i 'i == 0 ? "none" : i < 100000 ? i - 1 : 99999' | replay_expecting_exit 1
expect_line '  CHECK: orders 100000 and 199999 both replace order 99999, and both are applied'
expect_line '200,000 messages: 100,000 applied, 100,000 superseded, 0 unreadable'

# One case, in which each order corrects the one before. Only the first has a name or an early date.
mailbox 1 i 'i == 0 ? "none\nConcurrent with: 0" : i - 1' |
  awk '/^Concurrent/ { is_first = 1 } is_first { sub("2000-01-01", "1999-01-01") } { print }' |
  replay_expecting_exit 1
expect_line '  CHECK: order 199999 names no concurrent order, but replaces an order that did'
expect_line '  CHECK: order 199999 takes effect after an order that it replaces, but gives no credit'

# 200,000 cases, and 20,000 messages that name one of them only in their subject.
{
  awk 'BEGIN {
    for (i = 0; i < 20000; i++) {
      print "From court@example.org Mon Mar  2 09:00:00 2026"
      print "Subject: Fwd: amended order in cr-" i * 10 ", State v. Doe (not CR-" i "X)\n"
      print "Please see attached.\n"
    }
  }'
  mailbox '"CR-" i' 1 '"none"'
} | replay_expecting_exit 1
[ "$(grep -c CHECK out)" = 20000 ] || { echo "expected 20,000 CHECK lines"; exit 1; }
grep -A 1 '^Case CR-199990:' out | grep -q 'CHECK: message 20000 ' || { echo "CR-199990 looks final"; exit 1; }
expect_line '220,000 messages: 200,000 applied, 0 superseded, 20,000 unreadable'

# The same cases, and one unreadable message with all of them on its Case line.
{
  printf 'From court@example.org Mon Mar  2 09:00:00 2026\nSubject: Orders\n\nCase: (amended)'
  awk 'BEGIN { for (i = 0; i < 200000; i++) printf " CR-%d and", i; print " others\n" }'
  mailbox '"CR-" i' 1 '"none"'
} | replay_expecting_exit 1
[ "$(grep -c 'CHECK: message 1 ' out)" = 200000 ] || { echo "expected 200,000 CHECK lines"; exit 1; }

# Writes this many orders of 100 days with 10 days' credit. Each one's case is an awk expression of
# i, and it's concurrent with the orders from one such expression up to, but not including, another.
concurrent_mailbox() {
  awk "BEGIN {
    for (i = $1 - 1; i >= 0; i--) {
      print \"From court@example.org Mon Mar  2 09:00:00 2026\nSubject: Order\n\"
      print \"Case: \" ($2) \"\nOrder: \" i \"\nEffective: 2000-01-01\nTerm: 100\nCredit: 10\"
      printf \"Concurrent with: \"
      for (j = $3; j < $4; j++) printf \"%s%d\", (j > $3 ? \", \" : \"\"), j
      print \"\n\"
    }
  }"
}

# Cases of ten, in which each order names all of the earlier ones.
concurrent_mailbox 200000 'int(i / 10)' 'i - i % 10' i | replay_expecting_exit 0
expect_line 'Case 19999: 90 days after credit, from 2000-01-01 to 2000-03-31'
expect_line '200,000 messages: 200,000 applied, 0 superseded, 0 unreadable'

# One case of 500, in which each order names them all.
concurrent_mailbox 500 1 0 500 | replay_expecting_exit 0
expect_line 'Case 1: 90 days after credit, from 2000-01-01 to 2000-03-31'

# One case of 200,000, whose orders run together in pairs.
concurrent_mailbox 200000 1 'i - i % 2' i | replay_expecting_exit 1
expect_line 'Case 1: 9,000,000 days after credit, from 2000-01-01 to 26641-03-01'
expect_line "  CHECK: credit is given on terms that don't run together"

# Writes 200,000 orders that say "immediately", whose case and number are the given awk expressions
# of i. They arrive newest first, and each is sent on the first day of the year 2000 + i % 4.
immediate_mailbox() {
  awk "BEGIN {
    for (i = 199999; i >= 0; i--) {
      print \"From court@example.org Mon Mar  2 09:00:00 2026\nSubject: Order\"
      print \"Date: 1 Jan \" (2000 + i % 4) \" 09:00:00 -0500\n\"
      print \"Case: \" ($1) \"\nOrder: \" ($2) \"\nEffective: immediately\nTerm: 1 day\n\"
    }
  }"
}

# Many cases, each with one order.
immediate_mailbox i 1 | replay_expecting_exit 0
expect_line 'Case 199999: 1 day, from 2003-01-01 to 2003-01-02'
expect_line '200,000 messages: 200,000 applied, 0 superseded, 0 unreadable'

# One order, and its copies.
immediate_mailbox 1 1 | replay_expecting_exit 0
expect_line 'Case 1: 1 day, from 2000-01-01 to 2000-01-02'
expect_line '200,000 messages: 1 applied, 199,999 superseded, 0 unreadable'

# An order with an attachment of 300 MB.
{
  printf 'From court@example.org Mon Mar  2 09:00:00 2026\n'
  printf 'Content-Type: multipart/mixed; boundary=b\n\n--b\nContent-Type: text/plain\n\n'
  printf 'Case: 1\nOrder: 1\nEffective: 2000-01-01\nTerm: 31\n'
  printf -- '--b\nContent-Type: application/pdf\nContent-Transfer-Encoding: base64\n\n'
  head -c 225000000 /dev/zero | base64
  printf -- '--b--\n'
} | replay_expecting_exit 0
expect_line 'Case 1: 31 days, from 2000-01-01 to 2000-02-01'
