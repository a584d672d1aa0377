// What corrections change, and the CHECK lines for what they lose.
import server/scenarios
import ../main { expect_report }
import ./emails { email, immediate, march, order, sent_on, sentenced }

test "a name follows corrections, but a correction inherits no lines" with scenarios {
  mailbox = email("{order(5, 200, "2026-02-01")}Supersedes: 4\nCredit: 20 days\n", "Amended order")
    + email("{order(1, 365, march)}Credit: 10 days\n")
    + email("{order(2, 180, march)}Concurrent with: 1\n")
    + email("{order(3, 30, march)}Concurrent with: 2\n")
    + email("{order(4, 300, "2026-02-15")}Supersedes: 1\nCredit: 10 days\n")
    + email("{order(6, 30, march)}Supersedes: 3\n", "Amended order")
  expect_report(mailbox, 1, """
    SENTENCES

    Case CR-7: 238 days after credit, from 2026-02-01 to 2026-09-27
      CHECK: order 6 names no concurrent order, but replaces an order that did
      Start       End         Days  Credit  Release     Effective   Order
      2026-02-01  2026-08-20   200      20  2026-07-31  2026-02-01  5 (message 1)
      2026-03-01  2026-08-28   180       0  2026-08-28  2026-03-01  2 (message 3), concurrent with 5
      2026-08-28  2026-09-27    30       0  2026-09-27  2026-03-01  6 (message 6)

    SUPERSEDED

    Message 2: Sentencing order
      case CR-7, order 1 (365 days, effective 2026-03-01) was voided by order 4

    Message 4: Sentencing order
      case CR-7, order 3 (30 days, effective 2026-03-01) was voided by order 6

    Message 5: Sentencing order
      case CR-7, order 4 (300 days, effective 2026-02-15) was voided by order 5

    6 messages: 3 applied, 3 superseded, 0 unreadable
    """)
}

test "a correction that drops \"Concurrent with\" gets a CHECK line" with scenarios {
  mailbox = sentenced("CR-7", 1, 365, effective: march)
    + sentenced("CR-7", 2, 300, "Concurrent with: 1", march)
    + sentenced("CR-7", 3, 290, "Supersedes: 2", march)
    + sentenced("CR-8", 1, 365, effective: march)
    + sentenced("CR-8", 2, 300, "Concurrent with: 1", march)
    + sentenced("CR-8", 3, 290, "Supersedes: 2\nConcurrent with: 1", march)
    + sentenced("CR-8", 4, 360, "Supersedes: 1", march)
  expect_report(mailbox, 1, """
    SENTENCES

    Case CR-7: 655 days, from 2026-03-01 to 2027-12-16
      CHECK: order 3 names no concurrent order, but replaces an order that did
      Start       End         Days  Effective   Order
      2026-03-01  2027-03-01   365  2026-03-01  1 (message 1)
      2027-03-01  2027-12-16   290  2026-03-01  3 (message 3)

    Case CR-8: 360 days, from 2026-03-01 to 2027-02-24
      Start       End         Days  Effective   Order
      2026-03-01  2026-12-16   290  2026-03-01  3 (message 6), concurrent with 4
      2026-03-01  2027-02-24   360  2026-03-01  4 (message 7)

    SUPERSEDED

    Message 2: Sentencing order
      case CR-7, order 2 (300 days, effective 2026-03-01) was voided by order 3

    Message 4: Sentencing order
      case CR-8, order 1 (365 days, effective 2026-03-01) was voided by order 4

    Message 5: Sentencing order
      case CR-8, order 2 (300 days, effective 2026-03-01) was voided by order 3

    7 messages: 4 applied, 3 superseded, 0 unreadable
    """)
}

test "a correction that restarts a term with no credit gets a CHECK line" with scenarios {
  mailbox = email(order(1, 365))
    + sent_on("Mon, 01 Jun", "{immediate(2, 365)}Supersedes: 1\n")
    + sentenced("CR-8", 1, 365)
    + sent_on("Mon, 01 Jun", "{immediate(2, 365, "CR-8")}Supersedes: 1\nCredit: 151 days\n")
    + sentenced("CR-9", 1, 365)
    + email("{order(2, 0, "2026-06-01", "CR-9")}Supersedes: 1\n")
  expect_report(mailbox, 1, """
    SENTENCES

    Case CR-7: 365 days, from 2026-06-01 to 2027-06-01
      CHECK: order 2 takes effect after an order that it replaces, but gives no credit
      Start       End         Days  Effective   Order
      2026-06-01  2027-06-01   365  2026-06-01  2 (message 2, sent 2026-06-01)

    Case CR-8: 214 days after credit, from 2026-06-01 to 2027-01-01
      Start       End         Days  Credit  Release     Effective   Order
      2026-06-01  2027-06-01   365     151  2027-01-01  2026-06-01  2 (message 4, sent 2026-06-01)

    Case CR-9: no days to serve
      Start       End         Days  Effective   Order
      2026-06-01  2026-06-01     0  2026-06-01  2 (message 6)

    SUPERSEDED

    Message 1: Sentencing order
      case CR-7, order 1 (365 days, effective 2026-01-01) was voided by order 2

    Message 3: Sentencing order
      case CR-8, order 1 (365 days, effective 2026-01-01) was voided by order 2

    Message 5: Sentencing order
      case CR-9, order 1 (365 days, effective 2026-01-01) was voided by order 2

    6 messages: 3 applied, 3 superseded, 0 unreadable
    """)
}

test "what's lost through another correction gets its CHECK lines, in order" with scenarios {
  mailbox = email("{order(4, 20, "2026-06-01")}Supersedes: 3\nConcurrent with: none\nCredit: 0\n")
    + email(order(1, 100))
    + email("{order(2, 50, march)}Credit: 5 days\nConcurrent with: 1\n")
    + email("{order(3, 40, "2026-06-01")}Supersedes: 2\n")
  expect_report(mailbox, 1, """
    SENTENCES

    Case CR-7: 120 days, from 2026-01-01 to 2026-06-21, not counting 51 days between terms
      CHECK: order 4 gives no credit, but replaces an order that did
      CHECK: order 4 names no concurrent order, but replaces an order that did
      CHECK: order 4 takes effect after an order that it replaces, but gives no credit
      Start       End         Days  Effective   Order
      2026-01-01  2026-04-11   100  2026-01-01  1 (message 2)
      2026-06-01  2026-06-21    20  2026-06-01  4 (message 1)

    SUPERSEDED

    Message 3: Sentencing order
      case CR-7, order 2 (50 days, effective 2026-03-01) was voided by order 3

    Message 4: Sentencing order
      case CR-7, order 3 (40 days, effective 2026-06-01) was voided by order 4

    4 messages: 2 applied, 2 superseded, 0 unreadable
    """)
}

test "a correction is compared with each version of a disputed order" with scenarios {
  mailbox = email("{order(9, 20, "2026-06-01")}Supersedes: 2\n")
    + email("{order(10, 30, "2026-06-01")}Supersedes: 1\n")
    + email("{order(1, 100, march)}Credit: 5 days\n")
    + email("{order(1, 100, "2026-06-01")}Concurrent with: 2\n")
    + email("{order(2, 50)}Concurrent with: 1\n")
  expect_report(mailbox, 1, """
    SENTENCES

    Case CR-7: 50 days, from 2026-06-01 to 2026-07-21
      CHECK: order 10 gives no credit, but replaces an order that did
      CHECK: order 10 names no concurrent order, but replaces an order that did
      CHECK: order 9 names no concurrent order, but replaces an order that did
      CHECK: order 10 takes effect after an order that it replaces, but gives no credit
      CHECK: order 9 takes effect after an order that it replaces, but gives no credit
      Start       End         Days  Effective   Order
      2026-06-01  2026-07-01    30  2026-06-01  10 (message 2)
      2026-07-01  2026-07-21    20  2026-06-01  9 (message 1)

    SUPERSEDED

    Message 3: Sentencing order
      case CR-7, order 1 (100 days, effective 2026-03-01) was voided by order 10

    Message 4: Sentencing order
      case CR-7, order 1 (100 days, effective 2026-06-01) was voided by order 10

    Message 5: Sentencing order
      case CR-7, order 2 (50 days, effective 2026-01-01) was voided by order 9

    5 messages: 2 applied, 3 superseded, 0 unreadable
    """)
}

test "a mistyped number, or a circle of corrections, gets a CHECK line" with scenarios {
  mailbox = sentenced("CR-7", 1, 100, effective: march)
    + sentenced("CR-7", 2, 50, "Supersedes: 01", march)
    + sentenced("CR-8", 1, 30, "Supersedes: 2", march)
    + sentenced("CR-8", 2, 40, "Supersedes: 1", march)
    + sentenced("CR-8", 3, 20, "Supersedes: 3", march)
  expect_report(mailbox, 1, """
    SENTENCES

    Case CR-7: 150 days, from 2026-03-01 to 2026-07-29
      CHECK: order 2 supersedes order 01, which wasn't found
      Start       End         Days  Effective   Order
      2026-03-01  2026-06-09   100  2026-03-01  1 (message 1)
      2026-06-09  2026-07-29    50  2026-03-01  2 (message 2)

    Case CR-8: no order is applied
      CHECK: message 5 is about this case, but is unreadable
      CHECK: order 1 is voided, but no applied order replaces it
      CHECK: order 2 is voided, but no applied order replaces it

    SUPERSEDED

    Message 3: Sentencing order
      case CR-8, order 1 (30 days, effective 2026-03-01) was voided by order 2

    Message 4: Sentencing order
      case CR-8, order 2 (40 days, effective 2026-03-01) was voided by order 1

    UNREADABLE

    Message 5: Sentencing order
      it supersedes its own order number

    5 messages: 2 applied, 2 superseded, 1 unreadable
    """)
}
