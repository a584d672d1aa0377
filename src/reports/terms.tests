// Concurrent terms and credit.
import server/scenarios
import ../main { expect_report }
import ./emails { email, march, order, sentenced }

test "orders run together if names lead from both to one order" with scenarios {
  mailbox = sentenced("CR-7", 1, 100)
    + sentenced("CR-7", 2, 60)
    + sentenced("CR-7", 3, 365, "Concurrent with: 1")
    + sentenced("CR-8", 1, 30, "Concurrent with: 3")
    + sentenced("CR-8", 2, 90, "Concurrent with: 3, 2")
    + sentenced("CR-8", 3, 10)
    + sentenced("CR-9", 1, 100)
    + sentenced("CR-9", 2, 100)
    + sentenced("CR-9", 3, 150, "Concurrent with: 1, 2")
  expect_report(mailbox, 0, """
    SENTENCES

    Case CR-7: 425 days, from 2026-01-01 to 2027-03-02
      Start       End         Days  Effective   Order
      2026-01-01  2026-04-11   100  2026-01-01  1 (message 1)
      2027-01-01  2027-03-02    60  2026-01-01  2 (message 2)
      2026-01-01  2027-01-01   365  2026-01-01  3 (message 3), concurrent with 1

    Case CR-8: 90 days, from 2026-01-01 to 2026-04-01
      Start       End         Days  Effective   Order
      2026-01-01  2026-01-31    30  2026-01-01  1 (message 4), concurrent with 3
      2026-01-01  2026-04-01    90  2026-01-01  2 (message 5), concurrent with 3
      2026-01-01  2026-01-11    10  2026-01-01  3 (message 6)

    Case CR-9: 200 days, from 2026-01-01 to 2026-07-20
      Start       End         Days  Effective   Order
      2026-01-01  2026-04-11   100  2026-01-01  1 (message 7)
      2026-04-11  2026-07-20   100  2026-01-01  2 (message 8)
      2026-01-01  2026-05-31   150  2026-01-01  3 (message 9), concurrent with 1, 2

    9 messages: 9 applied, 0 superseded, 0 unreadable
    """)
}

test "a concurrent order can overtake one that's waiting, or wait behind it" with scenarios {
  mailbox = email(order(1, 90))
    + email(order(2, 30, "2026-01-15"))
    + email("{order(3, 61, march)}Concurrent with: 1\n")
    + email("{order(4, 10, "2026-05-01")}Concurrent with: 1\n")
    + email("{order(5, 10, "2026-07-01")}Concurrent with: 2, 1\n")
  expect_report(mailbox, 0, """
    SENTENCES

    Case CR-7: 170 days, from 2026-01-01 to 2026-07-11, not counting 21 days between terms
      Start       End         Days  Effective   Order
      2026-01-01  2026-04-01    90  2026-01-01  1 (message 1)
      2026-05-01  2026-05-31    30  2026-01-15  2 (message 2)
      2026-03-01  2026-05-01    61  2026-03-01  3 (message 3), concurrent with 1
      2026-05-31  2026-06-10    10  2026-05-01  4 (message 4), concurrent with 1
      2026-07-01  2026-07-11    10  2026-07-01  5 (message 5), concurrent with 1, 2

    5 messages: 5 applied, 0 superseded, 0 unreadable
    """)
}

test "a name that means no order gets a CHECK line, and changes no date" with scenarios {
  mailbox = sentenced("CR-7", 1, 100)
    + sentenced("CR-7", 2, 50, "Concurrent with: 9")
    + sentenced("CR-8", 1, 100)
    + sentenced("CR-8", 2, 10, "Supersedes: 1")
    + sentenced("CR-8", 3, 20, "Supersedes: 1")
    + sentenced("CR-8", 4, 30, "Concurrent with: 1")
  expect_report(mailbox, 1, """
    SENTENCES

    Case CR-7: 150 days, from 2026-01-01 to 2026-05-31
      CHECK: order 2 is concurrent with order 9, which can't be traced to one applied order
      Start       End         Days  Effective   Order
      2026-01-01  2026-04-11   100  2026-01-01  1 (message 1)
      2026-04-11  2026-05-31    50  2026-01-01  2 (message 2)

    Case CR-8: 60 days, from 2026-01-01 to 2026-03-02
      CHECK: orders 2 and 3 both replace order 1, and both are applied
      CHECK: order 4 is concurrent with order 1, which can't be traced to one applied order
      Start       End         Days  Effective   Order
      2026-01-01  2026-01-11    10  2026-01-01  2 (message 4)
      2026-01-11  2026-01-31    20  2026-01-01  3 (message 5)
      2026-01-31  2026-03-02    30  2026-01-01  4 (message 6)

    SUPERSEDED

    Message 3: Sentencing order
      case CR-8, order 1 (100 days, effective 2026-01-01) was voided by order 2

    6 messages: 5 applied, 1 superseded, 0 unreadable
    """)
}

test "credit brings forward a release, and the term after it" with scenarios {
  mailbox = sentenced("CR-7", 1, 365, "Credit: 120 days")
    + sentenced("CR-7", 2, 30)
    + sentenced("CR-8", 1, 30)
    + sentenced("CR-9", 1, 365, "Credit: 120 days")
    + sentenced("CR-9", 2, 180, "Credit: 120 days\nConcurrent with: 1")
  expect_report(mailbox, 0, """
    SENTENCES

    Case CR-7: 275 days after credit, from 2026-01-01 to 2026-10-03
      Start       End         Days  Credit  Release     Effective   Order
      2026-01-01  2027-01-01   365     120  2026-09-03  2026-01-01  1 (message 1)
      2026-09-03  2026-10-03    30       0  2026-10-03  2026-01-01  2 (message 2)

    Case CR-8: 30 days, from 2026-01-01 to 2026-01-31
      Start       End         Days  Effective   Order
      2026-01-01  2026-01-31    30  2026-01-01  1 (message 3)

    Case CR-9: 245 days after credit, from 2026-01-01 to 2026-09-03
      Start       End         Days  Credit  Release     Effective   Order
      2026-01-01  2027-01-01   365     120  2026-09-03  2026-01-01  1 (message 4)
      2026-01-01  2026-06-30   180     120  2026-03-02  2026-01-01  2 (message 5), concurrent with 1

    5 messages: 5 applied, 0 superseded, 0 unreadable
    """)
}

test "credit that's too large, given twice or dropped gets a CHECK line" with scenarios {
  mailbox = sentenced("CR-7", 1, 30, "Credit: 45 days")
    + sentenced("CR-7", 2, 100, "Credit: 45 days")
    + sentenced("CR-8", 1, 30, "Credit: 30 days")
    + sentenced("CR-9", 1, 365, "Credit: 120 days")
    + sentenced("CR-9", 2, 180, "Supersedes: 1")
  expect_report(mailbox, 1, """
    SENTENCES

    Case CR-7: 55 days after credit, from 2026-01-01 to 2026-02-25
      CHECK: order 1 has more credit than days
      CHECK: credit is given on terms that don't run together
      Start       End         Days  Credit  Release     Effective   Order
      2026-01-01  2026-01-31    30      45  2026-01-01  2026-01-01  1 (message 1)
      2026-01-01  2026-04-11   100      45  2026-02-25  2026-01-01  2 (message 2)

    Case CR-8: no days to serve
      Start       End         Days  Credit  Release     Effective   Order
      2026-01-01  2026-01-31    30      30  2026-01-01  2026-01-01  1 (message 3)

    Case CR-9: 180 days, from 2026-01-01 to 2026-06-30
      CHECK: order 2 gives no credit, but replaces an order that did
      Start       End         Days  Effective   Order
      2026-01-01  2026-06-30   180  2026-01-01  2 (message 5)

    SUPERSEDED

    Message 4: Sentencing order
      case CR-9, order 1 (365 days, effective 2026-01-01) was voided by order 2

    5 messages: 4 applied, 1 superseded, 0 unreadable
    """)
}

test "credit and names tell a copy from another order, and must be well formed" with scenarios {
  mailbox = email("{order(1, 100)}Credit: 10 days\n")
    + email("{order(1, 100)}CREDIT: 10\n")
    + email(order(2, 50))
    + email("{order(2, 50)}Concurrent with: 1\n")
    + email("{order(3, 10)}Credit: 3 months\n")
    + email("{order(4, 10)}Concurrent with: 1\nConcurrent with: 2\n")
    + email("{order(5, 10)}Concurrent with: 1; 2\n")
  expect_report(mailbox, 1, """
    SENTENCES

    Case CR-7: 90 days after credit, from 2026-01-01 to 2026-04-01
      CHECK: message 3 is about this case, but is unreadable
      CHECK: message 4 is about this case, but is unreadable
      CHECK: message 5 is about this case, but is unreadable
      CHECK: message 6 is about this case, but is unreadable
      CHECK: message 7 is about this case, but is unreadable
      Start       End         Days  Credit  Release     Effective   Order
      2026-01-01  2026-04-11   100      10  2026-04-01  2026-01-01  1 (message 1)

    SUPERSEDED

    Message 2: Sentencing order
      case CR-7, order 1 (100 days, effective 2026-01-01) is a copy of message 1

    UNREADABLE

    Message 3: Sentencing order
      case CR-7, order 2 (50 days, effective 2026-01-01) has the same number as a different order

    Message 4: Sentencing order
      case CR-7, order 2 (50 days, effective 2026-01-01) has the same number as a different order

    Message 5: Sentencing order
      its "Credit:" line should give a whole number of days

    Message 6: Sentencing order
      it has more than one "Concurrent with:" line

    Message 7: Sentencing order
      its "Concurrent with:" line should give order numbers on that line, with commas between them

    7 messages: 1 applied, 1 superseded, 5 unreadable
    """)
}

test "credit or concurrency that's only in prose gets a CHECK line" with scenarios {
  denial =
    "Concurrent with: none\nCredit: none\n\nThis term is not concurrent, and earns no credit."
  mailbox = sentenced("CR-7", 1, 10, "With CREDIT for time served.")
    + email(order(2, 10), "Concurrent sentence")
    + sentenced("CR-7", 3, 10, denial)
    + sentenced("CR-7", 4, 10, "Creditors are to be repaid.\n> Is it to run concurrently?")
  expect_report(mailbox, 1, """
    SENTENCES

    Case CR-7: 40 days, from 2026-01-01 to 2026-02-10
      CHECK: message 1 speaks of credit or concurrent terms, but has no line for it
      CHECK: message 2 speaks of credit or concurrent terms, but has no line for it
      Start       End         Days  Effective   Order
      2026-01-01  2026-01-11    10  2026-01-01  1 (message 1)
      2026-01-11  2026-01-21    10  2026-01-01  2 (message 2)
      2026-01-21  2026-01-31    10  2026-01-01  3 (message 3)
      2026-01-31  2026-02-10    10  2026-01-01  4 (message 4)

    4 messages: 4 applied, 0 superseded, 0 unreadable
    """)
}
