// Orders that take effect "immediately".
import server/scenarios
import ../main { expect_report }
import ./emails { email, immediate, march, order, sent_on }

test "\"immediately\" is the sent date, on the sender's own calendar" with scenarios {
  shouted = "Case: CR-8\nOrder: 1\nEffective date: IMMEDIATELY\nTerm: 10 days\n"
  in_prose = "{order(1, 10, "2026-02-01", "CR-9")}This order takes effect immediately.\n"
  mailbox = email(immediate(1, 30), date: "Mon, 2 Mar 2026 23:30:00 -0500")
    + email(shouted, date: "Tue, 3 Mar 2026 00:30:00 +1000")
    + sent_on("Wed, 04 Mar", in_prose)
  expect_report(mailbox, 0, """
    SENTENCES

    Case CR-7: 30 days, from 2026-03-02 to 2026-04-01
      Start       End         Days  Effective   Order
      2026-03-02  2026-04-01    30  2026-03-02  1 (message 1, sent 2026-03-02)

    Case CR-8: 10 days, from 2026-03-03 to 2026-03-13
      Start       End         Days  Effective   Order
      2026-03-03  2026-03-13    10  2026-03-03  1 (message 2, sent 2026-03-03)

    Case CR-9: 10 days, from 2026-02-01 to 2026-02-11
      Start       End         Days  Effective   Order
      2026-02-01  2026-02-11    10  2026-02-01  1 (message 3, sent 2026-03-04)

    3 messages: 3 applied, 0 superseded, 0 unreadable
    """)
}

test "\"immediately\" needs a sent date, and other wording is refused" with scenarios {
  mailbox = email(order(1, 30, march))
    + email(immediate(2, 10))
    + email(immediate(3, 10), date: "last Monday")
    + email(immediate(4, 10), "Amended order")
    + sent_on("Mon, 02 Mar", order(5, 10, "forthwith"))
    + sent_on("Mon, 02 Mar", order(6, 10, "immediately upon arrest"))
  expect_report(mailbox, 1, """
    SENTENCES

    Case CR-7: 30 days, from 2026-03-01 to 2026-03-31
      CHECK: message 2 is about this case, but is unreadable
      CHECK: message 3 is about this case, but is unreadable
      CHECK: message 4 is about this case, but is unreadable
      CHECK: message 5 is about this case, but is unreadable
      CHECK: message 6 is about this case, but is unreadable
      Start       End         Days  Effective   Order
      2026-03-01  2026-03-31    30  2026-03-01  1 (message 1)

    UNREADABLE

    Message 2: Sentencing order
      it takes effect immediately, but has no sent date

    Message 3: Sentencing order
      it takes effect immediately, but has no sent date

    Message 4: Amended order
      it seems to correct an order, but no "Supersedes:" line names one

    Message 5, sent 2026-03-02: Sentencing order
      its "Effective:" line should give a date as YYYY-MM-DD

    Message 6, sent 2026-03-02: Sentencing order
      its "Effective:" line should give a date as YYYY-MM-DD

    6 messages: 1 applied, 0 superseded, 5 unreadable
    """)
}

test "an immediate order can wait, run concurrently and have credit" with scenarios {
  mailbox = sent_on("Mon, 02 Mar", immediate(3, 30))
    + sent_on("Mon, 09 Mar", "{immediate(2, 100)}Credit: 10 days\nConcurrent with: 1\n")
    + sent_on("Fri, 20 Mar", order(1, 90, march))
  expect_report(mailbox, 0, """
    SENTENCES

    Case CR-7: 128 days after credit, from 2026-03-01 to 2026-07-07
      Start       End         Days  Credit  Release     Effective   Order
      2026-03-01  2026-05-30    90       0  2026-05-30  2026-03-01  1 (message 3, sent 2026-03-20)
      2026-06-07  2026-07-07    30       0  2026-07-07  2026-03-02  3 (message 1, sent 2026-03-02)
      2026-03-09  2026-06-17   100      10  2026-06-07  2026-03-09  2 (message 2, sent 2026-03-09), concurrent with 1

    3 messages: 3 applied, 0 superseded, 0 unreadable
    """)
}

test "an immediate order can be superseded, and can supersede" with scenarios {
  mailbox = sent_on("Mon, 02 Mar", immediate(1, 365))
    + sent_on("Mon, 06 Apr", "{order(2, 180, "2026-02-15")}Supersedes: 1\n")
    + sent_on("Tue, 07 Apr", order(1, 365, march, "CR-8"))
    + sent_on("Wed, 08 Apr", "{immediate(2, 30, "CR-8")}Supersedes: 1\n", "Amended order")
  expect_report(mailbox, 1, """
    SENTENCES

    Case CR-7: 180 days, from 2026-02-15 to 2026-08-14
      Start       End         Days  Effective   Order
      2026-02-15  2026-08-14   180  2026-02-15  2 (message 2, sent 2026-04-06)

    Case CR-8: 30 days, from 2026-04-08 to 2026-05-08
      CHECK: order 2 takes effect after an order that it replaces, but gives no credit
      Start       End         Days  Effective   Order
      2026-04-08  2026-05-08    30  2026-04-08  2 (message 4, sent 2026-04-08)

    SUPERSEDED

    Message 1, sent 2026-03-02: Sentencing order
      case CR-7, order 1 (365 days, effective 2026-03-02) was voided by order 2

    Message 3, sent 2026-04-07: Sentencing order
      case CR-8, order 1 (365 days, effective 2026-03-01) was voided by order 2

    4 messages: 2 applied, 2 superseded, 0 unreadable
    """)
}

test "an immediate order isn't a copy of one with another date or term" with scenarios {
  mailbox = sent_on("Mon, 02 Mar", immediate(1, 30))
    + sent_on("Mon, 02 Mar", order(1, 30, march))
    + sent_on("Tue, 03 Mar", immediate(1, 30, "CR-8"))
    + sent_on("Mon, 09 Mar", immediate(1, 60, "CR-8"))
  expect_report(mailbox, 1, """
    SENTENCES

    Case CR-7: no order is applied
      CHECK: message 1 is about this case, but is unreadable
      CHECK: message 2 is about this case, but is unreadable

    Case CR-8: no order is applied
      CHECK: message 3 is about this case, but is unreadable
      CHECK: message 4 is about this case, but is unreadable

    UNREADABLE

    Message 1, sent 2026-03-02: Sentencing order
      case CR-7, order 1 (30 days, effective 2026-03-02) has the same number as a different order

    Message 2, sent 2026-03-02: Sentencing order
      case CR-7, order 1 (30 days, effective 2026-03-01) has the same number as a different order

    Message 3, sent 2026-03-03: Sentencing order
      case CR-8, order 1 (30 days, effective 2026-03-03) has the same number as a different order

    Message 4, sent 2026-03-09: Sentencing order
      case CR-8, order 1 (60 days, effective 2026-03-09) has the same number as a different order

    4 messages: 0 applied, 0 superseded, 4 unreadable
    """)
}

test "a copy of an immediate order is a copy whenever it was sent" with scenarios {
  mailbox = sent_on("Mon, 02 Mar", immediate(1, 30))
    + sent_on("Mon, 09 Mar", order(1, 30, "Immediately"))
    + sent_on("Tue, 10 Mar", order(1, 30, "2026-03-02"))
    + sent_on("Tue, 10 Mar", immediate(2, 30))
  expect_report(mailbox, 0, """
    SENTENCES

    Case CR-7: 60 days, from 2026-03-02 to 2026-05-01
      Start       End         Days  Effective   Order
      2026-03-02  2026-04-01    30  2026-03-02  1 (message 1, sent 2026-03-02)
      2026-04-01  2026-05-01    30  2026-03-10  2 (message 4, sent 2026-03-10)

    SUPERSEDED

    Message 2, sent 2026-03-09: Sentencing order
      case CR-7, order 1 (30 days, effective 2026-03-02) is a copy of message 1

    Message 3, sent 2026-03-10: Sentencing order
      case CR-7, order 1 (30 days, effective 2026-03-02) is a copy of message 1

    4 messages: 2 applied, 2 superseded, 0 unreadable
    """)
}

test "a copy that arrives ahead of the original doesn't move the sentence" with scenarios {
  mailbox = sent_on("Mon, 09 Mar", immediate(1, 30))
    + sent_on("Mon, 02 Mar", immediate(1, 30))
    + sent_on("Tue, 10 Mar", order(1, 30, "2026-03-02"))
  expect_report(mailbox, 0, """
    SENTENCES

    Case CR-7: 30 days, from 2026-03-02 to 2026-04-01
      Start       End         Days  Effective   Order
      2026-03-02  2026-04-01    30  2026-03-02  1 (message 1, sent 2026-03-09)

    SUPERSEDED

    Message 2, sent 2026-03-02: Sentencing order
      case CR-7, order 1 (30 days, effective 2026-03-02) is a copy of message 1

    Message 3, sent 2026-03-10: Sentencing order
      case CR-7, order 1 (30 days, effective 2026-03-02) is a copy of message 1

    3 messages: 1 applied, 2 superseded, 0 unreadable
    """)
}

test "a resend from a time zone where it's the day before moves the order back" with scenarios {
  mailbox = email(immediate(1, 30), date: "Tue, 3 Mar 2026 00:30:00 +0000")
    + email(immediate(1, 30), date: "Mon, 2 Mar 2026 20:15:00 -0500")
  expect_report(mailbox, 0, """
    SENTENCES

    Case CR-7: 30 days, from 2026-03-02 to 2026-04-01
      Start       End         Days  Effective   Order
      2026-03-02  2026-04-01    30  2026-03-02  1 (message 1, sent 2026-03-03)

    SUPERSEDED

    Message 2, sent 2026-03-02: Sentencing order
      case CR-7, order 1 (30 days, effective 2026-03-02) is a copy of message 1

    2 messages: 1 applied, 1 superseded, 0 unreadable
    """)
}
