// Orders that are refused because they may hold more than was read.
import server/scenarios
import ../main { expect_report }
import ./emails { email, immediate, march, order, sentenced }

test "an order that amends another isn't added to it" with scenarios {
  expect_report(email(order(1, 365)) + email("{order(2, 180)}Amends: 1\n"), 1, """
    SENTENCES

    Case CR-7: 365 days, from 2026-01-01 to 2027-01-01
      CHECK: message 2 is about this case, but is unreadable
      Start       End         Days  Effective   Order
      2026-01-01  2027-01-01   365  2026-01-01  1 (message 1)

    UNREADABLE

    Message 2: Sentencing order
      it seems to correct an order, but no "Supersedes:" line names one

    2 messages: 1 applied, 0 superseded, 1 unreadable
    """)
}

test "an order is refused if only its subject, prose or heading says it corrects" with scenarios {
  mailbox = email(order(2, 180), "Amended sentencing order")
    + email(order(1, 365))
    + email("{order(3, 180)}Supersedes: none\nThis order REPLACES order 1.\n")
    + email("CORRECTED JUDGMENT\n\n{order(4, 180)}")
    + email("{order(5, 180)}Amends: 1\n", "Supersedes order 1")
  expect_report(mailbox, 1, """
    SENTENCES

    Case CR-7: 365 days, from 2026-01-01 to 2027-01-01
      CHECK: message 1 is about this case, but is unreadable
      CHECK: message 3 is about this case, but is unreadable
      CHECK: message 4 is about this case, but is unreadable
      CHECK: message 5 is about this case, but is unreadable
      Start       End         Days  Effective   Order
      2026-01-01  2027-01-01   365  2026-01-01  1 (message 2)

    UNREADABLE

    Message 1: Amended sentencing order
      it seems to correct an order, but no "Supersedes:" line names one

    Message 3: Sentencing order
      it seems to correct an order, but no "Supersedes:" line names one

    Message 4: Sentencing order
      it seems to correct an order, but no "Supersedes:" line names one

    Message 5: Supersedes order 1
      it speaks of superseding, but no "Supersedes:" line names an order

    5 messages: 1 applied, 0 superseded, 4 unreadable
    """)
}

test "a court's ordinary wording, or a Supersedes line, gets an order applied" with scenarios {
  ordinary = "Count one of the information, as amended\n{order(1, 30)}"
    + "Committed to the Department of Corrections.\nA true and correct copy.\n"
    + "> This amends our schedule.\n"
  correction = order(3, 60, "2026-01-10")
    + "Supersedes: 2\nAmends: 2\nThis order replaces and supersedes order 2.\n"
  mailbox = email(ordinary, "Sentence on the superseding indictment")
    + email(order(2, 90, "2026-01-10"))
    + email(correction, "Amended order")
  expect_report(mailbox, 0, """
    SENTENCES

    Case CR-7: 90 days, from 2026-01-01 to 2026-04-01
      Start       End         Days  Effective   Order
      2026-01-01  2026-01-31    30  2026-01-01  1 (message 1)
      2026-01-31  2026-04-01    60  2026-01-10  3 (message 3)

    SUPERSEDED

    Message 2: Sentencing order
      case CR-7, order 2 (90 days, effective 2026-01-10) was voided by order 3

    3 messages: 2 applied, 1 superseded, 0 unreadable
    """)
}

test "a superseding order isn't excused by an indictment or information after it" with scenarios {
  notice = "This is a superseding order. For information, call the clerk."
  mailbox = sentenced("CR-7", 1, 365, effective: march)
    + email(order(2, 180, march), "Superseding judgment on Indictment 26-114")
    + sentenced("CR-7", 3, 180, notice, march)
    + sentenced("CR-7", 4, 180, "SUPERSEDING ORDER\n\nIndictment: 26-114", march)
    + sentenced("CR-8", 1, 30, "On count 2 of the superseding felony information.", march)
  expect_report(mailbox, 1, """
    SENTENCES

    Case CR-7: 365 days, from 2026-03-01 to 2027-03-01
      CHECK: message 2 is about this case, but is unreadable
      CHECK: message 3 is about this case, but is unreadable
      CHECK: message 4 is about this case, but is unreadable
      Start       End         Days  Effective   Order
      2026-03-01  2027-03-01   365  2026-03-01  1 (message 1)

    Case CR-8: 30 days, from 2026-03-01 to 2026-03-31
      Start       End         Days  Effective   Order
      2026-03-01  2026-03-31    30  2026-03-01  1 (message 5)

    UNREADABLE

    Message 2: Superseding judgment on Indictment 26-114
      it speaks of superseding, but no "Supersedes:" line names an order

    Message 3: Sentencing order
      it speaks of superseding, but no "Supersedes:" line names an order

    Message 4: Sentencing order
      it speaks of superseding, but no "Supersedes:" line names an order

    5 messages: 2 applied, 0 superseded, 3 unreadable
    """)
}

test "a correction isn't applied without its \"Also supersedes\" line" with scenarios {
  mailbox = email(order(1, 365))
    + email(order(2, 90))
    + email("{order(3, 180)}Supersedes: 1\nAlso supersedes: 2\n")
  expect_report(mailbox, 1, """
    SENTENCES

    Case CR-7: 455 days, from 2026-01-01 to 2027-04-01
      CHECK: message 3 is about this case, but is unreadable
      Start       End         Days  Effective   Order
      2026-01-01  2027-01-01   365  2026-01-01  1 (message 1)
      2027-01-01  2027-04-01    90  2026-01-01  2 (message 2)

    UNREADABLE

    Message 3: Sentencing order
      it has more than one "Supersedes:" line

    3 messages: 2 applied, 0 superseded, 1 unreadable
    """)
}

test "an order isn't applied without the end of its list" with scenarios {
  numbered = "Case: CR-8\nEffective: 2026-03-01\nOrder: SO-"
  mailbox = sentenced("CR-7", 1, 365, effective: march)
    + sentenced("CR-7", 2, 90, effective: march)
    + sentenced("CR-7", 3, 180, "Supersedes:\nthe following orders:\n1, 2", march)
    + sentenced("CR-7", 4, 180, "Concurrent with:\n-----------\n1, 2", march)
    + sentenced("CR-7", 5, 180, "Supersedes: 1\nand\n2", march)
    + sentenced("CR-7", 6, 180, "Supersedes: 1\nOrder number 2", march)
    + email("{numbered}1\nTerm: 365 days\n")
    + email("{numbered}2\nTerm: 90 days\n")
    + email("{numbered}3\nTerm: 180 days\nSupersedes: SO-1\n            SO-2\n")
  expect_report(mailbox, 1, """
    SENTENCES

    Case CR-7: 455 days, from 2026-03-01 to 2027-05-30
      CHECK: message 3 is about this case, but is unreadable
      CHECK: message 4 is about this case, but is unreadable
      CHECK: message 5 is about this case, but is unreadable
      CHECK: message 6 is about this case, but is unreadable
      Start       End         Days  Effective   Order
      2026-03-01  2027-03-01   365  2026-03-01  1 (message 1)
      2027-03-01  2027-05-30    90  2026-03-01  2 (message 2)

    Case CR-8: 455 days, from 2026-03-01 to 2027-05-30
      CHECK: message 9 is about this case, but is unreadable
      Start       End         Days  Effective   Order
      2026-03-01  2027-03-01   365  2026-03-01  SO-1 (message 7)
      2027-03-01  2027-05-30    90  2026-03-01  SO-2 (message 8)

    UNREADABLE

    Message 3: Sentencing order
      its "Supersedes:" line should give order numbers on that line, with commas between them

    Message 4: Sentencing order
      its "Concurrent with:" line should give order numbers on that line, with commas between them

    Message 5: Sentencing order
      its "Supersedes:" line should give order numbers on that line, with commas between them

    Message 6: Sentencing order
      its "Supersedes:" line should give order numbers on that line, with commas between them

    Message 9: Sentencing order
      its "Supersedes:" line should give order numbers on that line, with commas between them

    9 messages: 4 applied, 0 superseded, 5 unreadable
    """)
}

test "a courtroom or a signature below a list isn't more of it" with scenarios {
  mailbox = sentenced("CR-7", 1, 365, "Supersedes:\n\nSo ordered.\nCourtroom 4", march)
    + sentenced("CR-7", 2, 180, "Supersedes: 1\nCourtroom 4\n\nA. Smith\n555-0100", march)
    + sentenced("CR-7", 3, 30, "Supersedes:\nJudge: A. Smith", march)
  expect_report(mailbox, 0, """
    SENTENCES

    Case CR-7: 210 days, from 2026-03-01 to 2026-09-27
      Start       End         Days  Effective   Order
      2026-03-01  2026-08-28   180  2026-03-01  2 (message 2)
      2026-08-28  2026-09-27    30  2026-03-01  3 (message 3)

    SUPERSEDED

    Message 1: Sentencing order
      case CR-7, order 1 (365 days, effective 2026-03-01) was voided by order 2

    3 messages: 2 applied, 1 superseded, 0 unreadable
    """)
}

test "an order with two faults is refused for the one that comes first" with scenarios {
  mailbox = sentenced("CR-7", 1, 10, "Supersedes:\n9\n\nThis supersedes it.", march)
    + sentenced("CR-7", 2, 10, "Supersedes: 2\nand 9", march)
    + sentenced("CR-7", 3, 10, "Supersedes: 3\nConcurrent with: 1; 2", march)
    + sentenced("CR-7", 4, 10, "Supersedes: 9\nAlso supersedes: 8\nConcurrent with: 1; 2", march)
    + sentenced("CR-7", 5, 10, "Concurrent with: 1\nAlso concurrent with: 2\nCredit: some", march)
    + sentenced("CR-7", 6, 10, "Supersedes: 9\nAlso supersedes: 8\nCredit: some", march)
    + email("{order(7, 10, march)}Credit: some\n", "Amended order")
    + email("{immediate(8, 10)}Supersedes: 9\nAlso supersedes: 7\n")
  expect_report(mailbox, 1, """
    SENTENCES

    Case CR-7: no order is applied
      CHECK: message 1 is about this case, but is unreadable
      CHECK: message 2 is about this case, but is unreadable
      CHECK: message 3 is about this case, but is unreadable
      CHECK: message 4 is about this case, but is unreadable
      CHECK: message 5 is about this case, but is unreadable
      CHECK: message 6 is about this case, but is unreadable
      CHECK: message 7 is about this case, but is unreadable
      CHECK: message 8 is about this case, but is unreadable

    UNREADABLE

    Message 1: Sentencing order
      it speaks of superseding, but no "Supersedes:" line names an order

    Message 2: Sentencing order
      its "Supersedes:" line should give order numbers on that line, with commas between them

    Message 3: Sentencing order
      it supersedes its own order number

    Message 4: Sentencing order
      its "Concurrent with:" line should give order numbers on that line, with commas between them

    Message 5: Sentencing order
      it has more than one "Concurrent with:" line

    Message 6: Sentencing order
      its "Credit:" line should give a whole number of days

    Message 7: Amended order
      its "Credit:" line should give a whole number of days

    Message 8: Sentencing order
      it has more than one "Supersedes:" line

    8 messages: 0 applied, 0 superseded, 8 unreadable
    """)
}
