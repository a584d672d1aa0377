// The CHECK lines for cases that are named by mail which wasn't read.
import server/scenarios
import ../main { expect_report }
import ./emails { email, email_with_part, march, order, sentenced, separator }

fn email_with_pdf(subject: Str) -> Text {
  headers = "Content-Type: application/pdf\nContent-Disposition: attachment; filename=order.pdf"
  email_with_part("Please see attached.\n", "{headers}\n\n%PDF-1.4", subject)
}

const two_cases = email(order(1, 365)) + email(order(1, 30, "2026-02-01", "CR-8"))

test "a correction in a PDF gets a CHECK line for the case in its subject" with scenarios {
  mailbox = email_with_pdf("Amended order in cr-7.") + two_cases + email_with_pdf("Order in CR-80")
  expect_report(mailbox, 1, """
    SENTENCES

    Case CR-7: 365 days, from 2026-01-01 to 2027-01-01
      CHECK: message 1 is about this case, but is unreadable
      Start       End         Days  Effective   Order
      2026-01-01  2027-01-01   365  2026-01-01  1 (message 2)

    Case CR-8: 30 days, from 2026-02-01 to 2026-03-03
      Start       End         Days  Effective   Order
      2026-02-01  2026-03-03    30  2026-02-01  1 (message 3)

    UNREADABLE

    Message 1: Amended order in cr-7.
      it has no "Case:" line

    Message 4: Order in CR-80
      it has no "Case:" line

    4 messages: 2 applied, 0 superseded, 2 unreadable
    """)
}

test "each known case in a subject gets one CHECK line, however often it's named" with scenarios {
  notice = email("Case: CR-7\nThe order will follow.\n", "CR-7 (and CR-8, CR-9), see CR-7")
  expect_report(two_cases + notice, 1, """
    SENTENCES

    Case CR-7: 365 days, from 2026-01-01 to 2027-01-01
      CHECK: message 3 is about this case, but is unreadable
      Start       End         Days  Effective   Order
      2026-01-01  2027-01-01   365  2026-01-01  1 (message 1)

    Case CR-8: 30 days, from 2026-02-01 to 2026-03-03
      CHECK: message 3 is about this case, but is unreadable
      Start       End         Days  Effective   Order
      2026-02-01  2026-03-03    30  2026-02-01  1 (message 2)

    UNREADABLE

    Message 3: CR-7 (and CR-8, CR-9), see CR-7
      it has no "Order:" line

    3 messages: 2 applied, 0 superseded, 1 unreadable
    """)
}

test "a note beside the number doesn't hide an unreadable message's case" with scenarios {
  mailbox = "{separator}Subject: Sentencing order\nContent-Type: text/html\n\n"
    + "<p>Case: CR-7 - State v. Doe</p><p>Order: 2</p><p>Effective: 2026-03-01</p>\n"
    + "<p>Term: 180 days</p><p>Supersedes: 1</p>\n\n"
    + sentenced("CR-7", 1, 365, effective: march)
    + sentenced("CR-8", 1, 30, effective: march)
    + email("Case: (amended) cr-8\nNot CR-7.\n")
    + email("Case: (amended) CR-80\n")
  expect_report(mailbox, 1, """
    SENTENCES

    Case CR-7: 365 days, from 2026-03-01 to 2027-03-01
      CHECK: message 1 is about this case, but is unreadable
      Start       End         Days  Effective   Order
      2026-03-01  2027-03-01   365  2026-03-01  1 (message 2)

    Case CR-7 - STATE V. DOE: no order is applied
      CHECK: message 1 is about this case, but is unreadable

    Case CR-8: 30 days, from 2026-03-01 to 2026-03-31
      CHECK: message 4 is about this case, but is unreadable
      Start       End         Days  Effective   Order
      2026-03-01  2026-03-31    30  2026-03-01  1 (message 3)

    UNREADABLE

    Message 1: Sentencing order
      it has no plain-text body

    Message 4: Sentencing order
      its "Case:" line should give a case number

    Message 5: Sentencing order
      its "Case:" line should give a case number

    5 messages: 2 applied, 0 superseded, 3 unreadable
    """)
}

test "an attached message gets a CHECK line for each case that it names" with scenarios {
  attached = "Content-Type: message/rfc822\n\nSubject: Orders\n\n"
    + "Case: CR-7\nCase: (amended) CR-8\nCase: CR-9\nCase: (amended) CR-90"
  mailbox = email_with_part(order(1, 365, march), attached)
    + email(order(1, 30, march, "CR-8"))
    + email(order(1, 10, march, "CR-80"), "Order in CR-8")
  expect_report(mailbox, 1, """
    SENTENCES

    Case CR-7: 365 days, from 2026-03-01 to 2027-03-01
      CHECK: message 1 has another message attached, which wasn't read
      Start       End         Days  Effective   Order
      2026-03-01  2027-03-01   365  2026-03-01  1 (message 1)

    Case CR-8: 30 days, from 2026-03-01 to 2026-03-31
      CHECK: message 1 has another message attached, which wasn't read
      Start       End         Days  Effective   Order
      2026-03-01  2026-03-31    30  2026-03-01  1 (message 2)

    Case CR-80: 10 days, from 2026-03-01 to 2026-03-11
      Start       End         Days  Effective   Order
      2026-03-01  2026-03-11    10  2026-03-01  1 (message 3)

    Case CR-9: no order is applied
      CHECK: message 1 has another message attached, which wasn't read

    3 messages: 3 applied, 0 superseded, 0 unreadable
    """)
}

test "an order that's partly in HTML, or cut off, gets its case a CHECK line" with scenarios {
  html = "Content-Type: text/html\n\n<p>Supersedes: 1</p>"
  mailbox = sentenced("CR-7", 1, 365, effective: march)
    + email_with_part(order(2, 180, march), html)
    + sentenced("CR-8", 1, 365, effective: march).cut_text("5 days").0
  expect_report(mailbox, 1, """
    SENTENCES

    Case CR-7: 365 days, from 2026-03-01 to 2027-03-01
      CHECK: message 2 is about this case, but is unreadable
      Start       End         Days  Effective   Order
      2026-03-01  2027-03-01   365  2026-03-01  1 (message 1)

    Case CR-8: no order is applied
      CHECK: message 3 is about this case, but is unreadable

    UNREADABLE

    Message 2: Sentencing order
      part of its order is only in HTML

    Message 3: Sentencing order
      it's cut off

    3 messages: 1 applied, 0 superseded, 2 unreadable
    """)
}
