# Amended Order Replayer

Reads a clerk's mailbox of sentencing orders and replays them by effective date rather than by
arrival, so a back-dated correction moves start dates and voids the orders that it supersedes.

    stet build -o tmp/replay-orders
    tmp/replay-orders sample/orders.mbox

The mailbox is an mbox file, or `-` for standard input. The sample gives this report:

    SENTENCES

    Case CR-2026-0142: 270 days, from 2026-02-15 to 2026-11-12
      Start       End         Days  Effective   Order
      2026-02-15  2026-08-14   180  2026-02-15  3 (message 5, sent 2026-04-06)
      2026-08-14  2026-11-12    90  2026-03-10  2 (message 2, sent 2026-03-10)

    Case CR-2026-0177: 30 days, from 2026-03-12 to 2026-04-11
      CHECK: message 4 is about this case, but is unreadable
      Start       End         Days  Effective   Order
      2026-03-12  2026-04-11    30  2026-03-12  1 (message 3, sent 2026-03-12)

    SUPERSEDED

    Message 1, sent 2026-03-02: Sentencing order, count 1
      case CR-2026-0142, order 1 (365 days, effective 2026-03-01) was voided by order 3

    UNREADABLE

    Message 4, sent 2026-03-16: Probation revoked
      its "Term:" line should give a whole number of days

    5 messages: 3 applied, 1 superseded, 1 unreadable

Messages are numbered from 1. Unless they're concurrent, a case's terms run one after another: each
starts on its effective date, or when the one before it is released if that's later. The release,
which is the end date if there's no credit, is the first day not served. A `CHECK` line means that a
person should look at the case before relying on its dates. An unreadable message is traced to its
case by a `Case` line or by its subject. That doesn't always work, so read that section too.

| Exit code | Meaning |
|-|-|
| 0 | The report is complete, with nothing to review. |
| 1 | The report is complete, but has an unreadable message or a `CHECK` line. |
| 2 | The mailbox couldn't be read or the command was wrong, so there's no report. |
| 3 | The report couldn't be written in full. |

## How an order is written

Each message holds one order, as labeled lines anywhere in its plain-text body. Attachments and
lines quoted with `>` aren't read as orders. Each value must be on its label's line. `Supersedes` is
optional, and may list several of the same case's orders with commas between them.

    Case: CR-2026-0142
    Order: 3
    Effective: 2026-02-15
    Term: 180 days
    Supersedes: 1

A correction must name all that it replaces on that one line. If it names nothing there, but its
subject or text says something like "supersedes", "amends" or "corrected judgment", it's listed as
unreadable. So is one with a second line such as `Also supersedes: 2`, or whose list seems to go on
below. Leave an empty line between a list and a signature, since a phone number looks like an order
number. NOTES.md has the exact words, and the finer rules.

## Orders that take effect immediately

    Effective: immediately

The word, alone and in any letter case, means the day on which the message was sent, on the sender's
own calendar. The order is then treated as if that date had been written, and the report shows the
date. With no sent date that can be read, the message is unreadable. So is one with other wording,
such as "forthwith" or "immediately upon arrest".

Messages that say "immediately" and agree on all other values are copies, and take the earliest of
their sent dates, wherever that message is in the mailbox. So sending the order again never makes it
later. But a resend from another time zone, where it's still the day before, can move the order back
a day. A message that writes out that earliest date is a copy too. One that writes another date is a
different order with the same number.

## Concurrent terms and credit

An order may have either of two more lines. A correction inherits neither, so it must repeat them.

    Concurrent with: 1, 2
    Credit: 120 days

A term's release is its end less its credit, but never before its start. Spare credit isn't carried
over. A case with credit has two more columns, and its headline counts each day served once:

    Case CR-9: 245 days after credit, from 2026-01-01 to 2026-09-03
      Start       End         Days  Credit  Release     Effective   Order
      2026-01-01  2027-01-01   365     120  2026-09-03  2026-01-01  1 (message 4)
      2026-01-01  2026-06-30   180     120  2026-03-02  2026-01-01  2 (message 5), concurrent with 1

`Concurrent with` names orders of the same case. A superseded number means the applied order that
replaces it, if there's exactly one. Two orders run together if following names leads from one to
the other, or from both to one order. So naming 1 and 2 doesn't make those two run together.

An order that's in effect starts as soon as every term being served runs together with it, even if
an earlier order is still waiting. When several could start, the first by effective date and then
by number does, and the rest are considered again that day.

A case gets a `CHECK` line if a name can't be traced, an order has more credit than days, a
correction drops credit or all of its names, credit is given on terms that don't run together, or a
message speaks of credit or concurrent terms with no line for it. It also gets one if a correction
of one day or more takes effect after an order that it replaces, and gives no credit.

## Limits

- For "immediately", the sent date is trusted, so an order that's mailed days after it was signed
  needs its date written out. So does one that's resent, if the export lacks its first message.
- A correction in other words than those in NOTES.md, or one that's marked only in HTML or in an
  attachment, isn't noticed. It's applied as a new order.
- A superseding indictment, information or complaint doesn't count as a correction, unless "order",
  "judgment" or "sentence", or a plural, comes between the two words. Other wording can still be
  missed, such as "superseding decree on indictment", or "judgement" with an E in that place.
- Prose isn't compared with a `Supersedes` line that names an order. If the line says 1 and the text
  says that order 2 is replaced too, order 2 is still served.
- A list that goes on below its label's line can still be missed if its order numbers have no digit,
  such as `A`, or if it's in other wording, such as "as well as order 2" below `Supersedes: 1`.
  Text after an empty line is only looked at if it's the first text below the label.
- Only the words "credit", "concurrent" and "concurrently" are noticed, in a subject or in unquoted
  plain text. Other words, such as "time served" or "at the same time", get no `CHECK` line.
- Prose isn't compared with a `Credit` or `Concurrent with` line. The line is taken as it stands,
  even if it says "none" and the text says otherwise.
- A later correction that gives any credit gets no `CHECK` line for restarting the term, even if
  more days were served. Nor does one that keeps only some of its `Concurrent with` names.
- Terms of different cases aren't combined. They don't wait for each other or share credit, and an
  order can't name one in another case.
- A case in which many thousands of orders all run together is slow: a chain of 5,000 takes about
  5 seconds, and twice as many take four times as long. The same goes for thousands of names that
  are each traced through thousands of corrections.
- Prose and PDFs aren't searched for case numbers. In a subject, a number that's spelled another
  way, such as with a look-alike dash, isn't found. On a `Case` line it can be missed if there are
  other words beside it.
- Wording such as "until superseded" gets an order refused, even with `Supersedes: none`.
- The export must be whole, and must quote its `From ` lines. If it stops at the end of a line, or a
  body has an unquoted line such as "From 09:00 on 1 March 2026", an order can lose its `Supersedes`
  line and be applied as a new one.

## What's proved, and what's tested

The proofs cover what's decided about the messages once they've been read. Reading the mail and
writing the report's text are only tested, apart from the two steps under "Effective dates". So a
message that's missed, or a correction that's misread as a new order, breaks none of the proofs.
The proofs hold for every mailbox, but don't rule out a crash, such as running out of memory.

**Effective dates**

An effective date is never made up, and a written one is never changed by when a message was sent.
Two steps of that are proved. That nothing changes a date between them is only tested.
- When an order's text is read, it gets the date on its `Effective` line. It only gets the sent date
  if that line says "immediately".
- When copies are compared, those that say "immediately" and agree on all other values get the
  earliest of their sent dates, ignoring times and zones. Nothing else changes. The order in which
  they arrived changes no start, release or sentence, nor which cases have a `CHECK`.

**Sentences**
- The same set of orders gives the same starts, releases and sentences, whatever order they arrived
  in.
- An order gets exactly one term, however often it was sent, unless it's voided or a different
  order has its number. Then it gets none, and there are no other terms.
- A term's end is its start plus its days. It's served for exactly its days less its own credit, or
  for none if the credit is larger.
- No day counts toward two terms of a case unless their orders run together, by the rule above. Two
  orders that name nothing never share a day.
- A term starts on the first day that its order is in effect and every term of its case that's
  being served runs together with it. One that starts that same day only counts if its row is
  above.
- A case's sentence counts each day served once, and runs from the first day served to the last
  release of a term that's served. It's no shorter than any one term after credit, and no longer
  than their sum, which it equals if none overlap.
- Every case that has an order is listed once, even if none of its orders is applied.

**Messages**
- Every message has one outcome, which is true of it: applied, superseded (voided, or a copy) or
  unreadable (it holds no order, or shares its number with a different one and isn't voided).
- It's listed once, in the section for that outcome, and is counted once in the totals.
- A voided order is put down to the earliest correction that names it.

**Review**
- Every `CHECK` is true of the messages as they were read, and a case gets one for each reason that
  NOTES.md lists. Finding which cases a message's text names, and noticing an attached message or
  words about credit or concurrency, are only tested.
- If two applied orders replace the same one, their case gets at least one `CHECK`, though maybe not
  one for each such pair.
- In a case with no `CHECK`, an applied order that replaces one with a `Concurrent with` name has a
  name too. One that gives no credit, and has at least one day but no more than an order that it
  replaces, would end no later than that order's release, if both started on their effective dates.
- If a message holds no readable order, each case that has an order and whose number is in that
  message's subject gets a `CHECK`. So does each whose number is on a `Case` line that was found in
  it, or in a message that's attached to an order. Finding those lines is only tested, and so is
  what counts as a space, a capital, a letter or a digit.
- Which cases have a `CHECK` doesn't depend on arrival, and nor do the checks that name no message.
- Unless the command is wrong or asks for help, the mailbox is read, and the report is made from
  all of the messages that reading gives.
- If reading fails, there's no report and the exit code is 2. If writing fails, it's 3. Otherwise
  it's 1 when there's an unreadable message or a `CHECK`, and 0 when there's neither.
- When there's neither, every message holds an order that's applied, or that an applied order has
  replaced, directly or through other corrections.

**Only tested**
- Splitting the mailbox into messages without losing one, and failing if part of it can't be read.
- Reading a message's subject, its sent date and its labeled lines, including the dates on them.
- Refusing an order that seems to be an unlabeled correction, or to hold more than was read.
- That "immediately" is accepted whenever there's a sent date, and which reason is given if there's
  none.
- That memory stays in proportion to the mailbox.
- Converting dates to and from day numbers.
- Writing the report's text, which includes the count of days between terms, whether credit is
  shown, and the list of concurrent orders at the end of a row.
- That ties go by order number, that `CHECK` lines come in order and none is repeated, and that a
  wrong command exits with 2.

The tests compare the whole report with a day-by-day model, on generated mailboxes, on generated
cases of six orders with names and credit, on generated copies of orders that say "immediately", and
on every way for four orders to supersede each other. They also run the built program on 200,000
orders with and without credit and names, on 200,000 that say "immediately", on 500 that all name
each other, on a chain of 200,000 corrections that loses a name and an early date, and on 200,000
cases with 20,000 unreadable messages, or with one whose `Case` line names them all.
