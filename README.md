# Amended Order Replayer

This program works out each case's current sentence from the orders that a court has emailed to its
clerk. Corrections often arrive weeks after the orders that they amend, yet take effect on an
earlier date. So the program replays the orders by effective date, and not by arrival, and voids the
ones that corrections supersede.

It's for a records officer, who exports the clerk's mailbox and runs the program on that file. The
report gives each case's start and end dates, the orders that were voided, and every message that
couldn't be read.

## Running it

From the top of this project, build the program and run it on the sample mailbox:

    stet build -o tmp/replay-orders
    tmp/replay-orders sample/orders.mbox

The mailbox is an mbox file, or `-` for standard input. In the sample, order 3 arrives last, but
replaces order 1 and takes effect first. The program prints this report, and exits with 1 because
message 4 needs a person's attention:

    SENTENCES

    Case CR-2026-0142: 270 days, from 2026-02-15 to 2026-11-12
      Start       End         Days  Effective   Order
      2026-02-15  2026-08-14   180  2026-02-15  3 (message 5, sent 2026-04-06)
      2026-08-14  2026-11-12    90  2026-03-10  2 (message 2, sent 2026-03-10)

    Case CR-2026-0177: 30 days, from 2026-03-12 to 2026-04-11
      CHECK: message 4 is about this case, but is unreadable
      Start       End         Days  Effective   Order
      2026-03-12  2026-04-11    30  2026-03-12  1 (message 3, sent 2026-03-12)

    SUPERSEDED

    Message 1, sent 2026-03-02: Sentencing order, count 1
      case CR-2026-0142, order 1 (365 days, effective 2026-03-01) was voided by order 3

    UNREADABLE

    Message 4, sent 2026-03-16: Probation revoked
      its "Term:" line should give a whole number of days

    5 messages: 3 applied, 1 superseded, 1 unreadable

Messages are numbered from 1. Unless they're concurrent, a case's terms run one after another: each
starts on its effective date, or when the one before it is released if that's later. The release,
which is the end date if there's no credit, is the first day not served. A `CHECK` line means that a
person should look at the case before relying on its dates. An unreadable message is traced to its
case by a `Case` line or by its subject. That doesn't always work, so read that section too.

| Exit code | Meaning |
|-|-|
| 0 | The report is complete, with nothing to review. |
| 1 | The report is complete, but has an unreadable message or a `CHECK` line. |
| 2 | The mailbox couldn't be read or the command was wrong, so there's no report. |
| 3 | The report couldn't be written in full. |

## How an order is written

Each message holds one order, as labeled lines anywhere in its plain-text body. Attachments and
lines quoted with `>` aren't read as orders. Each value must be on its label's line. `Supersedes` is
optional, and may list several of the same case's orders with commas between them.

    Case: CR-2026-0142
    Order: 3
    Effective: 2026-02-15
    Term: 180 days
    Supersedes: 1

A correction must name all that it replaces on that one line. If it names nothing there, but its
subject or text says something like "supersedes", "amends" or "corrected judgment", it's listed as
unreadable. So is one with a second line such as `Also supersedes: 2`, or whose list seems to go on
below. Leave an empty line between a list and a signature, since a phone number looks like an order
number. NOTES.md has the exact words, and the finer rules.

## Orders that take effect immediately

    Effective: immediately

The word, alone and in any letter case, means the day on which the message was sent, on the sender's
own calendar. The order is then treated as if that date had been written, and the report shows the
date. With no sent date that can be read, the message is unreadable. So is one with other wording,
such as "forthwith" or "immediately upon arrest".

Messages that say "immediately" and agree on all other values are copies, and take the earliest of
their sent dates, wherever that message is in the mailbox. So sending the order again never makes it
later. But a resend from another time zone, where it's still the day before, can move the order back
a day. A message that writes out that earliest date is a copy too. One that writes another date is a
different order with the same number.

## Concurrent terms and credit

An order may have either of two more lines. A correction inherits neither, so it must repeat them.

    Concurrent with: 1, 2
    Credit: 120 days

A term's release is its end less its credit, but never before its start. Spare credit isn't carried
over. A case with credit has two more columns, and its headline counts each day served once:

    Case CR-9: 245 days after credit, from 2026-01-01 to 2026-09-03
      Start       End         Days  Credit  Release     Effective   Order
      2026-01-01  2027-01-01   365     120  2026-09-03  2026-01-01  1 (message 4)
      2026-01-01  2026-06-30   180     120  2026-03-02  2026-01-01  2 (message 5), concurrent with 1

`Concurrent with` names orders of the same case. A superseded number means the applied order that
replaces it, if there's exactly one. Two orders run together if following names leads from one to
the other, or from both to one order. So naming 1 and 2 doesn't make those two run together.

An order that's in effect starts as soon as every term being served runs together with it, even if
an earlier order is still waiting. When several could start, the first by effective date and then
by number does, and the rest are considered again that day.

A case gets a `CHECK` line if a name can't be traced, an order has more credit than days, a
correction drops credit or all of its names, credit is given on terms that don't run together, or a
message speaks of credit or concurrent terms with no line for it. It also gets one if a correction
of one day or more takes effect after an order that it replaces, and gives no credit.

## Limits

### These can leave a wrong sentence with no `CHECK` line

**The mail is trusted.**
- The sender isn't checked, so anyone who can mail the clerk can void a sentence. An unsigned draft,
  or a message that's flagged as deleted, is read like any other.
- A mistyped `Supersedes` number voids a later order of that number, and its `CHECK` line then goes.
  If two different orders share a number, a correction voids both.
- For "immediately", the sent date is trusted, even from a wrong clock. An order that's mailed days
  after it was signed needs its date written out. So does one that's resent, if the export lacks its
  first message.
- The export must be whole, end in a newline and quote its `From ` lines. If it stops at the end of
  a line, an order can lose its `Supersedes` line, and an encoded term can be shortened, as from 365
  days to 36. An unquoted line such as "From 09:00 on 1 March 2026" can split an order too. Joining
  an export to one with no final newline loses a message, and an empty one just gives "0 messages".

**Only the labeled lines give values.**
- Numbers are compared as text. `01` isn't `1`, `Order: 1 amended` is another order, and
  `Case: CR-7 State v. Doe` is another case. On the same date, order 10 goes before order 9, which
  can change when the sentence ends if some terms run together.
- Unknown lines are ignored, such as `Suspended:` or `Additional credit:`. So is "months" below a
  term, or "upon arrest" below "immediately".
- Prose isn't compared with a `Credit` or `Concurrent with` line, even one that says "none", or with
  a `Supersedes` line that names an order. If that says 1 and the text says that order 2 is replaced
  too, order 2 is still served.
- Where there's no line for them, only the words "credit", "concurrent" and "concurrently" are
  noticed. "Time served" and "at the same time" aren't.
- A list that goes on below its line is missed if its numbers have no digit, such as `A`, or if it's
  in other wording, such as "as well as order 2". Text after an empty line is only looked at if it's
  the first text below the label.
- A labeled line in HTML is missed after some tags, such as `<center>`, so an order can be applied
  without the credit that's given there.

**A correction can go unnoticed.**
- One that's in other words than those in NOTES.md, such as "is vacated", "amended judgement" with
  an E or "superseding decree on indictment", is applied as a new order. So is one that's marked
  only in HTML or in an attachment.
- A reply that withdraws an order is taken for a copy if it repeats the order with no `>`.
- One that travels with another case's readable order is missed if it's quoted, or is in a PDF, an
  mbox file or `winmail.dat`. A text file that's a message's first part can be applied as its order.
- A later correction that gives any credit gets no `CHECK` line for restarting the term, even if
  more days were served. Nor does one that keeps only some of its `Concurrent with` names.

**An unreadable message may not be traced to its case,** though it's listed and the exit code is 1.
- Its `Case` line is missed after some HTML tags, or if the line is numbered, has no colon or comes
  after an unusual line break, such as a bare CR.
- A message whose MIME boundary never appears names no case by its text.
- Prose, PDFs, files that aren't marked as text and attached messages' subjects aren't searched.
- A number that's spelled another way, such as with a look-alike dash, isn't found in a subject. On
  a `Case` line it can be missed if there are other words beside it.

### Other limits
- Terms of different cases aren't combined. They don't wait for each other or share credit, and an
  order can't name one in another case.
- Wording such as "until superseded" gets a good order refused, even with `Supersedes: none`.
- A subject that's folded with a tab is garbled, a style sheet in an HTML footer can get a good
  order refused, and an order that's sent in a leap second at midnight is dated the next day.
- A case in which many orders all run together is slow. A chain of 5,000 takes about 5 seconds, and
  twice as many take four times as long. A case of 500 that all name each other takes about 3
  seconds. Thousands of names that are each traced through thousands of corrections are slow too.

## What's proved, and what's only tested

The proofs cover what the program decides about messages once they've been read, for every mailbox.
A message that's missed or misread breaks none of them, and they don't rule out a crash, such as
running out of memory. These things are proved:

- The order in which messages arrive changes no start, release or sentence, nor which cases have a
  `CHECK` line.
- An order gets exactly one term, however often it was sent, unless it's voided or a different order
  has its number. Then it gets none, and there are no other terms.
- A term ends after its days, is served for those days less its credit, and starts on the day that
  the rules above give. Two terms of a case only share a day if their orders run together.
- A sentence counts each day served once, and every case that has an order is listed once.
- Every message is listed once, and truly, as applied, superseded or unreadable.
- Every `CHECK` line is true of the messages as they were read, and a case gets one for each reason
  in NOTES.md. For orders that are replaced twice, that's only proved to be one line in all.
- In a case with no `CHECK` line, an applied order that replaces one with a `Concurrent with` name
  has a name too. One that gives no credit, and has at least one day but no more than an order that
  it replaces, would end no later than that order's release, if both started on their effective
  dates.
- The exit codes are as in the table, apart from that of a wrong command. After a report with exit
  code 0, every message holds an order that's applied, or that an applied order replaces.
- An order's text gives it the date on its `Effective` line, or the sent date for "immediately".
  Copies that say "immediately" then take their earliest sent date, and no other date is moved.

These things are only tested:

- The mailbox is split into messages without losing one, and memory stays in proportion to it.
- Subjects, dates and labeled lines are read rightly, and no date changes between reading an order
  and comparing its copies.
- An order is refused when it should be, for the reason that NOTES.md puts first.
- `Case` lines, attached messages and words about credit or concurrency are found, and so are the
  numbers of cases that have no order. The search for a case that has one is proved, apart from what
  counts as a space, a capital, a letter or a digit.
- The report's text is right, including its dates, how ties are broken and the order of its `CHECK`
  lines.

The tests compare whole reports with a slow, day-by-day model on generated mailboxes, and run the
built program on mailboxes of 200,000 orders. To check a change, run both of these:

    stet prove --thorough
    stet test --thorough --scripts
