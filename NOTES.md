# Notes

## Open questions about the spec
None.

## Rules that must always hold
1. The same set of orders gives the same sentences, whatever order they arrived in.
2. A voided order never adds days to any term.
3. An applied order's end date is its start date plus its term in days.
4. Every message ends up applied, superseded or reported as unreadable. None is dropped.
5. Nobody serves an order twice because it was sent twice.
6. A term starts as soon as its order is in effect and every term of its case that's being served
   runs together with it, and never before.
7. A run never exits with 0 if a message is unreadable or a case has a `CHECK` line.
8. An order that says it's a correction, in one of the ways below, is never applied as a new order.
9. If a message holds no readable order, and its subject or a `Case` line names a case that has an
   order, that case never looks final.
10. The order in which messages arrive doesn't change which cases have a `CHECK` line.
11. No day counts toward two terms of a case unless their orders run together.
12. Each term is served for exactly its days less its own credit, or for none if the credit is
    larger.
13. The order in which messages arrive changes no start, release or headline.
14. An effective date is never made up: it's written in the order, or is the sent date of a message
    that holds that order.
15. A date that's written in an order is never changed by when its message was sent.
16. Each `CHECK` line is true, and changes no date.

## Other rules that a user would notice
- If a correction is itself superseded, the order that it voided doesn't come back. To restore a
  term, the court issues it again under a new number.
- If two messages give one order number different contents, neither is applied, and both are listed
  as unreadable until a correction supersedes that number. What either supersedes is still voided.
- Order numbers belong to their case, so an order can't supersede one in another case.
- A case's orders with the same effective date go by order number, compared as text, so 10 comes
  before 9. Where some terms run together, that can change when the sentence ends.
- A correction voids what it names whichever has the earlier effective date, and voids it whole: days
  served under it only count if the correction's own `Credit` line gives them.
- A sentence is the whole of a case's applied terms, whatever today's date is. Days between terms
  are stated, and aren't counted in it.
- A term is from 0 to 4,294,967,295 days, in digits, and "days" is optional. An order of 0 days
  can vacate another. A term with no days to serve waits its turn like any other, but holds up
  none, and doesn't move the first or last date of the case's sentence.
- A credit is written like a term, or as "none", and can't be blank. "None", 0 and no line at all
  are the same credit, so they don't make two copies differ, and each "gives no credit".
- A `Concurrent with` line that's blank or says "none" names nothing. How its names are ordered or
  repeated doesn't make two copies differ. They're compared as written, and not by what they mean,
  so a name for the order itself does.
- A superseded number means the one applied order that replaces it, even if no readable order has
  that number. Any other number means the applied order that has it, or else none.
- Of several corrections of an order, the report names the first by effective date, then by number.
- Of several copies of an order, the first in the mailbox is applied and the rest are listed as
  superseded. So a row may name a message that was sent after the one that gave the order its date.
- Messages that say "immediately", and agree on all other values, all take the earliest of their
  sent dates. Those are compared as the report shows them, with no regard to times or zones. A
  message that writes out a date takes no part in that: it's a copy if it writes that earliest date,
  and otherwise a different order with the same number, even if it was sent first.
- A message that says "immediately" and has no sent date that can be read is unreadable, even if a
  copy has one. Any other reason to refuse it is given first. The sent date is the `Date` header's,
  and never the `From ` line's.
- Lines that a mail program wrapped as `format=flowed` are joined before they're read.
- Labels ignore letter case. "Case number", "Order number", "Effective date" and "Supercedes" are
  accepted too. A label that appears twice makes the message unreadable.
- Case and order numbers ignore letter case and repeated spaces. They hold up to 100 ASCII letters,
  digits, spaces and `-./:_`, begin and end with a letter or a digit, and can't be "none".
- A `Supersedes` line that's blank or says "none" supersedes nothing. An order that supersedes
  nothing is unreadable if its subject or its other text has any form of "supersede", apart from a
  supersedeas or a superseding indictment, information or complaint. That charge must be among the
  next three words, with no "order", "judgment" or "sentence", or a plural of one, before it, even
  on another line. An order that supersedes itself is unreadable too.
- An order that supersedes nothing is also unreadable if its subject or a line of its unquoted plain
  text has the whole word "amends", "replaces", "corrects" or "vacates", or has "amended" or
  "corrected" with "order", "judgment" or "sentence" among the next two words, in any letter case.
  Words are counted both with and without a break at punctuation, so "Amended-order" and "Amended
  CR-7 order" both count. Any other reason to refuse the order is given first.
- If a `Supersedes` line names an order, any other unquoted line whose text before its first colon
  ends in the word "supersedes" or "supercedes" makes the message unreadable, as a repeated label.
  Any other reason to refuse the order is given first.
- The same goes for a `Concurrent with` line that names an order, and another line such as
  `Also concurrent with: 2`.
- A message is unreadable if its `Supersedes` or `Concurrent with` line seems to go on below: the
  next text, or any line directly below, up to an empty or labeled one, is just order numbers, or
  has a digit when the label's line is blank. A labeled line doesn't count, and only an order's own
  labels make one. A quoted line is passed over, and doesn't end the search.
- There, any word with a digit is a number, and "and", "order", "orders", "no" and "number" may
  stand beside it. Only spaces divide those words, so "SO-2" is one, and so is a phone number.
- A message begins at an unquoted `From ` line that has a time and a year or only an address, or
  that's followed by a mail header. The mailbox must begin with one of the first two kinds, which
  may come after a UTF-8 byte order mark.
- A message is unreadable if it's only HTML, its MIME structure or its text's encoding is damaged,
  or the mailbox ends in the middle of one of its lines. So is one with a stretch of HTML that has
  no plain version, and has a labeled line or speaks of superseding.
- An unreadable message names a case by a `Case` line in its plain text or its HTML, even one that's
  quoted, labeled "Case No." or has a note beside the number. Attached messages and text files are
  searched too, but not a PDF, an Outlook file, or messages that are encoded more than 10 deep.
- A message that holds no readable order also names each case whose number is in its subject, if any
  readable order in the mailbox has that case number, even a voided one. Letter case and repeated
  spaces are ignored. No letter or digit, of any alphabet, may come right before or after the
  number, so "CR-70" doesn't name CR-7, but "CR-7-A" does. A message gives a case one such `CHECK`.
- An order that only shares its number with a different one is readable for that rule, though it's
  listed as unreadable. Its case is known, and its subject names no other.
- By the rule for subjects, a `Case` line also names each case that has an order and whose number is
  in its value, or on the next line if it has none. That goes for the lines in an unreadable
  message, and in one that's attached to an order. A value that could be a case number names that
  case as well, so `Case: CR-7 - State v. Doe` lists both CR-7 and "CR-7 - STATE V. DOE".
- An attachment is a message if its type says so, or its name ends in `.eml` or `.msg`.
- The subject may be missing. So may the sent date, which is only shown, unless the order says
  "immediately". The sender isn't checked, and a message that's flagged as deleted is read like any
  other.
- A case gets a `CHECK` line if an unreadable message names it, one of its orders has a message
  attached, a message that's attached to another case's order names it, a correction names an order
  that wasn't found, two applied orders replace the same one, or an order is voided with no applied
  order in its place.
- An order replaces those that it supersedes, and all that they replace. If several pairs of applied
  orders replace the same order, the `CHECK` lines may name only some of the pairs.
- After those, a case gets a `CHECK` line for each name in a `Concurrent with` line that means no
  order, each order with more credit than days, and each that gives no credit but replaces an order
  of which any version did. Next is each order with no `Concurrent with` name that replaces an order
  of which any version had one, even a name that means no order. Then comes each order of one day or
  more, with no credit, whose effective date is later than that of any version of an order that it
  replaces, even if that order's term hadn't begun. A case also gets one if two orders with credit
  don't run together, even if one has no days to serve. All of these only concern applied orders,
  and each kind goes by the rows.
- Last comes a `CHECK` line for each message that holds an applied order or its copy, and whose
  subject or unquoted plain text has the whole word "credit" with no `Credit` line, or "concurrent"
  or "concurrently" with no `Concurrent with` line. A word ends at punctuation, so "non-concurrent"
  counts. A line that says "none", or a blank `Concurrent with` line, counts as a line.
