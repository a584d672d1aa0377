# Notes

## Open questions about the spec
None.

## Rules that must always hold
The exceptions are known limits of today's program, which README.md describes.

1. The order in which messages arrive changes no sentence, start or release, nor which cases have a
   `CHECK` line.
2. A voided order never adds days to any term.
3. An applied order's end date is its start date plus its term in days. It's served for exactly
   those days less its own credit, or for none if the credit is larger.
4. Every message ends up applied, superseded or reported as unreadable. None is dropped. The
   exception is a message that's joined on to an export with no final newline.
5. Nobody serves an order twice because it was sent twice.
6. A term starts as soon as its order is in effect and every term of its case that's being served
   runs together with it, and never before. No day counts toward two terms of a case unless their
   orders run together.
7. An effective date is never made up. It's the one that's written in the order, whenever that was
   sent, or for "immediately" the sent date of a message that holds that order. The exception is a
   message that's sent in a leap second at midnight, which is dated the next day.
8. An order that says it's a correction, in one of the ways below, is never applied as a new order.
   The exception is an export that's cut at the end of a line, or has an unquoted `From ` line.
9. If a message holds no readable order, and its subject or a `Case` line names a case that has an
   order, that case never looks final. The exceptions are a `Case` line that's missed after some
   HTML tags, and one in a message whose MIME boundary never appears.
10. Each `CHECK` line is true, and changes no date.
11. A run never exits with 0 if a message is unreadable or a case has a `CHECK` line.

## Other rules that a user would notice

### Reading a message
- A message begins at an unquoted `From ` line that has a time and a year or only an address, or
  that's followed by a mail header. The mailbox must begin with one of the first two kinds, which
  may come after a UTF-8 byte order mark.
- The subject may be missing. So may the sent date, which is only shown, unless the order says
  "immediately". It's the `Date` header's, and never the `From ` line's.
- An attachment is a message if its type says so, or its name ends in `.eml` or `.msg`.
- Lines that a mail program wrapped as `format=flowed` are joined before they're read.
- Labels ignore letter case. "Case number", "Order number", "Effective date" and "Supercedes" are
  accepted too.
- Case and order numbers ignore letter case and repeated spaces. They hold up to 100 ASCII letters,
  digits, spaces and `-./:_`, begin and end with a letter or a digit, and can't be "none".
- A term is from 0 to 4,294,967,295 days, in digits, and "days" is optional. A credit is written
  like a term, or as "none", and can't be blank. "None", 0 and no line at all are the same credit.
- A `Supersedes` or `Concurrent with` line that's blank or says "none" names nothing.

### Why an order is refused
The report gives the first of these reasons that applies.

1. The mailbox ends in the middle of one of the message's lines.
2. Its MIME structure is damaged.
3. It has no plain text.
4. A stretch of HTML that has no plain version has a labeled line, or speaks of superseding. The
   exception is a labeled line that's missed after some HTML tags.
5. Its text's encoding is damaged.
6. Its `Case`, `Order`, `Effective` or `Term` line, in that order, is missing, repeated or invalid.
7. Its `Supersedes` line is repeated or invalid.
8. It supersedes nothing, but speaks of superseding.
9. Its `Supersedes` list goes on below its line.
10. It supersedes itself.
11. Its `Concurrent with` line is repeated, is invalid, goes on below or has a second list, in that
    order.
12. Its `Credit` line is repeated or invalid.
13. It supersedes nothing, but speaks of correcting. Or its `Supersedes` line has a second list.
14. It says "immediately" and has no sent date that can be read, even if a copy has one.

Those reasons use these terms:
- An order **speaks of superseding** if its subject, or its unquoted text apart from the
  `Supersedes` line, has any form of "supersede" other than a supersedeas or a superseding
  indictment, information or complaint. That charge must be among the next three words, with no
  "order", "judgment" or "sentence", or a plural of one, before it, even on another line.
- It **speaks of correcting** if its subject or a line of its unquoted plain text has the whole word
  "amends", "replaces", "corrects" or "vacates", or has "amended" or "corrected" with "order",
  "judgment" or "sentence" among the next two words, in any letter case. Words are counted both with
  and without a break at punctuation, so "Amended-order" and "Amended CR-7 order" both count.
- A list **goes on below** if the next text, or any line directly below, up to an empty or labeled
  one, is just order numbers, or has a digit when the label's line is blank. A labeled line doesn't
  count, and only an order's own labels make one. A quoted line is passed over. Any word with a
  digit is a number, and "and", "order", "orders", "no" and "number" may stand beside it. Only
  spaces divide those words, so "SO-2" is one, and so is a phone number.
- A line that names an order **has a second list** if another unquoted line's text before its first
  colon ends in the same label, as in `Also concurrent with: 2`. That counts as a repeated label.

### Copies and corrections
- Of several copies of an order, the first in the mailbox is applied and the rest are listed as
  superseded. So a row may name a message that was sent after the one that gave the order its date.
- How an order's names are ordered or repeated doesn't make two copies differ. They're compared as
  written, and not by what they mean, so a name for the order itself does.
- The sent dates of copies that say "immediately" are compared as the report shows them, with no
  regard to times or zones. A message that writes out a date takes no part, even if it was sent
  first.
- If two messages give one order number different contents, neither is applied, and both are listed
  as unreadable until a correction supersedes that number. What either supersedes is still voided.
- A correction voids what it names in its own case, whichever has the earlier effective date, and
  voids it whole: days served under it only count if the correction's own `Credit` line gives them.
- An order replaces those that it supersedes, and all that they replace. So if a correction is
  itself superseded, the order that it voided doesn't come back. To restore a term, the court issues
  it again under a new number.
- Of several corrections of an order, the report names the first by effective date, then by number.

### Sentences
- A sentence is the whole of a case's applied terms, whatever today's date is. Days between terms
  are stated, and aren't counted in it.
- An order of 0 days can vacate another. A term with no days to serve waits its turn like any other,
  but holds up none, and doesn't move the first or last date of the case's sentence.
- In a `Concurrent with` line, a superseded number means the one applied order that replaces it,
  even if no readable order has that number. Any other number means the applied order that has it,
  or else none.

### Which cases a message names
- A message that holds no readable order names cases by its subject and its `Case` lines. One that
  holds an order names its own case, and others only by the `Case` lines of attached messages. That
  includes an order that's listed as unreadable because a different one has its number.
- A `Case` line may be in plain text or HTML, be quoted or be labeled "Case No.". Its value is on
  the next line if it has none. Attached messages and text files are searched too, but not a PDF, an
  Outlook file, or messages that are encoded more than 10 deep. Rule 9's exceptions apply here too.
- A subject or a value names each case whose number is in it, if any readable order has that case
  number, even a voided one. Letter case and repeated spaces are ignored. No letter or digit, of any
  alphabet, may come right before or after the number, so "CR-70" doesn't name CR-7, but "CR-7-A"
  does.
- A value that could be a case number, even with a note beside it, names that case whether or not it
  has an order. So `Case: CR-7 - State v. Doe` lists both CR-7 and "CR-7 - STATE V. DOE".

### `CHECK` lines
A case gets its lines in this order. Kinds 5 to 10 only concern applied orders, and go by the rows.

1. A message with no readable order names the case, or one of the case's orders is unreadable for
   sharing its number. Or an order that names the case has a message attached. These go by the
   messages' positions, and a message gives a case at most one line of each sort.
2. A correction names an order that wasn't found.
3. Two applied orders replace the same one. If several pairs do, only some may be named.
4. An order is voided with no applied order in its place.
5. A name in a `Concurrent with` line means no order.
6. An order has more credit than days.
7. An order gives no credit, but replaces one of which any version did.
8. An order has no `Concurrent with` name, but replaces one of which any version had one, even a
   name that means no order.
9. An order of one day or more gives no credit, and takes effect later than some version of one
   that it replaces, even if that order's term hadn't begun.
10. Two orders with credit don't run together, even if one has no days to serve.
11. A message holds an applied order or its copy, and its subject or unquoted plain text has the
    whole word "credit" with no `Credit` line, or "concurrent" or "concurrently" with no
    `Concurrent with` line. A word ends at punctuation, so "non-concurrent" counts. A line that says
    "none", or a blank `Concurrent with` line, counts as a line.
