# Reviews

## 2027-01-07, at 129f489

I ran the built program on about 120 mailboxes written by hand: ordinary prose that resembles what
it looks for, resends, replies, nested and attached messages, odd dates and encodings, exports that
were cut or joined, and the gaps that README.md and NOTES.md name. Its headlines and rows matched a
separate day-by-day model on 4,000 random cases with corrections, names, credit and "immediately".
It never crashed on 10,000 damaged mailboxes. 200,000 orders and a dozen huge messages each took
under 2 seconds. A link, a folder, a full disk and its own report as input were all handled rightly.

### Bugs, worst first

Unless it says otherwise, each order below is a message of its own, with the subject "Order" and the
lines `Case: CR-7`, `Order: …`, `Effective: 2026-03-01` and `Term: … days`.

**1. A "superseding order" is added to the sentence if "information" or "indictment" comes soon
after.**
- Input: order 1 gives 365 days. Order 2 gives 180, has no `Supersedes` line, and ends with
  `This is a superseding order. For information, call the clerk.` The same happens if it begins with
  the heading `SUPERSEDING ORDER`, a blank line and `Indictment: 26-114`, or if its subject is
  `Superseding judgment on Indictment 26-114`.
- Right: order 2 is unreadable, CR-7 has a `CHECK`, and the exit code is 1, as with that heading
  alone. NOTES.md excepts only "a superseding indictment, information or complaint", and here it's
  the order that supersedes. Its rule 8 says that this is never applied as a new order.
- Seen: `Case CR-7: 545 days`, no `CHECK`, exit code 0.

**2. A list that goes on below its line loses its end, if the numbers are like SO-2.**
- Input: orders SO-1 (365 days), SO-2 (90) and SO-3 (180). SO-3 ends with these two lines. The
  second may also be `and SO-2`.

      Supersedes: SO-1
                  SO-2

- Right: SO-3 is unreadable and CR-7 has a `CHECK`, as when the orders are 1, 2 and 3. NOTES.md says
  so whenever "the next text is just order numbers".
- Seen: `Case CR-7: 270 days`, no `CHECK`, exit code 0. SO-2 is still served, though the court
  voided it and meant 180 days.
- `Concurrent with` loses its second line in the same way. So does a blank `Supersedes:` or
  `Concurrent with:` line with the order number `A` below it: orders A (365) and B (180) give 545
  days, with exit code 0.

**3. A case looks final though an unreadable correction names it, if there's a note beside the
number.**
- Input: order 1 gives 365 days. Message 2 has `Content-Type: text/html` and this body:

      <p>Case: CR-7 - State v. Doe</p><p>Order: 2</p><p>Effective: 2026-03-01</p>
      <p>Term: 180 days</p><p>Supersedes: 1</p>

- Right: CR-7 has a `CHECK`. NOTES.md says that a `Case` line names its case even if it "has a note
  beside the number". `Case: CR-7 (amended)` does.
- Seen: `Case CR-7: 365 days` with no `CHECK`. That goes to a case that doesn't exist,
  `CR-7 - STATE V. DOE`. The exit code is 1.
- CR-7 is also missed in an unreadable message with `Case: CR-7 amended`, `Case: (amended) CR-7`,
  `Case: No. CR-7`, `Case: CR-7 and CR-8`, or `<td>Case: CR-7</td><td>Order: 2</td>`.

**4. A resend from another time zone moves an "immediately" order back a day.**
- Input: two copies of order 1, with `Effective: immediately` and 30 days. The first has
  `Date: Tue, 3 Mar 2026 00:30:00 +0000`. The second was sent 45 minutes later, with
  `Date: Mon, 2 Mar 2026 20:15:00 -0500`.
- Right: 2026-03-03 to 2026-04-02, as with the first alone. The ticket says that the order "takes
  its date from its first message", and message 1 is first both in time and in the mailbox.
  README.md says "Sending the order again doesn't move it". NOTES.md does say that zones are
  ignored, but that rule goes against both.
- Seen: `from 2026-03-02 to 2026-04-01`, no `CHECK`, exit code 0.

**5. A subject that's folded with a tab is garbled (minor).**
- Input: a message whose header has `Subject: Probation`, and then a line with a tab and `revoked`.
  That's a standard way to wrap a long subject.
- Right: `Probation revoked`.
- Seen: `Probation�revoked`, with U+FFFD. No date is affected.

### For the owner to decide

I saw each of these. Most are deliberate or already documented, but each could hurt someone.

A wrong or doubtful sentence, with no `CHECK` and exit code 0:
- **A correction that says "immediately" restarts the term.** Order 1 gives 365 days from January 1.
  On June 1, order 2 supersedes it with 365 days "immediately". The release moves from 2027-01-01 to
  2027-06-01, and the 151 days already served are lost. Should a correction that starts after its
  order did, and gives no credit, get a `CHECK`?
- **A name after the case number starts another case.** A readable order with
  `Case: CR-7 State v. Doe` is left out of CR-7's sentence. Likewise, order `01` isn't a copy of
  order `1`, so both are served.
- **A correction in other words is missed.** The subject "Correction" with "Order 1 is vacated" is
  added to order 1. So is "amended judgment" if a line break falls between the two words, and "This
  amends order 1" in a stretch of HTML.
- **A reply that withdraws an order is listed as its copy,** if it repeats the order below
  `-----Original Message-----` with no `>`, and says "entered in error and is vacated".
- **Text beside a labeled line is ignored:** "Order 2 is replaced too" after `Supersedes: 1`,
  `Additional credit: 20 days` after `Credit: 30 days`, and `Also concurrent with: 1` after
  `Concurrent with: none`. So are "time served" and "at the same time" with no line.
- **"Immediately" with "upon arrest" on the next line** starts on the sent date.
- **Any sent date is trusted.** One copy from a machine whose clock says 1970 moves an "immediately"
  order to 1970. If the export has only a resend, that dates it.
- **An export that's cut at the end of a line** can lose a `Supersedes` line. If one with no final
  newline is joined to another, the next message becomes part of its last. A base64 correction
  vanished that way, and wasn't counted.
- **Some attachments.** A named text file that's a message's first part, and is marked inline, is
  applied as its order. An attached mbox file that holds a correction isn't noticed.
- **Two different orders with one number** are both voided by a correction that may mean only one.

Exit code 1, but the case has no `CHECK`:
- An unreadable message names it only as `Case No. CR-7` with no colon, in the subject of an
  attached message, in a `.txt` file sent as `application/octet-stream`, or in its subject with an
  en dash.
- An unquoted "From 09:00 on 1 March 2026" splits a correction from its `Supersedes` line, so it's
  added to the order that it replaces.

### What's called proved

README.md called it proved that a written date is never changed by when its message was sent. The
claims cover reading the text, and dating the copies, but not all of the code between the two. In a
scratch copy, I had `read_quoted_message` replace written dates with sent dates, and `stet prove`
still passed all 187 claims. The committed program has no such fault. README.md now says which part
is proved.

## 2027-01-07, second review, at 6e8bfca

The code hasn't changed since the review above, so I looked where it didn't. I ran the built program
on over 200 mailboxes written by hand: unusual and damaged MIME structures, attachment names, HTML
layouts, other kinds of line break, odd `Date` headers, and more ways to lay out a list.

These were all handled rightly:
- 1,500 random mailboxes from Python's mail library, in eight charsets and three encodings, with LF
  or CRLF, each gave the same report as its plain form.
- An export that's cut in the middle of a line never exited with 0. One that was replaced during a
  run was read whole, and one that was emptied gave exit code 2.
- Digests, uuencoded `.eml` files and control characters in a subject.
- Messages nested 45 deep, 4,500 attached messages and a 59 MB thread each took about a second or
  less. A case of 500 orders that all name each other took 3 seconds, and one of 1,000 took 24.

### Bugs, worst first

Orders are written as in the review above, and order 1 gives 365 days.

**6. A correction is added to the sentence if any text comes between `Supersedes:` and its list.**
- Input: order 2 gives 90 days. Order 3 gives 180, and ends with these lines. The middle one may
  also be an underline, `-----------`.

      Supersedes:
      the following orders:
      1, 2

- Right: order 3 is unreadable, CR-7 has a `CHECK`, and the exit code is 1, as without the middle
  line. NOTES.md refuses a line that "seems to go on below", and README.md an order that names
  nothing on that line but says "supersedes". The court meant 180 days.
- Seen: `Case CR-7: 635 days`, no `CHECK`, exit code 0.
- `Concurrent with:` is lost in the same way. And `Supersedes: 1` loses order 2 if `and` and `2`
  follow on two lines, or if `Order number 2` does: 270 days, exit code 0. `and 2` and `Order 2` are
  rightly refused. Unlike bug 2, these all have plain numbers.

**7. A labeled line in HTML is missed after `<center>` and some other tags that end a line.**
- Input: order 1 is the plain part of a `multipart/mixed` message. Its second part is `text/html`:

      <center>Addendum</center>Credit: 120 days<br>

- Right: the message is unreadable and CR-7 has a `CHECK`, as with `<div>` in place of `<center>`.
  NOTES.md says so of any stretch of HTML that has no plain version and has a labeled line.
- Seen: `Case CR-7: 365 days`, with no credit, no `CHECK` and exit code 0.
- An HTML-only correction whose `Case: CR-7<br>` follows `<center>Superior Court</center>` leaves
  CR-7 with no `CHECK`, though the exit code is 1. So it does with `<address>`, with `<header>` and
  `<section>`, or with `<dt>Case:</dt><dd>CR-7</dd>` after another entry of a `<dl>`.

**8. A case looks final though a damaged correction has its `Case` line in plain text.**
- Input: order 1, and then a message with `Content-Type: multipart/mixed; boundary=x`. Its body is
  just the five lines of order 2, with `Supersedes: 1`, so the boundary never appears.
- Right: CR-7 has a `CHECK`, as it does when only the closing boundary is missing. NOTES.md says
  that an unreadable message names a case by a `Case` line in its plain text.
- Seen: `Case CR-7: 365 days` with no `CHECK`. The message is listed as damaged, and the exit code
  is 1.
- The same happens if the parts use another boundary, if the header names none, or if the order's
  part comes after a closing boundary.

**9. A style sheet in an HTML footer gets a good order refused (minor).**
- Input: order 1 is the plain part of a `multipart/mixed` message. Its second part is `text/html`:

      <style>
      .logo {
      order: 1;
      border: 0;
      }
      </style><p>Confidential.</p>

- Right: 365 days and exit code 0, as without `order: 1;`. A reader sees only "Confidential."
- Seen: `part of its order is only in HTML`, `Case CR-7: no order is applied`, exit code 1.

**10. An order that's sent in a leap second is dated the next day (minor).**
- Input: `Effective: immediately`, with `Date: Sat, 31 Dec 2016 23:59:60 +0000`.
- Right: it starts on 2016-12-31, the day on the sender's calendar.
- Seen: it starts on 2017-01-01, and the row says `sent 2017-01-01`.

### For the owner to decide

I saw each of these, beyond those above. Most are deliberate or already documented.

A wrong or doubtful sentence, with no `CHECK` and exit code 0:
- **Anyone who can mail the clerk can void a sentence.** A stranger's order of 0 days with
  `Supersedes: 1` gives "no days to serve", and the report doesn't show who sent it. It does so even
  if the clerk has flagged it as deleted. A draft headed "PROPOSED, NOT SIGNED" is applied too.
- **A correction that drops `Concurrent with` lengthens the sentence.** Order 2 gives 300 days,
  concurrent with order 1. Order 3 cuts it to 290 and doesn't repeat that line. The sentence goes
  from 365 days to 655. Dropping credit gets a `CHECK`. Should this?
- **A mistyped `Supersedes` number voids an order that's issued later.** In March, order 2 says 3
  for 1, and gets a `CHECK`. In September a real order 3 gives 730 days. It's voided, order 1 is
  still served, and the `CHECK` disappears.
- **Order 10 goes before order 9, which can add days.** Orders 1 and 2 give 100 days each from March
  1. Order 3 gives 300 from June 9, concurrent with 2. That's 400 days, but 500 if the same orders
  are numbered 9, 10 and 11.
- **`Supersedes:` with "all earlier orders in this case" below it** is applied as a new order.
- **`Order: 1 amended` or `Order: 1 - Corrected`** is a new order, which is added to order 1. So is
  an order that's headed "AMENDED JUDGEMENT", with an E, or has "super-" and "sedes" on two lines.
- **Lines that change a term are ignored:** `Suspended: 150 days`, `Credits: 30 days`, and
  `Supersedes order: 2` after `Supersedes: 1`. `Term: 18` with "months" below it is 18 days.
- **A cut at the end of a line can shorten a term,** if the body is base64 or quoted-printable. 365
  days became 36, and 3. README.md warns only of a lost `Supersedes` line.
- **A correction that travels with another case's readable order is missed,** if it's quoted with
  `>`, or is a PDF and the subject names its case. A `winmail.dat` file gets no `CHECK` either.
- **A `Supersedes` line after an attached PDF is lost** if a mail server has made the rest of the
  text into an attachment, `ATT00001.txt`.
- **An empty input gives "0 messages",** as when the export that's piped in has failed.

Exit code 1, but the case has no `CHECK`:
- A correction has `Case: CR-07` for CR-7. Only CR-07 gets a `CHECK`, even with CR-7 in the subject.
- An unreadable correction's lines are numbered (`1. Case: CR-7`), end in U+2028 or a bare CR, or
  follow its header with no blank line.
