import codec
import tasks
import ./report

pub const separator = "From court@example.org Mon Mar  2 09:00:00 2026\n"
pub const body = "Case: CR-7\nOrder: 2\nEffective: 1970-01-11\nTerm: 365\n"
pub const body_order = Order { case_number: "CR-7", effective: 10, number: "2", days: 365 }
pub const expected = Gist.order(body_order)
const html = "Content-Type: text/html\n\n<p>\n{body}</p>\n"

const alternatives = "Content-Type: multipart/alternative; boundary=b\n\n"
  + "--b\nContent-Type: text/plain\n\n{body}--b\n{html}--b--\n"

pub fn read_all(file: [u8]) -> List<Message> {
  var pieces = file.chunks(7).map(piece => copy piece).reversed()
  read_mailbox(() => pieces.pop())
}

// Returns a mailbox of one message, which has these parts one after another.
fn with_parts(parts: [Text]) -> Text {
  "{separator}Content-Type: multipart/mixed; boundary=m\n\n"
    + parts.map(part => "--m\n{part}\n").join("")
    + "--m--\n"
}

// A message's order, or else why it has none, and the numbers that its Case lines seem to give.
pub type Gist = order(Order) | unreadable(reason: Text, case_numbers: List<Text>)

pub fn contents(file: Str) -> List<Gist> {
  read_all(file).map(message => match message.content {
    :order(order) => Gist.order(order)
    :unreadable(reason) => Gist.unreadable(reason, mentions.case_numbers(message.case_values))
  })
}

test "a message gives its subject, its date and its order" {
  headers = "Subject: =?utf-8?Q?Pe=C3=B1a?=\nDate: Mon, 2 Mar 2026 23:30:00 -0800\n"
  message = Message { subject: "Peña", sent: time.Date.of(2026, 3, 2), content: :order(body_order) }
  file = "{separator}{headers}\n{body}"
  expect read_all(file) == [message]
  expect read_all(file.replace("\n", "\r\n")) == [message]
}

test "an order needs no subject or date" {
  expect read_all("{separator}Date: soon\n\n{body}") == [Message { content: :order(body_order) }]
}

test "the text may be encoded, or have an HTML version beside it" {
  message = each(
    "Content-Transfer-Encoding: base64\n\n{codec.base64(body)}\n",
    "Content-Transfer-Encoding: quoted-printable\n\n{body.replace("365", "3=\n65")}",
    copy alternatives,
  )
  expect contents("{separator}{message}") == [expected]
}

test "a line that the sender's mail program wrapped is read whole" {
  wrapped = body.replace("365", "365 \nmonths")
  expect contents("{separator}Content-Type: text/plain; format=flowed\n\n{wrapped}")
    == [:unreadable("its \"Term:\" line should give a whole number of days", ["CR-7"])]
}

test "where flowed text is wrapped makes no difference" (wraps: [Bool; 64], deletes_space: Bool) {
  text = "In this case: see below.\n> Term: 1 \nCase: CR 7\nOrder: 4\nEffective: 1970-01-11\n"
    + "Term: 365 days\nSupersedes: 1, 2, 3\n-- \nThe Court\n"
  var sent = ""
  for line in text.lines() {
    is_fixed = line.ends_with(" ")
    for at, byte in line.bytes {
      sent.push_char(Char(byte))
      if is_fixed or not wraps[(sent.size + at) % 64] { continue }

      // A space is put before a line that begins with one.
      stuffing = if line.bytes.get(at + 1) == ' ' { " " } else { "" }
      if deletes_space { sent.add(" \n{stuffing}") } else if byte == ' ' { sent.add("\n") }
    }

    sent.add("\n")
  }

  header = "Content-Type: text/plain; format=Flowed{if deletes_space { "; DelSp=Yes" } else { "" }}"
  supersedes: List<Text> = ["1", "2", "3"]
  order = Order { case_number: "CR 7", effective: 10, number: "4", days: 365, supersedes }
  expect contents("{separator}{header}\n\n{sent}") == [:order(order)]
}

test "other text isn't joined at a space" {
  expect contents("{separator}To: clerk\n\n{body.replace("\n", " \n")}") == [expected]
}

test "an attached message is noticed, but isn't read" {
  mixed = alternatives
    .replace("alternative", "mixed")
    .replace(html, "Content-Type: message/rfc822\n\nTo: clerk\n\n{body}")
  expect read_all("{separator}{mixed}")
    == [Message { has_attached_message: true, case_values: ["CR-7"], content: :order(body_order) }]
}

test "any kind of attached message is noticed, and no other attachment is" {
  (kind, is_message) = each(
    ("message/global", true),
    ("application/vnd.ms-outlook", true),
    ("application/octet-stream; name=Order.MSG", true),
    ("application/pdf", false),
    ("application/octet-stream; name=msg.pdf", false),
  )
  file = with_parts(["\n{body}", "Content-Type: {kind}\n\nTo: clerk\n\nTerm: 1"])
  expect read_all(file)
    == [Message { has_attached_message: is_message, content: :order(body_order) }]
}

test "a correction that's forwarded as an attachment gets its case a CHECK line" {
  cover = each("Please see the attached.", body.replace("CR-7", "CR-8"))
  kind = each("message/rfc822", "application/octet-stream; name=order.eml")
  file = with_parts(["\n{cover}", "Content-Type: {kind}\n\nTo: clerk\n\n{body}Supersedes: 1"])
  expect report.write(read_all(file)).text.contains("Case CR-7: no order is applied\n  CHECK: ")
}

type Wrapper = inline | encoded | eml_file
type Wrappers = List<Wrapper> where 1 <= it.size <= 4

fn Wrapper.attach(self, message: Str) -> Text {
  encoded = "Content-Transfer-Encoding: base64\n\n{codec.base64(message)}"
  match self {
    :inline => "Content-Type: message/rfc822\n\n{message}"
    :encoded => "Content-Type: message/global\n{encoded}"
    :eml_file => "Content-Type: application/octet-stream; name=\"Fwd.EML\"\n{encoded}"
  }
}

test "however often and in whatever form a correction is forwarded, its case gets one CHECK line" (
  wrappers: Wrappers,
) {
  cover = each("See below.", copy body, body.replace("CR-7", "CR-8"))
  var message = each(
    "To: clerk\n\n{body}",
    copy html,
    "Content-Type: text/plain\nContent-Disposition: attachment; filename=order.txt\n\n{body}",
  )
  for at, wrapper in wrappers {
    message = "Content-Type: multipart/mixed; boundary=m{at}\n\n"
      + "--m{at}\n\n{cover}\n--m{at}\n{wrapper.attach(message)}\n--m{at}--\n"
  }

  written = report.write(read_all("{separator}{message}"))
  entry = written.text.split_text("\n\n").first_where(entry => entry.starts_with("Case CR-7: "))
  expect entry?.count("CHECK") == 1
  expect written.needs_review
}

test "an order's lines may be in several parts of the text" {
  expect contents(with_parts(body.lines().map(line => "\n{line}"))) == [expected]
  expect contents(with_parts(["\nCase: CR-7", "\nOrder: 2"]))
    == [:unreadable("it has no \"Effective:\" line", ["CR-7"])]
}

test "an order isn't applied without the part of it that's in HTML" {
  file = with_parts(["\n{body}", "Content-Type: text/html\n\n<p>Supersedes: 1</p>"])
  expect contents(file) == [:unreadable("part of its order is only in HTML", ["CR-7"])]
}

test "nor without a credit that's only in HTML" {
  file = with_parts(["\n{body}", "Content-Type: text/html\n\n<p>Credit: 10</p>"])
  expect contents(file) == [:unreadable("part of its order is only in HTML", ["CR-7"])]
}

test "whichever lines are in HTML, a correction is read whole or is unreadable" (
  is_html: [Bool; 6],
  is_prose: Bool,
) {
  correction = if is_prose { "This supersedes order 1." } else { "Supersedes: 1" }
  lines = "{body}{correction}\nThis message is confidential.".lines()
  parts = List.filled_by(lines.size, at => {
    if is_html[at] { "Content-Type: text/html\n\n<p>{lines[at]}</p>" } else { "\n{lines[at]}" }
  })

  if is_prose or is_html[..5].has(true) {
    expect contents(with_parts(parts)) is [:unreadable(_, ["CR-7"])]
  } else {
    expect contents(with_parts(parts)) is [:order(Order { supersedes: ["1"], .. })]
  }
}

test "a message that's flagged as deleted is read like any other" {
  expect contents("{separator}X-Status: D\n\n{body}") == [expected]
}

test "a message that can't be read keeps its place, and says why" {
  (message, reason) = each(
    ("Subject: Lunch\n\nNoon?\n", "it has no \"Case:\" line"),
    (html, "it has no plain-text body"),
    ("Content-Transfer-Encoding: rot13\n\n{body}", "its text can't be decoded: "),
    (alternatives.replace("--b--\n", ""), "it's damaged: "),
    ("", "it's cut off"),
  )
  good = "{separator}To: clerk\n\n{body}\n"
  [first, :unreadable(given, _), last] = contents("{good}{separator}{message}\n{good}") else {
    panic("the second of three is unreadable")
  }

  expect first == expected and last == expected
  expect given.starts_with(reason)
}

test "a message that's only HTML still names its case" {
  page = each(
    "<p>\n{body}</p>",
    "<html><body><div>Case: CR-7<br>Order: 2</div></body></html>",
    "<style>p \{ margin: 0 }</style><P><b>Case:</b>&nbsp;CR&#45;7<!-- x --></P><P>Order: 2</P>",
    "<table><tr><th>Case:</th><td>CR-7</td></tr><tr><th>Order:</th><td>2</td></tr></table>",
    "<p><span>Case:\r\nCR-7</span></p>",
    "<pre>Hello\nCase: CR-7\nRegards</pre>",
  )
  expect contents("{separator}Content-Type: text/html\n\n{page}\n")
    == [:unreadable("it has no plain-text body", ["CR-7"])]
}

test "so does one whose plain text only points to its HTML" {
  message = alternatives.replace("plain\n\n{body}", "plain\n\nSee the HTML.\n")
  expect contents("{separator}{message}") == [:unreadable("it has no \"Case:\" line", ["CR-7"])]
}

test "so does one that's only named in its plain text" {
  message = alternatives.replace(html, "Content-Type: text/html\n\nHello\n").replace("365", "long")
  expect contents("{separator}{message}") is [:unreadable(_, ["CR-7"])]
}

test "a case is still found if its line is wrapped, mistyped or quoted" {
  message = each(
    "Content-Type: text/html\n\n<p>Case: 2026 CF\n12<br>Order: 2</p>",
    "Content-Type: text/html\n\n<tr>\n<td>Case:</td>\n<td><p>2026&nbsp;CF 12</p></td></tr>",
    "To: clerk\n\n{body.replace("CR-7", "2026 CF 12 (amended)")}",
    "To: clerk\n\nThat should be 30 days.\n> Case: 2026 CF 12",
  )
  expect contents("{separator}{message}\n") is [:unreadable(_, ["2026 CF 12"])]
}

table Rendering | kind: Str | before: Str         | between: Str       | after: Str {
  typed         | "plain"   | "Dear clerk:\n"     | " "                | "\nRegards"
  quoted        | "plain"   | "> > "              | " "                | "\n> > Regards"
  bulleted      | "plain"   | " * "               | "\t"               | "\n * Regards"
  stacked       | "plain"   | ""                  | "\n\n"             | "\n\nRegards"
  paragraphs    | "html"    | "<p>Dear clerk:<p>" | "\n"               | "</p>\n<p>Regards"
  breaks        | "html"    | "Hello<br>\n<b>"    | "</b>&nbsp;"       | "<br>\nOrder: 2"
  cells         | "html"    | "<tr>\n<td>"        | "</td>\n<td>"      | "</td>\n</tr>Regards"
  boxed_cells   | "html"    | "<tr><td><p>"       | "</p></td><td><p>" | "</p></td></tr>Regards"
}

test "however a Case line is written and laid out, an unreadable message names that case" {
  label = each("Case:", "CASE\u{a0}NUMBER :", "*Case No.:*", "Case #:")
  number = each("2026 CF-12", "2026\u{a0}cf\u{2013}12", "2026 CF-\u{200b}12")
  note = each("", ".", " (amended)", ", Peña")
  rendering = each(Rendering.all)
  line = "{label}{rendering.between}{number}{note}"

  // HTML may be wrapped at any space.
  sent = if rendering.kind == "html" { line.replace(" ", each(" ", "\n")) } else { line }
  message = "Content-Type: text/{rendering.kind}\n\n{rendering.before}{sent}{rendering.after}\n"
  expect contents("{separator}{message}") is [:unreadable(_, ["2026 CF-12"])]
}

// What may stand on a Case line. CR-7, CR-8 and CR 9 have orders.
table Jotting | text: Str        | names: Str {
  seven       | "CR-7"           | "CR-7"
  eight       | "(cr-8)"         | "CR-8"
  nine        | "CR\u{a0} 9"     | "CR 9"
  suffixed    | "CR-7-A"         | "CR-7"
  longer      | "CR-70"          | ""
  prefixed    | "XCR-8"          | ""
  party       | "- State v. Doe" | ""
  remark      | "(amended)"      | ""
  number_sign | "No."            | ""
  conjunction | "and"            | ""
}

type Jottings = List<Jotting> where 1 <= it.size <= 4

// The places that are searched for a Case line.
type Spot = own_text | text_file | attached_to_note | attached_to_order

fn Spot.mailbox(self, message: Str) -> Text {
  match self {
    :own_text => "{separator}{message}"
    :text_file => with_parts(["\nSee below.", "Content-Disposition: attachment\n{message}"])
    :attached_to_note => with_parts(["\nSee below.", Wrapper.encoded.attach(message)])
    :attached_to_order => with_parts(["\n{body}", Wrapper.inline.attach(message)])
  }
}

test "whatever is beside it on a Case line, a known case gets one CHECK line, and no other does" (
  jottings: Jottings,
  rendering: Rendering,
  spot: Spot,
  is_first: Bool,
) {
  known = ["CR-7", "CR-8", "CR 9"]
  orders = known.map(number => "{separator}To: clerk\n\n{body.replace("CR-7", number)}\n").join("")
  line = "Case:{rendering.between}{jottings.map(jotting => jotting.text).join(" ")}"
  file = spot.mailbox(
    "Content-Type: text/{rendering.kind}\n\n{rendering.before}{line}{rendering.after}\n"
  )
  written = report.write(read_all(if is_first { file + orders } else { orders + file }))
  for number in known {
    is_named = jottings.any(jotting => jotting.names == number)
      or (spot is :attached_to_order and number == "CR-7")
    entry = written.text.split_text("\n\n").first_where(text => text.starts_with("Case {number}: "))
    expect entry?.count("CHECK") == if is_named { 1 } else { 0 }
  }
}

test "an export that stops inside a term doesn't shorten it" {
  expect contents("{separator}To: clerk\n\n{body.trim_suffix("5\n")}")
    == [:unreadable("it's cut off", ["CR-7"])]
}

test "a Content-Length can't hide the next message" {
  rest = "Hello\n\n{separator}To: clerk\n\n{body}"
  expect contents("{separator}Content-Length: {rest.size}\n\n{rest}\n").get(1) == expected
}

test "a separator without a time doesn't hide its message in the one before" {
  field = each("From", "To", "Subject", "Message-ID", "Received", "Content-Type")
  file = "{separator}{alternatives}\nFrom MAILER-DAEMON\n{field}: x\n\n{body}"
  expect contents(file) == [expected, expected]
}

test "the mailbox's own quoting doesn't make a line a reply's quotation" {
  expect contents("{separator}To: clerk\n\n{body}>From today, this supersedes order 1.\n")
    is [:unreadable(_, ["CR-7"])]
}

test "a file that fails partway gives no messages, since a correction could be among the rest" {
  var unread: List<u8>? = "{separator}To: clerk\n\n{body}\n".repeat(2).into_bytes()
  expect read_mailbox(() => unread.take() else fail io.error("in", :denied)) fails io.Error {
    reason: :denied,
    ..,
  }
}

expect read_all("").is_empty()
expect read_all(body) fails mbox.FormatError {}

test "every message is found, whatever it holds and however the file is cut into pieces" (
  texts: List<(Text, Bool)>,
  piece_size: u8,
) {
  var file = List<u8>()
  for at, (text, quotes_separator) in texts {
    rest = if quotes_separator { "{separator}{text}" } else { text }
    mbox.write(mbox.Message { bytes: concat(["Subject: {at}\n\n{rest}\n"]) }, edit file)
  }

  var pieces = file.chunks(Int(piece_size) + 1).map(piece => copy piece).reversed()
  expect read_mailbox(() => pieces.pop()).map(message => copy message.subject)
    == List.filled_by(texts.size, at => "{at}")
}

table Exporter | separator: Str {
  dated        | "From court@example.org Mon Mar  2 09:00:00 2026"
  no_time      | "From court@example.org Mon Mar  2 2026"
  no_year      | "From court@example.org Mon Mar  2 09:00"
  local_user   | "From root"
  marked       | "\u{feff}From court@example.org Mon Mar  2 09:00:00 2026"
}

type Layout = plain | multipart | chatter | quoting_a_mailbox | unquoted_prose

fn Layout.message(self) -> Text {
  match self {
    :plain => "\n{body}"
    :multipart => alternatives
    :chatter => "\nNoon?\n"
    :quoting_a_mailbox => "\n{body}\n>From root\nFrom: judge@example.org\n\nHello\n"
    :unquoted_prose => "\nFrom the bench\nDate: today\n{body}\nFrom: the clerk\n"
  }
}

test "each message reads as it would alone, whatever wrote its separator" (
  stored: List<(Exporter, Layout, Bool)>,
  uses_crlf: Bool,
) {
  var file = "{separator}To: clerk\n\n{body}", alone = read_all(file)
  for at, (exporter, layout, has_blank_line) in stored {
    message = "Subject: {at}\nFrom: court@example.org\n{layout.message()}"
    file.add("{if has_blank_line { "\n" } else { "" }}{exporter.separator}\n{message}")
    [only] = read_all("{separator}{message}") else panic("it's one message")
    alone.push(only)
  }

  expect read_all(if uses_crlf { file.replace("\n", "\r\n") } else { file }) == alone
}

// Returns none if the file is refused. Its first pieces have these sizes, and the rest is one
// piece.
fn read_in_pieces(file: [u8], sizes: [Int]) -> List<Message>? {
  var pieces = List<List<u8>>(), rest = file
  for size in sizes + [file.size] {
    piece = rest.first_items(size)
    if not piece.is_empty() { pieces.insert(0, piece) }
    rest = rest[piece.size..]
  }

  read_mailbox(() => pieces.pop()) catch _ { return none }
}

test "a byte order mark changes nothing, whatever follows it and however it's cut into pieces" (
  first: Exporter,
  layouts: List<Layout>,
  sizes: List<u8>,
) {
  messages = layouts.map(layout => "Subject: \u{feff}Hello\n{layout.message()}").join(separator)
  start = first.separator.trim_prefix("\u{feff}")
  file = each("", "\n", "F", "{start}\n{messages}", "{separator}{messages}", copy messages)
  expect read_in_pieces("\u{feff}{file}", sizes.map(size => Int(size) % 5))
    == read_in_pieces(file, [])
}

test "part of a byte order mark isn't taken for one" {
  start = "\u{feff}".bytes[..each(1, 2)]
  rest = each("", "{separator}To: clerk\n\n{body}")
  expect read_all(concat([start, rest])) fails mbox.FormatError {}
}

test "a damaged message is still one message" (position: u16, new_byte: u8?) {
  var message = copy alternatives.bytes
  index = Int(position) % message.size
  if new_byte is some(byte) { message[index] = byte } else { message.truncate(index) }
  count = tasks.isolated(
    limits: tasks.Limits { cpu: :total(1s), memory: 1 << 28 },
    () => read_all(concat([separator, message])).size,
  )
  expect count == 1
}

type Width = Int where 1 <= it <= 20_000
type Count = Int where 0 <= it <= 1000

test "memory stays in proportion to the mailbox, whichever of its parts are large" (
  widths: [Width; 4],
  targets: Count,
  copies: Count,
) {
  [case_number, number, target, subject] = widths.map(width => "A".repeat(width)) else panic("four")
  listed = List.filled_by(targets, at => ",{at}").join("")
  file = "{separator}Subject: {subject}\n\n{body.replace("CR-7", case_number)}".replace(
    "Order: 2",
    "Order: N{number}\nSupersedes: T{target}{listed}",
  )
    + "{separator}To: clerk\n\n{body}".repeat(copies)
    + "{separator}To: clerk\n\n{body.replace("Order: 2", "Order: N{number}\nSupersedes: 2")}"
  expect tasks.isolated(limits: tasks.Limits { memory: 4_000_000 + 100 * file.size }, () => {
    var unread: List<u8>? = copy file.bytes
    report.write(read_mailbox(() => unread.take())).text.size
  }) succeeds
}

// On a terminal, asking again would wait for a second Ctrl-D.
test "a file that's no longer than a byte order mark isn't read past its end" {
  var pieces: List<List<u8>?> = [none]
  if each(false, true) { pieces.push(copy "\u{feff}".bytes) }
  expect read_mailbox(() => pieces.pop() else panic("it has ended")).is_empty()
}
