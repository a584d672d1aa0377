import codec
import tasks
import ./report

pub const separator = "From court@example.org Mon Mar  2 09:00:00 2026\n"
pub const body = "Case: CR-7\nOrder: 2\nEffective: 1970-01-11\nTerm: 365\n"
pub const body_order = Order { case_number: "CR-7", effective: 10, number: "2", days: 365 }
pub const expected = Gist.order(body_order)
pub const html = "Content-Type: text/html\n\n<p>\n{body}</p>\n"

pub const alternatives = "Content-Type: multipart/alternative; boundary=b\n\n"
  + "--b\nContent-Type: text/plain\n\n{body}--b\n{html}--b--\n"

pub fn read_all(file: [u8]) -> List<Message> {
  var pieces = file.chunks(7).map(piece => copy piece).reversed()
  read_mailbox(() => pieces.pop())
}

// Returns a mailbox of one message, which has these parts one after another.
pub fn with_parts(parts: [Text]) -> Text {
  "{separator}Content-Type: multipart/mixed; boundary=m\n\n"
    + parts.map(part => "--m\n{part}\n").join("")
    + "--m--\n"
}

// A message's order, or else why it has none, and the numbers that its Case lines seem to give.
pub type Gist = order(Order) | unreadable(reason: Text, case_numbers: List<Text>)

pub fn contents(file: Str) -> List<Gist> {
  read_all(file).map(message => match message.content {
    :order(order) => Gist.order(order)
    :unreadable(reason) => Gist.unreadable(reason, mentions.case_numbers(message.case_values))
  })
}

test "a message gives its subject, its date and its order" {
  headers = "Subject: =?utf-8?Q?Pe=C3=B1a?=\nDate: Mon, 2 Mar 2026 23:30:00 -0800\n"
  message = Message { subject: "Peña", sent: time.Date.of(2026, 3, 2), content: :order(body_order) }
  file = "{separator}{headers}\n{body}"
  expect read_all(file) == [message]
  expect read_all(file.replace("\n", "\r\n")) == [message]
}

test "an order needs no subject or date" {
  expect read_all("{separator}Date: soon\n\n{body}") == [Message { content: :order(body_order) }]
}

test "the text may be encoded, or have an HTML version beside it" {
  message = each(
    "Content-Transfer-Encoding: base64\n\n{codec.base64(body)}\n",
    "Content-Transfer-Encoding: quoted-printable\n\n{body.replace("365", "3=\n65")}",
    copy alternatives,
  )
  expect contents("{separator}{message}") == [expected]
}

test "a line that the sender's mail program wrapped is read whole" {
  wrapped = body.replace("365", "365 \nmonths")
  expect contents("{separator}Content-Type: text/plain; format=flowed\n\n{wrapped}")
    == [:unreadable("its \"Term:\" line should give a whole number of days", ["CR-7"])]
}

test "where flowed text is wrapped makes no difference" (wraps: [Bool; 64], deletes_space: Bool) {
  text = "In this case: see below.\n> Term: 1 \nCase: CR 7\nOrder: 4\nEffective: 1970-01-11\n"
    + "Term: 365 days\nSupersedes: 1, 2, 3\n-- \nThe Court\n"
  var sent = ""
  for line in text.lines() {
    is_fixed = line.ends_with(" ")
    for at, byte in line.bytes {
      sent.push_char(Char(byte))
      if is_fixed or not wraps[(sent.size + at) % 64] { continue }

      // A space is put before a line that begins with one.
      stuffing = if line.bytes.get(at + 1) == ' ' { " " } else { "" }
      if deletes_space { sent.add(" \n{stuffing}") } else if byte == ' ' { sent.add("\n") }
    }

    sent.add("\n")
  }

  header = "Content-Type: text/plain; format=Flowed{if deletes_space { "; DelSp=Yes" } else { "" }}"
  supersedes: List<Text> = ["1", "2", "3"]
  order = Order { case_number: "CR 7", effective: 10, number: "4", days: 365, supersedes }
  expect contents("{separator}{header}\n\n{sent}") == [:order(order)]
}

test "text that isn't flowed isn't joined where a line ends in a space" {
  expect contents("{separator}To: clerk\n\n{body.replace("\n", " \n")}") == [expected]
}

test "an attached message is noticed, but isn't read" {
  mixed = alternatives
    .replace("alternative", "mixed")
    .replace(html, "Content-Type: message/rfc822\n\nTo: clerk\n\n{body}")
  expect read_all("{separator}{mixed}")
    == [Message { has_attached_message: true, case_values: ["CR-7"], content: :order(body_order) }]
}

test "any kind of attached message is noticed, and no other attachment is" {
  (kind, is_message) = each(
    ("message/global", true),
    ("application/vnd.ms-outlook", true),
    ("application/octet-stream; name=Order.MSG", true),
    ("application/pdf", false),
    ("application/octet-stream; name=msg.pdf", false),
  )
  file = with_parts(["\n{body}", "Content-Type: {kind}\n\nTo: clerk\n\nTerm: 1"])
  expect read_all(file)
    == [Message { has_attached_message: is_message, content: :order(body_order) }]
}

test "an order's lines may be in several parts of the text" {
  expect contents(with_parts(body.lines().map(line => "\n{line}"))) == [expected]
  expect contents(with_parts(["\nCase: CR-7", "\nOrder: 2"]))
    == [:unreadable("it has no \"Effective:\" line", ["CR-7"])]
}

test "an order isn't applied without the part of it that's in HTML" {
  file = with_parts(["\n{body}", "Content-Type: text/html\n\n<p>Supersedes: 1</p>"])
  expect contents(file) == [:unreadable("part of its order is only in HTML", ["CR-7"])]
}

test "an order isn't applied without a credit that's only in HTML" {
  file = with_parts(["\n{body}", "Content-Type: text/html\n\n<p>Credit: 10</p>"])
  expect contents(file) == [:unreadable("part of its order is only in HTML", ["CR-7"])]
}

test "whichever lines are in HTML, a correction is read whole or is unreadable" (
  is_html: [Bool; 6],
  is_prose: Bool,
) {
  correction = if is_prose { "This supersedes order 1." } else { "Supersedes: 1" }
  lines = "{body}{correction}\nThis message is confidential.".lines()
  parts = List.filled_by(lines.size, at => {
    if is_html[at] { "Content-Type: text/html\n\n<p>{lines[at]}</p>" } else { "\n{lines[at]}" }
  })

  if is_prose or is_html[..5].has(true) {
    expect contents(with_parts(parts)) is [:unreadable(_, ["CR-7"])]
  } else {
    expect contents(with_parts(parts)) is [:order(Order { supersedes: ["1"], .. })]
  }
}

test "a message that's flagged as deleted is read like any other" {
  expect contents("{separator}X-Status: D\n\n{body}") == [expected]
}

test "a message that can't be read keeps its place, and says why" {
  (message, reason) = each(
    ("Subject: Lunch\n\nNoon?\n", "it has no \"Case:\" line"),
    (html, "it has no plain-text body"),
    ("Content-Transfer-Encoding: rot13\n\n{body}", "its text can't be decoded: "),
    (alternatives.replace("--b--\n", ""), "it's damaged: "),
    ("", "it's cut off"),
  )
  good = "{separator}To: clerk\n\n{body}\n"
  [first, :unreadable(given, _), last] = contents("{good}{separator}{message}\n{good}") else {
    panic("the second of three is unreadable")
  }

  expect first == expected and last == expected
  expect given.starts_with(reason)
}

test "an export that stops inside a term doesn't shorten it" {
  expect contents("{separator}To: clerk\n\n{body.trim_suffix("5\n")}")
    == [:unreadable("it's cut off", ["CR-7"])]
}

test "a Content-Length can't hide the next message" {
  rest = "Hello\n\n{separator}To: clerk\n\n{body}"
  expect contents("{separator}Content-Length: {rest.size}\n\n{rest}\n").get(1) == expected
}

test "a separator without a time doesn't hide its message in the one before" {
  field = each("From", "To", "Subject", "Message-ID", "Received", "Content-Type")
  file = "{separator}{alternatives}\nFrom MAILER-DAEMON\n{field}: x\n\n{body}"
  expect contents(file) == [expected, expected]
}

test "the mailbox's own quoting doesn't make a line a reply's quotation" {
  expect contents("{separator}To: clerk\n\n{body}>From today, this supersedes order 1.\n")
    is [:unreadable(_, ["CR-7"])]
}

test "a file that fails partway gives no messages, since a correction could be among the rest" {
  var unread: List<u8>? = "{separator}To: clerk\n\n{body}\n".repeat(2).into_bytes()
  expect read_mailbox(() => unread.take() else fail io.error("in", :denied)) fails io.Error {
    reason: :denied,
    ..,
  }
}

expect read_all("").is_empty()
expect read_all(body) fails mbox.FormatError {}

test "every message is found, whatever it holds and however the file is cut into pieces" (
  texts: List<(Text, Bool)>,
  piece_size: u8,
) {
  var file = List<u8>()
  for at, (text, quotes_separator) in texts {
    rest = if quotes_separator { "{separator}{text}" } else { text }
    mbox.write(mbox.Message { bytes: concat(["Subject: {at}\n\n{rest}\n"]) }, edit file)
  }

  var pieces = file.chunks(Int(piece_size) + 1).map(piece => copy piece).reversed()
  expect read_mailbox(() => pieces.pop()).map(message => copy message.subject)
    == List.filled_by(texts.size, at => "{at}")
}

table Exporter | separator: Str {
  dated        | "From court@example.org Mon Mar  2 09:00:00 2026"
  no_time      | "From court@example.org Mon Mar  2 2026"
  no_year      | "From court@example.org Mon Mar  2 09:00"
  local_user   | "From root"
  marked       | "\u{feff}From court@example.org Mon Mar  2 09:00:00 2026"
}

type Layout = plain | multipart | chatter | quoting_a_mailbox | unquoted_prose

fn Layout.message(self) -> Text {
  match self {
    :plain => "\n{body}"
    :multipart => alternatives
    :chatter => "\nNoon?\n"
    :quoting_a_mailbox => "\n{body}\n>From root\nFrom: judge@example.org\n\nHello\n"
    :unquoted_prose => "\nFrom the bench\nDate: today\n{body}\nFrom: the clerk\n"
  }
}

test "each message reads as it would alone, whatever wrote its separator" (
  stored: List<(Exporter, Layout, Bool)>,
  uses_crlf: Bool,
) {
  var file = "{separator}To: clerk\n\n{body}", alone = read_all(file)
  for at, (exporter, layout, has_blank_line) in stored {
    message = "Subject: {at}\nFrom: court@example.org\n{layout.message()}"
    file.add("{if has_blank_line { "\n" } else { "" }}{exporter.separator}\n{message}")
    [only] = read_all("{separator}{message}") else panic("it's one message")
    alone.push(only)
  }

  expect read_all(if uses_crlf { file.replace("\n", "\r\n") } else { file }) == alone
}

// Returns none if the file is refused. Its first pieces have these sizes, and the rest is one
// piece.
fn read_in_pieces(file: [u8], sizes: [Int]) -> List<Message>? {
  var pieces = List<List<u8>>(), rest = file
  for size in sizes + [file.size] {
    piece = rest.first_items(size)
    if not piece.is_empty() { pieces.insert(0, piece) }
    rest = rest[piece.size..]
  }

  read_mailbox(() => pieces.pop()) catch _ { return none }
}

test "a byte order mark changes nothing, whatever follows it and however it's cut into pieces" (
  first: Exporter,
  layouts: List<Layout>,
  sizes: List<u8>,
) {
  messages = layouts.map(layout => "Subject: \u{feff}Hello\n{layout.message()}").join(separator)
  start = first.separator.trim_prefix("\u{feff}")
  file = each("", "\n", "F", "{start}\n{messages}", "{separator}{messages}", copy messages)
  expect read_in_pieces("\u{feff}{file}", sizes.map(size => Int(size) % 5))
    == read_in_pieces(file, [])
}

test "part of a byte order mark isn't taken for one" {
  start = "\u{feff}".bytes[..each(1, 2)]
  rest = each("", "{separator}To: clerk\n\n{body}")
  expect read_all(concat([start, rest])) fails mbox.FormatError {}
}

// On a terminal, asking again would wait for a second Ctrl-D.
test "a file that's no longer than a byte order mark isn't read past its end" {
  var pieces: List<List<u8>?> = [none]
  if each(false, true) { pieces.push(copy "\u{feff}".bytes) }
  expect read_mailbox(() => pieces.pop() else panic("it has ended")).is_empty()
}

test "a damaged message is still one message" (position: u16, new_byte: u8?) {
  var message = copy alternatives.bytes
  index = Int(position) % message.size
  if new_byte is some(byte) { message[index] = byte } else { message.truncate(index) }
  count = tasks.isolated(
    limits: tasks.Limits { cpu: :total(1s), memory: 1 << 28 },
    () => read_all(concat([separator, message])).size,
  )
  expect count == 1
}

type Width = Int where 1 <= it <= 20_000
type Count = Int where 0 <= it <= 1000

test "memory stays in proportion to the mailbox, whichever of its parts are large" (
  widths: [Width; 4],
  targets: Count,
  copies: Count,
) {
  [case_number, number, target, subject] = widths.map(width => "A".repeat(width)) else panic("four")
  listed = List.filled_by(targets, at => ",{at}").join("")
  file = "{separator}Subject: {subject}\n\n{body.replace("CR-7", case_number)}".replace(
    "Order: 2",
    "Order: N{number}\nSupersedes: T{target}{listed}",
  )
    + "{separator}To: clerk\n\n{body}".repeat(copies)
    + "{separator}To: clerk\n\n{body.replace("Order: 2", "Order: N{number}\nSupersedes: 2")}"
  expect tasks.isolated(limits: tasks.Limits { memory: 4_000_000 + 100 * file.size }, () => {
    var unread: List<u8>? = copy file.bytes
    report.write(read_mailbox(() => unread.take())).text.size
  }) succeeds
}
