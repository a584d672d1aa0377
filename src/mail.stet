// Reads a mailbox, keeping only the order and a few headers from each message.
import io
import streams
import system
import time
import zone
import extra/mbox
import extra/mime
import ./dating
import ./flowed
import ./mentions
import ./order { Order }
import ./salvage { is_html, rough_text }
import ./separators
import ./wording

// The date helps a person to find the message, and dates an order that says "immediately".
pub data Message {
  subject: Text = "",
  sent: time.Date? = none,
  has_attached_message: Bool = false,
  // its order speaks of credit or concurrent terms, with no line for it
  has_unlabeled_terms: Bool = false,
  is_immediate: Bool = false,  // its order says "immediately" in place of a date
  // The values of the Case lines anywhere in an unreadable message, or in an order's attached ones.
  // Which cases they name can't be told until the whole mailbox is read.
  case_values: List<Text> = [],
  content: Content,
}

pub type Content = order(Order) | unreadable(reason: Text)

// Whether a message holds an order that's effective on the day that the message was sent.
pub spec fn is_effective_as_sent(message: Message) -> Bool {
  message.content is :order(order)
    and message.sent is some(date)
    and order.effective == date.day_number()
}

type Unreadable { reason: Text }

const byte_order_mark = "\u{feff}"

// Returns every message, in the mailbox's order. `source` gives the next piece of the file.
pub fn read_mailbox(source: fn() -> List<u8>? fails io.Error) -> List<Message> {
  claim if succeeds { dating.date_copies returned result }

  // An order that says "immediately" has the sent date of a message that holds it.
  claim if succeeds {
    every message in result {
      if message.is_immediate {
        any first in result {
          first.content == message.content and is_effective_as_sent(first)
        }
      }
    }
  }

  var input = streams.Buffer.new()
  _ = input.fill(byte_order_mark.size, () => source())
  if input.buffered().starts_with(byte_order_mark) { input.skip(byte_order_mark.size) }

  var reader = mbox.Reader.new(), messages = List<Message>()
  reader.max_message_bytes = system.no_limit

  // A sender's wrong Content-Length could otherwise swallow the next message without a trace.
  reader.trusts_content_length = false
  reader.keeps_quoting = true
  while reader.next(() => input.next(() => source())) is some(stored) {
    invariant every message in messages {
      not message.is_immediate or is_effective_as_sent(message)
    }

    messages.append(separators.messages_in(stored.bytes).map(read_quoted_message))
  }

  dating.date_copies(messages)
}

// Undoes the mailbox's quoting. A line with more than one ">" is a reply's quotation either way.
fn read_quoted_message(bytes: [u8]) -> Message {
  claim if result.is_immediate { is_effective_as_sent(result) }

  // This saves copying a large message for nothing.
  if not bytes.contains("\n>From ") { return read_message(bytes) }
  read_message(bytes.replace("\n>From ", "\nFrom "))
}

fn read_message(bytes: [u8]) -> Message {
  claim if result.is_immediate { is_effective_as_sent(result) }
  claim if result.content is :order(order) {
    any wording.read(_, _, _) returned reading {
      reading.order == order and reading.is_immediate == result.is_immediate
    }
  }

  (root, flaws) = mime.parse(bytes, mime.Limits {})
  subject = root.headers.get_text("subject") else ""
  sent = sent_date(root.headers)
  has_attached_message = root.attachments().any(salvage.is_message)
  reading = {
    // In an export that stopped early, "Term: 365" may have become "Term: 36".
    if not bytes.ends_with("\n") { fail Unreadable { reason: "it's cut off" } }
    if flaws.first() is some(flaw) { fail Unreadable { reason: "it's damaged: {flaw}" } }
    wording.read(plain_text(root), subject, sent?.day_number())
  } catch e {
    reason = match e {
      Unreadable(unreadable) => copy unreadable.reason
      wording.Problem(problem) => problem.explain()
    }

    return Message {
      subject,
      sent,
      has_attached_message,
      case_values: mentions.case_values(salvage.whole_text(root)),
      content: :unreadable(reason),
    }
  }

  Message {
    subject,
    sent,
    has_attached_message,
    has_unlabeled_terms: reading.has_unlabeled_terms,
    is_immediate: reading.is_immediate,
    case_values: mentions.case_values(salvage.attached_text(root)),
    content: :order(take reading.order),
  }
}

fn plain_text(root: mime.Part) -> Text {
  parts = root.body_parts("text/plain")
  if parts.all(is_html) { fail Unreadable { reason: "it has no plain-text body" } }

  // HTML that's among these has no plain version. Often it's only a footer.
  if parts.any(part => is_html(part) and wording.has_part_of_order(rough_text(part))) {
    fail Unreadable { reason: "part of its order is only in HTML" }
  }

  var texts = List<Text>()
  for part in parts {
    if is_html(part) { continue }
    text = part.text_strict() catch e {
      fail Unreadable { reason: "its text can't be decoded: {e}" }
    }

    texts.push(flowed.unwrap(text, part.headers))
  }

  texts.join("\n")
}

// The date is the one on the sender's own calendar.
fn sent_date(headers: mime.Headers) -> time.Date? {
  (try zone.parse_email_date(try headers.get_text("date"))).local_time().date
}
