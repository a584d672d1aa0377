// Finds the messages that extra/mbox runs together. It takes a separator of a form that it doesn't
// know, such as "From root", for a line of the message before.
import extra/mime

// "Date" isn't one of these, since an order's own text may well have such a line.
const mail_fields: List<Text> = ["from", "to", "subject", "message-id", "received", "content-type"]

// `stored` must still have its quoting, or a sender's ">From " would look like a separator.
pub fn messages_in(stored: [u8]) -> List<[u8]> {
  candidates = from_lines(stored)
  var messages = List<[u8]>(), start = 0
  for at, line in candidates {
    limit = candidates.get(at + 1)?.start else stored.size

    // Some programs don't quote a body's "From " lines, but only a separator has a header after it.
    header = mime.Headers.parse(stored[line.end..limit])
    if mail_fields.any(name => header.get(name) is not none) {
      messages.push(stored[start..line.start])
      start = line.end
    }
  }

  messages.push(stored[start..])
  messages
}

// `end` is where the next line starts.
type Line { start: Int, end: Int }

// A byte order mark is left where a second export was joined on to the first.
fn from_lines(stored: [u8]) -> List<Line> {
  var lines = List<Line>(), start = 0
  while stored[start..].find('\n') is some(size) {
    line = stored[start..start + size]
    end = start + size + 1
    if line.starts_with("From ") or line.starts_with("\u{feff}From ") {
      lines.push(Line { start, end })
    }

    start = end
  }

  lines
}
