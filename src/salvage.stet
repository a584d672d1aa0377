// Gets what text it can from the parts of a message that aren't read as its order.
import extra/mime
import ./flowed
import ./markup

// Each encoded message is parsed afresh, so without a limit a deep nest would take quadratic time.
const max_encoded_depth = 10

// Returns the text of the body, of any text files that are attached, and of attached messages.
pub fn whole_text(root: mime.Part, encoded_depth: Int = 0) -> Text {
  // Both versions count, since the plain one may only say to look at the HTML.
  parts = root.body_parts("text/plain")
    + root.body_parts("text/html")
    + root.attachments().filter(is_text_file)
  "{parts.map(rough_text).join("\n")}\n{attached_text(root, encoded_depth)}"
}

// Returns the text of the messages that are attached to this one.
pub fn attached_text(root: mime.Part, encoded_depth: Int = 0) -> Text {
  var texts = List<Text>()
  for part in root.attachments() {
    if not is_message(part) { continue }
    if part.parts.first() is some(message) {
      texts.push(whole_text(message, encoded_depth))
    } else if encoded_depth < max_encoded_depth {
      bytes = part.decoded_body_lossy()
      texts.push(whole_text(mime.parse(bytes, mime.Limits {}).0, encoded_depth + 1))
    }
  }

  texts.join("\n")
}

pub fn rough_text(part: mime.Part) -> Text {
  text = part.text_lossy()
  if is_html(part) { markup.to_text(text) } else { flowed.unwrap(text, part.headers) }
}

pub fn is_html(part: mime.Part) -> Bool { part.headers.content_type() == "text/html" }

fn is_text_file(part: mime.Part) -> Bool {
  part.headers.content_type().starts_with("text/") and not is_message(part)
}

// A message that was saved and then attached is often known only by its file's name.
pub fn is_message(attachment: mime.Part) -> Bool {
  kind = attachment.headers.content_type()
  name = (attachment.headers.file_name() else "").lower_ascii()
  kind.starts_with("message/")
    or kind == "application/vnd.ms-outlook"
    or name.ends_with(".eml")
    or name.ends_with(".msg")
}
