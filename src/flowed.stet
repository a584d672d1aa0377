// Joins the lines that a mail program wrapped as format=flowed (RFC 3676), which extra/mime leaves
// as they are.
import extra/mime

// `text` is that of the part with these headers. Quoted lines stay wrapped.
pub fn unwrap(text: Str, headers: mime.Headers) -> Text {
  if not has_parameter(headers, "format", "flowed") { return text }

  deletes_space = has_parameter(headers, "delsp", "yes")
  var joined = ""
  for line in text.lines() {
    if line.starts_with(">") or line == signature_mark {
      // This ends a wrapped line, but mustn't add an empty one, which would seem to end a list.
      if not joined.is_empty() and not joined.ends_with("\n") { joined.add("\n") }
      joined.add("{line}\n")
      continue
    }

    // A space at the start is padding, and one at the end means that the line goes on.
    words = line.trim_prefix(" ")
    unmarked = words.strip_suffix(" ") else {
      joined.add("{words}\n")
      continue
    }

    joined.add(if deletes_space { unmarked } else { words })
  }

  joined
}

const signature_mark = "-- "

fn has_parameter(headers: mime.Headers, name: Str, value: Str) -> Bool {
  headers.param_lossy("content-type", name) is some(given) and given.equals_no_case_ascii(value)
}
