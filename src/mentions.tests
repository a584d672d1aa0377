// Tries finding the cases that mail names when it isn't read as an order.
import codec
import ./mail { alternatives, body, contents, html, read_all, separator, with_parts }
import ./report

test "a message that's only HTML still names its case" {
  page = each(
    "<p>\n{body}</p>",
    "<html><body><div>Case: CR-7<br>Order: 2</div></body></html>",
    "<style>p \{ margin: 0 }</style><P><b>Case:</b>&nbsp;CR&#45;7<!-- x --></P><P>Order: 2</P>",
    "<table><tr><th>Case:</th><td>CR-7</td></tr><tr><th>Order:</th><td>2</td></tr></table>",
    "<p><span>Case:\r\nCR-7</span></p>",
    "<pre>Hello\nCase: CR-7\nRegards</pre>",
  )
  expect contents("{separator}Content-Type: text/html\n\n{page}\n")
    == [:unreadable("it has no plain-text body", ["CR-7"])]
}

test "a message whose plain text only points to its HTML still names its case" {
  message = alternatives.replace("plain\n\n{body}", "plain\n\nSee the HTML.\n")
  expect contents("{separator}{message}") == [:unreadable("it has no \"Case:\" line", ["CR-7"])]
}

test "an unreadable message names a case that's in its plain text but not its HTML" {
  message = alternatives.replace(html, "Content-Type: text/html\n\nHello\n").replace("365", "long")
  expect contents("{separator}{message}") is [:unreadable(_, ["CR-7"])]
}

test "a case is still found if its line is wrapped, mistyped or quoted" {
  message = each(
    "Content-Type: text/html\n\n<p>Case: 2026 CF\n12<br>Order: 2</p>",
    "Content-Type: text/html\n\n<tr>\n<td>Case:</td>\n<td><p>2026&nbsp;CF 12</p></td></tr>",
    "To: clerk\n\n{body.replace("CR-7", "2026 CF 12 (amended)")}",
    "To: clerk\n\nThat should be 30 days.\n> Case: 2026 CF 12",
  )
  expect contents("{separator}{message}\n") is [:unreadable(_, ["2026 CF 12"])]
}

table Rendering | kind: Str | before: Str         | between: Str       | after: Str {
  typed         | "plain"   | "Dear clerk:\n"     | " "                | "\nRegards"
  quoted        | "plain"   | "> > "              | " "                | "\n> > Regards"
  bulleted      | "plain"   | " * "               | "\t"               | "\n * Regards"
  stacked       | "plain"   | ""                  | "\n\n"             | "\n\nRegards"
  paragraphs    | "html"    | "<p>Dear clerk:<p>" | "\n"               | "</p>\n<p>Regards"
  breaks        | "html"    | "Hello<br>\n<b>"    | "</b>&nbsp;"       | "<br>\nOrder: 2"
  cells         | "html"    | "<tr>\n<td>"        | "</td>\n<td>"      | "</td>\n</tr>Regards"
  boxed_cells   | "html"    | "<tr><td><p>"       | "</p></td><td><p>" | "</p></td></tr>Regards"
}

test "however a Case line is written and laid out, an unreadable message names that case" {
  label = each("Case:", "CASE\u{a0}NUMBER :", "*Case No.:*", "Case #:")
  number = each("2026 CF-12", "2026\u{a0}cf\u{2013}12", "2026 CF-\u{200b}12")
  note = each("", ".", " (amended)", ", Peña")
  rendering = each(Rendering.all)
  line = "{label}{rendering.between}{number}{note}"

  // HTML may be wrapped at any space.
  sent = if rendering.kind == "html" { line.replace(" ", each(" ", "\n")) } else { line }
  message = "Content-Type: text/{rendering.kind}\n\n{rendering.before}{sent}{rendering.after}\n"
  expect contents("{separator}{message}") is [:unreadable(_, ["2026 CF-12"])]
}

test "a correction that's forwarded as an attachment gets its case a CHECK line" {
  cover = each("Please see the attached.", body.replace("CR-7", "CR-8"))
  kind = each("message/rfc822", "application/octet-stream; name=order.eml")
  file = with_parts(["\n{cover}", "Content-Type: {kind}\n\nTo: clerk\n\n{body}Supersedes: 1"])
  expect report.write(read_all(file)).text.contains("Case CR-7: no order is applied\n  CHECK: ")
}

type Wrapper = inline | encoded | eml_file
type Wrappers = List<Wrapper> where 1 <= it.size <= 4

fn Wrapper.attach(self, message: Str) -> Text {
  encoded = "Content-Transfer-Encoding: base64\n\n{codec.base64(message)}"
  match self {
    :inline => "Content-Type: message/rfc822\n\n{message}"
    :encoded => "Content-Type: message/global\n{encoded}"
    :eml_file => "Content-Type: application/octet-stream; name=\"Fwd.EML\"\n{encoded}"
  }
}

test "however often and in whatever form a correction is forwarded, its case gets one CHECK line" (
  wrappers: Wrappers,
) {
  cover = each("See below.", copy body, body.replace("CR-7", "CR-8"))
  var message = each(
    "To: clerk\n\n{body}",
    copy html,
    "Content-Type: text/plain\nContent-Disposition: attachment; filename=order.txt\n\n{body}",
  )
  for at, wrapper in wrappers {
    message = "Content-Type: multipart/mixed; boundary=m{at}\n\n"
      + "--m{at}\n\n{cover}\n--m{at}\n{wrapper.attach(message)}\n--m{at}--\n"
  }

  written = report.write(read_all("{separator}{message}"))
  entry = written.text.split_text("\n\n").first_where(entry => entry.starts_with("Case CR-7: "))
  expect entry?.count("CHECK") == 1
  expect written.needs_review
}

// What may stand on a Case line. CR-7, CR-8 and CR 9 have orders.
table Jotting | text: Str        | names: Str {
  seven       | "CR-7"           | "CR-7"
  eight       | "(cr-8)"         | "CR-8"
  nine        | "CR\u{a0} 9"     | "CR 9"
  suffixed    | "CR-7-A"         | "CR-7"
  longer      | "CR-70"          | ""
  prefixed    | "XCR-8"          | ""
  party       | "- State v. Doe" | ""
  remark      | "(amended)"      | ""
  number_sign | "No."            | ""
  conjunction | "and"            | ""
}

type Jottings = List<Jotting> where 1 <= it.size <= 4

// The places that are searched for a Case line.
type Spot = own_text | text_file | attached_to_note | attached_to_order

fn Spot.mailbox(self, message: Str) -> Text {
  match self {
    :own_text => "{separator}{message}"
    :text_file => with_parts(["\nSee below.", "Content-Disposition: attachment\n{message}"])
    :attached_to_note => with_parts(["\nSee below.", Wrapper.encoded.attach(message)])
    :attached_to_order => with_parts(["\n{body}", Wrapper.inline.attach(message)])
  }
}

test "whatever is beside it on a Case line, a known case gets one CHECK line, and no other does" (
  jottings: Jottings,
  rendering: Rendering,
  spot: Spot,
  is_first: Bool,
) {
  known = ["CR-7", "CR-8", "CR 9"]
  orders = known.map(number => "{separator}To: clerk\n\n{body.replace("CR-7", number)}\n").join("")
  line = "Case:{rendering.between}{jottings.map(jotting => jotting.text).join(" ")}"
  file = spot.mailbox(
    "Content-Type: text/{rendering.kind}\n\n{rendering.before}{line}{rendering.after}\n"
  )
  written = report.write(read_all(if is_first { file + orders } else { orders + file }))
  for number in known {
    is_named = jottings.any(jotting => jotting.names == number)
      or (spot is :attached_to_order and number == "CR-7")
    entry = written.text.split_text("\n\n").first_where(text => text.starts_with("Case {number}: "))
    expect entry?.count("CHECK") == if is_named { 1 } else { 0 }
  }
}
