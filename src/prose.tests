// Tries the rules about an order's wording, on whole messages.
import ./mail { Gist, body, body_order, contents, expected, read_all, separator }

// The kinds of word that decide whether a line says that its order is a correction.
table Role   | words: Str {
  verb       | "amends replaces corrects vacates"
  participle | "amended corrected"
  noun       | "order judgment sentence"
  other      | "the 1 CR-7 court's amend correct corrections unamended orders sentencing éamends"
}

type Place = subject | first_line | last_line | quotation

// Returns a mailbox of one order, which also says this.
fn saying(line: Str, place: Place, form_line: Str = "") -> Text {
  match place {
    :subject => "{separator}Subject: {line}\n\n{form_line}{body}"
    :first_line => "{separator}To: clerk\n\n{line}\n{form_line}{body}"
    :last_line => "{separator}To: clerk\n\n{form_line}{body}{line}\n"
    :quotation => "{separator}To: clerk\n\n{form_line}{body}> {line}\n"
  }
}

test "any line that says it's a correction gets an order refused, and no other line does" (
  picks: [u8; 4],
  gaps: [u8; 4],
  is_upper: Bool,
  place: Place,
  form: u8,
) {
  form_line = ["", "Supersedes:\n", "Supersedes: None\n", "Supersedes: 1\n"][Int(form) % 4]
  refused =
    Gist.unreadable("it seems to correct an order, but no \"Supersedes:\" line names one", ["CR-7"])
  otherwise = contents(saying("", place, form_line))
  expect otherwise is [:order(_)]
  for shape in 0..256 {
    roles = List.filled_by(4, at => Role.all[(shape >> (2 * at)) & 3])
    var line = "Re"
    for at, role in roles {
      words = role.words.words().list()
      line.add([" ", ": ", " - ", "\u{a0}", ",\t("][Int(gaps[at]) % 5])
      line.add(words[Int(picks[at]) % words.size])
    }

    says_so = roles is [:participle, _, :noun, _] | [_, :participle, _, :noun]
      or roles.has(:verb)
      or [0, 1, 2].any(at => roles[at] is :participle and roles[at + 1] is :noun)
    is_refused = says_so and place is not :quotation and not form_line.has('1')
    read = contents(saying(if is_upper { line.upper_ascii() } else { line }, place, form_line))
    expect read == if is_refused { [refused] } else { otherwise }
  }
}

// The kinds of word that may come after "superseding".
table Sequel | words: Str {
  ruling     | "order orders judgment judgments sentence sentences"
  charge     | "indictment indictments information complaint"
  other      | "on for felony 2 sentencing disorder"
}

test "\"superseding\" is only excused if a charge comes soon, and before any ruling" (
  picks: [u8; 4],
  gaps: [u8; 4],
  is_upper: Bool,
  place: Place,
) {
  refused = Gist.unreadable(
    "it speaks of superseding, but no \"Supersedes:\" line names an order",
    ["CR-7"],
  )
  breaks = if place is :first_line | :last_line { "\n\n(" } else { ", " }
  for shape in 0..81 {
    sequels = [1, 3, 9, 27].map(unit => Sequel.all[shape / unit % 3])
    var line = "A superseding"
    for at, sequel in sequels {
      words = sequel.words.words().list()
      line.add([" ", ". ", "-", breaks][Int(gaps[at]) % 4])
      line.add(words[Int(picks[at]) % words.size])
    }

    is_of_a_charge = sequels is [:charge, ..] | [:other, :charge, ..] | [:other, :other, :charge, _]
    read = contents(saying(if is_upper { line.upper_ascii() } else { line }, place))
    expect read == if is_of_a_charge or place is :quotation { [expected] } else { [refused] }
  }
}

test "a subject says as much about a correction as a line of the text does" {
  line = each(
    "Supersedes order 1",
    "Order 1 is SUPERCEDED",
    "In supersession of order 1",
    "Superseding order",
    "Amended order, which supersedes order 1",
    "On the superseding felony indictment",
    "Amended judgment on the superseding information",
    "Supersedeas bond",
  )
  form_line = each("", "Supersedes: none\n", "Supersedes: 1\n")
  expect contents(saying(line, :subject, form_line))
    == contents(saying(line, :last_line, form_line))
}

// The kinds of line that may come below a list of order numbers.
table Below | lines: Str {
  numbers   | "2|- 3, 4.|SO-2|and so-2,\u{a0}SO-3|Order number 2|Orders No. 2/A and 26CF_b|(no.2)"
  digits    | "Courtroom 4|SO-2 of March|Judge: Smith, room 4|2 or 3|SO 2"
  words     | "the following orders:|-----------|and|Order number|A|-- "
  empty     | "|\t|\u{a0}"
  quoted    | "> 2|>|> Term: 5"
  labeled   | "Credit: 0"
}

test "whatever comes below a list, an order is refused just when the list may go on" (
  picks: [u8; 3],
  is_concurrent: Bool,
  form: u8,
  is_flowed: Bool,
) {
  label = if is_concurrent { "Concurrent with:" } else { "Supersedes:" }
  listed = ["", " 1", " SO-1", " none"][Int(form) % 4]
  kind = if is_flowed { "text/plain; format=flowed" } else { "text/plain" }
  start = "{separator}Content-Type: {kind}\n\n{body}{label}{listed}\n"
  refused = Gist.unreadable(
    "its \"{label}\" line should give order numbers on that line, with commas between them",
    ["CR-7"],
  )
  otherwise = contents(start)
  expect otherwise is [:order(_)]
  for shape in 0..216 {
    kinds = [1, 6, 36].map(unit => Below.all[shape / unit % 6])
    if kinds.count(below => below is :labeled) > 1 { continue }

    var file = copy start, has_gap = false, has_text = false, has_ended = false, goes_on = false
    for at, below in kinds {
      lines = below.lines.split('|').list()
      file.add("{lines[Int(picks[at]) % lines.size]}\n")
      if below is :labeled { has_ended = true }
      if below is :empty { has_gap = true }
      if has_ended or below is :empty | :quoted or (has_gap and has_text) { continue }
      if below is :numbers or (below is :digits and listed == "") { goes_on = true }
      has_text = true
    }

    expect contents(file) == if goes_on { [refused] } else { otherwise }
  }
}

test "a whole word about credit or concurrency is noticed, unless it has its own line" {
  (line, needs) = each(
    ("With CREDIT.", "Credit"),
    ("Jail cre\u{ad}dit: 30 days", "Credit"),
    ("(Concurrent)", "Concurrent with"),
    ("Non-concurrent", "Concurrent with"),
    ("To run concurrently", "Concurrent with"),
    ("Credits, credited, discredit, credit2, écredit, concurrence, nonconcurrent", ""),
  )
  place = each(Place.all)
  label = each("Credit", "Concurrent with", "> Credit", "> Concurrent with", "Note")
  [message] = read_all(saying(line, place, "{label}: none\n")) else panic("there's one message")
  expect message.content == :order(body_order)
  expect message.has_unlabeled_terms == (needs != "" and needs != label and place != :quotation)
}
