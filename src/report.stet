// Writes the report that the records officer reads.
import printf
import unicode
import ./calendar
import ./cases { Case }
import ./findings { calls_for_review }
import ./ledger { Ledger, Outcome }
import ./mail { Message }
import ./order { Order }
import ./replay { Term }
import ./sentence { Sentence }

pub data Report { text: Text, needs_review: Bool }

pub fn write(messages: [Message]) -> Report {
  claim result.needs_review == calls_for_review(messages, ledger.orders_in(messages))

  found = findings.examine(messages)
  accounts = found.accounts
  text = section("SENTENCES", found.cases.map(case => case_entry(case, accounts, messages)))
    + section(
      "SUPERSEDED",
      found.superseded.map(at => entry(at, messages[at], accounts.outcomes[at])),
    )
    + section(
      "UNREADABLE",
      found.unreadable.map(at => entry(at, messages[at], accounts.outcomes[at])),
    )
    + "{messages.size.with_noun("message", "messages")}: "
    + "{found.applied_count.with_commas()} applied, "
    + "{found.superseded.size.with_commas()} superseded, "
    + "{found.unreadable.size.with_commas()} unreadable\n"
  Report { text, needs_review: found.needs_review }
}

fn section(title: Str, entries: [Text]) -> Text {
  if entries.is_empty() { "" } else { "{title}\n\n{entries.join("\n")}\n" }
}

fn case_entry(case: Case, accounts: Ledger, messages: [Message]) -> Text {
  "Case {case.number}: {summary(case)}\n"
    + case.doubts.map(doubt => "  CHECK: {doubt.reason.explain()}\n").join("")
    + term_table(case.terms, accounts, messages)
}

fn summary(case: Case) -> Text {
  if case.terms.is_empty() { return "no order is applied" }

  Sentence { days, start, end } = case.sentence else return "no days to serve"
  between = end - start - days
  after_credit = if has_credit(case.terms) { " after credit" } else { "" }
  span = "{day_count(days)}{after_credit}, from {calendar.format(start)} to {calendar.format(end)}"
  if between == 0 { span } else { "{span}, not counting {day_count(between)} between terms" }
}

fn has_credit(terms: [Term]) -> Bool { terms.any(term => term.order.credit > 0) }

fn term_table(terms: [Term], accounts: Ledger, messages: [Message]) -> Text {
  if terms.is_empty() { return "" }

  shows_credit = has_credit(terms)
  var headings: List<Text> = ["Start", "End", "Days"]
  if shows_credit { headings.append(["Credit", "Release"]) }
  var rows: List<List<Text>> = [headings + ["Effective", "Order"]]
  for term in terms {
    at = accounts.first_message[term.order.id()]
    var row: List<Text> = [
      calendar.format(term.start),
      calendar.format(term.end),
      Int(term.order.days).with_commas(),
    ]
    if shows_credit {
      row.push(Int(term.order.credit).with_commas())
      row.push(calendar.format(term.release))
    }

    row.push(calendar.format(term.order.effective))
    row.push("{term.order.number} (message {position(at, messages[at])}){concurrency_note(term)}")
    rows.push(row)
  }

  formatted =
    unicode.format_table(rows, [:left, :left, :right, if shows_credit { :right } else { :left }])
  formatted.lines().map(line => "  {line}\n").join("")
}

fn concurrency_note(term: Term) -> Text {
  if term.concurrent_with.is_empty() {
    ""
  } else {
    ", concurrent with {term.concurrent_with.join(", ")}"
  }
}

// The subject and the explanation hold a sender's text, which mustn't forge lines of the report.
fn entry(at: Size, message: Message, outcome: Outcome) -> Text {
  subject = if message.subject.is_empty() { "(no subject)" } else { message.subject[..] }
  "Message {position(at, message)}: {printf.replace_control_chars(subject)}\n"
    + "  {printf.replace_control_chars(explain(outcome))}\n"
}

fn explain(outcome: Outcome) -> Text {
  match outcome {
    :applied => panic("an applied order is only listed under its case")
    :voided(order, by) => "{describe(order)} was voided by order {by}"
    :duplicate(order, first) => "{describe(order)} is a copy of message {first + 1}"
    :disputed(order) => "{describe(order)} has the same number as a different order"
    :unreadable(reason) => reason
  }
}

fn position(at: Size, message: Message) -> Text {
  if message.sent is some(date) { "{at + 1}, sent {date}" } else { "{at + 1}" }
}

fn describe(order: Order) -> Text {
  "case {order.case_number}, order {order.number} "
    + "({day_count(order.days)}, effective {calendar.format(order.effective)})"
}

fn day_count(days: Int) -> Text { days.with_noun("day", "days") }
