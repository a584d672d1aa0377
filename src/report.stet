// Writes the report that the records officer reads.
import printf
import unicode
import ./calendar
import ./cases { Case }
import ./doubts
import ./ledger { Ledger }
import ./mail { Message }
import ./order { Order }
import ./replay { Term }
import ./sentence { Sentence }

pub data Report { text: Text, needs_review: Bool }

pub fn write(messages: [Message]) -> Report {
  accounts = ledger.account_for(messages)
  doubts_found = doubts.find(messages, accounts)
  var applied = 0, superseded = List<Text>(), unreadable = List<Text>()
  for at, outcome in accounts.outcomes {
    message = messages[at]
    match outcome {
      :applied => applied += 1
      :voided(order, by) => {
        superseded.push(entry(at, message, "{describe(order)} was voided by order {by}"))
      }
      :duplicate(order, first) => {
        superseded.push(entry(at, message, "{describe(order)} is a copy of message {first + 1}"))
      }
      :disputed(order) => {
        unreadable.push(
          entry(at, message, "{describe(order)} has the same number as a different order")
        )
      }
      :unreadable(reason) => unreadable.push(entry(at, message, reason))
    }
  }

  listed = cases.gather(accounts.terms, doubts_found)
  text = section("SENTENCES", listed.map(case => case_entry(case, accounts, messages)))
    + section("SUPERSEDED", superseded)
    + section("UNREADABLE", unreadable)
    + "{messages.size.with_noun("message", "messages")}: {applied.with_commas()} applied, "
    + "{superseded.size.with_commas()} superseded, {unreadable.size.with_commas()} unreadable\n"
  Report { text, needs_review: not unreadable.is_empty() or not doubts_found.is_empty() }
}

fn section(title: Str, entries: [Text]) -> Text {
  if entries.is_empty() { "" } else { "{title}\n\n{entries.join("\n")}\n" }
}

fn case_entry(case: Case, accounts: Ledger, messages: [Message]) -> Text {
  "Case {case.number}: {summary(case)}\n"
    + case.doubts.map(doubt => "  CHECK: {doubt.reason.explain()}\n").join("")
    + term_table(case.terms, accounts, messages)
}

fn summary(case: Case) -> Text {
  if case.terms.is_empty() { return "no order is applied" }

  Sentence { days, start, end } = case.sentence else return "no days to serve"
  between = end - start - days
  span = "{day_count(days)}, from {calendar.format(start)} to {calendar.format(end)}"
  if between == 0 { span } else { "{span}, not counting {day_count(between)} between terms" }
}

fn term_table(terms: [Term], accounts: Ledger, messages: [Message]) -> Text {
  if terms.is_empty() { return "" }

  var rows: List<List<Text>> = [["Start", "End", "Days", "Effective", "Order"]]
  for term in terms {
    at = accounts.first_message[term.order.id()]
    rows.push([
      calendar.format(term.start),
      calendar.format(term.end),
      Int(term.order.days).with_commas(),
      calendar.format(term.order.effective),
      "{term.order.number} (message {position(at, messages[at])})",
    ])
  }

  unicode.format_table(rows, [:left, :left, :right]).lines().map(line => "  {line}\n").join("")
}

// The subject and the explanation hold a sender's text, which mustn't forge lines of the report.
fn entry(at: Size, message: Message, explanation: Str) -> Text {
  subject = if message.subject.is_empty() { "(no subject)" } else { message.subject[..] }
  "Message {position(at, message)}: {printf.replace_control_chars(subject)}\n"
    + "  {printf.replace_control_chars(explanation)}\n"
}

fn position(at: Size, message: Message) -> Text {
  if message.sent is some(date) { "{at + 1}, sent {date}" } else { "{at + 1}" }
}

fn describe(order: Order) -> Text {
  "case {order.case_number}, order {order.number} "
    + "({day_count(order.days)}, effective {calendar.format(order.effective)})"
}

fn day_count(days: Int) -> Text { days.with_noun("day", "days") }
