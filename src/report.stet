// Writes the report that the records officer reads.
import printf
import unicode
import ./calendar
import ./doubts { Doubt }
import ./ledger { Ledger }
import ./mail { Message }
import ./order { Order }
import ./replay { Term }

pub data Report { text: Text, needs_review: Bool }

pub fn write(messages: [Message]) -> Report {
  accounts = ledger.account_for(messages)
  doubts_found = doubts.find(messages, accounts)
  var applied = 0, superseded = List<Text>(), unreadable = List<Text>()
  for at, outcome in accounts.outcomes {
    message = messages[at]
    match outcome {
      :applied => applied += 1
      :voided(order, by) => {
        superseded.push(entry(at, message, "{describe(order)} was voided by order {by}"))
      }
      :duplicate(order, first) => {
        superseded.push(entry(at, message, "{describe(order)} is a copy of message {first + 1}"))
      }
      :disputed(order) => {
        unreadable.push(
          entry(at, message, "{describe(order)} has the same number as a different order")
        )
      }
      :unreadable(reason) => unreadable.push(entry(at, message, reason))
    }
  }

  text = section("SENTENCES", sentences(messages, accounts, doubts_found))
    + section("SUPERSEDED", superseded)
    + section("UNREADABLE", unreadable)
    + "{messages.size.with_noun("message", "messages")}: {applied.with_commas()} applied, "
    + "{superseded.size.with_commas()} superseded, {unreadable.size.with_commas()} unreadable\n"
  Report { text, needs_review: not unreadable.is_empty() or not doubts_found.is_empty() }
}

fn section(title: Str, entries: [Text]) -> Text {
  if entries.is_empty() { "" } else { "{title}\n\n{entries.join("\n")}\n" }
}

// A case in which no order was applied always has a doubt, so it's listed too.
fn sentences(messages: [Message], accounts: Ledger, doubts_found: [Doubt]) -> List<Text> {
  terms_by_case = accounts.terms.group_by(term => copy term.order.case_number)
  doubts_by_case = doubts_found.group_by(doubt => copy doubt.case_number)
  case_numbers = Set.of(terms_by_case.keys() + doubts_by_case.keys()).keys().sorted()
  case_numbers.map(case_number => {
    terms = terms_by_case.get(case_number) else []
    checks = (doubts_by_case.get(case_number) else []).map(doubt => "  CHECK: {doubt.reason}\n")
    "Case {case_number}: {sentence(terms)}\n{checks.join("")}{term_table(terms, accounts, messages)}"
  })
}

fn sentence(terms: [Term]) -> Text {
  if terms.is_empty() { return "no order is applied" }

  // An order of 0 days mustn't make the sentence seem to start sooner or end later.
  served = terms.filter(term => term.order.days > 0)
  first = served.first() else return "no days to serve"
  end = served[served.size - 1].end
  days = served.sum(term => Int(term.order.days))
  between = end - first.start - days
  span = "{day_count(days)}, from {calendar.format(first.start)} to {calendar.format(end)}"
  if between == 0 { span } else { "{span}, not counting {day_count(between)} between terms" }
}

fn term_table(terms: [Term], accounts: Ledger, messages: [Message]) -> Text {
  if terms.is_empty() { return "" }

  var rows: List<List<Text>> = [["Start", "End", "Days", "Effective", "Order"]]
  for term in terms {
    at = accounts.first_message[term.order.id()]
    rows.push([
      calendar.format(term.start),
      calendar.format(term.end),
      Int(term.order.days).with_commas(),
      calendar.format(term.order.effective),
      "{term.order.number} (message {position(at, messages[at])})",
    ])
  }

  unicode.format_table(rows, [:left, :left, :right]).lines().map(line => "  {line}\n").join("")
}

// The subject and the explanation hold a sender's text, which mustn't forge lines of the report.
fn entry(at: Size, message: Message, explanation: Str) -> Text {
  subject = if message.subject.is_empty() { "(no subject)" } else { message.subject[..] }
  "Message {position(at, message)}: {printf.replace_control_chars(subject)}\n"
    + "  {printf.replace_control_chars(explanation)}\n"
}

fn position(at: Size, message: Message) -> Text {
  if message.sent is some(date) { "{at + 1}, sent {date}" } else { "{at + 1}" }
}

fn describe(order: Order) -> Text {
  "case {order.case_number}, order {order.number} "
    + "({day_count(order.days)}, effective {calendar.format(order.effective)})"
}

fn day_count(days: Int) -> Text { days.with_noun("day", "days") }
