fn message(number: Str, effective: Str, days: u32, supersedes: List<Text> = []) -> Message {
  day = calendar.parse(effective) else panic("it's a date")
  Message { content: :order(Order { case_number: "A", effective: day, number, days, supersedes }) }
}

fn headline(messages: [Message]) -> Text { write(messages).text.lines()[2] }

test "days between terms aren't part of the sentence" {
  expect headline([message("1", "2028-02-28", 2), message("2", "2028-03-11", 1)])
    == "Case A: 3 days, from 2028-02-28 to 2028-03-12, not counting 10 days between terms"
}

test "an order of 0 days doesn't stretch the sentence" {
  orders = [
    message("1", "2026-01-01", 0),
    message("2", "2026-02-01", 1),
    message("3", "2026-03-01", 0),
  ]
  expect headline(orders) == "Case A: 1 day, from 2026-02-01 to 2026-02-02"
}

test "a sentence can be vacated" {
  expect headline([message("1", "2026-01-01", 30), message("2", "2026-01-01", 0, ["1"])])
    == "Case A: no days to serve"
}

test "the longest terms add up rightly, even from the last date that can be written" {
  longest = u32.max_value()
  expect headline([message("1", "9999-12-31", longest), message("2", "9999-12-31", longest)])
    == "Case A: 8,589,934,590 days, from 9999-12-31 to 23528442-02-06"
}

test "a long term's row has all of its days" {
  expect write([message("1", "2000-01-01", 146_097)]).text.lines()[4]
    == "  2000-01-01  2400-01-01  146,097  2000-01-01  1 (message 1)"
}

test "a case with credit shows it on every row, even if no day is left to serve" {
  order = Order { case_number: "A", effective: 0, number: "2", days: 30, credit: u32.max_value() }
  text = write([message("1", "1970-01-01", 0), Message { content: :order(order) }]).text
  expect text.contains("Case A: no days to serve\n")
  expect text.contains("""
      Start       End         Days         Credit  Release     Effective   Order
      1970-01-01  1970-01-01     0              0  1970-01-01  1970-01-01  1 (message 1)
      1970-01-01  1970-01-31    30  4,294,967,295  1970-01-01  1970-01-01  2 (message 2)
    """)
}

test "a row ends with the orders that its names mean" {
  order = Order {
    case_number: "A",
    effective: 0,
    number: "3",
    days: 1,
    concurrent_with: ["1", "2"],
  }

  others = [message("1", "2026-01-01", 1), message("4", "2026-01-01", 1, ["2"])]
  expect write(others + [Message { content: :order(order) }]).text
    .contains("  3 (message 3), concurrent with 1, 4\n")
}

test "a case is listed even if its only order is disputed" {
  report = write([message("1", "2026-01-01", 30), message("1", "2026-01-01", 60)])
  expect report.needs_review
  expect report.text.contains("Case A: no order is applied\n")
  expect report.text.ends_with("""
    UNREADABLE

    Message 1: (no subject)
      case A, order 1 (30 days, effective 2026-01-01) has the same number as a different order

    Message 2: (no subject)
      case A, order 1 (60 days, effective 2026-01-01) has the same number as a different order

    2 messages: 0 applied, 0 superseded, 2 unreadable

    """)
}

test "a copy is listed as superseded" {
  report = write([message("1", "2026-01-01", 30), message("1", "2026-01-01", 30)])
  expect not report.needs_review
  expect report.text.ends_with("""
    SUPERSEDED

    Message 2: (no subject)
      case A, order 1 (30 days, effective 2026-01-01) is a copy of message 1

    2 messages: 1 applied, 1 superseded, 0 unreadable

    """)
}

test "a sender's text can't add lines or terminal codes" {
  forged = Message { subject: "x\nCase B: 1 day", content: :unreadable("y\u{1b}[2J") }
  expect write([forged]).text.contains("Message 1: x\u{fffd}Case B: 1 day\n  y\u{fffd}[2J\n")
}

test "a doubt calls for review even if every message was read" {
  report = write([message("2", "2026-01-01", 1, ["1"])])
  expect report.needs_review
  expect report.text.lines()[3] == "  CHECK: order 2 supersedes order 1, which wasn't found"
}

test "an unreadable message calls for review even if it names no case" {
  report = write([message("1", "2026-01-01", 1), Message { content: :unreadable("why") }])
  expect report.needs_review
  expect not report.text.contains("CHECK")
}
