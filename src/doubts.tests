import ./calendar { Day }
import ./order { Order }

fn message(
  number: Str,
  supersedes: List<Text> = [],
  days: u32 = 10,
  effective: Day = 0,
  credit: u32 = 0,
  names: List<Text> = [],
) -> Message {
  order = Order {
    case_number: "A",
    effective,
    number,
    days,
    supersedes,
    concurrent_with: names,
    credit,
  }

  Message { content: :order(order) }
}

fn reasons(messages: [Message]) -> List<Text> {
  find(messages, ledger.account_for(messages)).map(found => found.reason.explain())
}

test "ordinary corrections raise no doubt" {
  expect reasons([message("1"), message("2", ["1"]), message("2", ["1"])]).is_empty()
  expect reasons([message("1"), message("2", ["1"]), message("3", ["1", "2"])]).is_empty()
}

test "an unreadable message casts doubt on the case that it names" {
  messages = [message("1"), Message { case_values: ["B"], content: :unreadable("why") }]
  expect find(messages, ledger.account_for(messages))
    == [Doubt { case_number: "B", reason: :unreadable(1) }]
  expect reasons(messages) == ["message 2 is about this case, but is unreadable"]
}

test "a disputed order casts doubt on its case, until it's superseded" {
  expect reasons([message("1"), message("1", days: 2)]).size == 2
  expect reasons([message("1"), message("1", days: 2), message("2", ["1"])]).is_empty()
}

test "a message that's attached to an order casts doubt on its case" {
  expect reasons([Message { ..message("1"), has_attached_message: true }])
    == ["message 1 has another message attached, which wasn't read"]
}

test "a correction of an order that isn't there raises a doubt" {
  expect reasons([message("1"), message("2", ["01"])])
    == ["order 2 supersedes order 01, which wasn't found"]
}

test "two corrections of one order raise a doubt, even if one is through another" {
  forked = [message("1"), message("2", ["1"]), message("3", ["1"])]
  expect reasons(forked) == ["orders 2 and 3 both replace order 1, and both are applied"]
  expect reasons([message("1"), message("2", ["1"]), message("3", ["1"]), message("4", ["2"])])
    == ["orders 3 and 4 both replace order 1, and both are applied"]
}

test "a doubt is given once, even if two chains of corrections lead to it" {
  forked = [message("1"), message("2", ["1"]), message("3", ["1"]), message("4", ["1"])]
  expect reasons(forked + [message("5", ["2", "3"])])
    == ["orders 4 and 5 both replace order 1, and both are applied"]
}

test "orders that supersede each other are doubted, until a third replaces them" {
  expect reasons([message("1", ["2"]), message("2", ["1"])]) == [
    "order 1 is voided, but no applied order replaces it",
    "order 2 is voided, but no applied order replaces it",
  ]
  expect reasons([message("1", ["2"]), message("2", ["1"]), message("3", ["1"])]).is_empty()
}

test "doubts about corrections go by order, and not by arrival" {
  messages = [message("1", ["8"]), message("2", ["9"]), message("3", ["4"]), message("4", ["3"])]
  expect reasons(each(copy messages[..], messages.reversed())) == [
    "order 1 supersedes order 8, which wasn't found",
    "order 2 supersedes order 9, which wasn't found",
    "order 3 is voided, but no applied order replaces it",
    "order 4 is voided, but no applied order replaces it",
  ]
}

// Some of these numbers begin, end or lie inside others.
const known: List<Text> = ["7", "A", "A-7", "A-77", "A 7", "7-A", "A-7-A", "7 A 7"]

table Piece | written: Str | means: Str | is_letter_or_digit: Bool {
  capital   | "A"          | "A"        | true
  small     | "a"          | "A"        | true
  digit     | "7"          | "7"        | true
  accented  | "é"          | "é"        | true
  dash      | "-"          | "-"        | false
  quote     | "“"          | "“"        | false
  space     | " "          | " "        | false
  spaces    | "\t\u{a0} "  | " "        | false
}

// Tries every run of the pieces.
fn spells_out(pieces: [Piece], number: Str) -> Bool {
  for start in 0..pieces.size {
    if pieces.get(start - 1)?.is_letter_or_digit == true { continue }
    var run = ""
    for at in start..pieces.size {
      if pieces[at].means != " " or not run.ends_with(" ") { run.add(pieces[at].means) }
      if run == number and pieces.get(at + 1)?.is_letter_or_digit != true { return true }
    }
  }

  false
}

test "a subject casts one doubt on each known case that it spells out, and on no other" (
  lines: List<List<Piece>>,
  position: u8,
) {
  for pieces in lines + [[:small, :dash, :digit, :dash, :capital, :spaces, :space, :digit]] {
    var messages = known.map(case_number => Message {
      content: :order(Order { case_number, effective: 0, number: "1", days: 1 }),
    })

    at = Size(Int(position) % (known.size + 1))
    subject = pieces.map(piece => piece.written).join("")
    messages.insert(at, Message { subject, content: :unreadable("why") })
    found = find(messages, ledger.account_for(messages))
    expect found.all(doubt => doubt.reason == :unreadable(at))
    expect found.map(doubt => copy doubt.case_number).sorted()
      == known.filter(number => spells_out(pieces, number)).sorted()
  }
}

test "a case whose only orders are voided or disputed can still be named by a subject" {
  scan = Message { subject: "Re: a", content: :unreadable("why") }
  orders = each([message("1", ["2"]), message("2", ["1"])], [message("1"), message("1", days: 2)])
  expect reasons(orders + [scan]).has("message 3 is about this case, but is unreadable")
}

test "doubts about names and credit come after the others, a kind at a time" {
  messages = [
    message("1", credit: 5),
    message("2", ["1"]),
    message("3", credit: 11, names: ["8", "9"]),
    message("4", ["7"], credit: 10, names: ["9"]),
  ]
  expect reasons(each(copy messages[..], messages.reversed())) == [
    "order 4 supersedes order 7, which wasn't found",
    "order 3 is concurrent with order 8, which can't be traced to one applied order",
    "order 3 is concurrent with order 9, which can't be traced to one applied order",
    "order 4 is concurrent with order 9, which can't be traced to one applied order",
    "order 3 has more credit than days",
    "order 2 gives no credit, but replaces an order that did",
    "credit is given on terms that don't run together",
  ]
}

test "only the applied order is doubted, however far back the credit or the name was" {
  expect reasons([message("1", credit: 99, names: ["9"]), message("2", ["1"]), message("3", ["2"])])
    == [
      "order 3 gives no credit, but replaces an order that did",
      "order 3 names no concurrent order, but replaces an order that did",
    ]
}

test "what corrections lose is listed a kind at a time, and each kind by the rows" {
  messages = [
    message("1", credit: 5, names: ["6"]),
    message("2", credit: 5, names: ["6"]),
    message("3", ["1"], days: 1, effective: 9),
    message("4", ["2"], days: 1, effective: 8),
    message("5", credit: 5),
    message("6", credit: 5),
  ]
  expect reasons(each(copy messages[..], messages.reversed())) == [
    "order 4 gives no credit, but replaces an order that did",
    "order 3 gives no credit, but replaces an order that did",
    "order 4 names no concurrent order, but replaces an order that did",
    "order 3 names no concurrent order, but replaces an order that did",
    "order 4 takes effect after an order that it replaces, but gives no credit",
    "order 3 takes effect after an order that it replaces, but gives no credit",
    "credit is given on terms that don't run together",
  ]
}

test "a restart goes by the earliest version that's replaced, even through a circle" {
  replaced = [
    message("1", ["2"], days: 1, effective: 5),
    message("1", days: 1, effective: 3),
    message("2", ["1"], days: 1, effective: 9),
  ]
  day = each(2, 3, 4, 10)
  found = reasons(replaced[..] + [message("3", ["2"], days: 1, effective: day)])
  expect found
    == if day > 3 {
      ["order 3 takes effect after an order that it replaces, but gives no credit"]
    } else {
      []
    }
}

test "credit raises a doubt unless every two terms that have it run together" {
  expect reasons([
    message("1"),
    message("2", credit: 5, names: ["1"]),
    message("3", credit: 5, names: ["1"]),
  ]).is_empty()
  expect reasons([
    message("1", credit: 5, names: ["2", "3"]),
    message("2", credit: 5),
    message("3", credit: 5),
  ]) == ["credit is given on terms that don't run together"]
}

test "prose about credit comes last, and counts in an applied order or a copy, but no other" {
  orders = [message("1"), message("2", ["1"], credit: 11), message("2", ["1"], credit: 11)]
  others = [message("3"), message("3", days: 2)]
  messages = (orders[..] + others).map(plain => Message { ..plain, has_unlabeled_terms: true })
  expect reasons(messages) == [
    "message 4 is about this case, but is unreadable",
    "message 5 is about this case, but is unreadable",
    "order 2 has more credit than days",
    "message 2 speaks of credit or concurrent terms, but has no line for it",
    "message 3 speaks of credit or concurrent terms, but has no line for it",
  ]
}

test "doubts about messages go by their positions, whatever their kinds" {
  forwarding = Message { ..message("1"), has_attached_message: true }
  scan = Message { subject: "Re: a", content: :unreadable("why") }
  expect reasons([forwarding, scan, message("1", days: 2)]) == [
    "message 1 is about this case, but is unreadable",
    "message 1 has another message attached, which wasn't read",
    "message 2 is about this case, but is unreadable",
    "message 3 is about this case, but is unreadable",
  ]
}

test "a number that two versions of an order both supersede is doubted once" {
  versions = [message("1", ["7", "8"]), message("1", ["7"], days: 2)]
  expect reasons(versions[..] + [message("2", ["1"]), message("3", ["1", "7", "8"])]) == [
    "order 1 supersedes order 7, which wasn't found",
    "order 1 supersedes order 8, which wasn't found",
    "order 3 supersedes order 7, which wasn't found",
    "order 3 supersedes order 8, which wasn't found",
    "orders 2 and 3 both replace order 8, and both are applied",
    "orders 2 and 3 both replace order 7, and both are applied",
    "orders 2 and 3 both replace order 1, and both are applied",
  ]
}
