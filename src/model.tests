// Compares the whole program, from a mailbox's text to the report's, with a model that serves each
// sentence a day at a time. The model calls none of the program's code.
import random
import time
import ./mail
import ./report { Report }

// The ranges are small so that orders often share a number, a date or a case. Order numbers cross
// from one digit to two, where comparing them as text gives another order.
type CaseNumber = Int where 1 <= it <= 2
type Number = Int where 7 <= it <= 12
type Offset = Int where 0 <= it <= 12
type Numbers = List<Number> where it.size <= 3

data Draft {
  case_number: CaseNumber,
  number: Number,
  effective: Offset,
  days: Offset,
  supersedes: Numbers,
  concurrent_with: Numbers = [],
  credit: Offset? = none,  // none if there's no line for it
}

// `forwarding` is an order with another message attached, and `html` is a case's unreadable one.
// A `scan` names its case only in its subject. A `wordy` order speaks of credit in its prose.
// Only two kinds have a sent date, and an `immediate` one says "immediately" in place of its date.
type Letter =
  | plain(Draft)
  | dated(Draft, sent: Offset)
  | immediate(Draft, sent: Offset?)
  | wordy(Draft)
  | forwarding(Draft)
  | html(CaseNumber)
  | scan(CaseNumber)
  | chatter

type Sent = new(Letter) | resent(earlier: u8) | resent_as_immediate(earlier: u8, sent: Offset)

// The days from here cross February 29.
fn date(offset: Int) -> Text {
  "{time.Date.of(2028, 2, 20)?.plus_days(offset) else panic("it's a date")}"
}

fn letters_of(sent: [Sent]) -> List<Letter> {
  var letters = List<Letter>()
  for item in sent {
    match item {
      :new(letter) => letters.push(letter)
      :resent(earlier) => if not letters.is_empty() {
        letters.push(letters[Int(earlier) % letters.size])
      }
      :resent_as_immediate(earlier, day) => if not letters.is_empty()
          and letters[Int(earlier) % letters.size].draft() is some(draft) {
        letters.push(:immediate(draft, day))
      }
    }
  }

  letters
}

fn mailbox(letters: [Letter]) -> Text {
  var text = ""
  for letter in letters {
    text.add("From court@example.org Mon Mar  2 09:00:00 2026\nSubject: {letter.subject()}\n")
    if letter.sent() is some(day) {
      text.add(
        "Date: {if day < 10 { "{20 + day} Feb" } else { "{day - 9} Mar" }} 2028 23:30 -0500\n"
      )
    }

    text.add(match letter {
      :plain(draft) | :dated(draft, _) => "\n{body(draft)}"
      :immediate(draft, _) => "\n{body(draft).replace(date(draft.effective), "immediately")}"
      :wordy(draft) => "\n{body(draft)}Give credit.\n\n"
      :forwarding(draft) => "Content-Type: multipart/mixed; boundary=b\n\n--b\n\n{body(draft)}"
        + "--b\nContent-Type: message/rfc822\n\nTo: clerk\n\nHello\n--b--\n\n"
      :html(case_number) => "Content-Type: text/html\n\n<p>Case: {case_number}<br>Regards</p>\n\n"
      :scan(_) | :chatter => "\nRegards\n\n"
    })
  }

  text
}

fn Letter.sent(self) -> Offset? {
  match self {
    :dated(_, day) => day
    :immediate(_, day) => day
    else => none
  }
}

fn position(letters: [Letter], at: Int) -> Text {
  if letters[at].sent() is some(day) { "{at + 1}, sent {date(day)}" } else { "{at + 1}" }
}

// An order's subject names the other case, which must make no difference if the order is readable.
fn Letter.case_in_subject(self) -> Int? {
  match self {
    :plain(draft) | :immediate(draft, _) => 3 - draft.case_number
    :html(case_number) | :scan(case_number) => case_number
    :dated(_, _) | :wordy(_) | :forwarding(_) | :chatter => none
  }
}

fn Letter.subject(self) -> Text {
  if @case_in_subject() is some(number) { "Case {number}" } else { "Hello" }
}

fn body(draft: Draft) -> Text {
  "Case: {draft.case_number}\nOrder: {draft.number}\n"
    + "Effective: {date(draft.effective)}\nTerm: {draft.days}\n"
    + list_line("Supersedes", draft.supersedes)
    + list_line("Concurrent with", draft.concurrent_with)
    + (if draft.credit is some(credit) { "Credit: {credit}\n" } else { "" })
    + "Regards\n\n"
}

fn list_line(label: Str, numbers: [Number]) -> Text {
  if numbers.is_empty() { "" } else { "{label}: {numbers.map(number => "{number}").join(", ")}\n" }
}

fn Letter.draft(self) -> Draft? {
  match self {
    :plain(draft) | :wordy(draft) | :forwarding(draft) => draft
    :dated(draft, _) | :immediate(draft, _) => draft
    :html(_) | :scan(_) | :chatter => none
  }
}

// Gives each letter that says "immediately" the first day on which its order was sent that way.
fn with_dates(letters: [Letter]) -> List<Letter> {
  letters.map(letter => {
    :immediate(draft, some(sent)) = letter else return copy letter
    for day in 0..sent {
      is_sent_then = letters.any(other => {
        other is :immediate(its, some(its_day))
          and its_day == day
          and Letter.plain(Draft { ..its, effective: draft.effective }).order() == letter.order()
      })

      if is_sent_then {
        return Letter.immediate(Draft { ..draft, effective: day }, sent)
      }
    }

    Letter.immediate(Draft { ..draft, effective: sent }, sent)
  })
}

// Returns the order that a letter holds, if it can be read.
fn Letter.order(self) -> Draft? {
  draft = try @draft()
  if draft.supersedes.has(draft.number) or self is :immediate(_, none) { return none }
  Draft {
    ..draft,
    supersedes: Set.of(draft.supersedes).keys().sorted(),
    concurrent_with: Set.of(draft.concurrent_with).keys().sorted(),
    credit: draft.days_credited(),
  }
}

fn Draft.days_credited(self) -> Offset { @credit else 0 }

fn Letter.case_number(self) -> Int? {
  if self is :html(case_number) { case_number } else { @draft()?.case_number }
}

fn Draft.rank(self) -> (Int, Text) { (@effective, "{@number}") }

fn orders_of(letters: [Letter], case_number: Int) -> List<Draft> {
  letters.filter_map(letter => letter.order()).filter(order => order.case_number == case_number)
}

type Fate = applied | superseded | unreadable

// Returns the message's fate, and the report's explanation of it.
fn fate(letters: [Letter], at: Int) -> (Fate, Text) {
  if letters[at] is :scan(_) | :chatter { return (:unreadable, "it has no \"Case:\" line") }
  if letters[at] is :html(_) { return (:unreadable, "it has no plain-text body") }
  if letters[at] is :immediate(draft, none) and not draft.supersedes.has(draft.number) {
    return (:unreadable, "it takes effect immediately, but has no sent date")
  }

  order = letters[at].order() else return (:unreadable, "it supersedes its own order number")
  it = "case {order.case_number}, order {order.number} "
    + "({order.days.with_noun("day", "days")}, effective {date(order.effective)})"
  peers = orders_of(letters, order.case_number)
  corrections = peers.filter(other => other.supersedes.has(order.number))
  if corrections.min_by(other => other.rank()) is some(earliest) {
    return (:superseded, "{it} was voided by order {earliest.number}")
  }

  if peers.any(other => other.number == order.number and other != order) {
    return (:unreadable, "{it} has the same number as a different order")
  }

  first = letters[..at].find_where(letter => letter.order() == order) else return (:applied, "")
  (:superseded, "{it} is a copy of message {first + 1}")
}

// Returns a case's applied orders and their positions, in the order in which they're served.
fn applied_in(letters: [Letter], case_number: Int) -> List<(Draft, Text)> {
  var applied = List<(Draft, Text)>()
  for at, letter in letters {
    if letter.order() is some(order)
        and order.case_number == case_number
        and fate(letters, at).0 is :applied {
      applied.push((order, position(letters, at)))
    }
  }

  applied.sorted_by(((order, _)) => order.rank())
}

// Returns the number of the applied order that a name means.
fn meaning(name: Number, applied: [Draft], peers: [Draft]) -> Number? {
  if applied.any(order => order.number == name) { return name }
  [only] = applied.filter(order => replaced_by(order, peers).has(name)) else return none
  only.number
}

// Returns an order's own number, those that its names mean, those that theirs mean, and so on.
fn led_to(order: Draft, applied: [Draft], peers: [Draft]) -> Set<Number> {
  var numbers = Set.of([order.number])
  for _ in applied {
    for other in applied {
      if numbers.has(other.number) {
        numbers.extend(other.concurrent_with.filter_map(name => meaning(name, applied, peers)))
      }
    }
  }

  numbers
}

// Returns each order's start and release, and the days on which anything is served.
fn serve(applied: [Draft], peers: [Draft]) -> (Map<Int, Int>, Map<Int, Int>, List<Int>) {
  reach = applied.map(order => led_to(order, applied, peers))
  var starts = Map<Int, Int>(), releases = Map<Int, Int>(), served = List<Int>()
  var days_left = Map<Int, Int>(), today = 0
  while releases.size < applied.size {
    next = List.filled_by(applied.size, at => at).first_where(at => {
      not starts.has(at)
        and applied[at].effective <= today
        and days_left.all((other, _) => reach[other].has_any(reach[at]))
    })

    if next is some(at) {
      starts[at] = today
      days_left[at] = applied[at].days - applied[at].days_credited()
    } else {
      if not days_left.is_empty() { served.push(today) }
      for at in days_left.keys() { days_left[at] -= 1 }
      today += 1
    }

    for at, left in days_left {
      if left <= 0 { releases[at] = today }
    }

    days_left.retain((_, left) => left > 0)
  }

  (starts, releases, served)
}

// Returns a case's headline and its table.
fn expected_sentence(listed: [(Draft, Text)], peers: [Draft]) -> (Text, List<Text>) {
  if listed.is_empty() { return ("no order is applied", []) }

  applied = listed.map(((order, _)) => copy order)
  (starts, releases, served) = serve(applied, peers)
  has_credit = applied.any(order => order.days_credited() > 0)
  var rows: List<Text> = [
    "Start End Days {if has_credit { "Credit Release " } else { "" }}Effective Order",
  ]
  for at, (order, message) in listed {
    meant = Set.of(order.concurrent_with.filter_map(name => meaning(name, applied, peers)))
    others = meant.keys().filter(number => number != order.number).map(number => "{number}")
    rows.push(
      "{date(starts[at])} {date(starts[at] + order.days)} {order.days} "
        + (if has_credit { "{order.days_credited()} {date(releases[at])} " } else { "" })
        + "{date(order.effective)} {order.number} (message {message})"
        + (if others.is_empty() { "" } else { ", concurrent with {others.sorted().join(", ")}" })
    )
  }

  (expected_headline(served, has_credit), rows)
}

fn expected_headline(served: [Int], has_credit: Bool) -> Text {
  first = served.first() else return "no days to serve"
  end = served[served.size - 1] + 1
  var free = 0
  for day in first..end {
    if not served.has(day) { free += 1 }
  }

  "{served.size.with_noun("day", "days")}{if has_credit { " after credit" } else { "" }}"
    + ", from {date(first)} to {date(end)}"
    + if free == 0 {
      ""
    } else {
      ", not counting {free.with_noun("day", "days")} between terms"
    }
}

// Returns the numbers that an order supersedes, those that they supersede, and so on.
fn replaced_by(order: Draft, peers: [Draft]) -> List<Number> {
  var numbers = Set.of(order.supersedes)
  for _ in peers {
    for peer in peers {
      if numbers.has(peer.number) { numbers.extend(peer.supersedes) }
    }
  }

  numbers.keys()
}

// Returns the CHECK lines that a case must have, and one for every way that it has an order that's
// replaced twice. The report needn't give all of the second kind.
fn expected_checks(letters: [Letter], case_number: Int) -> (List<Text>, List<Text>) {
  var checks = Set<Text>(), forks = List<Text>()
  peers = orders_of(letters, case_number)
  for at, letter in letters {
    if letter.order() is none and letter.case_in_subject() == case_number and not peers.is_empty() {
      checks.add("CHECK: message {at + 1} is about this case, but is unreadable")
    }

    if letter.case_number() != case_number { continue }
    if fate(letters, at).0 is :unreadable {
      checks.add("CHECK: message {at + 1} is about this case, but is unreadable")
    }

    if letter is :wordy(draft)
        and draft.credit is none
        and applied_in(letters, case_number).any(((order, _)) => order == letter.order()) {
      checks.add(
        "CHECK: message {at + 1} speaks of credit or concurrent terms, but has no line for it"
      )
    }

    if letter is :forwarding(_) and letter.order() is not none {
      checks.add("CHECK: message {at + 1} has another message attached, which wasn't read")
    }
  }

  applied =
    applied_in(letters, case_number).map(((order, _)) => (order.number, replaced_by(order, peers)))
  for order in peers {
    for number in order.supersedes {
      if not peers.any(other => other.number == number) {
        checks.add("CHECK: order {order.number} supersedes order {number}, which wasn't found")
      } else if not applied.any(((_, replaced)) => replaced.has(number)) {
        checks.add("CHECK: order {number} is voided, but no applied order replaces it")
      }
    }
  }

  for at, (second, replaced) in applied {
    for (first, also_replaced) in applied[..at] {
      for number in replaced.filter(number => also_replaced.has(number)) {
        forks.push(
          "CHECK: orders {first} and {second} both replace order {number}, and both are applied"
        )
      }
    }
  }

  checks.extend(
    checks_on_terms(applied_in(letters, case_number).map(((order, _)) => copy order), peers)
  )
  (checks.keys().sorted(), forks)
}

fn checks_on_terms(applied: [Draft], peers: [Draft]) -> List<Text> {
  var checks = List<Text>()
  for order in applied {
    it = "CHECK: order {order.number}"
    for name in order.concurrent_with {
      if meaning(name, applied, peers) is none {
        checks.push(
          "{it} is concurrent with order {name}, which can't be traced to one applied order"
        )
      }
    }

    if order.days_credited() > order.days { checks.push("{it} has more credit than days") }
    replaced = peers.filter(peer => replaced_by(order, peers).has(peer.number))
    if order.days_credited() == 0 and replaced.any(peer => peer.days_credited() > 0) {
      checks.push("{it} gives no credit, but replaces an order that did")
    }

    if order.concurrent_with.is_empty() and replaced.any(peer => peer.concurrent_with.size > 0) {
      checks.push("{it} names no concurrent order, but replaces an order that did")
    }

    is_later = replaced.any(peer => order.effective > peer.effective)
    if order.days >= 1 and order.days_credited() == 0 and is_later {
      checks.push("{it} takes effect after an order that it replaces, but gives no credit")
    }
  }

  reach =
    applied.filter(order => order.days_credited() > 0).map(order => led_to(order, applied, peers))
  if reach.any(a => reach.any(b => not a.has_any(b))) {
    checks.push("CHECK: credit is given on terms that don't run together")
  }

  checks
}

// Returns the report's lines, apart from its blank and CHECK lines.
fn expected_lines(letters: [Letter]) -> List<Text> {
  var lines = List<Text>()
  for case_number in 1..=2 {
    if not letters.any(letter => letter.case_number() == case_number) { continue }
    if lines.is_empty() { lines.push("SENTENCES") }
    (headline, rows) =
      expected_sentence(applied_in(letters, case_number), orders_of(letters, case_number))
    lines.push("Case {case_number}: {headline}")
    lines.append(rows)
  }

  fates = List.filled_by(letters.size, at => fate(letters, at))
  for kind in [Fate.superseded, :unreadable] {
    if fates.any(((other, _)) => other == kind) { lines.push(kind.name.upper_ascii()) }
    for at, (other, why) in fates {
      if other == kind {
        lines.append(["Message {position(letters, at)}: {letters[at].subject()}", why])
      }
    }
  }

  counts = Fate.all.map(kind => "{fates.count(((other, _)) => other == kind)} {kind.name}")
  lines + ["{letters.size.with_noun("message", "messages")}: {counts.join(", ")}"]
}

fn run(letters: [Letter]) -> Report {
  var unread: List<u8>? = mailbox(letters).into_bytes()
  report.write(mail.read_mailbox(() => unread.take()))
}

// Returns the lines that aren't blank, with single spaces.
fn printed_lines(text: Str) -> List<Text> {
  text.lines().filter(line => not line.is_blank()).map(line => line.words().list().join(" "))
}

fn printed_checks(lines: [Text], case_number: Int) -> List<Text> {
  at = lines.find_where(line => line.starts_with("Case {case_number}: ")) else return []
  rest = lines[at + 1..]
  rest[..rest.find_where(line => not line.starts_with("CHECK")) else rest.size].sorted()
}

fn compare_with_model(as_sent: [Letter]) {
  written = run(as_sent)
  letters = with_dates(as_sent)
  lines = printed_lines(written.text)
  expect lines.filter(line => not line.starts_with("CHECK")) == expected_lines(letters)

  var needs_review = letters.any(letter => letter is :scan(_) | :chatter), check_count = 0
  for case_number in 1..=2 {
    (checks, forks) = expected_checks(letters, case_number)
    printed = printed_checks(lines, case_number)
    expect printed.filter(line => not forks.has(line)) == checks
    expect printed.any(line => forks.has(line)) == not forks.is_empty()
    expect Set.of(printed).size == printed.size
    if not printed.is_empty() { needs_review = true }
    check_count += printed.size
  }

  expect lines.count(line => line.starts_with("CHECK")) == check_count
  expect written.needs_review == needs_review
}

test "the report agrees with the model" (sent: List<Sent>) { compare_with_model(letters_of(sent)) }

// Generated mailboxes seldom have a long chain of corrections and nothing else wrong.
test "the report agrees with the model on every way for four orders to supersede each other" {
  set_time_limit(120s)
  numbers: List<Number> = [8, 9, 10, 11]
  for choices in 0..4096 {
    compare_with_model(List.filled_by(4, at => {
      others = numbers.filter(number => number != numbers[at])
      supersedes = [0, 1, 2].filter(i => ((choices >> (3 * at + i)) & 1) == 1).map(i => others[i])
      Letter.plain(Draft { case_number: 1, number: numbers[at], effective: 0, days: 1, supersedes })
    }))
  }
}

// In a generated mailbox most orders are voided or disputed. Here few are, so that names matter.
test "the report agrees with the model on six orders with any names and credit" (seed: u32) {
  var rng = random.new(seed)
  for _ in 0..20 {
    var letters = List<Letter>()
    for number in 7..=12 {
      names = List.filled_by(rng.below(3), _ => Number(7 + rng.below(6)))
      letters.push(:plain(Draft {
        case_number: 1,
        number,
        effective: rng.below(4) * rng.below(5),
        days: rng.below(13),
        supersedes: if rng.below(6) == 0 { [7 + rng.below(6)] } else { [] },
        concurrent_with: names,
        credit: if rng.below(3) == 0 { rng.below(9) } else { none },
      }))
    }

    compare_with_model(letters)
  }
}

// Generated mailboxes seldom have one order in several forms. Here there are just two orders.
test "the report agrees with the model on copies that say \"immediately\" or a date" (seed: u32) {
  var rng = random.new(seed)
  for _ in 0..20 {
    compare_with_model(List.filled_by(2 + rng.below(5), _ => {
      draft = Draft {
        case_number: 1,
        number: 7 + rng.below(2),
        effective: 8 + rng.below(2),
        days: if rng.below(10) == 0 { 4 } else { 5 },
        supersedes: if rng.below(10) == 0 { [7] } else { [] },
        credit: if rng.below(2) == 0 { 0 } else { none },
      }

      sent = Offset(8 + rng.below(4))
      match rng.below(8) {
        0 => Letter.dated(draft, sent)
        1 => Letter.immediate(draft, none)
        else => Letter.immediate(draft, sent)
      }
    }))
  }
}

// Returns the date on which the first case's sentence ends.
fn sentence_end(text: Str) -> Text {
  (text.cut_text(" to ").1 else panic("it has a headline")).first_bytes(10)
}

test "corrections that cut a term never make the sentence end later, unless there's a CHECK line" (
  seed: u32,
) {
  var rng = random.new(seed)
  for _ in 0..20 {
    other = Draft { case_number: 1, number: 7, effective: rng.below(13), days: 9, supersedes: [] }
    var draft = Draft { ..other, number: 8, effective: rng.below(13), credit: rng.below(3) }
    if rng.below(2) == 0 { draft.concurrent_with = [7] }
    var letters: List<Letter> = [:plain(other), :plain(draft)]
    before = run(letters)
    for number in 9..=11 {
      draft.supersedes = [draft.number]
      draft.number = number
      draft.days = draft.days - rng.below(3)
      if rng.below(3) == 0 { draft.concurrent_with = [] }
      if rng.below(3) == 0 { draft.credit = none }

      // A later date with credit is taken as the court's own count of the days served.
      if draft.days_credited() == 0 and rng.below(2) == 0 { draft.effective = rng.below(13) }
      letters.push(:plain(draft))
      after = run(letters)
      expect after.needs_review or sentence_end(after.text) <= sentence_end(before.text)
    }
  }
}

// Returns the sentences and their CHECK lines, leaving out the positions of messages.
fn without_positions(text: Str) -> List<Text> {
  printed_lines(text)
    .filter(
      line => ["Case ", "20", "CHECK: order", "CHECK: credit"].any(start => line.starts_with(start))
    )
    .map(line => copy line.cut('(').0)
}

test "shuffling the mailbox changes no sentence or doubt, and every case is listed" (
  sent: List<Sent>,
  seed: u32,
) {
  letters = letters_of(sent)
  var shuffled = copy letters, rng = random.new(seed)
  rng.shuffle(edit shuffled)
  (before, after) = (run(letters), run(shuffled))
  expect without_positions(before.text) == without_positions(after.text)
  expect before.needs_review == after.needs_review
  for number in 1..=2 {
    expect printed_checks(printed_lines(before.text), number).size
      == printed_checks(printed_lines(after.text), number).size
  }

  for letter in letters {
    if letter.case_number() is some(number) { expect after.text.contains("\nCase {number}: ") }
  }
}
