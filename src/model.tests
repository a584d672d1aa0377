// Compares the whole program, from a mailbox's text to the report's, with a model that serves each
// sentence a day at a time. The model calls none of the program's code.
import random
import time
import ./mail
import ./report

// The ranges are small so that orders often share a number, a date or a case.
type CaseNumber = Int where 1 <= it <= 2
type Number = Int where 1 <= it <= 6
type Offset = Int where 0 <= it <= 12

data Draft {
  case_number: CaseNumber,
  number: Number,
  effective: Offset,
  days: Offset,
  supersedes: Number?,
}

type Sent = order(Draft) | resent | chatter

// The days from here cross February 29.
fn date(offset: Int) -> Text {
  "{time.Date.of(2028, 2, 20)?.plus_days(offset) else panic("it's a date")}"
}

// Returns what each message holds.
fn drafts_of(sent: [Sent]) -> List<Draft?> {
  var drafts = List<Draft?>()
  for item in sent {
    drafts.push(match item {
      :order(draft) => draft
      :resent => drafts.first() else none
      :chatter => none
    })
  }

  drafts
}

fn mailbox(drafts: [Draft?]) -> Text {
  var text = ""
  for draft in drafts {
    text.add("From court@example.org Mon Mar  2 09:00:00 2026\nSubject: Hello\n\n")
    if draft is some(order) {
      text.add("Case: {order.case_number}\nOrder: {order.number}\n")
      text.add("Effective: {date(order.effective)}\nTerm: {order.days}\n")
      if order.supersedes is some(number) { text.add("Supersedes: {number}\n") }
    }

    text.add("Regards\n\n")
  }

  text
}

type Fate = applied | superseded | unreadable

fn fate(drafts: [Draft?], at: Int) -> Fate {
  order = drafts[at] else return :unreadable
  if order.supersedes == order.number { return :unreadable }
  peers = drafts.filter_map(draft => draft).filter(other => {
    other.case_number == order.case_number and other.supersedes != other.number
  })

  if peers.any(other => other.supersedes == order.number) { return :superseded }
  if peers.any(other => other.number == order.number and other != order) { return :unreadable }
  if drafts[..at].has(order) { :superseded } else { :applied }
}

// Returns each case's headline and the rows of its table, with single spaces.
fn expected_sentences(drafts: [Draft?]) -> List<Text> {
  var lines = List<Text>()
  for case_number in 1..=2 {
    var waiting = List<(Draft, Int)>()
    for at, draft in drafts {
      if draft is some(order)
          and order.case_number == case_number
          and fate(drafts, at) is :applied {
        waiting.push((order, at + 1))
      }
    }

    if waiting.is_empty() { continue }

    var today = 0, served = List<Int>(), rows = List<Text>()
    for (order, position) in waiting.sorted_by(((draft, _)) => (draft.effective, draft.number)) {
      while today < order.effective { today += 1 }
      start = today
      for _ in 0..order.days {
        served.push(today)
        today += 1
      }

      rows.push(
        "{date(start)} {date(today)} {order.days} {date(order.effective)} {order.number} (message {position})"
      )
    }

    lines.push("Case {case_number}: {expected_headline(served)}")
    lines.append(rows)
  }

  lines
}

fn expected_headline(served: [Int]) -> Text {
  first = served.first() else return "no days to serve"
  end = served[served.size - 1] + 1
  var free = 0
  for day in first..end {
    if not served.has(day) { free += 1 }
  }

  "{served.size.with_noun("day", "days")}, from {date(first)} to {date(end)}"
    + if free == 0 {
      ""
    } else {
      ", not counting {free.with_noun("day", "days")} between terms"
    }
}

fn run(drafts: [Draft?]) -> Text {
  var unread: List<u8>? = mailbox(drafts).into_bytes()
  report.write(mail.read_mailbox(() => unread.take())).text
}

fn printed_sentences(text: Str) -> List<Text> {
  text.lines()
    .filter(line => line.starts_with("Case ") or line.starts_with("  20"))
    .filter(line => not line.ends_with("no order is applied"))
    .map(line => line.words().list().join(" "))
}

// Returns the fate under which the report lists each message, as often as it does.
fn printed_fates(text: Str) -> List<(Int, Fate)> {
  var fates = List<(Int, Fate)>(), heading = Fate.applied
  for line in text.lines() {
    if Fate.from_name(line.lower_ascii()) is some(named) { heading = named }
    mention = line.strip_prefix("Message ") else line.cut_text("(message ").1
    if mention is some(rest) {
      fates.push((rest.cut(':').0.trim_suffix(")").to_int() else panic("it's a position"), heading))
    }
  }

  fates.sorted_by(((position, _)) => position)
}

test "the report agrees with the model" (sent: List<Sent>) {
  drafts = drafts_of(sent)
  text = run(drafts)
  expect printed_sentences(text) == expected_sentences(drafts)

  fates = List.filled_by(drafts.size, at => fate(drafts, at))
  expect printed_fates(text) == List.filled_by(drafts.size, at => (at + 1, fates[at]))
  counts = Fate.all.map(kind => "{fates.count(other => other == kind)} {kind.name}")
  expect text.ends_with(": {counts.join(", ")}\n")
}

test "shuffling the mailbox changes no sentence, and every case is listed" (
  sent: List<Sent>,
  seed: u32,
) {
  drafts = drafts_of(sent)
  var shuffled = copy drafts, rng = random.new(seed)
  rng.shuffle(edit shuffled)
  (before, after) = (run(drafts), run(shuffled))
  expect printed_sentences(before).map(line => copy line.cut('(').0)
    == printed_sentences(after).map(line => copy line.cut('(').0)
  for draft in drafts {
    if draft is some(order) { expect after.contains("\nCase {order.case_number}: ") }
  }
}
