import time

const plain = "Case: CR-7\nOrder: 2\nEffective: 1970-01-11\nTerm: 90 days\n"
const expected = Order { case_number: "CR-7", effective: 10, number: "2", days: 90 }

fn read_order(text: Str, subject: Str = "", sent: Day? = none) -> Order {
  read(text, subject, sent).order
}

expect read_order(plain) == expected

test "an order reads back as it was written" (
  date: time.Date,
  days: u32,
  case_number: u16,
  old_numbers: List<u8>,
) {
  supersedes = Set.of(old_numbers.map(number => "{number}")).keys().sorted()
  text = "Term: {days}\nSupersedes: {old_numbers.map(number => "{number}").join(", ")}\n"
    + "Order: new\nEffective: {date}\nCase: {case_number}"
  expect read_order(text) == Order {
    case_number: "{case_number}",
    effective: date.day_number(),
    number: "NEW",
    days,
    supersedes,
  }
}

test "letter case, spacing, prose and quoted lines make no difference" {
  text = "Dear clerk:\r\n\r\n CASE NUMBER :\u{a0}cr-7 \r\norder number:2\r\n"
    + "Effective date:\t1970-01-11\r\nterm: 90 Days\r\n> Term: 5\r\n> Supersedes: 1\r\nCase\r\n"
  expect read_order(text) == expected
  expect read_order(plain.replace("CR-7", "2026  cf 12")).case_number == "2026 CF 12"
}

test "each of the first four fields is needed, just once" {
  at = each(0..4)
  field = Field.all[at]
  line = plain.lines()[at]
  expect read_order(plain.replace(line, "")) fails Problem.missing(field)
  expect read_order("{plain}{line}") fails Problem.repeated(field)
}

test "a term is a whole number of days" {
  expect read_order(plain.replace("90 days", "1 day")).days == 1
  expect read_order(plain.replace("90 days", "0")).days == 0
  term = each("", "days", "-5", "1.5", "1,000", "3 years", "90 days suspended", "4294967296")
  expect read_order(plain.replace("90 days", term)) fails Problem.invalid(:term)
}

test "a date that's ambiguous or doesn't exist is refused" {
  date = each("", "03/04/2026", "2026-02-30", "2026-3-4")
  expect read_order(plain.replace("1970-01-11", date)) fails Problem.invalid(:effective)
}

test "a case number that might be another's misspelling is refused" {
  number = each("", "CR-7.", "CR\u{2013}7", "CR-7 (amended)", "CR-7, CR-8", "CR\u{1b}7", "none")
  expect read_order(plain.replace("CR-7", number)) fails Problem.invalid(:case_number)
}

test "a number of more than 100 characters is refused" {
  (longest, too_long) = ("7".repeat(100), "7".repeat(101))
  expect read_order(plain.replace("CR-7", longest)).case_number == longest
  expect read_order(plain.replace("CR-7", too_long)) fails Problem.invalid(:case_number)
  expect read_order(plain.replace("Order: 2", "Order: {too_long}")) fails Problem.invalid(:number)
  expect read_order("{plain}Supersedes: {too_long}") fails Problem.invalid(:supersedes)
}

test "a Supersedes line lists other orders with commas between them, or none" {
  expect read_order("{plain}Supersedes: None") == expected
  expect read_order("{plain}Supersedes:") == expected
  expect read_order("{plain}Supercedes: 3, 1a,3").supersedes == ["1A", "3"]
  expect read_order("{plain}Supersedes: 1,\n 3") fails Problem.invalid(:supersedes)
  expect read_order("{plain}Supersedes: 1\nSupersedes: 3") fails Problem.repeated(:supersedes)
  expect read_order("{plain}Supersedes: 1, 2") fails Problem.supersedes_itself
}

test "a correction in prose isn't taken for a new order" {
  expect read_order("{plain}This supersedes order 1.") fails Problem.unlabeled_correction
  expect read_order("{plain}On count 1 of the superseding indictment.") == expected
  expect read_order("{plain}Supersedes order: 1") fails Problem.unlabeled_correction
  expect read_order("{plain}Supersedes: 1\nThis supersedes order 1.").supersedes == ["1"]
}

test "any form of \"supersede\" gets an order refused, even beside an unfilled Supersedes line" {
  ending = each(
    "This order shall supersede order 1.",
    "Superseding: 1",
    "Supersedes: none\nThis order supersedes order 1.",
    "Supersedes:\n\nThis order supersedes the first.",
  )
  expect read_order("{plain}{ending}") fails Problem.unlabeled_correction
}

test "a list that goes on below the Supersedes line isn't cut short" {
  list = each("\n  - 1\n  - 3", " 1\n  and 3")
  expect read_order("{plain}Supersedes:{list}") fails Problem.invalid(:supersedes)
}

test "each spelling of superseding counts, unless it's quoted" {
  word = each("supersedes", "Superseded", "supercedes", "SUPERCEDED")
  expect read_order("{plain}Order 1: {word}.") fails Problem.unlabeled_correction
  expect read_order("{plain}  > Order 1: {word}.") == expected
}

expect Problem.unlabeled_correction.explain()
  == "it speaks of superseding, but no \"Supersedes:\" line names an order"

// Ways for a court to say that an order takes the place of order 1.
table Phrase      | text: Str {
  on_its_line     | "Supersedes: 1"
  last_of_a_list  | "Supersedes: 3, 1"
  below_its_label | "Supersedes:\n1"
  after_a_gap     | "Supersedes:\n\n  Order 1, of March 2"
  in_bullets      | "Supersedes:\n- 3\n- 1"
  wrapped         | "Supersedes: 3\nand order 1"
  other_label     | "Superseding: 1"
  active          | "This order supersedes order 1."
  passive         | "Order 1 is hereby\nsuperseded."
  future          | "It shall supersede order 1."
  participle      | "This is entered superseding\norder 1."
  noun            | "Entered in supersession of order 1."
  hyphenated      | "This super\u{ad}sedes order 1."
}

// Lines that say nothing about another order.
table Filler | text: Str {
  nothing    | ""
  greeting   | "Dear clerk:"
  address    | "12 Court Street"
  indictment | "On count 1 of the second superseding\nfelony information."
  bond       | "A supersedeas bond is denied."
  quotation  | "> This supersedes order 9."
}

test "an order that says it supersedes another either voids it or is refused" {
  phrase = each(Phrase.all).text
  form_line = each("", "Supersedes:\n", "Supersedes: None\n")
  filler = each(Filler.all).text
  text = each("{plain}{form_line}{filler}\n{phrase}\n", "{phrase}\n{filler}\n{plain}{form_line}")
  spelled = each(copy text, text.upper_ascii(), text.replace("sed", "ced").replace("\n", "\r\n"))
  is_safe = read_order(spelled).supersedes.has("1") catch _ { true }
  expect is_safe
}

test "a second list of superseded orders is never ignored, whatever its label or place" {
  lead = each("Also ", "This order further\t", "(2) ", "- ", "**", "Amends/")
  word = each("supersedes", "SUPERCEDES", "Super\u{ad}sedes")
  rest = each(": 3", " :3, 4", "**: order 3: count 2", ":", ":\n3")
  var lines = "{plain}Supersedes: 1\nRegards".lines().map(line => copy line)
  at = each(0..=6)
  lines.insert(at, "{lead}{word}{rest}")

  // A number on a line of its own below the first list is another reason, which is given first.
  problem: Problem = if at > 4 and rest == ":\n3" {
    :invalid(:supersedes)
  } else {
    :repeated(:supersedes)
  }

  expect read_order(lines.join("\n")) fails problem
}

test "other lines beside a Supersedes line aren't taken for a second one" {
  line = each(
    "> Also supersedes: 3",
    "This is the order that it supersedes",
    "Note: it supersedes: as above",
    "It supersedes order 1 as follows: see above",
    "Why it was superseded: error",
    "Presupersedes: 3",
  )
  expect read_order("{plain}Supersedes: 1\n{line}").supersedes == ["1"]
}

test "ordinary text that speaks of no correction gets no order refused" {
  filler = each(Filler.all).text
  expect read_order("{filler}\n{plain}{filler}") == expected
  expect read_order("{plain}Supersedes: none\n{filler}") == expected
  expect read_order("{filler}\nSupersedes:\n{plain}") == expected
  expect read_order("{plain}Supersedes: 1\n{filler}").supersedes == ["1"]
}

test "\"amended\" only counts if a ruling follows it closely, on the same line" {
  expect read_order("{plain}Amended-order.pdf") fails Problem.reworded_correction
  expect read_order("{plain}A\u{ad}mended post-trial order") fails Problem.reworded_correction
  expect read_order("{plain}Amended and restated order") == expected
  expect read_order("{plain}On the charge as amended\nsentence is passed.") == expected
  expect read_order("Sentence\n{plain}", subject: "Count 1, as amended") == expected
}

test "the text doesn't excuse a subject that speaks of superseding, nor the other way round" {
  expect read_order("Information\n{plain}", "Superseding") fails Problem.unlabeled_correction
  expect read_order("{plain}Superseding", "Information") fails Problem.unlabeled_correction
  expect read_order(
    plain,
    each("Supersedes: 1", "> Supersedes 1"),
  ) fails Problem.unlabeled_correction
}

test "any other fault is given before a correction in other words" {
  amended = "Amends: 1\n{plain}"
  expect read_order(amended.replace("90 days", "long")) fails Problem.invalid(:term)
  expect read_order("{amended}Supersedes:\n1") fails Problem.invalid(:supersedes)
  expect read_order("{amended}It supersedes 1.") fails Problem.unlabeled_correction
}

test "a number may have punctuation inside it, but not at either end" {
  mark = each("-", ".", "/", ":", "_")
  expect read_order(plain.replace("CR-7", "1{mark}7")).case_number == "1{mark}7"
  number = each("{mark}7", "7{mark}")
  expect read_order(plain.replace("CR-7", number)) fails Problem.invalid(:case_number)
}

test "a credit is read like a term, but may say \"none\"" {
  expect read_order("{plain}{each("Credit: 120 days", " CREDIT :120")}")
    == Order { ..expected, credit: 120 }
  expect read_order("{plain}{each("Credit: None", "Credit: 0 days", "> Credit: 5")}") == expected
  bad = each("", "days", "-5", "1,000", "3 months", "none yet", "4294967296")
  expect read_order("{plain}Credit: {bad}") fails Problem.invalid(:credit)
  expect read_order("{plain}Credit: 5\nCredit: 5") fails Problem.repeated(:credit)
}

test "a \"Concurrent with\" line lists orders with commas between them, or none" {
  expect read_order("{plain}Concurrent with:{each("", " None")}") == expected
  expect read_order("{plain}CONCURRENT WITH : 3, 1a,3").concurrent_with == ["1A", "3"]
  expect read_order("{plain}Concurrent with: 2").concurrent_with == ["2"]
  expect read_order("{plain}> Concurrent with: 1") == expected
}

test "a list of concurrent orders is read whole, or the order is refused" {
  bad = each(" 1; 3", " 1,", " 1, none", " 1\nand 3", " 1,\n3", "\n- order 1")
  expect read_order("{plain}Concurrent with:{bad}") fails Problem.invalid(:concurrent)
  second = each("Concurrent with: 1", "Concurrent with: none", "Also concurrent with: 3")
  expect read_order("{plain}Concurrent with: 1\n{second}") fails Problem.repeated(:concurrent)
}

test "a labeled line or prose below a list isn't more of it" {
  text = "{plain}Supersedes:\nConcurrent with: 1\nCredit: 5\nIt runs concurrent with order 3."
  expect read_order(text) == Order { ..expected, concurrent_with: ["1"], credit: 5 }
  expect read_order("{plain}Concurrent with:\nCredit: 5") == Order { ..expected, credit: 5 }
}

const immediate = plain.replace("1970-01-11", "immediately")

expect read(immediate, "", 10).is_immediate and not read(plain, "", 10).is_immediate

test "\"immediately\" is the day that the message was sent, which changes no written date" (
  date: time.Date,
) {
  sent = date.day_number()
  word = each("immediately", "IMMEDIATELY", "\u{a0}ImMediately\t")
  expect read_order(plain.replace("1970-01-11", word), sent: sent)
    == Order { ..expected, effective: sent }
  expect read_order("{plain}It takes effect {word}.\n> Effective: {word}", sent: sent) == expected
}

test "other words for \"immediately\" are refused, with a sent date or without" {
  words =
    each("forthwith", "immediate", "immediately.", "immediately upon arrest", "not immediately")
  sent = each<Day?>(none, 5)
  expect read_order(plain.replace("1970-01-11", words), sent: sent) fails Problem.invalid(
    :effective
  )
  expect read_order("{plain}Effective: immediately", sent: sent) fails Problem.repeated(:effective)
}

test "any other fault is given before a missing sent date" {
  expect read_order(immediate) fails Problem.no_sent_date
  expect read_order(immediate.replace("90 days", "long")) fails Problem.invalid(:term)
  (ending, problem) = each<(Str, Problem)>(
    ("It supersedes 1.", :unlabeled_correction),
    ("Supersedes: 2", :supersedes_itself),
    ("Concurrent with: 1; 3", :invalid(:concurrent)),
    ("Credit: some", :invalid(:credit)),
    ("Amends: 1", :reworded_correction),
    ("Supersedes: 1\nAlso supersedes: 3", :repeated(:supersedes)),
  )
  expect read_order("{immediate}{ending}") fails problem
}
