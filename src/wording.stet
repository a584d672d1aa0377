// Reads an order from the labeled lines in a message's text.
import unicode
import ./calendar { Day }
import ./order { Order }
import ./prose

pub table Field | label: Str        | expected: Str {
  case_number   | "Case"            | "a case number"
  number        | "Order"           | "an order number"
  effective     | "Effective"       | "a date as YYYY-MM-DD"
  term          | "Term"            | "a whole number of days"
  supersedes    | "Supersedes"      | "order numbers on that line, with commas between them"
  concurrent    | "Concurrent with" | "order numbers on that line, with commas between them"
  credit        | "Credit"          | "a whole number of days"
}

// Each way to write a label, in lower case.
table field_labeled(label: Str) -> Field? {
  "case" or "case number"         => :case_number
  "order" or "order number"       => :number
  "effective" or "effective date" => :effective
  "term"                          => :term
  "supersedes" or "supercedes"    => :supersedes
  "concurrent with"               => :concurrent
  "credit"                        => :credit
  else                            => none
}

pub type Problem =
  | missing(Field)
  | repeated(Field)
  | invalid(Field)
  | supersedes_itself
  | unlabeled_correction
  | reworded_correction
  | no_sent_date

pub fn Problem.explain(self) -> Text {
  match self {
    :missing(field) => "it has no \"{field.label}:\" line"
    :repeated(field) => "it has more than one \"{field.label}:\" line"
    :invalid(field) => "its \"{field.label}:\" line should give {field.expected}"
    :supersedes_itself => "it supersedes its own order number"
    :unlabeled_correction => "it speaks of superseding, but no \"Supersedes:\" line names an order"
    :reworded_correction => "it seems to correct an order, but no \"Supersedes:\" line names one"
    :no_sent_date => "it takes effect immediately, but has no sent date"
  }
}

// `is_immediate` means that the order says "immediately", and so has its message's sent date.
pub data Reading { order: Order, is_immediate: Bool, has_unlabeled_terms: Bool }

// The subject can only get an order refused. No value is taken from it. `sent` is the day on which
// the message was sent, which is what "immediately" means.
pub fn read(text: Str, subject: Str, sent: Day?) -> Reading {
  // The date is the one on the Effective line, or the sent date if that line says "immediately".
  claim if succeeds {
    own_lines(text).filter_map(labeled).first_where(line => line.field == :effective) is some(line)
      and result.is_immediate == line.value.equals_no_case_ascii("immediately")
      and result.order.effective
        == if result.is_immediate { sent } else { calendar.parse(line.value) }
  }

  // The first failure is the reason that the officer sees, so the order of these steps matters.
  // NOTES.md lists it.
  own = own_lines(text)
  lines = own.filter_map(labeled)
  case_number = identifier(required(lines, :case_number)) else fail Problem.invalid(:case_number)
  number = identifier(required(lines, :number)) else fail Problem.invalid(:number)
  written = parse_effective(required(lines, :effective)) else fail Problem.invalid(:effective)
  days = parse_days(required(lines, :term)) else fail Problem.invalid(:term)
  supersedes = read_supersedes(own, lines, subject, number)
  concurrent_with = read_list(own, :concurrent, optional(lines, :concurrent))
  refuse_second_list(own, :concurrent, concurrent_with)
  credit = parse_credit(optional(lines, :credit) else "none") else fail Problem.invalid(:credit)
  refuse_other_corrections(own, subject, supersedes)
  effective = match written {
    :on(day) => day
    :immediately => sent else fail Problem.no_sent_date
  }

  order = Order { case_number, effective, number, days, supersedes, concurrent_with, credit }
  Reading {
    order,
    is_immediate: written is :immediately,
    has_unlabeled_terms: has_unlabeled_terms(text, subject),
  }
}

pub proof fn sending_changes_no_written_date(text: Str, subject: Str, first: Day?, second: Day?) {
  claim if read(text, subject, first) returns this and read(text, subject, second) returns that {
    this.is_immediate or this.order.effective == that.order.effective
  }
}

// Reading a correction as a new order would add its term to the one that it's meant to replace.
fn read_supersedes(own: [Str], lines: [Line], subject: Str, number: Text) -> List<Text> {
  listed = optional(lines, :supersedes)
  if names_nothing(listed else "")
      and (has_superseding_prose(own) or prose.speaks_of_superseding([subject])) {
    fail Problem.unlabeled_correction
  }

  supersedes = read_list(own, :supersedes, listed)
  if supersedes.has(number) { fail Problem.supersedes_itself }
  supersedes
}

// Looks for a correction that the Supersedes line leaves out. This isn't part of read_supersedes,
// because a fault in any labeled line is given first.
fn refuse_other_corrections(own: [Str], subject: Str, supersedes: [Text]) {
  refuse_second_list(own, :supersedes, supersedes)
  if supersedes.is_empty()
      and (own.any(prose.speaks_of_correcting) or prose.speaks_of_correcting(subject)) {
    fail Problem.reworded_correction
  }
}

// Reads the order numbers on a field's line, if it has one. Losing any would leave a voided term
// to be served, or make a term wait that the court meant to run at once.
fn read_list(own: [Str], field: Field, listed: Str?) -> List<Text> {
  value = listed else return []
  numbers = parse_numbers(value) else fail Problem.invalid(field)
  if list_goes_on(own, field, value) { fail Problem.invalid(field) }
  numbers
}

// A second list has other words in front of its label, as in "Also supersedes: 2".
fn refuse_second_list(own: [Str], field: Field, numbers: [Text]) {
  if numbers.is_empty() { return }
  if own.any(line => labeled(line) is none and has_label_ending_in(line, field)) {
    fail Problem.repeated(field)
  }
}

// Whether this text has a labeled line or speaks of superseding, and so mustn't be left out.
pub fn has_part_of_order(text: Str) -> Bool {
  lines = own_lines(text)
  lines.any(line => labeled(line) is not none) or has_superseding_prose(lines)
}

// Whether a message speaks of credit or concurrent terms, but has no line for it.
fn has_unlabeled_terms(text: Str, subject: Str) -> Bool {
  // This saves splitting most messages into lines again.
  if not prose.may_speak_of_terms(text) and not prose.may_speak_of_terms(subject) { return false }

  own = own_lines(text)
  is_unlabeled(own, subject, :credit, prose.speaks_of_credit)
    or is_unlabeled(own, subject, :concurrent, prose.speaks_of_concurrency)
}

fn is_unlabeled(own: [Str], subject: Str, field: Field, speaks_of_it: fn(Str) -> Bool) -> Bool {
  not own.any(line => has_label(line, field)) and (speaks_of_it(subject) or own.any(speaks_of_it))
}

type Line { field: Field, value: Str }

// Leaves out the lines that a reply quotes.
fn own_lines(text: Str) -> List<Str> {
  text.lines().map(unicode.trim).filter(line => not line.starts_with(">"))
}

fn labeled(line: Str) -> Line? {
  (label, value) = line.cut(':')
  field = try field_labeled(unicode.trim(label).lower_ascii())
  Line { field, value: unicode.trim(try value) }
}

fn optional(lines: [Line], field: Field) -> Str? {
  if lines.count(line => line.field == field) > 1 { fail Problem.repeated(field) }
  lines.first_where(line => line.field == field)?.value
}

fn required(lines: [Line], field: Field) -> Str {
  optional(lines, field) else fail Problem.missing(field)
}

fn has_label(line: Str, field: Field) -> Bool { labeled(line)?.field == field }

// Whether the last words before the line's first colon are one of the field's labels.
fn has_label_ending_in(line: Str, field: Field) -> Bool {
  (label, some(_)) = line.cut(':') else return false
  word_count = field.label.words().count()
  field_labeled(prose.words_in(label).last_items(word_count).join(" ")) == field
}

// Whether the text speaks of superseding, apart from on its Supersedes line.
fn has_superseding_prose(lines: [Str]) -> Bool {
  prose.speaks_of_superseding(lines.filter(line => not has_label(line, :supersedes)))
}

// Looks at the next text, even after a gap, and at the lines directly below the label's.
fn list_goes_on(lines: [Str], field: Field, listed: Str) -> Bool {
  at = lines.find_where(line => has_label(line, field)) else return false
  below = lines[at + 1..]
  next = below.first_where(line => not line.is_empty()) else return false
  if labeled(next) is not none { return false }

  end = below.find_where(line => line.is_empty() or labeled(line) is not none) else below.size
  prose.continues_list(next, listed) or below[..end].any(line => prose.continues_list(line, listed))
}

// A number is repeated for each order that it supersedes, so a long one would multiply the report.
const max_identifier_size = 100

// Returns a case or order number in the one spelling by which it's compared. The rules are strict
// because a stray period or a look-alike dash would otherwise start a case of its own.
pub fn identifier(written: Str) -> Text? {
  text = written.upper_ascii().words().list().join(" ")
  is_valid = is_alphanumeric(try text.bytes.first())
    and is_alphanumeric(try text.bytes.last())
    and text.chars.all(fits_identifier)
    and text.size <= max_identifier_size
    and text != "NONE"
  if is_valid { text } else { none }
}

pub fn fits_identifier(c: Char) -> Bool {
  c is 'A'..='Z' | 'a'..='z' | '0'..='9' | ' ' | '-' | '.' | '/' | ':' | '_'
}

fn is_alphanumeric(byte: u8) -> Bool { byte.is_letter() or byte.is_digit() }

type Effective = on(Day) | immediately

fn parse_effective(written: Str) -> Effective? {
  if written.equals_no_case_ascii("immediately") { return :immediately }
  :on(try calendar.parse(written))
}

// Reads "90" or "90 days".
fn parse_days(written: Str) -> u32? {
  lower = written.lower_ascii()
  digits = lower.strip_suffix("days") else lower.trim_suffix("day")
  u32.of(try unicode.trim(digits).parse_digits(10))
}

fn parse_credit(written: Str) -> u32? {
  if written.equals_no_case_ascii("none") { 0 } else { parse_days(written) }
}

fn names_nothing(listed: Str) -> Bool { listed.is_empty() or listed.equals_no_case_ascii("none") }

// The result is sorted, so that listing the same numbers another way doesn't make a different
// order.
fn parse_numbers(written: Str) -> List<Text>? {
  var numbers = List<Text>()
  if names_nothing(written) { return numbers }
  for item in written.split(',') { numbers.push(try identifier(unicode.trim(item))) }
  numbers.sort()
  numbers.dedup()
  numbers
}
