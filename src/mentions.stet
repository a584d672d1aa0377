// Finds the cases that a text seems to be about. This is far more lenient than reading an order,
// since a wrong guess only costs a look, and a missed case leaves its old sentence looking final.
import unicode
import ./prose { has_digit, words_in }
import ./wording { identifier }

const case_labels: List<Text> = ["case", "case number", "case no"]

// Returns what each Case line says after its label.
pub fn case_values(text: Str) -> List<Text> {
  lines = text.lines().map(unicode.trim).filter(line => not line.is_empty())
  var values = Set<Text>()
  for at, line in lines {
    (label, some(value)) = line.cut(':') else continue
    if not case_labels.has(words_in(label).join(" ")) { continue }
    values.add(unicode.trim(value))

    // A table's cells may have come out on lines of their own.
    if words_in(value).is_empty() and lines.get(at + 1) is some(next) and not next.contains(": ") {
      values.add(next)
    }
  }

  values.keys()
}

// Returns what looks like a case number in those values, whether or not that case has an order.
pub fn case_numbers(values: [Text]) -> List<Text> {
  Set.of(values.flat_map(value => numbers_in(value))).keys()
}

fn numbers_in(value: Str) -> List<Text> {
  if identifier(value) is some(number) { return [number] }

  // The words of a note or a name beside the number have no digits, or are in parentheses.
  unicode
    .split_where(in_ascii_spelling(value.cut('(').0), c => not wording.fits_identifier(c))
    .filter(has_digit)
    .filter_map(piece => identifier(unicode.trim_where(piece, is_filler)))
}

fn is_filler(c: Char) -> Bool { c.is_space() or unicode.is_punctuation_or_symbol(c) }

// Undoes what a word processor does to dashes and spaces.
fn in_ascii_spelling(text: Str) -> Text {
  var spelled = ""
  for c in text.chars {
    if unicode.is_default_ignorable(c) { continue }
    is_dash = unicode.category(c) is :dash_punctuation
    spelled.push_char(if is_dash { '-' } else if c.is_space() { ' ' } else { c })
  }

  spelled
}

expect case_numbers(case_values("Case: b\nOrder: 1\nCase: ?\nCase: A\nCase: B")) == ["B", "A"]
expect case_numbers(case_values("Case: CR-7. , CR-8 (of March 2)")) == ["CR-7", "CR-8"]
expect case_numbers(case_values("Case:\nOrder: 2\nIn any case: 3")) == []
