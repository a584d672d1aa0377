// Searches a text, such as a subject or a Case line's value, for the cases that have an order.
import unicode

// Whether the number is in the text, with no letter or digit right before or after it.
pub spec fn names(text: Str, number: Str) -> Bool {
  opaque

  any start in 0..spelled(text).size { stands_at(spelled(text), start, number) }
}

spec fn stands_at(text: Str, start: Int, number: Str) -> Bool {
  text.slice(start, start + number.size) == number
    and can_start(text, start)
    and can_end(text, start + number.size)
}

// With the sizes, a search takes no longer for having more cases to look for.
pub type KnownCases { pub readonly numbers: Set<Text>, sizes: Set<Size> }
  claim every number in @numbers { @sizes.has(number.size) }

pub fn KnownCases.new(take numbers: Set<Text>) -> KnownCases {
  claim result.numbers == numbers

  var sizes = Set<Size>()
  for number in numbers { sizes.add(number.size) }
  KnownCases { numbers, sizes }
}

pub fn KnownCases.named_in(self, written: Str) -> Set<Text> {
  claim every number: Text {
    result.has(number) == (@numbers.has(number) and names(written, number))
  }

  text = spelled(written)
  var named = Set<Text>()
  for start in 0..text.size {
    invariant every number: Text {
      named.has(number)
        == (@numbers.has(number) and any earlier in 0..start { stands_at(text, earlier, number) })
    }

    if can_start(text, start) { named.add_all(@starting_at(text, start)) }
  }

  named
}

pub fn KnownCases.named_in_any(self, texts: [Text]) -> Set<Text> {
  claim every number: Text {
    result.has(number) == (@numbers.has(number) and any text in texts { names(text, number) })
  }

  var named = Set<Text>()
  for text in texts { named.add_all(@named_in(text)) }
  named
}

fn KnownCases.starting_at(self, text: Str, start: Size) -> Set<Text> {
  proved require can_start(text, start)
  claim every number: Text {
    result.has(number) == (@numbers.has(number) and stands_at(text, start, number))
  }

  var found = Set<Text>()
  for size in @sizes {
    invariant every number: Text {
      found.has(number)
        == (@numbers.has(number) and stands_at(text, start, number) and not _rest.has(number.size))
    }

    number = text.slice(start, start + size) else continue
    if can_end(text, start + size) and @numbers.has(number) { found.add(number) }
  }

  found
}

// Case numbers are kept in capitals, with single spaces.
fn spelled(text: Str) -> Text { unicode.words(text).join(" ").upper_ascii() }

fn can_start(text: Str, at: Int) -> Bool {
  var before = text.slice(0, at) else return false
  not is_letter_or_digit(before.next_back())
}

fn can_end(text: Str, at: Int) -> Bool {
  var after = text.slice(at, text.size) else return false
  not is_letter_or_digit(after.next_char())
}

fn is_letter_or_digit(neighbor: Char?) -> Bool {
  neighbor is some(c) and (unicode.is_letter(c) or unicode.is_digit(c))
}
