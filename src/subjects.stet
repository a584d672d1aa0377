// Finds the cases whose numbers are in a message's subject.
import unicode

// Whether the number is in the subject, with no letter or digit right before or after it.
pub spec fn names(subject: Str, number: Str) -> Bool {
  any start in 0..spelled(subject).size { stands_at(spelled(subject), start, number) }
}

spec fn stands_at(text: Str, start: Int, number: Str) -> Bool {
  text.slice(start, start + number.size) == number
    and can_start(text, start)
    and can_end(text, start + number.size)
}

// Case numbers are kept in capitals, with single spaces.
fn spelled(subject: Str) -> Text { unicode.words(subject).join(" ").upper_ascii() }

fn can_start(text: Str, at: Int) -> Bool {
  var before = text.slice(0, at) else return false
  not is_letter_or_digit(before.next_back())
}

fn can_end(text: Str, at: Int) -> Bool {
  var after = text.slice(at, text.size) else return false
  not is_letter_or_digit(after.next_char())
}

fn is_letter_or_digit(neighbor: Char?) -> Bool {
  neighbor is some(c) and (unicode.is_letter(c) or unicode.is_digit(c))
}
