// Looks for signs of a correction in the lines of a message that aren't read as its order.
import unicode

pub fn speaks_of_superseding(lines: [Str]) -> Bool {
  words = lines.flat_map(words_in)
  for at, word in words {
    if not superseding_stems.any(stem => word.contains(stem)) { continue }

    // Ordinary orders mention a supersedeas bond, or a superseding felony indictment.
    is_ordinary = word.ends_with("deas")
      or (word.ends_with("ding") and words[at + 1..].first_items(3).any(next => charges.has(next)))
    if not is_ordinary { return true }
  }

  false
}

const superseding_stems: List<Text> = ["supersed", "superced", "supersess", "supercess"]
const charges: List<Text> = ["indictment", "indictments", "information", "complaint"]

// Whether the line that comes after a list of order numbers seems to hold more of it.
pub fn continues_list(line: Str, listed: Str) -> Bool {
  has_digit(line)
    and (listed.is_empty() or words_in(line).all(word => has_digit(word) or list_words.has(word)))
}

const list_words: List<Text> = ["and", "order", "orders", "no"]

pub fn has_digit(text: Str) -> Bool { text.bytes.any(byte => byte.is_digit()) }

// The words are in lower case, and have lost any invisible characters, such as soft hyphens.
pub fn words_in(line: Str) -> List<Text> {
  visible = unicode.split_where(line, unicode.is_default_ignorable).join("").lower_ascii()
  unicode
    .split_where(visible, c => not unicode.is_letter(c) and not c.is_digit())
    .filter(word => not word.is_empty())
    .map(word => copy word)
}
