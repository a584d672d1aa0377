// Looks for signs of a correction, or of other terms, in text that isn't read as a message's order.
import unicode

pub fn speaks_of_superseding(lines: [Str]) -> Bool {
  if not lines.any(line => may_have(line, superseding_stems)) { return false }

  words = lines.flat_map(words_in)
  for at, word in words {
    if not superseding_stems.any(stem => word.contains(stem)) { continue }

    // Ordinary orders mention a supersedeas bond, or a superseding felony indictment.
    is_ordinary =
      word.ends_with("deas") or (word.ends_with("ding") and begins_with_charge(words[at + 1..]))
    if not is_ordinary { return true }
  }

  false
}

// In "superseding judgment on the indictment", it's the judgment that supersedes.
fn begins_with_charge(words: [Text]) -> Bool {
  at = words.first_items(3).find_where(word => charges.has(word)) else return false
  not words[..at].any(word => rulings.has(word.trim_suffix("s")))
}

const superseding_stems: List<Text> = ["supersed", "superced", "supersess", "supercess"]
const charges: List<Text> = ["indictment", "indictments", "information", "complaint"]

pub fn speaks_of_correcting(line: Str) -> Bool {
  if not may_have(line, correcting_words) { return false }

  words = words_in(line)
  if words.any(word => correcting_verbs.has(word)) { return true }
  if not words.any(word => corrected_adjectives.has(word)) { return false }

  // A reader takes "Amended-order" for two words, but "CR-7" in "Amended CR-7 order" for one.
  compounds = unicode.words(line).map(word => words_in(word).join(""))
  has_corrected_ruling(words) or has_corrected_ruling(compounds.filter(word => not word.is_empty()))
}

// Ordinary orders mention other things that were amended, such as an information.
fn has_corrected_ruling(words: [Text]) -> Bool {
  for at, word in words {
    if not corrected_adjectives.has(word) { continue }
    if words[at + 1..].first_items(2).any(next => rulings.has(next)) { return true }
  }

  false
}

const correcting_verbs: List<Text> = ["amends", "replaces", "corrects", "vacates"]
const corrected_adjectives: List<Text> = ["amended", "corrected"]
const correcting_words: List<Text> = correcting_verbs + corrected_adjectives
const rulings: List<Text> = ["order", "judgment", "sentence"]

// Whether a line below a list of order numbers seems to hold more of it.
pub fn continues_list(line: Str, listed: Str) -> Bool {
  has_digit(line) and (listed.is_empty() or unicode.words(line).all(fits_list))
}

// A number isn't broken at its punctuation, since "SO-2" is one.
fn fits_list(word: Str) -> Bool {
  has_digit(word) or words_in(word).all(piece => list_words.has(piece))
}

const list_words: List<Text> = ["and", "order", "orders", "no", "number"]

pub fn may_speak_of_terms(text: Str) -> Bool { may_have(text, term_stems) }
pub fn speaks_of_credit(line: Str) -> Bool { has_any_word(line, credit_words) }
pub fn speaks_of_concurrency(line: Str) -> Bool { has_any_word(line, concurrency_words) }

const term_stems: List<Text> = ["credit", "concurrent"]
const credit_words: List<Text> = ["credit"]
const concurrency_words: List<Text> = ["concurrent", "concurrently"]

fn has_any_word(line: Str, wanted: [Text]) -> Bool {
  may_have(line, wanted) and words_in(line).any(word => wanted.has(word))
}

pub fn has_digit(text: Str) -> Bool { text.bytes.any(byte => byte.is_digit()) }

// Rules out most lines far more quickly than splitting them into words would.
fn may_have(line: Str, stems: [Text]) -> Bool {
  visible = visible_in_lower_case(line)
  stems.any(stem => visible.contains(stem))
}

fn visible_in_lower_case(line: Str) -> Text {
  if line.bytes.is_ascii() { return line.lower_ascii() }
  unicode.split_where(line, unicode.is_default_ignorable).join("").lower_ascii()
}

// The words are in lower case, and have lost any invisible characters, such as soft hyphens.
pub fn words_in(line: Str) -> List<Text> {
  visible = visible_in_lower_case(line)
  unicode
    .split_where(visible, c => not unicode.is_letter(c) and not c.is_digit())
    .filter(word => not word.is_empty())
    .map(word => copy word)
}
