// Adds up one case's terms into the sentence that an officer acts on.
import ./calendar { Day }
import ./replay { Term }

// `end` is the first day that isn't served. `days` leaves out any days between terms.
pub data Sentence { days: Int, start: Day, end: Day }

// Whether no term starts before an earlier one is released.
pub spec fn run_in_turn(terms: [Term]) -> Bool {
  every j, later in terms {
    later.start <= later.release and every i in 0..j { terms[i].release <= later.start }
  }
}

// Whether a sentence has all of the terms' days, and runs from the first day that's served to the
// last release. There's none if no day is served.
pub spec fn is_total_of(total: Sentence?, terms: [Term]) -> Bool {
  sentence = total else return every term in terms { term.release <= term.start }
  sentence.days == terms.sum(term => term.release - term.start)
    and (any term in terms { term.start < term.release and term.start == sentence.start })
    and (any term in terms { term.start < term.release and term.release == sentence.end })
    and every term in terms {
      if term.start < term.release {
        sentence.start <= term.start and term.release <= sentence.end
      }
    }
}

pub fn add_up(terms: [Term]) -> Sentence? {
  proved require run_in_turn(terms)
  claim is_total_of(result, terms)

  // Nobody is released before there's been time to serve every day.
  claim if result is some(sentence) { 0 < sentence.days <= sentence.end - sentence.start }

  var total: Sentence? = none
  for term in terms {
    // A term that isn't served mustn't make the sentence seem to start sooner or end later.
    if term.release == term.start { continue }
    so_far = total else Sentence { days: 0, start: term.start, end: term.start }
    days = so_far.days + (term.release - term.start)
    total = Sentence { days, start: so_far.start, end: term.release }
  }

  total
}
