// Adds up one case's terms into the sentence that an officer acts on.
import ./calendar { Day }
import ./replay { Term }

// `end` is the first day that isn't served. `days` leaves out any days between terms.
pub data Sentence { days: Int, start: Day, end: Day }

// Whether each term lasts for its order's days, and none starts before an earlier one has ended.
pub spec fn run_in_turn(terms: [Term]) -> Bool {
  every j, later in terms {
    later.end == later.start + later.order.days and every i in 0..j { terms[i].end <= later.start }
  }
}

// Whether a sentence has all of the terms' days, and runs from the first day that's served to the
// end of the last. There's none if no day is served.
pub spec fn is_total_of(total: Sentence?, terms: [Term]) -> Bool {
  sentence = total else return every term in terms { term.order.days == 0 }
  sentence.days == terms.sum(term => Int(term.order.days))
    and (any term in terms { term.order.days > 0 and term.start == sentence.start })
    and (any term in terms { term.order.days > 0 and term.end == sentence.end })
    and every term in terms {
      if term.order.days > 0 { sentence.start <= term.start and term.end <= sentence.end }
    }
}

pub fn add_up(terms: [Term]) -> Sentence? {
  proved require run_in_turn(terms)
  claim is_total_of(result, terms)

  // Nobody is released before there's been time to serve every day.
  claim if result is some(sentence) { 0 < sentence.days <= sentence.end - sentence.start }

  var total: Sentence? = none
  for term in terms {
    // An order of 0 days mustn't make the sentence seem to start sooner or end later.
    if term.order.days == 0 { continue }
    so_far = total else Sentence { days: 0, start: term.start, end: term.start }
    total = Sentence { days: so_far.days + term.order.days, start: so_far.start, end: term.end }
  }

  total
}
