// Adds up one case's terms into the sentence that an officer acts on.
import ./calendar { Day }
import ./replay { Term, is_served_on }

// `end` is the first day that isn't served. `days` leaves out any days between terms.
pub data Sentence { days: Int, start: Day, end: Day }

// The number of days in a range on which any of the terms is served.
spec fn days_served(terms: [Term], start: Int, end: Int) -> Int {
  if end <= start { return 0 }
  days_served(terms, start, end - 1)
    + if any term in terms { is_served_on(term, end - 1) } { 1 } else { 0 }
}

// Whether a sentence counts each day served once, and runs from the first of them to the last
// release of a term that's served. There's none if no day is served.
pub spec fn is_total_of(total: Sentence?, terms: [Term]) -> Bool {
  sentence = total else return every term in terms { term.release <= term.start }
  sentence.days == days_served(terms, sentence.start, sentence.end)
    and (any term in terms { term.start < term.release and term.start == sentence.start })
    and (any term in terms { term.start < term.release and term.release == sentence.end })
    and every term in terms {
      if term.start < term.release {
        sentence.start <= term.start and term.release <= sentence.end
      }
    }
}

type Span { start: Day, end: Day }

pub fn add_up(terms: [Term]) -> Sentence? {
  claim is_total_of(result, terms)

  // Nobody is released before there's been time to serve every day.
  claim if result is some(sentence) { 0 < sentence.days <= sentence.end - sentence.start }

  spans = spans_served(terms)
  start = (try spans.first()).start
  var days = 0, end = start
  for span in spans {
    if span.end <= end { continue }
    days += span.end - max(span.start, end)
    end = span.end
  }

  Sentence { days, start, end }
}

// A term that isn't served mustn't make the sentence seem to start sooner or end later.
fn spans_served(terms: [Term]) -> List<Span> {
  var spans = List<Span>()
  for term in terms {
    if term.start < term.release { spans.push(Span { start: term.start, end: term.release }) }
  }

  spans.sort_by(span => span.start)
  spans
}
