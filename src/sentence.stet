// Adds up one case's terms into the sentence that an officer acts on.
import ./calendar { Day }
import ./replay { Term, is_served_on }

// `end` is the first day that isn't served. `days` leaves out any days between terms.
pub data Sentence { days: Int, start: Day, end: Day }

// The number of days in a range on which any of the terms is served.
spec fn days_served(terms: [Term], start: Int, end: Int) -> Int {
  claim 0 <= result <= max(end - start, 0)
  decreases end - start

  if end <= start { return 0 }
  days_served(terms, start, end - 1)
    + if any term in terms { is_served_on(term, end - 1) } { 1 } else { 0 }
}

// Whether a sentence counts each day served once, and runs from the first of them to the last
// release of a term that's served. There's none if no day is served.
pub spec fn is_total_of(total: Sentence?, terms: [Term]) -> Bool {
  sentence = total else return every term in terms { term.release <= term.start }
  sentence.days == days_served(terms, sentence.start, sentence.end)
    and (any term in terms { term.start < term.release and term.start == sentence.start })
    and (any term in terms { term.start < term.release and term.release == sentence.end })
    and every term in terms {
      if term.start < term.release {
        sentence.start <= term.start and term.release <= sentence.end
      }
    }
}

spec fn never_overlap(terms: [Term]) -> Bool {
  every j, b in terms {
    every i in 0..j {
      min(terms[i].release, b.release) <= max(terms[i].start, b.start)
    }
  }
}

// Nobody serves more days than all of their terms have, or fewer than any one has. If no terms
// overlap, they serve them all.
pub proof fn total_is_fair(sentence: Sentence, terms: [Term]) {
  require is_total_of(sentence, terms)
  claim every term in terms { term.release - term.start <= sentence.days }
  claim sentence.days <= terms.sum(term => max(term.release - term.start, 0))
  claim if never_overlap(terms) {
    sentence.days == terms.sum(term => max(term.release - term.start, 0))
  }

  prove every term in terms { term.release - term.start <= sentence.days } by {
    each_term_is_counted(terms, term, sentence.start, sentence.end)
  }

  days_are_shared_out(terms, sentence.start, sentence.end)
}

type Span { start: Day, end: Day }

pub fn add_up(terms: [Term]) -> Sentence? {
  claim is_total_of(result, terms)

  // Nobody is released before there's been time to serve every day.
  claim if result is some(sentence) { 0 < sentence.days <= sentence.end - sentence.start }

  spans = spans_served(terms)
  start = (try spans.first()).start
  var days = 0, end = start
  for at, span in spans {
    invariant start <= end and days == days_served(terms, start, end)
    invariant every i in 0..at { spans[i].end <= end }
    invariant if at == 0 {
      end == start
    } else {
      days > 0 and any i in 0..at { spans[i].end == end }
    }

    if span.end <= end { continue }
    proof span_adds_its_days(terms, start, end, max(span.start, end), span.end)
    days += span.end - max(span.start, end)
    end = span.end
  }

  Sentence { days, start, end }
}

// A term that isn't served mustn't make the sentence seem to start sooner or end later.
fn spans_served(terms: [Term]) -> List<Span> {
  claim result.sorted((a, b) => a.start < b.start)
  claim every span in result {
    span.start < span.end
      and any term in terms { term.start == span.start and term.release == span.end }
  }

  claim every term in terms {
    if term.start < term.release { result.has(Span { start: term.start, end: term.release }) }
  }

  var spans = List<Span>()
  for term in terms {
    if term.start < term.release { spans.push(Span { start: term.start, end: term.release }) }
  }

  spans.sort_by(span => span.start)
  spans
}

// The count goes on from `end`, past days that aren't served and then through days that are.
proof fn span_adds_its_days(terms: [Term], start: Int, end: Int, from: Int, to: Int) {
  require start <= end <= from, end <= to
  require from == end
    or every term in terms { term.release <= max(term.start, end) or from <= term.start }
  require any term in terms { term.start <= from and to <= term.release }
  claim days_served(terms, start, to) == days_served(terms, start, end) + max(to - from, 0)
  decreases to - end

  if to > end { span_adds_its_days(terms, start, end, from, to - 1) }
}

spec fn days_within(term: Term, start: Int, end: Int) -> Int {
  max(min(term.release, end) - max(term.start, start), 0)
}

proof fn each_term_is_counted(terms: [Term], term: Term, start: Int, end: Int) {
  require terms.has(term)
  claim days_within(term, start, end) <= days_served(terms, start, end)
  decreases end - start

  if start < end { each_term_is_counted(terms, term, start, end - 1) }
}

proof fn days_are_shared_out(terms: [Term], start: Int, end: Int) {
  claim days_served(terms, start, end) <= terms.sum(term => days_within(term, start, end))
  claim if never_overlap(terms) {
    days_served(terms, start, end) == terms.sum(term => days_within(term, start, end))
  }

  decreases terms.size

  if not terms.is_empty() {
    days_are_shared_out(terms[..terms.size - 1], start, end)
    last_term_adds_its_days(terms, start, end)
  }
}

proof fn last_term_adds_its_days(terms: [Term], start: Int, end: Int) {
  require not terms.is_empty()

  spec most = days_served(terms[..terms.size - 1], start, end)
    + days_within(terms[terms.size - 1], start, end)
  claim days_served(terms, start, end) <= most
  claim if never_overlap(terms) { days_served(terms, start, end) == most }

  decreases end - start

  if start < end { last_term_adds_its_days(terms, start, end - 1) }
}
