// Gathers each case's terms and doubts, and works out its sentence.
import ./doubts { Doubt }
import ./replay { Term }
import ./sentence { Sentence, is_total_of }

pub data Case { number: Text, sentence: Sentence?, terms: List<Term>, doubts: List<Doubt> }

// Whether a case has all of its own terms and doubts, no others, and the sentence that they make.
pub spec fn is_complete(case: Case, terms: [Term], doubts_found: [Doubt]) -> Bool {
  case.terms == terms.filter(term => term.order.case_number == case.number)
    and case.doubts == doubts_found.filter(doubt => doubt.case_number == case.number)
    and is_total_of(case.sentence, case.terms)
}

pub fn gather(terms: [Term], doubts_found: [Doubt]) -> List<Case> {
  claim every case in result { is_complete(case, terms, doubts_found) }

  // Each case that has a term or a doubt is listed once, and no other is.
  claim every term in terms {
    any case in result { case.number == term.order.case_number }
  }

  claim every doubt in doubts_found {
    any case in result { case.number == doubt.case_number }
  }

  claim every case in result { not case.terms.is_empty() or not case.doubts.is_empty() }
  claim result.strictly_sorted((a, b) => a.number < b.number)

  terms_by_case = terms.group_by(term => copy term.order.case_number)
  doubts_by_case = doubts_found.group_by(doubt => copy doubt.case_number)
  numbers = sorted_once_each(terms_by_case.keys() + doubts_by_case.keys())
  prove every term in terms { numbers.has(term.order.case_number) }
  prove every doubt in doubts_found { numbers.has(doubt.case_number) }
  var cases = List<Case>()
  for at, number in numbers {
    invariant cases.size == at and every i in 0..at { cases[i].number == numbers[i] }
    invariant every case in cases { is_complete(case, terms, doubts_found) }
    invariant every case in cases { not case.terms.is_empty() or not case.doubts.is_empty() }

    own_terms = terms_by_case.get(number) else []
    own_doubts = doubts_by_case.get(number) else []
    prove own_terms == terms.filter(term => term.order.case_number == number)
    prove own_doubts == doubts_found.filter(doubt => doubt.case_number == number)
    total = sentence.add_up(own_terms)
    cases.push(Case { number, sentence: total, terms: own_terms, doubts: own_doubts })
  }

  cases
}

fn sorted_once_each(take numbers: List<Text>) -> List<Text> {
  claim result.strictly_sorted((a, b) => a < b)
  claim every number in result { (old numbers).has(number) }
  claim every number in old numbers { result.has(number) }

  numbers.sort()
  numbers.dedup()
  numbers
}
