// Finds the doubts that come from the applied orders' "Concurrent with" and "Credit" lines.
part of doubts

fn check_terms(orders: [Order], terms: [Term], links: Links) -> List<Doubt> {
  untraced_names(terms, links)
    + excess_credit(terms)
    + dropped_credit(orders, terms)
    + credit_given_apart(terms, links)
}

fn untraced_names(terms: [Term], links: Links) -> List<Doubt> {
  var doubts = List<Doubt>()
  for term in terms {
    for name in term.order.concurrent_with {
      if not links.can_trace(term.order.peer(name)) {
        doubts.push(doubt_about(term.order.id(), :untraced(term.order.number, name)))
      }
    }
  }

  doubts
}

fn excess_credit(terms: [Term]) -> List<Doubt> {
  var doubts = List<Doubt>()
  for term in terms {
    if term.order.credit > term.order.days {
      doubts.push(doubt_about(term.order.id(), :excess_credit(term.order.number)))
    }
  }

  doubts
}

// A correction inherits no credit, which the court may not have meant.
fn dropped_credit(orders: [Order], terms: [Term]) -> List<Doubt> {
  once_credited = lineage.descended_from_credit(orders)
  var doubts = List<Doubt>()
  for term in terms {
    if term.order.credit == 0 and once_credited.has(term.order.id()) {
      doubts.push(doubt_about(term.order.id(), :dropped_credit(term.order.number)))
    }
  }

  doubts
}

// The same days may have been credited twice.
fn credit_given_apart(terms: [Term], links: Links) -> List<Doubt> {
  var doubts = List<Doubt>()
  for case_number, credited in credited_by_case(terms) {
    if not links.all_run_together(credited) {
      doubts.push(Doubt { case_number, reason: :credit_apart })
    }
  }

  doubts
}

// Returns the indexes of each case's terms that have credit.
fn credited_by_case(terms: [Term]) -> Map<Text, Set<Size>> {
  var credited = Map<Text, Set<Size>>()
  for at, term in terms {
    if term.order.credit > 0 {
      credited.get_or_insert(term.order.case_number, Set()).add(at)
    }
  }

  credited
}
