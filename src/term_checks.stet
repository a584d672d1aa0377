// Finds the doubts that come from the applied orders' "Concurrent with" and "Credit" lines, or the
// lack of them.
part of doubts

spec fn is_true_of_terms(orders: [Order], doubt: Doubt) -> Bool {
  match doubt.reason {
    :untraced(number, name) => (any order in orders {
      stands(orders, order)
        and order.id() == doubt.order(number)
        and order.concurrent_with.has(name)
    }) and every id: OrderId { not means(orders, doubt.order(name), id) }
    :excess_credit(number) => any order in orders {
      stands(orders, order) and order.id() == doubt.order(number) and order.credit > order.days
    }
    :lost(number, loss) => any order in orders {
      stands(orders, order) and order.id() == doubt.order(number) and loses(orders, order, loss)
    }
    :credit_apart => any a in orders {
      any b in orders {
        is_credited_in(orders, a, doubt.case_number)
          and is_credited_in(orders, b, doubt.case_number)
          and not run_together(orders, a.id(), b.id())
      }
    }
    else => false
  }
}

spec fn is_credited_in(orders: [Order], order: Order, case_number: Text) -> Bool {
  stands(orders, order) and order.case_number == case_number and order.credit > 0
}

fn check_terms(
  orders: [Order],
  terms: [Term],
  corrections: Corrections,
  links: Links,
) -> List<Doubt> {
  proved require corrections.are_of(orders)
  proved require has_standing_orders(terms, orders) and links.are_of(orders, orders_of(terms))
  claim every doubt: Doubt { result.has(doubt) == is_true_of_terms(orders, doubt) }

  untraced = untraced_names(terms, links)
  excess = excess_credit(terms)
  lost = find_losses(orders, terms, corrections)
  apart = credit_given_apart(terms, links)

  prove every doubt: Doubt {
    apart.has(doubt) == (doubt.reason is :credit_apart and is_true_of_terms(orders, doubt))
  } by {
    apart_is_true(orders, terms, links, doubt)
  }

  untraced + excess + lost + apart
}

spec fn is_untraced(terms: [Term], links: Links, doubt: Doubt) -> Bool {
  doubt.reason is :untraced(number, name)
    and not links.is_traced(doubt.order(name))
    and any term in terms {
      term.order.id() == doubt.order(number) and term.order.concurrent_with.has(name)
    }
}

fn untraced_names(terms: [Term], links: Links) -> List<Doubt> {
  claim every doubt: Doubt { result.has(doubt) == is_untraced(terms, links, doubt) }

  var doubts = List<Doubt>()
  for term in terms { doubts.append(untraced_names_of(term.order, links)) }

  doubts
}

fn untraced_names_of(order: Order, links: Links) -> List<Doubt> {
  claim every doubt: Doubt {
    result.has(doubt)
      == (doubt.reason is :untraced(number, name)
        and not links.is_traced(doubt.order(name))
        and order.id() == doubt.order(number)
        and order.concurrent_with.has(name))
  }

  var doubts = List<Doubt>()
  for name in order.concurrent_with {
    if not links.can_trace(order.peer(name)) {
      doubts.push(doubt_about(order.id(), :untraced(order.number, name)))
    }
  }

  doubts
}

fn excess_credit(terms: [Term]) -> List<Doubt> {
  claim every doubt: Doubt {
    result.has(doubt)
      == (doubt.reason is :excess_credit(number) and any term in terms {
        term.order.id() == doubt.order(number) and term.order.credit > term.order.days
      })
  }

  var doubts = List<Doubt>()
  for term in terms {
    if term.order.credit > term.order.days {
      doubts.push(doubt_about(term.order.id(), :excess_credit(term.order.number)))
    }
  }

  doubts
}

spec fn has_credit_at(terms: [Term], at: Size, case_number: Text) -> Bool {
  at < terms.size and terms[at].order.case_number == case_number and terms[at].order.credit > 0
}

spec fn has_credit_apart(terms: [Term], links: Links, case_number: Text) -> Bool {
  any a: Size {
    any b: Size {
      has_credit_at(terms, a, case_number)
        and has_credit_at(terms, b, case_number)
        and not links.join(a, b)
    }
  }
}

// The same days may have been credited twice.
fn credit_given_apart(terms: [Term], links: Links) -> List<Doubt> {
  claim every doubt: Doubt {
    result.has(doubt)
      == (doubt.reason is :credit_apart and has_credit_apart(terms, links, doubt.case_number))
  }

  by_case = credited_by_case(terms)
  var doubts = List<Doubt>()
  for case_number, credited in by_case {
    invariant every doubt: Doubt {
      doubts.has(doubt)
        == (doubt.reason is :credit_apart
          and by_case.has(doubt.case_number)
          and not _rest.has(doubt.case_number)
          and has_credit_apart(terms, links, doubt.case_number))
    }

    if not links.all_run_together(credited) {
      doubts.push(Doubt { case_number, reason: :credit_apart })
    }
  }

  doubts
}

// Returns the indexes of each case's terms that have credit.
fn credited_by_case(terms: [Term]) -> Map<Text, Set<Size>> {
  claim every case_number: Text {
    every at: Size {
      (result.get(case_number) is some(own) and own.has(at))
        == has_credit_at(terms, at, case_number)
    }
  }

  var credited = Map<Text, Set<Size>>()
  for at, term in terms {
    invariant every case_number: Text {
      every i: Size {
        (credited.get(case_number) is some(own) and own.has(i))
          == (i < at and has_credit_at(terms, i, case_number))
      }
    }

    if term.order.credit > 0 {
      credited.get_or_insert(term.order.case_number, Set()).add(at)
    }
  }

  credited
}

proof fn apart_is_true(orders: [Order], terms: [Term], links: Links, doubt: Doubt) {
  require has_standing_orders(terms, orders), links.are_of(orders, orders_of(terms))
  claim if doubt.reason is :credit_apart {
    has_credit_apart(terms, links, doubt.case_number) == is_true_of_terms(orders, doubt)
  }

  prove every a: Size {
    every b: Size {
      if a < terms.size and b < terms.size {
        links.join(a, b) == run_together(orders, terms[a].order.id(), terms[b].order.id())
      }
    }
  } by {
    concurrency.joining_is_running_together(links, orders, orders_of(terms), a, b)
  }
}

proof fn same_members_doubt_the_same_terms(a: [Order], b: [Order]) {
  require have_same_members(a, b)
  claim every doubt: Doubt { is_true_of_terms(a, doubt) == is_true_of_terms(b, doubt) }

  lineage.same_members_mean_the_same(a, b)
  concurrency.same_members_run_together(a, b)
}
