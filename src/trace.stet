// Follows the chains of corrections, visiting each order once however many chains lead to it.
part of doubts

// `replaced_by` has the number of the first applied order that was found to lead to each order.
type Trace { replaced_by: Map<OrderId, Text>, forks: Set<Doubt> }

spec fn Trace.is_true(self, orders: [Order]) -> Bool {
  (every id, number in @replaced_by { replaces(orders, OrderId { ..id, number }, id) })
    and every fork in @forks {
      fork.reason is :replaced_twice(_, _, _) and is_true_of_corrections(orders, fork)
    }
}

// Whether the order is put down to the one with this number, or else its case has a fork.
spec fn Trace.has_seen(self, id: OrderId, number: Text) -> Bool {
  @replaced_by.get(id) is some(first)
    and (first == number or has_fork(@forks.keys(), id.case_number))
}

// Whether every order that this one supersedes has been seen from the order with this number.
spec fn Trace.has_followed(self, orders: [Order], id: OrderId, number: Text) -> Bool {
  every target: OrderId {
    if supersedes(orders, id, target) { @has_seen(target, number) }
  }
}

spec fn Trace.is_closed(self, orders: [Order]) -> Bool {
  every id, number in @replaced_by { @has_followed(orders, id, number) }
}

// Follows the corrections back from each applied order. An order that two of them lead to has been
// replaced twice over.
fn trace_corrections(orders: [Order], corrections: Corrections, terms: [Term]) -> Trace {
  proved require has_standing_orders(terms, orders) and corrections.are_of(orders)
  claim result.is_true(orders)
  claim every id: OrderId {
    every target: OrderId {
      if replaces(orders, id, target) {
        id.case_number == target.case_number and result.has_seen(target, id.number)
      }
    }
  }

  var trace = Trace { replaced_by: Map(), forks: Set() }
  for at, term in terms {
    // Every chain so far has been followed to its end, so a later one can stop where it joins one.
    invariant trace.is_true(orders) and trace.is_closed(orders)
    invariant every i in 0..at {
      trace.has_followed(orders, terms[i].order.id(), terms[i].order.number)
    }

    trace.follow(orders, corrections, term.order.id())
  }

  prove every id: OrderId {
    every target: OrderId {
      every chain: Chain {
        if is_applied(orders, id)
            and chain.length > 0
            and leads_to(orders, id, target, chain.length) {
          id.case_number == target.case_number and trace.has_seen(target, id.number)
        }
      }
    }
  } by {
    whole_chain_is_seen(trace, orders, id, target, chain.length)
  }

  trace
}

fn Trace.follow(edit self, orders: [Order], corrections: Corrections, applied: OrderId) {
  proved require corrections.are_of(orders) and is_applied(orders, applied)
  proved require @is_true(orders) and @is_closed(orders)
  claim @is_true(orders)
  claim @is_closed(orders)
  claim @has_followed(orders, applied, applied.number)
  claim every id: OrderId {
    every number: Text {
      if (old self).has_seen(id, number) { @has_seen(id, number) }
    }
  }

  var pending = corrections.targets_of(applied)
  prove every id in pending { replaces(orders, applied, id) } by {
    superseding_is_replacing(orders, applied, id)
  }

  while not pending.is_empty() {
    invariant @is_true(orders)
    invariant every id in pending {
      id.case_number == applied.case_number and replaces(orders, applied, id)
    }

    invariant every target: OrderId {
      if supersedes(orders, applied, target) {
        @has_seen(target, applied.number) or pending.has(target)
      }
    }

    invariant every id, number in @replaced_by {
      every target: OrderId {
        if supersedes(orders, id, target) {
          @has_seen(target, number) or (number == applied.number and pending.has(target))
        }
      }
    }

    id = pending.remove(pending.size - 1)
    prove every target: OrderId {
      if supersedes(orders, id, target) { replaces(orders, applied, target) }
    } by {
      replacing_goes_on(orders, applied, id, target)
    }

    spec before = self
    spec waiting = pending
    is_new = @visit(id, applied.number)
    if is_new { pending.append(corrections.targets_of(id)) }
    prove every other in waiting { pending.has(other) }
    prove every target: OrderId {
      if is_new and supersedes(orders, id, target) { pending.has(target) }
    }

    prove every other, number in @replaced_by {
      before.replaced_by.get(other) == number
        or (is_new and other == id and number == applied.number)
    }
  }
}

// Returns whether this is the first visit to the order.
fn Trace.visit(edit self, id: OrderId, number: Text) -> Bool {
  claim @has_seen(id, number)
  claim every other: OrderId {
    every by: Text {
      if (old self).has_seen(other, by) { @has_seen(other, by) }
    }
  }

  first = @replaced_by.get(id) else {
    @replaced_by[id] = number
    return true
  }

  if first != number {
    @forks.add(doubt_about(id, :replaced_twice(id.number, first, number)))
  }

  false
}
