// Follows the chains of corrections, visiting each order once however many chains lead to it.
part of doubts

// `replaced_by` has the number of the first applied order that was found to lead to each order.
type Trace { replaced_by: Map<OrderId, Text>, forks: Set<Doubt> }

spec fn Trace.is_true(self, orders: [Order]) -> Bool {
  (every id, number in @replaced_by { replaces(orders, OrderId { ..id, number }, id) })
    and every fork in @forks {
      fork.reason is :replaced_twice(_, _, _) and is_true_of_orders(orders, fork)
    }
}

// Whether the order is put down to the one with this number, or else its case has a fork.
spec fn Trace.has_seen(self, id: OrderId, number: Text) -> Bool {
  @replaced_by.get(id) is some(first)
    and (first == number or has_fork(@forks.keys(), id.case_number))
}

// Whether every order that this one supersedes has been seen from the order with this number.
spec fn Trace.has_followed(self, orders: [Order], id: OrderId, number: Text) -> Bool {
  every target: OrderId {
    if supersedes(orders, id, target) { @has_seen(target, number) }
  }
}

spec fn Trace.is_closed(self, orders: [Order]) -> Bool {
  every id, number in @replaced_by { @has_followed(orders, id, number) }
}

// Follows the corrections back from each applied order. An order that two of them lead to has been
// replaced twice over.
fn trace_corrections(graph: Graph, terms: [Term]) -> Trace {
  proved require has_standing_orders(terms, graph.orders)
  claim result.is_true(graph.orders)
  claim every id: OrderId {
    every target: OrderId {
      if replaces(graph.orders, id, target) {
        id.case_number == target.case_number and result.has_seen(target, id.number)
      }
    }
  }

  var trace = Trace { replaced_by: Map(), forks: Set() }
  for at, term in terms {
    // Every chain so far has been followed to its end, so a later one can stop where it joins one.
    invariant trace.is_true(graph.orders) and trace.is_closed(graph.orders)
    invariant every i in 0..at {
      trace.has_followed(graph.orders, terms[i].order.id(), terms[i].order.number)
    }

    trace.follow(graph, term.order.id())
  }

  prove every id: OrderId {
    every target: OrderId {
      every chain: Chain {
        if is_applied(graph.orders, id)
            and chain.links > 0
            and leads_to(graph.orders, id, target, chain.links) {
          id.case_number == target.case_number and trace.has_seen(target, id.number)
        }
      }
    }
  } by {
    whole_chain_is_seen(trace, graph.orders, id, target, chain.links)
  }

  trace
}

fn Trace.follow(edit self, graph: Graph, applied: OrderId) {
  proved require is_applied(graph.orders, applied)
  proved require @is_true(graph.orders) and @is_closed(graph.orders)
  claim @is_true(graph.orders)
  claim @is_closed(graph.orders)
  claim @has_followed(graph.orders, applied, applied.number)
  claim every id: OrderId {
    every number: Text {
      if (old self).has_seen(id, number) { @has_seen(id, number) }
    }
  }

  var pending = graph.targets[applied].keys()
  prove every id in pending { replaces(graph.orders, applied, id) } by {
    first_link(graph.orders, applied, id)
  }

  while not pending.is_empty() {
    invariant @is_true(graph.orders)
    invariant every id in pending {
      id.case_number == applied.case_number and replaces(graph.orders, applied, id)
    }

    invariant every id: OrderId {
      every number: Text {
        if (old self).has_seen(id, number) { @has_seen(id, number) }
      }
    }

    invariant every target: OrderId {
      if supersedes(graph.orders, applied, target) {
        @has_seen(target, applied.number) or pending.has(target)
      }
    }

    invariant every id, number in @replaced_by {
      every target: OrderId {
        if supersedes(graph.orders, id, target) {
          @has_seen(target, number) or (number == applied.number and pending.has(target))
        }
      }
    }

    spec all_pending = pending
    id = pending.remove(pending.size - 1)
    prove every other in all_pending { other == id or pending.has(other) }
    prove every target: OrderId {
      if supersedes(graph.orders, id, target) { replaces(graph.orders, applied, target) }
    } by {
      next_link(graph.orders, applied, id, target)
    }

    spec before = self
    spec waiting = pending
    is_new = @visit(id, applied.number)
    if is_new and graph.targets.get(id) is some(targets) { pending.append(targets.keys()) }
    prove every other in waiting { pending.has(other) }
    prove every target: OrderId {
      if is_new and supersedes(graph.orders, id, target) { pending.has(target) }
    }

    prove every other, number in @replaced_by {
      before.replaced_by.get(other) == number
        or (is_new and other == id and number == applied.number)
    }
  }
}

// Returns whether this is the first visit to the order.
fn Trace.visit(edit self, id: OrderId, number: Text) -> Bool {
  claim @has_seen(id, number)
  claim every other: OrderId {
    every by: Text {
      if (old self).has_seen(other, by) { @has_seen(other, by) }
    }
  }

  first = @replaced_by.get(id) else {
    @replaced_by[id] = number
    return true
  }

  if first != number {
    @forks.add(doubt_about(id, :replaced_twice(id.number, first, number)))
  }

  false
}
