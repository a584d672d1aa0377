// Finds the doubts that come from which orders supersede which.
part of doubts

pub spec fn is_replaced(orders: [Order], target: OrderId) -> Bool {
  any id: OrderId { replaces(orders, id, target) }
}

spec fn is_true_of_orders(orders: [Order], doubt: Doubt) -> Bool {
  match doubt.reason {
    :missing(number, named_by) => supersedes(orders, doubt.order(named_by), doubt.order(number))
      and not is_present(orders, doubt.order(number))
    :replaced_twice(number, first, second) => first != second
      and replaces(orders, doubt.order(first), doubt.order(number))
      and replaces(orders, doubt.order(second), doubt.order(number))
    :unreplaced(number) => is_present(orders, doubt.order(number))
      and is_voided(orders, doubt.order(number))
      and not is_replaced(orders, doubt.order(number))
    else => false
  }
}

spec fn Doubt.order(self, number: Text) -> OrderId { OrderId { case_number: @case_number, number } }

// Each order, with those that any version of it supersedes.
type Graph { orders: [Order], targets: Map<OrderId, Set<OrderId>> }
  claim every id: OrderId { @targets.has(id) == is_present(@orders, id) }
  claim every id, named in @targets {
    every target: OrderId { named.has(target) == supersedes(@orders, id, target) }
  }

fn check_corrections(orders: [Order], terms: [Term], voided_by: Map<OrderId, Text>) -> List<Doubt> {
  proved require has_standing_orders(terms, orders)
  proved require every id: OrderId { voided_by.has(id) == is_voided(orders, id) }
  claim every doubt in result { is_true_of_orders(orders, doubt) }
  claim every doubt: Doubt {
    if is_true_of_orders(orders, doubt) { is_raised(result, doubt) }
  }

  graph = supersessions(orders)
  Trace { replaced_by, forks } = trace_corrections(graph, terms)
  missing = missing_orders(graph)
  unreplaced = unreplaced_orders(graph, replaced_by, voided_by)
  prove every doubt: Doubt {
    if doubt.reason is :replaced_twice(_, _, _) and is_true_of_orders(orders, doubt) {
      has_fork(forks.keys(), doubt.case_number)
    }
  }

  missing + forks.keys() + unreplaced
}

fn supersessions(orders: [Order]) -> Graph {
  claim result.orders == orders

  var targets = Map<OrderId, Set<OrderId>>()
  for at, order in orders {
    invariant every id: OrderId { targets.has(id) == is_present(orders[..at], id) }
    invariant every id, named in targets {
      every target: OrderId { named.has(target) == supersedes(orders[..at], id, target) }
    }

    add_targets(edit targets.get_or_insert(order.id(), Set()), order)
  }

  Graph { orders, targets }
}

fn add_targets(edit named: Set<OrderId>, order: Order) {
  claim every target: OrderId {
    named.has(target) == ((old named).has(target) or voids(order, target))
  }

  for number in order.supersedes {
    named.add(OrderId { case_number: order.case_number, number })
  }
}

// If the number is a typing mistake, the order that was meant is still being counted.
fn missing_orders(graph: Graph) -> List<Doubt> {
  claim every doubt in result {
    doubt.reason is :missing(_, _) and is_true_of_orders(graph.orders, doubt)
  }

  claim every doubt: Doubt {
    if doubt.reason is :missing(_, _) and is_true_of_orders(graph.orders, doubt) {
      result.has(doubt)
    }
  } by {
    if doubt.reason is :missing(number, named_by) {
      prove graph.targets.get(doubt.order(named_by)) is some(named)
        and named.has(doubt.order(number))
    }
  }

  var doubts = List<Doubt>()
  for id, named in graph.targets {
    for target in named {
      if not graph.targets.has(target) {
        doubts.push(doubt_about(id, :missing(target.number, id.number)))
      }
    }
  }

  prove every id, named in graph.targets {
    every target in named {
      graph.targets.has(target) or doubts.has(doubt_about(id, :missing(target.number, id.number)))
    }
  }

  doubts
}

// An order that no applied one leads to was voided with nothing in its place, as happens when two
// orders supersede each other.
fn unreplaced_orders(
  graph: Graph,
  replaced_by: Map<OrderId, Text>,
  voided_by: Map<OrderId, Text>,
) -> List<Doubt> {
  proved require every id: OrderId { voided_by.has(id) == is_voided(graph.orders, id) }
  proved require every id: OrderId { replaced_by.has(id) == is_replaced(graph.orders, id) }
  claim every doubt in result {
    doubt.reason is :unreplaced(_) and is_true_of_orders(graph.orders, doubt)
  }

  claim every doubt: Doubt {
    if doubt.reason is :unreplaced(_) and is_true_of_orders(graph.orders, doubt) {
      result.has(doubt)
    }
  }

  var doubts = List<Doubt>()
  for id, _ in graph.targets {
    if voided_by.has(id) and not replaced_by.has(id) {
      doubts.push(doubt_about(id, :unreplaced(id.number)))
    }
  }

  prove every id, _ in graph.targets {
    if voided_by.has(id) and not replaced_by.has(id) {
      doubts.has(doubt_about(id, :unreplaced(id.number)))
    }
  }

  doubts
}
