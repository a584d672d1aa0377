// Finds the doubts that come from which orders supersede which.
part of doubts

spec fn is_present(orders: [Order], id: OrderId) -> Bool {
  any order in orders { order.id() == id }
}

// Whether any version of one order names the other.
spec fn supersedes(orders: [Order], id: OrderId, target: OrderId) -> Bool {
  any order in orders { order.id() == id and voids(order, target) }
}

spec fn is_true_of_orders(orders: [Order], doubt: Doubt) -> Bool {
  match doubt.reason {
    :missing(number, named_by) => supersedes(orders, doubt.order(named_by), doubt.order(number))
      and not is_present(orders, doubt.order(number))
    else => false
  }
}

spec fn Doubt.order(self, number: Text) -> OrderId { OrderId { case_number: @case_number, number } }

// Each order, with those that any version of it supersedes.
type Graph { orders: [Order], targets: Map<OrderId, Set<OrderId>> }
  claim every id: OrderId { @targets.has(id) == is_present(@orders, id) }
  claim every id, named in @targets {
    every target: OrderId { named.has(target) == supersedes(@orders, id, target) }
  }

fn check_corrections(orders: [Order], terms: [Term], voided_by: Map<OrderId, Text>) -> List<Doubt> {
  claim every doubt in result { doubt.is_about_orders() }
  claim every doubt: Doubt {
    if doubt.reason is :missing(_, _) { result.has(doubt) == is_true_of_orders(orders, doubt) }
  }

  graph = supersessions(orders)
  missing_orders(graph) + tangled_corrections(graph, terms, voided_by)
}

fn supersessions(orders: [Order]) -> Graph {
  claim result.orders == orders

  var targets = Map<OrderId, Set<OrderId>>()
  for at, order in orders {
    invariant every id: OrderId { targets.has(id) == is_present(orders[..at], id) }
    invariant every id, named in targets {
      every target: OrderId { named.has(target) == supersedes(orders[..at], id, target) }
    }

    add_targets(edit targets.get_or_insert(order.id(), Set()), order)
  }

  Graph { orders, targets }
}

fn add_targets(edit named: Set<OrderId>, order: Order) {
  claim every target: OrderId {
    named.has(target) == ((old named).has(target) or voids(order, target))
  }

  for number in order.supersedes {
    named.add(OrderId { case_number: order.case_number, number })
  }
}

// If the number is a typing mistake, the order that was meant is still being counted.
fn missing_orders(graph: Graph) -> List<Doubt> {
  claim every doubt in result {
    doubt.reason is :missing(_, _) and is_true_of_orders(graph.orders, doubt)
  }

  claim every id, named in graph.targets {
    every target in named {
      graph.targets.has(target) or result.has(doubt_about(id, :missing(target.number, id.number)))
    }
  }

  var doubts = List<Doubt>()
  for id, named in graph.targets {
    for target in named {
      if not graph.targets.has(target) {
        doubts.push(doubt_about(id, :missing(target.number, id.number)))
      }
    }
  }

  doubts
}

// Follows the corrections back from each applied order. An order that two of them lead to has been
// replaced twice over. One that none leads to was voided with nothing in its place, as happens when
// two orders supersede each other.
fn tangled_corrections(graph: Graph, terms: [Term], voided_by: Map<OrderId, Text>) -> List<Doubt> {
  claim every doubt in result { doubt.reason is :replaced_twice(_, _, _) | :unreplaced(_) }

  var doubts = Set<Doubt>(), replaced_by = Map<OrderId, Text>()
  for term in terms {
    number = term.order.number
    var pending = graph.targets[term.order.id()].keys()
    while pending.pop() is some(id) {
      if replaced_by.get(id) is some(other) {
        if other != number {
          doubts.add(doubt_about(id, :replaced_twice(id.number, other, number)))
        }
      } else {
        replaced_by[id] = number
        if graph.targets.get(id) is some(targets) { pending.append(targets.keys()) }
      }
    }
  }

  for id, _ in graph.targets {
    if voided_by.has(id) and not replaced_by.has(id) {
      doubts.add(doubt_about(id, :unreplaced(id.number)))
    }
  }

  doubts.keys()
}
