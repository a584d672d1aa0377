// Finds the doubts that come from which orders supersede which.
part of doubts

pub spec fn is_replaced(orders: [Order], target: OrderId) -> Bool {
  any id: OrderId { replaces(orders, id, target) }
}

spec fn is_true_of_corrections(orders: [Order], doubt: Doubt) -> Bool {
  match doubt.reason {
    :missing(number, named_by) => supersedes(orders, doubt.order(named_by), doubt.order(number))
      and not is_present(orders, doubt.order(number))
    :replaced_twice(number, first, second) => first != second
      and replaces(orders, doubt.order(first), doubt.order(number))
      and replaces(orders, doubt.order(second), doubt.order(number))
    :unreplaced(number) => is_present(orders, doubt.order(number))
      and is_voided(orders, doubt.order(number))
      and not is_replaced(orders, doubt.order(number))
    else => false
  }
}

spec fn Doubt.order(self, number: Text) -> OrderId { OrderId { case_number: @case_number, number } }

fn check_corrections(
  orders: [Order],
  terms: [Term],
  corrections: Corrections,
  voided_by: Map<OrderId, Text>,
) -> List<Doubt> {
  proved require has_standing_orders(terms, orders) and corrections.are_of(orders)
  proved require every id: OrderId { voided_by.has(id) == is_voided(orders, id) }
  claim every doubt in result { is_true_of_corrections(orders, doubt) }
  claim every doubt: Doubt {
    if is_true_of_corrections(orders, doubt) { is_raised(result, doubt) }
  }

  present = ids_of(orders)
  Trace { replaced_by, forks } = trace_corrections(orders, corrections, terms)
  missing = missing_orders(orders, present, corrections)
  unreplaced = unreplaced_orders(orders, present, replaced_by, voided_by)
  prove every doubt: Doubt {
    if doubt.reason is :replaced_twice(_, _, _) and is_true_of_corrections(orders, doubt) {
      has_fork(forks.keys(), doubt.case_number)
    }
  }

  missing + forks.keys() + unreplaced
}

spec fn lists_ids(ids: Set<OrderId>, orders: [Order]) -> Bool {
  every id: OrderId { ids.has(id) == is_present(orders, id) }
}

fn ids_of(orders: [Order]) -> Set<OrderId> {
  claim lists_ids(result, orders)

  var ids = Set<OrderId>()
  for order in orders { ids.add(order.id()) }
  ids
}

// If the number is a typing mistake, the order that was meant is still being counted.
fn missing_orders(orders: [Order], present: Set<OrderId>, corrections: Corrections) -> List<Doubt> {
  proved require lists_ids(present, orders) and corrections.are_of(orders)
  claim every doubt: Doubt {
    result.has(doubt) == (doubt.reason is :missing(_, _) and is_true_of_corrections(orders, doubt))
  }

  var doubts = List<Doubt>()
  for id in present {
    invariant every doubt: Doubt {
      doubts.has(doubt)
        == (doubt.reason is :missing(_, named_by)
          and not _rest.has(doubt.order(named_by))
          and is_true_of_corrections(orders, doubt))
    }

    spec before = doubts
    targets = corrections.targets_of(id)
    for at, target in targets {
      invariant every doubt: Doubt {
        doubts.has(doubt)
          == (before.has(doubt)
            or (doubt.reason is :missing(number, named_by)
              and doubt.order(named_by) == id
              and targets[..at].has(doubt.order(number))
              and not present.has(doubt.order(number))))
      }

      if not present.has(target) {
        doubts.push(doubt_about(id, :missing(target.number, id.number)))
      }
    }
  }

  doubts
}

// An order that no applied one leads to was voided with nothing in its place, as happens when two
// orders supersede each other.
fn unreplaced_orders(
  orders: [Order],
  present: Set<OrderId>,
  replaced_by: Map<OrderId, Text>,
  voided_by: Map<OrderId, Text>,
) -> List<Doubt> {
  proved require lists_ids(present, orders)
  proved require every id: OrderId { voided_by.has(id) == is_voided(orders, id) }
  proved require every id: OrderId { replaced_by.has(id) == is_replaced(orders, id) }
  claim every doubt in result {
    doubt.reason is :unreplaced(_) and is_true_of_corrections(orders, doubt)
  }

  claim every doubt: Doubt {
    if doubt.reason is :unreplaced(_) and is_true_of_corrections(orders, doubt) {
      result.has(doubt)
    }
  }

  var doubts = List<Doubt>()
  for id in present {
    if voided_by.has(id) and not replaced_by.has(id) {
      doubts.push(doubt_about(id, :unreplaced(id.number)))
    }
  }

  prove every id in present {
    if voided_by.has(id) and not replaced_by.has(id) {
      doubts.has(doubt_about(id, :unreplaced(id.number)))
    }
  }

  doubts
}
