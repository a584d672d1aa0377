// Lemmas about chains of corrections.
part of doubts

proof fn superseding_is_replacing(orders: [Order], id: OrderId, target: OrderId) {
  claim if is_applied(orders, id) and supersedes(orders, id, target) {
    replaces(orders, id, target)
  }

  chain = Chain { length: 1 }
  prove if supersedes(orders, id, target) { leads_to(orders, id, target, chain.length) }
}

proof fn replacing_goes_on(orders: [Order], id: OrderId, via: OrderId, target: OrderId) {
  claim if replaces(orders, id, via) and supersedes(orders, via, target) {
    replaces(orders, id, target)
  }

  prove every chain: Chain {
    if chain.length > 0
        and is_applied(orders, id)
        and leads_to(orders, id, via, chain.length)
        and supersedes(orders, via, target) {
      replaces(orders, id, target)
    }
  } by {
    longer = Chain { length: chain.length + 1 }
    prove leads_to(orders, id, target, longer.length)
  }
}

proof fn whole_chain_is_seen(
  trace: Trace,
  orders: [Order],
  id: OrderId,
  target: OrderId,
  length: Int,
) {
  require trace.is_closed(orders), trace.has_followed(orders, id, id.number)
  require length > 0, leads_to(orders, id, target, length)
  claim id.case_number == target.case_number and trace.has_seen(target, id.number)
  decreases length

  if orders.first_where(
    order => voids(order, target) and leads_to(orders, id, order.id(), length - 1)
  ) is some(order) {
    if length > 1 {
      whole_chain_is_seen(trace, orders, id, order.id(), length - 1)
    }
  }
}

pub proof fn replacement_is_in_same_case(orders: [Order], target: OrderId) {
  claim if is_replaced(orders, target) {
    any other in orders {
      stands(orders, other) and other.case_number == target.case_number
    }
  }

  prove every id: OrderId {
    if replaces(orders, id, target) { id.case_number == target.case_number }
  } by {
    lineage.replacing_stays_in_case(orders, id, target)
  }
}
