// Lemmas about chains of corrections.
part of doubts

proof fn first_link(orders: [Order], id: OrderId, target: OrderId) {
  claim if is_applied(orders, id) and supersedes(orders, id, target) {
    replaces(orders, id, target)
  }

  chain = Chain { links: 1 }
  prove if supersedes(orders, id, target) { leads_to(orders, id, target, chain.links) }
}

proof fn next_link(orders: [Order], id: OrderId, via: OrderId, target: OrderId) {
  claim if replaces(orders, id, via) and supersedes(orders, via, target) {
    replaces(orders, id, target)
  }

  prove every chain: Chain {
    if chain.links > 0
        and is_applied(orders, id)
        and leads_to(orders, id, via, chain.links)
        and supersedes(orders, via, target) {
      replaces(orders, id, target)
    }
  } by {
    longer = Chain { links: chain.links + 1 }
    prove leads_to(orders, id, target, longer.links)
  }
}

proof fn whole_chain_is_seen(
  trace: Trace,
  orders: [Order],
  id: OrderId,
  target: OrderId,
  links: Int,
) {
  require trace.is_closed(orders), trace.has_followed(orders, id, id.number)
  require links > 0, leads_to(orders, id, target, links)
  claim id.case_number == target.case_number and trace.has_seen(target, id.number)
  decreases links

  if orders.first_where(
    order => voids(order, target) and leads_to(orders, id, order.id(), links - 1)
  ) is some(order) {
    if links > 1 {
      whole_chain_is_seen(trace, orders, id, order.id(), links - 1)
    }
  }
}

proof fn only_members_matter(a: [Order], b: [Order]) {
  require every order in a { b.has(order) }
  require every order in b { a.has(order) }
  claim every doubt: Doubt { is_true_of_orders(a, doubt) == is_true_of_orders(b, doubt) }

  prove every id: OrderId {
    every target: OrderId {
      every chain: Chain {
        leads_to(a, id, target, chain.links) == leads_to(b, id, target, chain.links)
      }
    }
  } by {
    same_chains(a, b, id, target, chain.links)
  }

  prove every id: OrderId { is_applied(a, id) == is_applied(b, id) }
}

proof fn same_chains(a: [Order], b: [Order], id: OrderId, target: OrderId, links: Int) {
  require every order in a { b.has(order) }
  require every order in b { a.has(order) }
  claim leads_to(a, id, target, links) == leads_to(b, id, target, links)
  decreases links

  if links > 0 {
    prove every order in a {
      leads_to(a, id, order.id(), links - 1) == leads_to(b, id, order.id(), links - 1)
    } by {
      same_chains(a, b, id, order.id(), links - 1)
    }
  }
}

pub proof fn replacement_is_in_same_case(orders: [Order], target: OrderId) {
  claim if is_replaced(orders, target) {
    any other in orders {
      stands(orders, other) and other.case_number == target.case_number
    }
  }

  prove every id: OrderId {
    every chain: Chain {
      if leads_to(orders, id, target, chain.links) { id.case_number == target.case_number }
    }
  } by {
    chain_stays_in_case(orders, id, target, chain.links)
  }
}

proof fn chain_stays_in_case(orders: [Order], id: OrderId, target: OrderId, links: Int) {
  claim if leads_to(orders, id, target, links) { id.case_number == target.case_number }
  decreases links

  if links > 0 {
    prove every order in orders {
      if leads_to(orders, id, order.id(), links - 1) { id.case_number == order.case_number }
    } by {
      chain_stays_in_case(orders, id, order.id(), links - 1)
    }
  }
}
