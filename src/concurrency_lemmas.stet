// Lemmas that tie the links between indexes to what the orders say.
part of concurrency

proof fn meant_is_named(
  orders: [Order],
  applied: [Order],
  meanings: Map<OrderId, Size>,
  order: Order,
  at: Size,
) {
  require are_applied(applied, orders), applied.has(order)
  require every name: OrderId {
    if is_name_in(applied, name) { is_meaning(meanings.get(name), orders, applied, name) }
  }

  claim (any number in order.concurrent_with { meanings.get(order.peer(number)) == at })
    == (at < applied.size and names(orders, order.id(), applied[at].id()))
}

proof fn named_is_applied_in_case(orders: [Order], id: OrderId, other: OrderId) {
  claim if names(orders, id, other) {
    is_applied(orders, other) and id.case_number == other.case_number
  }

  prove every name: OrderId {
    if means(orders, name, other) { name.case_number == other.case_number }
  } by {
    lineage.replacing_stays_in_case(orders, other, name)
  }
}

proof fn paths_follow_names(
  links: Links,
  orders: [Order],
  applied: [Order],
  from: Size,
  to: Size,
  length: Int,
) {
  require links.are_of(orders, applied), from < applied.size
  claim links.named.has_path(from, to, length)
    == (to < applied.size and follows(orders, applied[from].id(), applied[to].id(), length))
  decreases length

  if length > 0 {
    prove every next: Size {
      if next < applied.size {
        links.named.has_path(next, to, length - 1)
          == (to < applied.size
            and follows(orders, applied[next].id(), applied[to].id(), length - 1))
      }
    } by {
      paths_follow_names(links, orders, applied, next, to, length - 1)
    }

    prove every next in orders {
      if names(orders, applied[from].id(), next.id())
          and to < applied.size
          and follows(orders, next.id(), applied[to].id(), length - 1) {
        links.named.has_path(from, to, length)
      }
    } by {
      named_is_applied_in_case(orders, applied[from].id(), next.id())
      prove applied.has(next)
      if applied.find(next) is some(index) and Size.of(index) is some(at) {
        prove links.named.has(from, at)
      }
    }
  }
}

proof fn names_stay_in_case(orders: [Order], id: OrderId, goal: OrderId, length: Int) {
  claim if is_applied(orders, id) and follows(orders, id, goal, length) {
    is_applied(orders, goal) and id.case_number == goal.case_number
  }

  decreases length

  if length > 0 {
    prove every next in orders {
      if names(orders, id, next.id()) and follows(orders, next.id(), goal, length - 1) {
        is_applied(orders, goal) and id.case_number == goal.case_number
      }
    } by {
      named_is_applied_in_case(orders, id, next.id())
      names_stay_in_case(orders, next.id(), goal, length - 1)
    }
  }
}

proof fn reaches_agree(links: Links, orders: [Order], applied: [Order], from: Size, to: Size) {
  require links.are_of(orders, applied), from < applied.size
  claim links.named.reaches(from, to)
    == (to < applied.size and reaches(orders, applied[from].id(), applied[to].id()))

  prove every chain: Chain {
    links.named.has_path(from, to, chain.length)
      == (to < applied.size and follows(orders, applied[from].id(), applied[to].id(), chain.length))
  } by {
    paths_follow_names(links, orders, applied, from, to, chain.length)
  }
}

proof fn reaching_stays_in_case(orders: [Order], id: OrderId, goal: OrderId) {
  require is_applied(orders, id)
  claim if reaches(orders, id, goal) {
    is_applied(orders, goal) and id.case_number == goal.case_number
  }

  prove every chain: Chain {
    if follows(orders, id, goal, chain.length) {
      is_applied(orders, goal) and id.case_number == goal.case_number
    }
  } by {
    names_stay_in_case(orders, id, goal, chain.length)
  }
}

pub proof fn joining_is_running_together(
  links: Links,
  orders: [Order],
  applied: [Order],
  a: Size,
  b: Size,
) {
  require links.are_of(orders, applied), a < applied.size
  claim links.join(a, b)
    == (b < applied.size and run_together(orders, applied[a].id(), applied[b].id()))
  claim if links.join(a, b) {
    b < applied.size and applied[a].case_number == applied[b].case_number
  }

  prove every from: Size {
    every to: Size {
      if from < applied.size {
        links.named.reaches(from, to)
          == (to < applied.size and reaches(orders, applied[from].id(), applied[to].id()))
      }
    }
  } by {
    reaches_agree(links, orders, applied, from, to)
  }

  if b >= applied.size { return }

  (first, second) = (applied[a].id(), applied[b].id())
  prove every meeting: OrderId {
    if reaches(orders, first, meeting) and reaches(orders, second, meeting) {
      links.join(a, b) and first.case_number == second.case_number
    }
  } by {
    reaching_stays_in_case(orders, first, meeting)
    reaching_stays_in_case(orders, second, meeting)
  }
}

pub proof fn same_members_run_together(a: [Order], b: [Order]) {
  require have_same_members(a, b)
  claim every id: OrderId {
    every other: OrderId { run_together(a, id, other) == run_together(b, id, other) }
  }

  same_names(a, b)
  prove every id: OrderId {
    every goal: OrderId {
      every chain: Chain {
        follows(a, id, goal, chain.length) == follows(b, id, goal, chain.length)
      }
    }
  } by {
    same_paths(a, b, id, goal, chain.length)
  }

  prove every id: OrderId {
    every goal: OrderId { reaches(a, id, goal) == reaches(b, id, goal) }
  }
}

pub proof fn same_members_have_same_links(links: Links, a: [Order], b: [Order], applied: [Order]) {
  require have_same_members(a, b)
  require links.are_of(a, applied)
  claim links.are_of(b, applied)

  lineage.same_members_mean_the_same(a, b)
  same_names(a, b)
}

proof fn same_names(a: [Order], b: [Order]) {
  require have_same_members(a, b)
  claim every id: OrderId {
    every other: OrderId { names(a, id, other) == names(b, id, other) }
  }

  lineage.same_members_mean_the_same(a, b)
}

proof fn same_paths(a: [Order], b: [Order], id: OrderId, goal: OrderId, length: Int) {
  require have_same_members(a, b)
  require every one: OrderId {
    every other: OrderId { names(a, one, other) == names(b, one, other) }
  }

  claim follows(a, id, goal, length) == follows(b, id, goal, length)
  decreases length

  if length > 0 {
    prove every next in a {
      follows(a, next.id(), goal, length - 1) == follows(b, next.id(), goal, length - 1)
    } by {
      same_paths(a, b, next.id(), goal, length - 1)
    }
  }
}

pub proof fn running_together_takes_a_name(orders: [Order], a: Order, b: Order) {
  require stands(orders, a), stands(orders, b), a.id() != b.id()
  claim if run_together(orders, a.id(), b.id()) {
    not a.concurrent_with.is_empty() or not b.concurrent_with.is_empty()
  }
}
