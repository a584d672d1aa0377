// Finds what an applied correction loses from the orders that it replaces. It inherits no credit or
// names, and voids those orders whole, which the court may not have meant.
part of doubts

pub table Loss | explanation: Str {
  credit       | "gives no credit, but replaces an order that did"
  names        | "names no concurrent order, but replaces an order that did"
  time_served  | "takes effect after an order that it replaces, but gives no credit"
}

spec fn loses(orders: [Order], order: Order, loss: Loss) -> Bool {
  match loss {
    :credit => drops_credit(orders, order)
    :names => drops_names(orders, order)
    :time_served => restarts(orders, order)
  }
}

spec fn drops_credit(orders: [Order], order: Order) -> Bool {
  order.credit == 0 and any earlier in orders {
    earlier.credit > 0 and replaces(orders, order.id(), earlier.id())
  }
}

spec fn drops_names(orders: [Order], order: Order) -> Bool {
  order.concurrent_with.is_empty() and any earlier in orders {
    not earlier.concurrent_with.is_empty() and replaces(orders, order.id(), earlier.id())
  }
}

spec fn restarts(orders: [Order], order: Order) -> Bool {
  order.days > 0 and order.credit == 0 and any earlier in orders {
    earlier.effective < order.effective and replaces(orders, order.id(), earlier.id())
  }
}

fn find_losses(orders: [Order], terms: [Term], corrections: Corrections) -> List<Doubt> {
  proved require has_standing_orders(terms, orders) and corrections.are_of(orders)
  claim every doubt: Doubt {
    result.has(doubt) == (doubt.reason is :lost(_, _) and is_true_of_terms(orders, doubt))
  }

  history = History(orders, corrections)
  terms_losing(terms, history, :credit)
    + terms_losing(terms, history, :names)
    + terms_losing(terms, history, :time_served)
}

fn terms_losing(terms: [Term], history: History, loss: Loss) -> List<Doubt> {
  claim every doubt: Doubt {
    result.has(doubt)
      == (doubt.reason is :lost(number, kind) and kind == loss and any term in terms {
        term.order.id() == doubt.order(number) and history.shows_loss(term.order, loss)
      })
  }

  var doubts = List<Doubt>()
  for term in terms {
    if history.shows_loss(term.order, loss) {
      doubts.push(doubt_about(term.order.id(), :lost(term.order.number, loss)))
    }
  }

  doubts
}

// The two sets have each applied order that has credit or names, or replaces one that did.
// `first_days` has the earliest effective date among the orders that one replaces.
type History {
  once_credited: Set<OrderId>,
  once_concurrent: Set<OrderId>,
  first_days: Map<OrderId, Int>,
}

fn History.new(orders: [Order], corrections: Corrections) -> History {
  proved require corrections.are_of(orders)
  claim every order in orders {
    every loss: Loss {
      if stands(orders, order) { result.shows_loss(order, loss) == loses(orders, order, loss) }
    }
  }

  credited = orders.filter_map(order => if order.credit > 0 { order.id() } else { none })
  concurrent =
    orders.filter_map(order => if order.concurrent_with.is_empty() { none } else { order.id() })
  History {
    once_credited: lineage.descended_from(orders, corrections, credited),
    once_concurrent: lineage.descended_from(orders, corrections, concurrent),
    first_days: lineage.first_effective_days(orders, corrections),
  }
}

fn History.shows_loss(self, order: Order, loss: Loss) -> Bool {
  match loss {
    :credit => order.credit == 0 and @once_credited.has(order.id())
    :names => order.concurrent_with.is_empty() and @once_concurrent.has(order.id())
    :time_served => order.days > 0
      and order.credit == 0
      and @first_days.get(order.id()) is some(first)
      and first < order.effective
  }
}
