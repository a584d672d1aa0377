// Replays orders by effective date, to find when each one's term starts and ends.
import ./calendar { Day }
import ./order { Order }

// An applied order. `end` is the first day that isn't served under it.
pub data Term { order: Order, start: Day, end: Day }

pub data Replay {
  terms: List<Term>,  // by case, and then by date
}

// Whether each term starts as soon as its order is in effect and its case's last term has ended.
pub spec fn starts_on_time(terms: [Term]) -> Bool {
  every at, term in terms {
    if at > 0 and terms[at - 1].order.case_number == term.order.case_number {
      term.start == max(term.order.effective, terms[at - 1].end)
    } else {
      term.start == term.order.effective
    }
  }
}

pub fn replay(orders: [Order]) -> Replay {
  claim every term in result.terms { term.end == term.start + term.order.days }
  claim starts_on_time(result.terms)

  Replay { terms: schedule(in_replay_order(orders)) }
}

pub proof fn arrival_is_ignored(first: [Order], second: [Order]) {
  require every order in first { second.has(order) }
  require every order in second { first.has(order) }
  claim identical(replay(first), replay(second))

  same_members_sorted(in_replay_order(first), in_replay_order(second), (a, b) => a < b)
}

// Sorts the orders and drops copies, which leaves no trace of how they arrived.
fn in_replay_order(orders: [Order]) -> List<Order> {
  claim result.strictly_sorted((a, b) => a < b)
  claim every order in result { orders.has(order) }
  claim every order in orders { result.has(order) }

  var sorted = orders.sorted()
  sorted.dedup()
  sorted
}

// Lays each case's terms end to end.
fn schedule(orders: [Order]) -> List<Term> {
  claim result.size == orders.size
  claim every at, term in result { term.order == orders[at] }
  claim every term in result { term.end == term.start + term.order.days }
  claim starts_on_time(result)

  var terms = List<Term>()
  for order in orders {
    start = if terms.last() is some(previous) and previous.order.case_number == order.case_number {
      max(order.effective, previous.end)
    } else {
      order.effective
    }

    terms.push(Term { order, start, end: start + order.days })
  }

  terms
}
