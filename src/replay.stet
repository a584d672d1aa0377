// Replays orders by effective date, to find which of them apply, and when each one's term starts
// and ends.
import ./calendar { Day }
import ./concurrency { Links, run_together }
import ./lineage { Corrections, are_applied }
import ./members { have_same_members }
import ./order { Order, OrderId }
import ./schedule

// An applied order. `release` is the first day that isn't served under it, and `end` is what that
// would be with no credit.
pub data Term {
  order: Order,
  start: Day,
  end: Day,
  release: Day,
  concurrent_with: List<Text>,  // the other applied orders that its names mean
}

pub spec fn is_served_on(term: Term, day: Int) -> Bool { term.start <= day < term.release }

// Whether a term ends after its days, and is served for those less its own credit, if any are left.
pub spec fn has_right_length(term: Term) -> Bool {
  term.end == term.start + term.order.days
    and term.release - term.start == max(term.order.days - term.order.credit, 0)
}

pub data Replay {
  terms: List<Term>,              // by case, and then by date
  voided_by: Map<OrderId, Text>,  // the number of the earliest order that supersedes it
  disputed: Set<OrderId>,         // the numbers that two different orders have
  corrections: Corrections,       // who supersedes whom
  links: Links,                   // which of the terms run together
}

pub spec fn voids(correction: Order, id: OrderId) -> Bool {
  correction.case_number == id.case_number and correction.supersedes.has(id.number)
}

pub spec fn is_voided(orders: [Order], id: OrderId) -> Bool {
  any other in orders { voids(other, id) }
}

// Whether this is the number of the first correction to void the order, by date and then by number.
pub spec fn is_first_voided_by(orders: [Order], id: OrderId, number: Str) -> Bool {
  any first in orders {
    first.number == number and voids(first, id) and every other in orders {
      if voids(other, id) {
        (first.effective, first.number) <= (other.effective, other.number)
      }
    }
  }
}

pub spec fn is_disputed(orders: [Order], id: OrderId) -> Bool {
  any a in orders {
    any b in orders { a != b and a.id() == id and b.id() == id }
  }
}

pub spec fn stands(orders: [Order], order: Order) -> Bool {
  orders.has(order) and not is_voided(orders, order.id()) and not is_disputed(orders, order.id())
}

// Whether the terms are those of the orders that are neither voided nor disputed.
pub spec fn has_standing_orders(terms: [Term], orders: [Order]) -> Bool {
  (every term in terms { stands(orders, term.order) }) and every order in orders {
    if stands(orders, order) {
      any term in terms { term.order == order }
    }
  }
}

// Whether a term that doesn't run together with the one at this index is being served on this day.
// One that only starts that day counts if it comes first, by effective date and then by number.
spec fn is_held_up(orders: [Order], terms: [Term], at: Int, day: Int) -> Bool {
  0 <= at < terms.size and any i, other in terms {
    other.order.case_number == terms[at].order.case_number
      and not run_together(orders, other.order.id(), terms[at].order.id())
      and is_served_on(other, day)
      and (other.start < day or i < at)
  }
}

// Whether each term starts on the first day that its order is in effect and isn't held up.
pub spec fn starts_on_time(orders: [Order], terms: [Term]) -> Bool {
  every at, term in terms {
    term.order.effective <= term.start
      and not is_held_up(orders, terms, at, term.start)
      and every day in term.order.effective..term.start { is_held_up(orders, terms, at, day) }
  }
}

// Whether no day counts toward two terms of one case, unless their orders run together.
spec fn only_overlap_together(orders: [Order], terms: [Term]) -> Bool {
  every j, b in terms {
    every i, a in terms {
      if i != j
          and a.order.case_number == b.order.case_number
          and max(a.start, b.start) < min(a.release, b.release) {
        run_together(orders, a.order.id(), b.order.id())
      }
    }
  }
}

pub spec fn orders_of(terms: [Term]) -> [Order] { terms.map(term => term.order) }

pub fn replay(orders: [Order]) -> Replay {
  claim every id: OrderId { result.voided_by.has(id) == is_voided(orders, id) }
  claim every id, number in result.voided_by { is_first_voided_by(orders, id, number) }
  claim every id: OrderId { result.disputed.has(id) == is_disputed(orders, id) }

  claim has_standing_orders(result.terms, orders)

  // Each case's terms come together, by effective date, and no order is served twice.
  claim result.terms.strictly_sorted((a, b) => a.order < b.order)
  claim result.terms.sorted((a, b) => {
    (a.order.case_number, a.order.effective) < (b.order.case_number, b.order.effective)
  })

  claim every i, a in result.terms {
    every j, b in result.terms { i == j or a.order.id() != b.order.id() }
  }

  claim every term in result.terms { has_right_length(term) }
  claim starts_on_time(orders, result.terms)
  claim result.corrections.are_of(orders)
  claim result.links.are_of(orders, orders_of(result.terms))
  claim only_overlap_together(orders, result.terms)

  sorted = in_replay_order(orders)
  voided_by = find_voided(sorted)
  disputed = find_disputed(sorted)
  standing = sorted.filter(order => not voided_by.has(order.id()) and not disputed.has(order.id()))
  corrections = Corrections(sorted)
  links = Links(sorted, corrections, standing)
  proof concurrency.same_members_have_same_links(links, sorted, orders, standing)
  proof sorted_orders_can_be_scheduled(orders, standing, links)
  terms = terms_of(standing, links)
  proof terms_start_on_time(orders, standing, links, schedule.find_starts(standing, links), terms)
  prove orders_of(terms) == standing
  Replay { terms, voided_by, disputed, corrections, links }
}

// Nobody's sentence is shortened by running two terms at once when neither order asks for it.
pub proof fn plain_orders_never_overlap(orders: [Order], i: Size, j: Size) {
  claim if replay(orders) returns replayed and i < j < replayed.terms.size {
    (a, b) = (replayed.terms[i], replayed.terms[j])
    if a.order.case_number == b.order.case_number
        and a.order.concurrent_with.is_empty()
        and b.order.concurrent_with.is_empty() {
      min(a.release, b.release) <= max(a.start, b.start)
    }
  }

  if replay(orders) returns replayed and i < j < replayed.terms.size {
    concurrency.running_together_takes_a_name(
      orders,
      replayed.terms[i].order,
      replayed.terms[j].order,
    )
  }
}

pub proof fn arrival_is_ignored(first: [Order], second: [Order]) {
  require have_same_members(first, second)
  claim if replay(first) returns these and replay(second) returns those { identical(these, those) }

  same_members_sorted(in_replay_order(first), in_replay_order(second), (a, b) => a < b)
}

// Sorts the orders and drops copies, which leaves no trace of how they arrived.
pub fn in_replay_order(orders: [Order]) -> List<Order> {
  claim result.strictly_sorted((a, b) => a < b)
  claim every order in result { orders.has(order) }
  claim every order in orders { result.has(order) }

  var sorted = orders.sorted()
  prove sorted.sorted((a, b) => a < b)
  sorted.dedup()
  prove sorted.sorted((a, b) => a < b)
  prove every i in 1..sorted.size { sorted[i - 1] < sorted[i] }
  proof rises_throughout(sorted)
  sorted
}

proof fn rises_throughout(orders: [Order]) {
  require orders.sorted((a, b) => a < b), every i in 1..orders.size { orders[i - 1] != orders[i] }
  claim orders.strictly_sorted((a, b) => a < b)

  prove every j in 0..orders.size {
    every i in 0..j { orders[i] < orders[j] }
  } by {
    is_before(orders[i], orders[j - 1], orders[j])
  }
}

proof fn is_before(a: Order, b: Order, c: Order) {
  claim if not (b < a) and not (c < b) and b != c { a < c }
}

// An order voids those that it names even if it's voided itself, so nothing ever comes back.
fn find_voided(orders: [Order]) -> Map<OrderId, Text> {
  proved require orders.strictly_sorted((a, b) => a < b)
  claim every id: OrderId { result.has(id) == is_voided(orders, id) }
  claim every id, number in result { is_first_voided_by(orders, id, number) }

  var voided_by = Map<OrderId, Text>()
  for order in orders {
    for number in order.supersedes {
      id = OrderId { case_number: order.case_number, number }
      if not voided_by.has(id) { voided_by[id] = order.number }
    }
  }

  voided_by
}

fn find_disputed(orders: [Order]) -> Set<OrderId> {
  claim every id: OrderId { result.has(id) == is_disputed(orders, id) }

  var first_with = Map<OrderId, Order>(), disputed = Set<OrderId>()
  for at, order in orders {
    invariant every id, first in first_with { first.id() == id and orders.has(first) }
    invariant every id in disputed { is_disputed(orders, id) }
    invariant every i in 0..at {
      first_with.get(orders[i].id()) is some(first)
        and (first == orders[i] or disputed.has(orders[i].id()))
    }

    id = order.id()
    if first_with.get(id) is some(first) {
      if first != order { disputed.add(id) }
    } else {
      first_with[id] = order
    }
  }

  disputed
}

spec fn are_terms_of(terms: [Term], applied: [Order], starts: Map<Size, Day>) -> Bool {
  terms.size == applied.size and every at: Size {
    if at < terms.size {
      terms[at].order == applied[at]
        and starts.get(at) == terms[at].start
        and has_right_length(terms[at])
    }
  }
}

fn terms_of(applied: [Order], links: Links) -> List<Term> {
  proved require schedule.can_be_scheduled(applied, links)
  claim schedule.find_starts(applied, links) returns _
  claim are_terms_of(result, applied, schedule.find_starts(applied, links))

  starts = schedule.find_starts(applied, links)
  List.filled_by(applied.size, at => {
    (order, start) = (applied[at], starts[at])
    Term {
      order,
      start,
      end: start + order.days,
      release: start + order.days_to_serve(),
      concurrent_with: links.numbers_named(applied, at),
    }
  })
}

proof fn sorted_orders_can_be_scheduled(orders: [Order], applied: [Order], links: Links) {
  require applied.strictly_sorted((a, b) => a < b), links.are_of(orders, applied)
  claim schedule.can_be_scheduled(applied, links)

  prove every a: Size {
    every b: Size {
      if a < applied.size and links.join(a, b) { schedule.in_same_case(applied, a, b) }
    }
  } by {
    concurrency.joining_is_running_together(links, orders, applied, a, b)
  }

  prove every k in 0..applied.size {
    every i in 0..k {
      if applied[i].case_number == applied[k].case_number {
        applied[i].effective <= applied[k].effective
          and every j in i..k { applied[j].case_number == applied[k].case_number }
      }
    }
  } by {
    prove every j in i..k { applied[j].case_number == applied[k].case_number }
  }
}

proof fn terms_start_on_time(
  orders: [Order],
  applied: [Order],
  links: Links,
  starts: Map<Size, Day>,
  terms: [Term],
) {
  require links.are_of(orders, applied), are_terms_of(terms, applied, starts)
  require schedule.all_on_time(applied, links, starts)
  claim starts_on_time(orders, terms)

  prove every a: Size {
    every b: Size {
      if a < applied.size and b < applied.size {
        links.join(a, b) == run_together(orders, applied[a].id(), applied[b].id())
      }
    }
  } by {
    concurrency.joining_is_running_together(links, orders, applied, a, b)
  }

  prove every at: Size {
    every day: Int {
      if at < terms.size {
        is_held_up(orders, terms, at, day) == schedule.must_wait(applied, links, starts, at, day)
      }
    }
  }
}
