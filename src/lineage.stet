// Follows corrections forward, from an order to those that have taken its place.
import ./edges { Edges }
import ./order { Order, OrderId }
import ./replay { is_disputed, is_voided, voids }

pub spec fn is_present(orders: [Order], id: OrderId) -> Bool {
  any order in orders { order.id() == id }
}

// Whether any version of one order names the other.
pub spec fn supersedes(orders: [Order], id: OrderId, target: OrderId) -> Bool {
  any order in orders { order.id() == id and voids(order, target) }
}

pub spec fn is_applied(orders: [Order], id: OrderId) -> Bool {
  is_present(orders, id) and not is_voided(orders, id) and not is_disputed(orders, id)
}

// Whether a chain of this many corrections leads from one order to the other.
pub spec fn leads_to(orders: [Order], id: OrderId, target: OrderId, links: Int) -> Bool {
  decreases links

  if links <= 0 { return id == target }
  any order in orders {
    voids(order, target) and leads_to(orders, id, order.id(), links - 1)
  }
}

pub spec data Chain { links: Int }

// Whether the first order is applied, and stands in the target's place.
pub spec fn replaces(orders: [Order], id: OrderId, target: OrderId) -> Bool {
  is_applied(orders, id) and any chain: Chain {
    chain.links > 0 and leads_to(orders, id, target, chain.links)
  }
}

// Whether a name means this order: it's applied under that number, or it alone replaces it.
pub spec fn means(orders: [Order], name: OrderId, id: OrderId) -> Bool {
  if is_applied(orders, name) { return id == name }
  replaces(orders, id, name)
    and every other: OrderId { other == id or not replaces(orders, other, name) }
}

// Returns an edge from each superseded number to each order that supersedes it.
fn corrections_in(orders: [Order]) -> Edges<OrderId> {
  var corrections = Edges<OrderId>()
  for order in orders {
    for number in order.supersedes { corrections.add(order.peer(number), order.id()) }
  }

  corrections
}

// For each name in an applied order's "Concurrent with" line, returns the index in `applied` of the
// order that it means. A name that means none is left out.
pub fn find_meanings(orders: [Order], applied: [Order]) -> Map<OrderId, Size> {
  names = names_in(applied)
  var meanings = Map<OrderId, Size>()
  if names.is_empty() { return meanings }

  corrections = corrections_in(orders)
  positions = positions_in(applied)
  for name in names {
    if meaning_of(name, corrections, positions) is some(at) { meanings[name] = at }
  }

  meanings
}

fn names_in(orders: [Order]) -> Set<OrderId> {
  var names = Set<OrderId>()
  for order in orders {
    for number in order.concurrent_with { names.add(order.peer(number)) }
  }

  names
}

fn positions_in(applied: [Order]) -> Map<OrderId, Size> {
  var positions = Map<OrderId, Size>()
  for at, order in applied { positions[order.id()] = at }
  positions
}

// Nothing supersedes an applied order, so its own number leads only to itself.
fn meaning_of(name: OrderId, corrections: Edges<OrderId>, positions: Map<OrderId, Size>) -> Size? {
  var meaning: Size? = none
  for id in corrections.reached_from([name]) {
    at = positions.get(id) else continue
    if meaning is not none { return none }
    meaning = at
  }

  meaning
}

// Returns each order that gives credit, and each that corrections lead to from one that does.
pub fn descended_from_credit(orders: [Order]) -> Set<OrderId> {
  credited = orders.filter_map(order => if order.credit > 0 { order.id() } else { none })
  if credited.is_empty() { Set() } else { corrections_in(orders).reached_from(credited) }
}
