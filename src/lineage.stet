// Follows corrections forward, from an order to those that have taken its place.
import ./edges { Edges }
import ./order { Order, OrderId }

// Returns an edge from each superseded number to each order that supersedes it.
fn corrections_in(orders: [Order]) -> Edges<OrderId> {
  var corrections = Edges<OrderId>()
  for order in orders {
    for number in order.supersedes { corrections.add(order.peer(number), order.id()) }
  }

  corrections
}

// For each name in an applied order's "Concurrent with" line, returns the index in `applied` of the
// order that it means. A name that means none is left out.
pub fn find_meanings(orders: [Order], applied: [Order]) -> Map<OrderId, Size> {
  names = names_in(applied)
  var meanings = Map<OrderId, Size>()
  if names.is_empty() { return meanings }

  corrections = corrections_in(orders)
  positions = positions_in(applied)
  for name in names {
    if meaning_of(name, corrections, positions) is some(at) { meanings[name] = at }
  }

  meanings
}

fn names_in(orders: [Order]) -> Set<OrderId> {
  var names = Set<OrderId>()
  for order in orders {
    for number in order.concurrent_with { names.add(order.peer(number)) }
  }

  names
}

fn positions_in(applied: [Order]) -> Map<OrderId, Size> {
  var positions = Map<OrderId, Size>()
  for at, order in applied { positions[order.id()] = at }
  positions
}

// Nothing supersedes an applied order, so its own number leads only to itself.
fn meaning_of(name: OrderId, corrections: Edges<OrderId>, positions: Map<OrderId, Size>) -> Size? {
  var meaning: Size? = none
  for id in corrections.reached_from([name]) {
    at = positions.get(id) else continue
    if meaning is not none { return none }
    meaning = at
  }

  meaning
}
