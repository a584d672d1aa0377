// Follows corrections, from an order to those that have taken its place, and back.
import ./edges { Chain, Edges }
import ./members { have_same_members }
import ./order { Order, OrderId }
import ./replay { is_disputed, is_voided, stands, voids }

pub spec fn is_present(orders: [Order], id: OrderId) -> Bool {
  any order in orders { order.id() == id }
}

// Whether any version of one order names the other.
pub spec fn supersedes(orders: [Order], id: OrderId, target: OrderId) -> Bool {
  any order in orders { order.id() == id and voids(order, target) }
}

pub spec fn is_applied(orders: [Order], id: OrderId) -> Bool {
  is_present(orders, id) and not is_voided(orders, id) and not is_disputed(orders, id)
}

// Whether a chain of this many corrections leads from one order to the other.
pub spec fn leads_to(orders: [Order], id: OrderId, target: OrderId, length: Int) -> Bool {
  decreases length

  if length <= 0 { return id == target }
  any order in orders {
    voids(order, target) and leads_to(orders, id, order.id(), length - 1)
  }
}

// Whether the first order is applied, and stands in the target's place.
pub spec fn replaces(orders: [Order], id: OrderId, target: OrderId) -> Bool {
  is_applied(orders, id) and any chain: Chain {
    chain.length > 0 and leads_to(orders, id, target, chain.length)
  }
}

// Whether a name means this order: it's applied under that number, or it alone replaces it.
pub spec fn means(orders: [Order], name: OrderId, id: OrderId) -> Bool {
  if is_applied(orders, name) { return id == name }
  replaces(orders, id, name)
    and every other: OrderId { other == id or not replaces(orders, other, name) }
}

// Whether these are the orders that are neither voided nor disputed, once each.
pub spec fn are_applied(applied: [Order], orders: [Order]) -> Bool {
  (every order in applied { stands(orders, order) })
    and (every order in orders { not stands(orders, order) or applied.has(order) })
    and every j in 0..applied.size {
      every i in 0..j { applied[i].id() != applied[j].id() }
    }
}

pub spec fn is_name_in(orders: [Order], name: OrderId) -> Bool {
  any order in orders {
    order.case_number == name.case_number and order.concurrent_with.has(name.number)
  }
}

// Whether this is the index of the order that a name means, or none if it means none.
pub spec fn is_meaning(meaning: Size?, orders: [Order], applied: [Order], name: OrderId) -> Bool {
  at = meaning else return every id: OrderId { not means(orders, name, id) }
  at < applied.size and means(orders, name, applied[at].id())
}

// Who supersedes whom. `forward` leads from a number to each order that supersedes it, and `back`
// leads the other way.
pub type Corrections { forward: Edges<OrderId>, back: Edges<OrderId> }
  claim every target: OrderId {
    every id: OrderId { @forward.has(target, id) == @back.has(id, target) }
  }

pub spec fn Corrections.has(self, id: OrderId, target: OrderId) -> Bool { @forward.has(target, id) }

pub spec fn Corrections.are_of(self, orders: [Order]) -> Bool {
  every target: OrderId {
    every id: OrderId { @has(id, target) == supersedes(orders, id, target) }
  }
}

pub fn Corrections.new(orders: [Order]) -> Corrections {
  claim result.are_of(orders)

  var corrections = Corrections { forward: Edges(), back: Edges() }
  for at, order in orders {
    invariant corrections.are_of(orders[..at])

    corrections.add(order)
  }

  corrections
}

fn Corrections.add(edit self, order: Order) {
  claim every target: OrderId {
    every id: OrderId {
      @has(id, target)
        == ((old self).has(id, target) or (order.id() == id and voids(order, target)))
    }
  }

  for at, number in order.supersedes {
    invariant every target: OrderId {
      every id: OrderId { @forward.has(target, id) == @back.has(id, target) }
    }

    invariant every target: OrderId {
      every id: OrderId {
        @forward.has(target, id)
          == ((old self).has(id, target)
            or (order.id() == id
              and target.case_number == order.case_number
              and order.supersedes[..at].has(target.number)))
      }
    }

    @forward.add(order.peer(number), order.id())
    @back.add(order.id(), order.peer(number))
  }
}

// Returns what any version of the order supersedes, once each.
pub fn Corrections.targets_of(self, id: OrderId) -> List<OrderId> {
  claim every target: OrderId { result.has(target) == @has(id, target) }

  // Most orders have one target or none, and this saves making a set for them.
  targets = @back.leaving(id)
  if targets.size <= 1 { targets } else { Set.of(targets).keys() }
}

// For each name in an applied order's "Concurrent with" line, returns the index in `applied` of the
// order that it means. A name that means none is left out.
pub fn find_meanings(
  orders: [Order],
  corrections: Corrections,
  applied: [Order],
) -> Map<OrderId, Size> {
  proved require corrections.are_of(orders) and are_applied(applied, orders)
  claim every name: OrderId {
    if is_name_in(applied, name) { is_meaning(result.get(name), orders, applied, name) }
  }

  names = names_in(applied)
  var meanings = Map<OrderId, Size>()
  if names.is_empty() { return meanings }

  positions = positions_in(applied)
  for name in names {
    invariant every done in names {
      if _rest.has(done) {
        not meanings.has(done)
      } else {
        is_meaning(meanings.get(done), orders, applied, done)
      }
    }

    meaning = meaning_of(name, corrections, positions)
    proof sole_heir_is_meant(corrections, positions, orders, applied, name, meaning)
    if meaning is some(at) { meanings[name] = at }
  }

  meanings
}

fn names_in(orders: [Order]) -> Set<OrderId> {
  claim every name: OrderId { result.has(name) == is_name_in(orders, name) }

  var names = Set<OrderId>()
  for order in orders {
    for number in order.concurrent_with { names.add(order.peer(number)) }
  }

  names
}

spec fn lists_positions(positions: Map<OrderId, Size>, applied: [Order]) -> Bool {
  (every id, at in positions { at < applied.size and applied[at].id() == id })
    and every order in applied { positions.has(order.id()) }
}

fn positions_in(applied: [Order]) -> Map<OrderId, Size> {
  claim lists_positions(result, applied)

  var positions = Map<OrderId, Size>()
  for at, order in applied { positions[order.id()] = at }
  positions
}

spec fn is_only_one_reached(
  corrections: Corrections,
  positions: Map<OrderId, Size>,
  name: OrderId,
  id: OrderId,
) -> Bool {
  positions.has(id) and corrections.forward.reaches(name, id) and every other: OrderId {
    if positions.has(other) and corrections.forward.reaches(name, other) { other == id }
  }
}

spec fn is_sole_heir(
  heir: Size?,
  corrections: Corrections,
  positions: Map<OrderId, Size>,
  name: OrderId,
) -> Bool {
  at = heir
    else return every id: OrderId { not is_only_one_reached(corrections, positions, name, id) }
  any id: OrderId {
    positions.get(id) == at and is_only_one_reached(corrections, positions, name, id)
  }
}

// Nothing supersedes an applied order, so its own number leads only to itself.
fn meaning_of(name: OrderId, corrections: Corrections, positions: Map<OrderId, Size>) -> Size? {
  claim is_sole_heir(result, corrections, positions, name)

  var heir: OrderId? = none
  reached = corrections.forward.reached_from([name])
  for id in reached {
    invariant every done in reached {
      (positions.has(done) and not _rest.has(done)) == (heir == done)
    }

    invariant if heir is some(found) { reached.has(found) }

    if not positions.has(id) { continue }
    if heir is not none { return none }
    heir = id
  }

  positions[try heir]
}

// Returns the ancestors, and each order that corrections lead to from one of them.
pub fn descended_from(
  orders: [Order],
  corrections: Corrections,
  ancestors: [OrderId],
) -> Set<OrderId> {
  proved require corrections.are_of(orders)
  claim every id: OrderId {
    if is_applied(orders, id) {
      result.has(id)
        == any ancestor in ancestors { ancestor == id or replaces(orders, id, ancestor) }
    }
  }

  proof reaching_is_replacing(corrections, orders)
  corrections.forward.reached_from(ancestors)
}

// For each applied order that replaces others, returns the earliest effective date of any version
// of them.
pub fn first_effective_days(orders: [Order], corrections: Corrections) -> Map<OrderId, Int> {
  proved require corrections.are_of(orders)
  claim every id: OrderId {
    every day: Int {
      if is_applied(orders, id) {
        (result.get(id) is some(first) and first < day) == any earlier in orders {
          earlier.effective < day and replaces(orders, id, earlier.id())
        }
      }
    }
  }

  proof reaching_is_replacing(corrections, orders)
  voided = orders.filter_map(order => {
    if corrections.forward.has_any_from(order.id()) {
      (order.id(), Int(order.effective))
    } else {
      none
    }
  })

  corrections.forward.least_ranks(voided)
}

proof fn paths_are_chains(
  corrections: Corrections,
  orders: [Order],
  target: OrderId,
  id: OrderId,
  length: Int,
) {
  require corrections.are_of(orders)
  claim corrections.forward.has_path(target, id, length) == leads_to(orders, id, target, length)
  decreases length

  if length > 0 {
    prove every next: OrderId {
      corrections.forward.has_path(next, id, length - 1) == leads_to(orders, id, next, length - 1)
    } by {
      paths_are_chains(corrections, orders, next, id, length - 1)
    }
  }
}

proof fn reaching_is_replacing(corrections: Corrections, orders: [Order]) {
  require corrections.are_of(orders)
  claim every id: OrderId {
    every target: OrderId {
      if is_applied(orders, id) {
        corrections.forward.reaches(target, id) == (target == id or replaces(orders, id, target))
      }
    }
  } by {
    prove every chain: Chain {
      corrections.forward.has_path(target, id, chain.length)
        == leads_to(orders, id, target, chain.length)
    } by {
      paths_are_chains(corrections, orders, target, id, chain.length)
    }
  }
}

proof fn sole_heir_is_meant(
  corrections: Corrections,
  positions: Map<OrderId, Size>,
  orders: [Order],
  applied: [Order],
  name: OrderId,
  heir: Size?,
) {
  require corrections.are_of(orders), lists_positions(positions, applied)
  require are_applied(applied, orders), is_sole_heir(heir, corrections, positions, name)
  claim is_meaning(heir, orders, applied, name)

  prove every id: OrderId { positions.has(id) == is_applied(orders, id) }

  reaching_is_replacing(corrections, orders)
  prove every id: OrderId {
    if replaces(orders, id, name) { is_voided(orders, name) }
  }
}

pub proof fn same_members_mean_the_same(a: [Order], b: [Order]) {
  require have_same_members(a, b)
  claim every id: OrderId { is_applied(a, id) == is_applied(b, id) }
  claim every order: Order { stands(a, order) == stands(b, order) }
  claim every id: OrderId {
    every target: OrderId { replaces(a, id, target) == replaces(b, id, target) }
  }

  claim every name: OrderId {
    every id: OrderId { means(a, name, id) == means(b, name, id) }
  }

  prove every id: OrderId {
    every target: OrderId {
      every chain: Chain {
        leads_to(a, id, target, chain.length) == leads_to(b, id, target, chain.length)
      }
    }
  } by {
    same_chains(a, b, id, target, chain.length)
  }
}

proof fn same_chains(a: [Order], b: [Order], id: OrderId, target: OrderId, length: Int) {
  require have_same_members(a, b)
  claim leads_to(a, id, target, length) == leads_to(b, id, target, length)
  decreases length

  if length > 0 {
    prove every order in a {
      leads_to(a, id, order.id(), length - 1) == leads_to(b, id, order.id(), length - 1)
    } by {
      same_chains(a, b, id, order.id(), length - 1)
    }
  }
}

pub proof fn replacing_stays_in_case(orders: [Order], id: OrderId, target: OrderId) {
  claim if replaces(orders, id, target) { id.case_number == target.case_number }

  prove every chain: Chain {
    if leads_to(orders, id, target, chain.length) { id.case_number == target.case_number }
  } by {
    chain_stays_in_case(orders, id, target, chain.length)
  }
}

proof fn chain_stays_in_case(orders: [Order], id: OrderId, target: OrderId, length: Int) {
  claim if leads_to(orders, id, target, length) { id.case_number == target.case_number }
  decreases length

  if length > 0 {
    prove every order in orders {
      if leads_to(orders, id, order.id(), length - 1) { id.case_number == order.case_number }
    } by {
      chain_stays_in_case(orders, id, order.id(), length - 1)
    }
  }
}
