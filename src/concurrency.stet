// Works out which applied orders run together.
part concurrency_lemmas

import ./edges { Chain, Edges }
import ./lineage { Corrections, are_applied, is_applied, is_meaning, is_name_in, means }
import ./members { have_same_members }
import ./order { Order, OrderId }
import ./replay { stands }

// Whether the first order is applied, and has a name that means the second.
pub spec fn names(orders: [Order], id: OrderId, other: OrderId) -> Bool {
  any order in orders {
    order.id() == id
      and stands(orders, order)
      and any number in order.concurrent_with { means(orders, order.peer(number), other) }
  }
}

// Whether following names this many times leads from one order to the other.
spec fn follows(orders: [Order], id: OrderId, goal: OrderId, length: Int) -> Bool {
  decreases length

  if length <= 0 { return id == goal }
  any next in orders {
    names(orders, id, next.id()) and follows(orders, next.id(), goal, length - 1)
  }
}

spec fn reaches(orders: [Order], id: OrderId, goal: OrderId) -> Bool {
  any chain: Chain { follows(orders, id, goal, chain.length) }
}

// Whether names lead from both orders to one, which may be either of them.
pub spec fn run_together(orders: [Order], a: OrderId, b: OrderId) -> Bool {
  any meeting: OrderId { reaches(orders, a, meeting) and reaches(orders, b, meeting) }
}

// Applied orders are known here by their index among all of those that are applied.
pub type Links { meanings: Map<OrderId, Size>, named: Edges<Size>, named_by: Edges<Size> }
  claim every a: Size {
    every b: Size { @named.has(a, b) == @named_by.has(b, a) }
  }

// Whether the links are those that the applied orders' names make.
pub spec fn Links.are_of(self, orders: [Order], applied: [Order]) -> Bool {
  are_applied(applied, orders)
    and (every name: OrderId {
      if is_name_in(applied, name) { is_meaning(@meanings.get(name), orders, applied, name) }
    })
    and every a: Size {
      every b: Size {
        @named.has(a, b)
          == (a < applied.size
            and b < applied.size
            and names(orders, applied[a].id(), applied[b].id()))
      }
    }
}

// This is `run_together`, for orders that are known by index.
pub spec fn Links.join(self, a: Size, b: Size) -> Bool {
  any meeting: Size { @named.reaches(a, meeting) and @named.reaches(b, meeting) }
}

pub spec fn Links.is_traced(self, name: OrderId) -> Bool { @meanings.has(name) }

pub fn Links.new(orders: [Order], corrections: Corrections, applied: [Order]) -> Links {
  proved require corrections.are_of(orders) and are_applied(applied, orders)
  claim result.are_of(orders, applied)

  meanings = lineage.find_meanings(orders, corrections, applied)
  var named = Edges<Size>(), named_by = Edges<Size>()
  for at, order in applied {
    invariant every a: Size {
      every b: Size { named.has(a, b) == named_by.has(b, a) }
    }

    invariant every a: Size {
      every b: Size {
        named.has(a, b)
          == (a < at and b < applied.size and names(orders, applied[a].id(), applied[b].id()))
      }
    }

    meant = meant_by(order, meanings)
    prove every b: Size {
      meant.has(b) == (b < applied.size and names(orders, order.id(), applied[b].id()))
    } by {
      meant_is_named(orders, applied, meanings, order, b)
    }

    spec before = named
    for done, other in meant {
      invariant every a: Size {
        every b: Size {
          named.has(a, b) == (before.has(a, b) or (a == at and meant[..done].has(b)))
        }
      }

      named.add(at, other)
      named_by.add(other, at)
    }
  }

  Links { meanings, named, named_by }
}

fn meant_by(order: Order, meanings: Map<OrderId, Size>) -> List<Size> {
  claim every at: Size {
    result.has(at) == any number in order.concurrent_with { meanings.get(order.peer(number)) == at }
  }

  var meant = List<Size>()
  for number in order.concurrent_with {
    if meanings.get(order.peer(number)) is some(at) { meant.push(at) }
  }

  meant
}

// Returns the orders that run together with this one, which include itself.
pub fn Links.partners(self, at: Size) -> Set<Size> {
  claim every other: Size { result.has(other) == @join(at, other) }

  prove every a: Size {
    every b: Size { @named.reaches(a, b) == @named_by.reaches(b, a) }
  } by {
    edges.reaching_turns_round(@named, @named_by, a, b)
  }

  // This saves most orders two searches.
  if @named.leaving(at).is_empty() and @named_by.leaving(at).is_empty() {
    prove every other: Size {
      if @named.reaches(at, other) or @named_by.reaches(at, other) { other == at }
    }

    return Set.of([at])
  }

  @named_by.reached_from(@named.reached_from([at]).keys())
}

pub fn Links.all_run_together(self, group: Set<Size>) -> Bool {
  claim result == every a in group {
    every b in group { @join(a, b) }
  }

  for at in group {
    if not @partners(at).has_all(group) { return false }
  }

  true
}

// Whether a name that an applied order gives means any order.
pub fn Links.can_trace(self, name: OrderId) -> Bool {
  claim result == @is_traced(name)

  @meanings.has(name)
}

// Returns the numbers of the other applied orders that this one's names mean, sorted as text.
pub fn Links.numbers_named(self, applied: [Order], at: Size) -> List<Text> {
  var numbers =
    @named.leaving(at).filter(meant => meant != at).map(meant => copy applied[meant].number)
  numbers.sort()
  numbers.dedup()
  numbers
}
