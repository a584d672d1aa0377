// Works out which applied orders run together.
import ./edges { Chain, Edges }
import ./lineage { means }
import ./order { Order, OrderId }
import ./replay { stands }

// Whether the first order is applied, and has a name that means the second.
pub spec fn names(orders: [Order], id: OrderId, other: OrderId) -> Bool {
  any order in orders {
    order.id() == id
      and stands(orders, order)
      and any number in order.concurrent_with { means(orders, order.peer(number), other) }
  }
}

// Whether following names this many times leads from one order to the other.
spec fn follows(orders: [Order], id: OrderId, goal: OrderId, links: Int) -> Bool {
  decreases links

  if links <= 0 { return id == goal }
  any next in orders {
    names(orders, id, next.id()) and follows(orders, next.id(), goal, links - 1)
  }
}

spec fn reaches(orders: [Order], id: OrderId, goal: OrderId) -> Bool {
  any chain: Chain { follows(orders, id, goal, chain.links) }
}

// Whether names lead from both orders to one, which may be either of them.
pub spec fn run_together(orders: [Order], a: OrderId, b: OrderId) -> Bool {
  any meeting: OrderId { reaches(orders, a, meeting) and reaches(orders, b, meeting) }
}

// Applied orders are known here by their index among all of those that are applied.
pub type Links { meanings: Map<OrderId, Size>, named: Edges<Size>, named_by: Edges<Size> }

pub fn Links.new(orders: [Order], applied: [Order]) -> Links {
  meanings = lineage.find_meanings(orders, applied)
  var named = Edges<Size>(), named_by = Edges<Size>()
  for at, order in applied {
    for number in order.concurrent_with {
      meant = meanings.get(order.peer(number)) else continue
      named.add(at, meant)
      named_by.add(meant, at)
    }
  }

  Links { meanings, named, named_by }
}

// Returns the orders that run together with this one, which include itself.
pub fn Links.partners(self, at: Size) -> Set<Size> {
  // This saves most orders two searches.
  if @named.leaving(at).is_empty() and @named_by.leaving(at).is_empty() { return Set.of([at]) }
  @named_by.reached_from(@named.reached_from([at]).keys())
}

pub fn Links.all_run_together(self, group: Set<Size>) -> Bool {
  group.all(at => @partners(at).has_all(group))
}

// Whether a name that an applied order gives means any order.
pub fn Links.can_trace(self, name: OrderId) -> Bool { @meanings.has(name) }

// Returns the numbers of the other applied orders that this one's names mean, sorted as text.
pub fn Links.numbers_named(self, applied: [Order], at: Size) -> List<Text> {
  var numbers =
    @named.leaving(at).filter(meant => meant != at).map(meant => copy applied[meant].number)
  numbers.sort()
  numbers.dedup()
  numbers
}
