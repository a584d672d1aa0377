// Works out which applied orders run together.
import ./edges { Edges }
import ./lineage
import ./order { Order, OrderId }

// Applied orders are known here by their index among all of those that are applied.
pub type Links { meanings: Map<OrderId, Size>, names: Edges<Size> }

pub fn Links.new(orders: [Order], applied: [Order]) -> Links {
  meanings = lineage.find_meanings(orders, applied)
  var names = Edges<Size>()
  for at, order in applied {
    for number in order.concurrent_with {
      if meanings.get(order.peer(number)) is some(meant) { names.add(at, meant) }
    }
  }

  Links { meanings, names }
}

// Returns the numbers of the other applied orders that this one's names mean, sorted as text.
pub fn Links.numbers_named(self, applied: [Order], at: Size) -> List<Text> {
  var numbers =
    @names.leaving(at).filter(meant => meant != at).map(meant => copy applied[meant].number)
  numbers.sort()
  numbers.dedup()
  numbers
}
