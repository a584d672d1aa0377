// Finds reasons for a person to check a case before relying on its sentence. They change no dates.
import ./ledger { Ledger, account_for, have_same_orders, orders_in }
import ./mail { Message }
import ./order { Order, OrderId }
import ./replay { Term, in_replay_order }

// Messages are named by their index, from 0, and orders by their number in the doubt's case.
pub type Reason =
  | unreadable(at: Size)
  | attachment(at: Size)
  | missing(number: Text, named_by: Text)
  | replaced_twice(number: Text, first: Text, second: Text)
  | unreplaced(number: Text)

pub data Doubt { case_number: Text, reason: Reason }

pub fn Reason.explain(self) -> Text {
  match self {
    :unreadable(at) => "message {at + 1} is about this case, but is unreadable"
    :attachment(at) => "message {at + 1} has another message attached, which wasn't read"
    :missing(number, named_by) => "order {named_by} supersedes order {number}, which wasn't found"
    :replaced_twice(number, first, second) =>
      "orders {first} and {second} both replace order {number}, and both are applied"
    :unreplaced(number) => "order {number} is voided, but no applied order replaces it"
  }
}

pub fn find(messages: [Message], accounts: Ledger) -> List<Doubt> {
  claim result.filter(doubt => doubt.is_about_orders())
    == check_corrections(in_replay_order(orders_in(messages)), accounts.terms, accounts.voided_by)

  unread = unread_messages(messages, accounts)
  about_orders =
    check_corrections(in_replay_order(orders_in(messages)), accounts.terms, accounts.voided_by)
  proof filter_none(unread, doubt => doubt.is_about_orders())
  proof filter_all(about_orders, doubt => doubt.is_about_orders())
  unread + about_orders
}

// Whether it comes from the orders alone, and so names no message.
pub fn Doubt.is_about_orders(self) -> Bool { @reason is not :unreadable(_) | :attachment(_) }

pub proof fn same_orders_give_same_doubts(first: [Message], second: [Message]) {
  require have_same_orders(first, second)
  claim if find(first, account_for(first)) returns these
      and find(second, account_for(second)) returns those {
    these.filter(doubt => doubt.is_about_orders()) == those.filter(doubt => doubt.is_about_orders())
  }

  replay.arrival_is_ignored(orders_in(first), orders_in(second))
  (a, b) = (orders_in(first), orders_in(second))
  same_members_sorted(in_replay_order(a), in_replay_order(b), (x, y) => x < y)
  prove identical(account_for(first).terms, account_for(second).terms)
  prove identical(account_for(first).voided_by, account_for(second).voided_by)
  prove identical(in_replay_order(a), in_replay_order(b))
}

fn check_corrections(orders: [Order], terms: [Term], voided_by: Map<OrderId, Text>) -> List<Doubt> {
  claim every doubt in result { doubt.is_about_orders() }

  graph = supersessions(orders)
  missing_orders(graph) + tangled_corrections(graph, terms, voided_by)
}

// Each order in the mailbox, with those that any version of it supersedes.
type Graph = Map<OrderId, Set<OrderId>>

fn supersessions(orders: [Order]) -> Graph {
  var graph = Map<OrderId, Set<OrderId>>()
  for order in orders {
    edit targets = graph.get_or_insert(order.id(), Set())
    for number in order.supersedes {
      targets.add(OrderId { case_number: order.case_number, number })
    }
  }

  graph
}

fn unread_messages(messages: [Message], accounts: Ledger) -> List<Doubt> {
  claim every doubt in result { not doubt.is_about_orders() }

  var doubts = List<Doubt>()
  for at, message in messages {
    if accounts.outcomes[at] is :disputed(order) {
      doubts.push(doubt_about(order.id(), :unreadable(at)))
    }

    if message.content is :unreadable(_, case_numbers) {
      for case_number in case_numbers {
        doubts.push(Doubt { case_number, reason: :unreadable(at) })
      }
    }

    if message.has_attached_message and message.content is :order(order) {
      doubts.push(doubt_about(order.id(), :attachment(at)))
    }
  }

  doubts
}

// If the number is a typing mistake, the order that was meant is still being counted.
fn missing_orders(graph: Graph) -> List<Doubt> {
  claim every doubt in result { doubt.is_about_orders() }

  var doubts = List<Doubt>()
  for id, targets in graph {
    for target in targets {
      if not graph.has(target) {
        doubts.push(doubt_about(id, :missing(target.number, id.number)))
      }
    }
  }

  doubts
}

// Follows the corrections back from each applied order. An order that two of them lead to has been
// replaced twice over. One that none leads to was voided with nothing in its place, as happens when
// two orders supersede each other.
fn tangled_corrections(graph: Graph, terms: [Term], voided_by: Map<OrderId, Text>) -> List<Doubt> {
  claim every doubt in result { doubt.is_about_orders() }

  var doubts = Set<Doubt>(), replaced_by = Map<OrderId, Text>()
  for term in terms {
    number = term.order.number
    var pending = graph[term.order.id()].keys()
    while pending.pop() is some(id) {
      if replaced_by.get(id) is some(other) {
        if other != number {
          doubts.add(doubt_about(id, :replaced_twice(id.number, other, number)))
        }
      } else {
        replaced_by[id] = number
        if graph.get(id) is some(targets) { pending.append(targets.keys()) }
      }
    }
  }

  for id, _ in graph {
    if voided_by.has(id) and not replaced_by.has(id) {
      doubts.add(doubt_about(id, :unreplaced(id.number)))
    }
  }

  doubts.keys()
}

fn doubt_about(id: OrderId, take reason: Reason) -> Doubt {
  Doubt { case_number: id.case_number, reason }
}
