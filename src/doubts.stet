// Finds reasons for a person to check a case before relying on its sentence. They change no dates.
import ./ledger { Ledger }
import ./mail { Message }
import ./order { OrderId }

pub data Doubt { case_number: Text, reason: Text }

pub fn find(messages: [Message], accounts: Ledger) -> List<Doubt> {
  graph = supersessions(messages)
  unread_messages(messages, accounts) + missing_orders(graph) + tangled_corrections(graph, accounts)
}

// Each order in the mailbox, with those that any version of it supersedes.
type Graph = Map<OrderId, Set<OrderId>>

fn supersessions(messages: [Message]) -> Graph {
  var graph = Map<OrderId, Set<OrderId>>()

  // Sorting keeps the order of arrival out of the doubts.
  for order in ledger.orders_in(messages).sorted() {
    edit targets = graph.get_or_insert(order.id(), Set())
    for number in order.supersedes {
      targets.add(OrderId { case_number: order.case_number, number })
    }
  }

  graph
}

fn unread_messages(messages: [Message], accounts: Ledger) -> List<Doubt> {
  var doubts = List<Doubt>()
  for at, message in messages {
    reason = "message {at + 1} is about this case, but is unreadable"
    if accounts.outcomes[at] is :disputed(order) { doubts.push(doubt(order.id(), reason)) }
    if message.content is :unreadable(_, case_numbers) {
      for case_number in case_numbers { doubts.push(Doubt { case_number, reason }) }
    }

    if message.has_attached_message and message.content is :order(order) {
      doubts.push(
        doubt(order.id(), "message {at + 1} has another message attached, which wasn't read")
      )
    }
  }

  doubts
}

// If the number is a typing mistake, the order that was meant is still being counted.
fn missing_orders(graph: Graph) -> List<Doubt> {
  var doubts = List<Doubt>()
  for id, targets in graph {
    for target in targets {
      if graph.has(target) { continue }
      doubts.push(
        doubt(id, "order {id.number} supersedes order {target.number}, which wasn't found")
      )
    }
  }

  doubts
}

// Follows the corrections back from each applied order. An order that two of them lead to has been
// replaced twice over. One that none leads to was voided with nothing in its place, as happens when
// two orders supersede each other.
fn tangled_corrections(graph: Graph, accounts: Ledger) -> List<Doubt> {
  var doubts = Set<Doubt>(), replaced_by = Map<OrderId, Text>()
  for term in accounts.terms {
    number = term.order.number
    var pending = graph[term.order.id()].keys()
    while pending.pop() is some(id) {
      if replaced_by.get(id) is some(other) {
        if other != number {
          doubts.add(
            doubt(
              id,
              "orders {other} and {number} both replace order {id.number}, and both are applied",
            )
          )
        }
      } else {
        replaced_by[id] = number
        if graph.get(id) is some(targets) { pending.append(targets.keys()) }
      }
    }
  }

  for id, _ in graph {
    if accounts.outcomes[accounts.first_message[id]] is :voided(_, _) and not replaced_by.has(id) {
      doubts.add(doubt(id, "order {id.number} is voided, but no applied order replaces it"))
    }
  }

  doubts.keys()
}

fn doubt(id: OrderId, reason: Str) -> Doubt { Doubt { case_number: id.case_number, reason } }
