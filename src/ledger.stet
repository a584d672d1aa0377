// Accounts for every message in the mailbox.
import ./concurrency { Links }
import ./lineage { Corrections }
import ./mail { Message }
import ./order { Order, OrderId }
import ./replay { Replay, Term, has_standing_orders, is_disputed, is_first_voided_by, is_voided }

// The report lists voided orders and copies as superseded, and disputed orders as unreadable.
pub type Outcome =
  | applied
  | voided(Order, by: Text)
  | duplicate(Order, of: Size)
  | disputed(Order)
  | unreadable(reason: Text)

// Messages are named by their index, from 0.
pub data Ledger {
  terms: List<Term>,
  corrections: Corrections,
  links: Links,
  voided_by: Map<OrderId, Text>,
  outcomes: List<Outcome>,            // one for each message
  first_message: Map<OrderId, Size>,  // where each order first appears
}

pub fn orders_in(messages: [Message]) -> List<Order> {
  claim every order in result {
    any message in messages { message.content == :order(order) }
  }

  claim every message in messages {
    if message.content is :order(order) { result.has(order) }
  }

  messages.filter_map(message => if message.content is :order(order) { copy order } else { none })
}

// Whether the ledger tells the truth about the message at this index.
pub spec fn is_accounted_for(
  messages: [Message],
  orders: [Order],
  ledger: Ledger,
  at: Int,
) -> Bool {
  if not (0 <= at < min(messages.size, ledger.outcomes.size)) { return false }
  content = messages[at].content
  match ledger.outcomes[at] {
    :applied => content is :order(order)
      and ledger.first_message.get(order.id()) == at
      and messages[..at].all(earlier => earlier.content != content)
      and any term in ledger.terms { term.order == order }
    :voided(order, by) => content == :order(order) and is_first_voided_by(orders, order.id(), by)
    :duplicate(order, first) => content == :order(order)
      and first < at
      and messages[first].content == content
      and ledger.outcomes[first] is :applied
    :disputed(order) => content == :order(order)
      and is_disputed(orders, order.id())
      and not is_voided(orders, order.id())
    :unreadable(reason) => content == :unreadable(reason)
  }
}

// Whether the ledger tells the truth about every message, and about the orders that they hold.
pub spec fn is_ledger_of(ledger: Ledger, messages: [Message], orders: [Order]) -> Bool {
  ledger.outcomes.size == messages.size
    and (every at in 0..messages.size { is_accounted_for(messages, orders, ledger, at) })
    and (every id: OrderId { ledger.voided_by.has(id) == is_voided(orders, id) })
    and has_standing_orders(ledger.terms, orders)
    and ledger.corrections.are_of(orders)
    and ledger.links.are_of(orders, replay.orders_of(ledger.terms))
}

pub fn account_for(messages: [Message]) -> Ledger {
  claim result.terms == replay.replay(orders_in(messages)).terms
  claim identical(result.voided_by, replay.replay(orders_in(messages)).voided_by)
  claim identical(result.corrections, replay.replay(orders_in(messages)).corrections)
  claim identical(result.links, replay.replay(orders_in(messages)).links)
  claim is_ledger_of(result, messages, orders_in(messages))

  // Every term comes from a message that's counted as applied.
  claim every term in result.terms {
    result.first_message.get(term.order.id()) is some(at)
      and at < messages.size
      and messages[at].content == :order(term.order)
      and result.outcomes[at] is :applied
  }

  replayed = replay.replay(orders_in(messages))
  first_message = find_first_messages(messages)
  outcomes =
    List.filled_by(messages.size, at => outcome_of(messages[at], at, replayed, first_message))
  Ledger {
    terms: replayed.terms,
    corrections: replayed.corrections,
    links: replayed.links,
    voided_by: replayed.voided_by,
    outcomes,
    first_message,
  }
}

pub spec fn have_same_orders(first: [Message], second: [Message]) -> Bool {
  has_orders_of(first, second) and has_orders_of(second, first)
}

spec fn has_orders_of(messages: [Message], others: [Message]) -> Bool {
  every other in others {
    if other.content is :order(_) {
      any message in messages { message.content == other.content }
    }
  }
}

// Once orders have their dates, neither the order of the messages, nor their headers, nor what else
// is in the mailbox matters.
pub proof fn same_orders_give_same_terms(first: [Message], second: [Message]) {
  require have_same_orders(first, second)
  claim account_for(first).terms == account_for(second).terms

  replay.arrival_is_ignored(orders_in(first), orders_in(second))
}

fn find_first_messages(messages: [Message]) -> Map<OrderId, Size> {
  claim every id, at in result {
    at < messages.size and messages[at].content is :order(order) and order.id() == id
  }

  claim every at, message in messages {
    if message.content is :order(order) { result.get(order.id()) is some(first) and first <= at }
  }

  var first_message = Map<OrderId, Size>()
  for at, message in messages {
    if message.content is :order(order) and not first_message.has(order.id()) {
      first_message[order.id()] = at
    }
  }

  first_message
}

fn outcome_of(
  message: Message,
  at: Size,
  replayed: Replay,
  first_message: Map<OrderId, Size>,
) -> Outcome {
  match message.content {
    :unreadable(reason) => :unreadable(reason)
    :order(order) => {
      id = order.id()
      if replayed.voided_by.get(id) is some(number) { return :voided(order, number) }
      if replayed.disputed.has(id) { return :disputed(order) }
      first = first_message.get(id) else panic("every order has a first message")
      if first == at { :applied } else { :duplicate(order, first) }
    }
  }
}
