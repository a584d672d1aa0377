// Finds reasons for a person to check a case before relying on its sentence. They change no dates.
part corrections, trace, chains, term_checks

import ./concurrency { Links, run_together }
import ./edges { Chain }
import ./known_cases { KnownCases }
import ./ledger { Ledger, account_for, have_same_orders, is_ledger_of, orders_in }
import ./lineage { is_applied, is_present, leads_to, means, replaces, supersedes }
import ./mail { Message }
import ./mentions
import ./order { Order, OrderId }
import ./replay {
  Term, has_standing_orders, in_replay_order, is_disputed, is_voided, orders_of, stands, voids,
}

// Messages are named by their index, from 0, and orders by their number in the doubt's case.
pub type Reason =
  | unreadable(at: Size)
  | attachment(at: Size)
  | missing(number: Text, named_by: Text)
  | replaced_twice(number: Text, first: Text, second: Text)
  | unreplaced(number: Text)
  | untraced(number: Text, name: Text)
  | excess_credit(number: Text)
  | dropped_credit(number: Text)
  | dropped_names(number: Text)
  | restarted(number: Text)
  | credit_apart
  | unlabeled_terms(at: Size)

pub data Doubt { case_number: Text, reason: Reason }

pub fn Reason.explain(self) -> Text {
  match self {
    :unreadable(at) => "message {at + 1} is about this case, but is unreadable"
    :attachment(at) => "message {at + 1} has another message attached, which wasn't read"
    :missing(number, named_by) => "order {named_by} supersedes order {number}, which wasn't found"
    :replaced_twice(number, first, second) =>
      "orders {first} and {second} both replace order {number}, and both are applied"
    :unreplaced(number) => "order {number} is voided, but no applied order replaces it"
    :untraced(number, name) =>
      "order {number} is concurrent with order {name}, which can't be traced to one applied order"
    :excess_credit(number) => "order {number} has more credit than days"
    :dropped_credit(number) => "order {number} gives no credit, but replaces an order that did"
    :dropped_names(number) =>
      "order {number} names no concurrent order, but replaces an order that did"
    :restarted(number) =>
      "order {number} takes effect after an order that it replaces, but gives no credit"
    :credit_apart => "credit is given on terms that don't run together"
    :unlabeled_terms(at) =>
      "message {at + 1} speaks of credit or concurrent terms, but has no line for it"
  }
}

spec fn has_case(orders: [Order], case_number: Text) -> Bool {
  any order in orders { order.case_number == case_number }
}

pub spec fn is_on_case_line(message: Message, case_number: Text) -> Bool {
  any value in message.case_values { known_cases.names(value, case_number) }
}

// A case with no order is only named if its number is all that a value seems to give.
spec fn is_named_by_case_lines(message: Message, orders: [Order], case_number: Text) -> Bool {
  mentions.case_numbers(message.case_values).has(case_number)
    or (has_case(orders, case_number) and is_on_case_line(message, case_number))
}

spec fn is_true_of_message(messages: [Message], orders: [Order], doubt: Doubt) -> Bool {
  match doubt.reason {
    :unreadable(at) => at < messages.size and match messages[at].content {
      :unreadable(_) => is_named_by_case_lines(messages[at], orders, doubt.case_number)
        or (has_case(orders, doubt.case_number)
          and known_cases.names(messages[at].subject, doubt.case_number))
      :order(order) => order.case_number == doubt.case_number
        and is_disputed(orders, order.id())
        and not is_voided(orders, order.id())
    }
    :attachment(at) => at < messages.size
      and messages[at].content is :order(order)
      and ((messages[at].has_attached_message and order.case_number == doubt.case_number)
        or is_named_by_case_lines(messages[at], orders, doubt.case_number))
    else => false
  }
}

spec fn is_true_of_prose(messages: [Message], orders: [Order], doubt: Doubt) -> Bool {
  doubt.reason is :unlabeled_terms(at)
    and at < messages.size
    and messages[at].has_unlabeled_terms
    and messages[at].content is :order(order)
    and order.case_number == doubt.case_number
    and stands(orders, order)
}

// Whether what a doubt says is true of the mailbox, whose orders these are.
pub spec fn is_warranted(messages: [Message], orders: [Order], doubt: Doubt) -> Bool {
  is_true_of_message(messages, orders, doubt)
    or is_true_of_orders(orders, doubt)
    or is_true_of_terms(orders, doubt)
    or is_true_of_prose(messages, orders, doubt)
}

spec fn has_fork(doubts: [Doubt], case_number: Text) -> Bool {
  any doubt in doubts {
    doubt.case_number == case_number and doubt.reason is :replaced_twice(_, _, _)
  }
}

// Once a case is known to have an order that's replaced twice, the rest needn't all be listed.
pub spec fn is_raised(doubts: [Doubt], doubt: Doubt) -> Bool {
  if doubt.reason is :replaced_twice(_, _, _) {
    has_fork(doubts, doubt.case_number)
  } else {
    doubts.has(doubt)
  }
}

pub fn find(messages: [Message], accounts: Ledger) -> List<Doubt> {
  proved require is_ledger_of(accounts, messages, orders_in(messages))
  claim every doubt in result { is_warranted(messages, orders_in(messages), doubt) }
  claim every doubt: Doubt {
    if is_warranted(messages, orders_in(messages), doubt) { is_raised(result, doubt) }
  }

  claim result.filter(doubt => doubt.is_about_orders())
    == check_corrections(in_replay_order(orders_in(messages)), accounts.terms, accounts.voided_by)
      + check_terms(in_replay_order(orders_in(messages)), accounts.terms, accounts.links)

  proof only_members_matter(orders_in(messages), in_replay_order(orders_in(messages)))
  unread = unread_messages(messages, accounts)
  orders = in_replay_order(orders_in(messages))
  proof concurrency.same_members_have_same_links(
    accounts.links,
    orders_in(messages),
    orders,
    orders_of(accounts.terms),
  )
  about_corrections = check_corrections(orders, accounts.terms, accounts.voided_by)
  about_terms = check_terms(orders, accounts.terms, accounts.links)
  about_prose = unlabeled_terms(messages, accounts)
  proof filter_keeps_the_middle(unread, about_corrections, about_terms, about_prose)
  unread + about_corrections + about_terms + about_prose
}

proof fn filter_keeps_the_middle(a: [Doubt], b: [Doubt], c: [Doubt], d: [Doubt]) {
  require every doubt in a { not doubt.is_about_orders() }
  require every doubt in b { doubt.is_about_orders() }
  require every doubt in c { doubt.is_about_orders() }
  require every doubt in d { not doubt.is_about_orders() }
  claim (a + b + c + d).filter(doubt => doubt.is_about_orders()) == b + c

  prove a.filter(doubt => doubt.is_about_orders()).is_empty()
}

// Whether it comes from the orders alone, and so names no message.
pub fn Doubt.is_about_orders(self) -> Bool {
  @reason is not :unreadable(_) | :attachment(_) | :unlabeled_terms(_)
}

pub proof fn same_orders_give_same_doubts(first: [Message], second: [Message]) {
  require have_same_orders(first, second)
  claim if find(first, account_for(first)) returns these
      and find(second, account_for(second)) returns those {
    these.filter(doubt => doubt.is_about_orders()) == those.filter(doubt => doubt.is_about_orders())
  }

  replay.arrival_is_ignored(orders_in(first), orders_in(second))
  (a, b) = (orders_in(first), orders_in(second))
  same_members_sorted(in_replay_order(a), in_replay_order(b), (x, y) => x < y)
}

pub spec fn is_in_doubt(messages: [Message], orders: [Order], case_number: Text) -> Bool {
  any doubt: Doubt {
    doubt.case_number == case_number and is_warranted(messages, orders, doubt)
  }
}

// A doubt about a message goes with that message to its new position.
pub proof fn doubt_survives_reordering(
  first: [Message],
  second: [Message],
  these: [Order],
  those: [Order],
  doubt: Doubt,
) {
  require every message in first { second.has(message) }
  require every order in these { those.has(order) }
  require every order in those { these.has(order) }
  claim if is_warranted(first, these, doubt) { is_in_doubt(second, those, doubt.case_number) }

  only_members_matter(these, those)
  if doubt.reason is :unreadable(at) | :attachment(at) | :unlabeled_terms(at)
      and at < first.size
      and second.find(first[at]) is some(index)
      and Size.of(index) is some(moved) {
    reason: Reason = match doubt.reason {
      :unreadable(_) => :unreadable(moved)
      :attachment(_) => :attachment(moved)
      else => :unlabeled_terms(moved)
    }

    prove is_warranted(first, these, doubt)
      == is_warranted(second, those, Doubt { case_number: doubt.case_number, reason })
  }
}

fn unread_messages(messages: [Message], accounts: Ledger) -> List<Doubt> {
  proved require is_ledger_of(accounts, messages, orders_in(messages))
  claim every doubt in result { is_true_of_message(messages, orders_in(messages), doubt) }
  claim every doubt: Doubt {
    if is_true_of_message(messages, orders_in(messages), doubt) { result.has(doubt) }
  }

  known = KnownCases(cases_with_orders(messages))
  var doubts = List<Doubt>()
  for at, message in messages {
    invariant every doubt in doubts { is_true_of_message(messages, orders_in(messages), doubt) }
    invariant every doubt: Doubt {
      if doubt.reason is :unreadable(i) | :attachment(i)
          and i < at
          and is_true_of_message(messages, orders_in(messages), doubt) {
        doubts.has(doubt)
      }
    }

    if accounts.outcomes[at] is :disputed(order) {
      doubts.push(doubt_about(order.id(), :unreadable(at)))
    }

    var named = named_by_case_lines(message, known)
    match message.content {
      :unreadable(_) => {
        named.add_all(known.named_in(message.subject))
        doubts.append(doubts_about_cases(named, :unreadable(at)))
      }
      :order(order) => {
        if message.has_attached_message { named.add(order.case_number) }
        doubts.append(doubts_about_cases(named, :attachment(at)))
      }
    }
  }

  doubts
}

fn unlabeled_terms(messages: [Message], accounts: Ledger) -> List<Doubt> {
  proved require is_ledger_of(accounts, messages, orders_in(messages))
  claim every doubt: Doubt {
    result.has(doubt) == is_true_of_prose(messages, orders_in(messages), doubt)
  }

  var doubts = List<Doubt>()
  for at, message in messages {
    invariant every doubt: Doubt {
      doubts.has(doubt)
        == (doubt.reason is :unlabeled_terms(i)
          and i < at
          and is_true_of_prose(messages, orders_in(messages), doubt))
    }

    prove if message.content is :order(order) {
      stands(orders_in(messages), order) == (accounts.outcomes[at] is :applied | :duplicate(_, _))
    }

    if message.has_unlabeled_terms
        and accounts.outcomes[at] is :applied | :duplicate(_, _)
        and message.content is :order(order) {
      doubts.push(doubt_about(order.id(), :unlabeled_terms(at)))
    }
  }

  doubts
}

fn named_by_case_lines(message: Message, known: KnownCases) -> Set<Text> {
  var named = known.named_in_any(message.case_values)
  named.extend(mentions.case_numbers(message.case_values))
  named
}

fn doubts_about_cases(case_numbers: Set<Text>, reason: Reason) -> List<Doubt> {
  claim every doubt: Doubt {
    result.has(doubt) == (doubt.reason == reason and case_numbers.has(doubt.case_number))
  }

  case_numbers.keys().map(case_number => Doubt { case_number, reason })
}

fn cases_with_orders(messages: [Message]) -> Set<Text> {
  claim every number: Text { result.has(number) == has_case(orders_in(messages), number) }

  var numbers = Set<Text>()
  for message in messages {
    if message.content is :order(order) { numbers.add(order.case_number) }
  }

  numbers
}

fn doubt_about(id: OrderId, take reason: Reason) -> Doubt {
  Doubt { case_number: id.case_number, reason }
}
