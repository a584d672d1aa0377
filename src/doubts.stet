// Finds reasons for a person to check a case before relying on its sentence. They change no dates.
part message_checks, corrections, trace, chains, term_checks, losses

import ./concurrency { Links, run_together }
import ./edges { Chain }
import ./known_cases { KnownCases }
import ./ledger { Ledger, account_for, have_same_orders, is_ledger_of, orders_in }
import ./lineage { Corrections, is_applied, is_present, leads_to, means, replaces, supersedes }
import ./mail { Message }
import ./members { have_same_members }
import ./mentions
import ./order { Order, OrderId }
import ./replay {
  Term, has_standing_orders, in_replay_order, is_disputed, is_voided, orders_of, stands, voids,
}

// Messages are named by their index, from 0, and orders by their number in the doubt's case.
pub type Reason =
  | unreadable(at: Size)
  | attachment(at: Size)
  | missing(number: Text, named_by: Text)
  | replaced_twice(number: Text, first: Text, second: Text)
  | unreplaced(number: Text)
  | untraced(number: Text, name: Text)
  | excess_credit(number: Text)
  | lost(number: Text, loss: Loss)
  | credit_apart
  | unlabeled_terms(at: Size)

pub data Doubt { case_number: Text, reason: Reason }

pub fn Reason.explain(self) -> Text {
  match self {
    :unreadable(at) => "message {at + 1} is about this case, but is unreadable"
    :attachment(at) => "message {at + 1} has another message attached, which wasn't read"
    :missing(number, named_by) => "order {named_by} supersedes order {number}, which wasn't found"
    :replaced_twice(number, first, second) =>
      "orders {first} and {second} both replace order {number}, and both are applied"
    :unreplaced(number) => "order {number} is voided, but no applied order replaces it"
    :untraced(number, name) =>
      "order {number} is concurrent with order {name}, which can't be traced to one applied order"
    :excess_credit(number) => "order {number} has more credit than days"
    :lost(number, loss) => "order {number} {loss.explanation}"
    :credit_apart => "credit is given on terms that don't run together"
    :unlabeled_terms(at) =>
      "message {at + 1} speaks of credit or concurrent terms, but has no line for it"
  }
}

// Whether what a doubt says is true of the mailbox, whose orders these are.
pub spec fn is_warranted(messages: [Message], orders: [Order], doubt: Doubt) -> Bool {
  is_true_of_message(messages, orders, doubt)
    or is_true_of_corrections(orders, doubt)
    or is_true_of_terms(orders, doubt)
    or is_true_of_prose(messages, orders, doubt)
}

spec fn has_fork(doubts: [Doubt], case_number: Text) -> Bool {
  any doubt in doubts {
    doubt.case_number == case_number and doubt.reason is :replaced_twice(_, _, _)
  }
}

// Once a case is known to have an order that's replaced twice, the rest needn't all be listed.
pub spec fn is_raised(doubts: [Doubt], doubt: Doubt) -> Bool {
  if doubt.reason is :replaced_twice(_, _, _) {
    has_fork(doubts, doubt.case_number)
  } else {
    doubts.has(doubt)
  }
}

pub fn find(messages: [Message], accounts: Ledger) -> List<Doubt> {
  proved require is_ledger_of(accounts, messages, orders_in(messages))
  claim every doubt in result { is_warranted(messages, orders_in(messages), doubt) }
  claim every doubt: Doubt {
    if is_warranted(messages, orders_in(messages), doubt) { is_raised(result, doubt) }
  }

  claim result.filter(doubt => doubt.is_about_orders())
    == check_corrections(
      in_replay_order(orders_in(messages)),
      accounts.terms,
      accounts.corrections,
      accounts.voided_by,
    )
      + check_terms(
        in_replay_order(orders_in(messages)),
        accounts.terms,
        accounts.corrections,
        accounts.links,
      )

  proof only_members_matter(orders_in(messages), in_replay_order(orders_in(messages)))
  about_messages = check_messages(messages, accounts)
  orders = in_replay_order(orders_in(messages))
  proof concurrency.same_members_have_same_links(
    accounts.links,
    orders_in(messages),
    orders,
    orders_of(accounts.terms),
  )
  about_corrections =
    check_corrections(orders, accounts.terms, accounts.corrections, accounts.voided_by)
  about_terms = check_terms(orders, accounts.terms, accounts.corrections, accounts.links)
  about_prose = unlabeled_terms(messages, accounts)
  proof filter_keeps_the_middle(about_messages, about_corrections, about_terms, about_prose)
  about_messages + about_corrections + about_terms + about_prose
}

proof fn filter_keeps_the_middle(a: [Doubt], b: [Doubt], c: [Doubt], d: [Doubt]) {
  require every doubt in a { not doubt.is_about_orders() }
  require every doubt in b { doubt.is_about_orders() }
  require every doubt in c { doubt.is_about_orders() }
  require every doubt in d { not doubt.is_about_orders() }
  claim (a + b + c + d).filter(doubt => doubt.is_about_orders()) == b + c

  prove a.filter(doubt => doubt.is_about_orders()).is_empty()
}

// Whether it comes from the orders alone, and so names no message.
pub fn Doubt.is_about_orders(self) -> Bool {
  @reason is not :unreadable(_) | :attachment(_) | :unlabeled_terms(_)
}

pub proof fn same_orders_give_same_doubts(first: [Message], second: [Message]) {
  require have_same_orders(first, second)
  claim if find(first, account_for(first)) returns these
      and find(second, account_for(second)) returns those {
    these.filter(doubt => doubt.is_about_orders()) == those.filter(doubt => doubt.is_about_orders())
  }

  replay.arrival_is_ignored(orders_in(first), orders_in(second))
  (a, b) = (orders_in(first), orders_in(second))
  same_members_sorted(in_replay_order(a), in_replay_order(b), (x, y) => x < y)
}

pub spec fn is_in_doubt(messages: [Message], orders: [Order], case_number: Text) -> Bool {
  any doubt: Doubt {
    doubt.case_number == case_number and is_warranted(messages, orders, doubt)
  }
}

proof fn only_members_matter(a: [Order], b: [Order]) {
  require have_same_members(a, b)
  claim every doubt: Doubt {
    is_true_of_corrections(a, doubt) == is_true_of_corrections(b, doubt)
  }

  claim every doubt: Doubt { is_true_of_terms(a, doubt) == is_true_of_terms(b, doubt) }

  lineage.same_members_mean_the_same(a, b)
  same_members_doubt_the_same_terms(a, b)
}

// A doubt about a message goes with that message to its new position.
pub proof fn doubt_survives_reordering(
  first: [Message],
  second: [Message],
  these: [Order],
  those: [Order],
  doubt: Doubt,
) {
  require every message in first { second.has(message) }
  require have_same_members(these, those)
  claim if is_warranted(first, these, doubt) { is_in_doubt(second, those, doubt.case_number) }

  only_members_matter(these, those)
  if doubt.reason is :unreadable(at) | :attachment(at) | :unlabeled_terms(at)
      and at < first.size
      and second.find(first[at]) is some(index)
      and Size.of(index) is some(moved) {
    reason: Reason = match doubt.reason {
      :unreadable(_) => :unreadable(moved)
      :attachment(_) => :attachment(moved)
      else => :unlabeled_terms(moved)
    }

    prove is_warranted(first, these, doubt)
      == is_warranted(second, those, Doubt { case_number: doubt.case_number, reason })
  }
}

fn doubt_about(id: OrderId, take reason: Reason) -> Doubt {
  Doubt { case_number: id.case_number, reason }
}
