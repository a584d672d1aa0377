// What an officer relies on, from the mailbox straight to the findings.
import ./cases { Case }
import ./dating { date_copies }
import ./doubts { Doubt, Reason, is_in_doubt, is_on_case_line, is_replaced, is_warranted }
import ./findings { examine }
import ./ledger { have_same_orders, orders_in }
import ./lineage { replaces }
import ./mail { Message }
import ./members { have_same_members }
import ./order { Order }
import ./replay { Term, has_standing_orders, stands }
import ./sentence { Sentence, is_total_of }
import ./known_cases

pub proof fn same_orders_give_same_sentences(first: [Message], second: [Message]) {
  require have_same_orders(first, second)
  claim if examine(first) returns these and examine(second) returns those {
    every case in these.cases {
      case.terms.is_empty() or has_same_sentence(those.cases, case)
    }
  }

  ledger.same_orders_give_same_terms(first, second)
  if examine(first) returns these and examine(second) returns those {
    prove every case in these.cases {
      if not case.terms.is_empty() { has_same_sentence(those.cases, case) }
    } by {
      if those.cases.first_where(other => other.number == case.number) is some(other) {
        total_is_unique(case.sentence, other.sentence, case.terms)
      }
    }
  }
}

spec fn has_same_sentence(cases: [Case], case: Case) -> Bool {
  any other in cases {
    other.number == case.number and other.terms == case.terms and other.sentence == case.sentence
  }
}

proof fn total_is_unique(a: Sentence?, b: Sentence?, terms: [Term]) {
  claim if is_total_of(a, terms) and is_total_of(b, terms) { a == b }
}

// A case never vanishes from the report, even if all of its orders are voided or disputed.
pub proof fn every_case_is_listed(messages: [Message]) {
  claim if examine(messages) returns found {
    every order in orders_in(messages) {
      any case in found.cases { case.number == order.case_number }
    }
  }

  if examine(messages) returns found {
    orders = orders_in(messages)
    prove every doubt: Doubt {
      if is_warranted(messages, orders, doubt) {
        any case in found.cases { case.number == doubt.case_number }
      }
    }

    prove every order in orders { is_noticed(messages, orders, order) } by {
      nothing_goes_unnoticed(messages, orders, order)
    }
  }
}

// A case that has an order never looks final if the subject of a message with no order names it.
pub proof fn named_case_never_looks_final(messages: [Message], at: Size, order: Order) {
  require at < messages.size, messages[at].content is :unreadable(_)
  require any message in messages { message.content == :order(order) }
  require known_cases.names(messages[at].subject, order.case_number)
  claim if examine(messages) returns found { is_checked(found.cases, order.case_number) }

  doubt = Doubt { case_number: order.case_number, reason: :unreadable(at) }
  if examine(messages) returns _ { prove is_warranted(messages, orders_in(messages), doubt) }
}

// Nor does it if its number is anywhere on a Case line that was found outside of a readable order.
pub proof fn case_line_is_never_ignored(messages: [Message], at: Size, order: Order) {
  require at < messages.size, is_on_case_line(messages[at], order.case_number)
  require any message in messages { message.content == :order(order) }
  claim if examine(messages) returns found { is_checked(found.cases, order.case_number) }

  reason: Reason = if messages[at].content is :order(_) { :attachment(at) } else { :unreadable(at) }
  doubt = Doubt { case_number: order.case_number, reason }
  if examine(messages) returns _ { prove is_warranted(messages, orders_in(messages), doubt) }
}

// A term that was concurrent never turns into one that names no order, in a case that looks final.
pub proof fn concurrency_is_never_lost_in_silence(
  messages: [Message],
  order: Order,
  earlier: Order,
) {
  claim if examine(messages) returns found
      and is_correction_of(orders_in(messages), order, earlier)
      and not is_checked(found.cases, order.case_number) {
    earlier.concurrent_with.is_empty() or not order.concurrent_with.is_empty()
  }

  doubt = Doubt { case_number: order.case_number, reason: :lost(order.number, :names) }
  if examine(messages) returns found
      and is_correction_of(orders_in(messages), order, earlier)
      and not is_checked(found.cases, order.case_number) {
    prove not is_warranted(messages, orders_in(messages), doubt)
  }
}

// In a case that looks final, a correction that gives no credit, and no more days, is due to end no
// later than any order that it replaces. That's before either of them waits for another term.
pub proof fn time_served_is_never_lost_in_silence(
  messages: [Message],
  order: Order,
  earlier: Order,
) {
  require order.credit == 0, 0 < order.days <= earlier.days
  claim if examine(messages) returns found
      and is_correction_of(orders_in(messages), order, earlier)
      and not is_checked(found.cases, order.case_number) {
    order.effective + order.days <= earlier.effective + earlier.days - earlier.credit
  }

  dropped = Doubt { case_number: order.case_number, reason: :lost(order.number, :credit) }
  restarted = Doubt { case_number: order.case_number, reason: :lost(order.number, :time_served) }
  if examine(messages) returns found
      and is_correction_of(orders_in(messages), order, earlier)
      and not is_checked(found.cases, order.case_number) {
    prove not is_warranted(messages, orders_in(messages), dropped)
    prove not is_warranted(messages, orders_in(messages), restarted)
  }
}

// Whether both are among the orders, and the first is applied and replaces the earlier one.
spec fn is_correction_of(orders: [Order], order: Order, earlier: Order) -> Bool {
  orders.has(order) and orders.has(earlier) and replaces(orders, order.id(), earlier.id())
}

pub proof fn same_messages_check_same_cases(first: [Message], second: [Message], number: Text) {
  require have_same_members(first, second)
  claim if examine(first) returns these and examine(second) returns those {
    is_checked(these.cases, number) == is_checked(those.cases, number)
  }

  if examine(first) returns these and examine(second) returns those {
    (a, b) = (orders_in(first), orders_in(second))
    prove is_checked(these.cases, number) == is_in_doubt(first, a, number)
    prove is_checked(those.cases, number) == is_in_doubt(second, b, number)
    prove every doubt: Doubt {
      (not is_warranted(first, a, doubt) or is_in_doubt(second, b, doubt.case_number))
        and (not is_warranted(second, b, doubt) or is_in_doubt(first, a, doubt.case_number))
    } by {
      doubts.doubt_survives_reordering(first, second, a, b, doubt)

      // The same goes the other way.
      doubts.doubt_survives_reordering(second, first, b, a, doubt)
    }
  }
}

spec fn is_checked(cases: [Case], number: Text) -> Bool {
  any case in cases { case.number == number and not case.doubts.is_empty() }
}

// The claims above start once copies share a date. This one starts before they're given it.
pub proof fn arrival_moves_no_immediate_order(first: [Message], second: [Message], number: Text) {
  require have_same_members(first, second)
  claim if examine(date_copies(first)) returns these
      and examine(date_copies(second)) returns those {
    is_checked(these.cases, number) == is_checked(those.cases, number)
      and every case in these.cases {
        case.terms.is_empty() or has_same_sentence(those.cases, case)
      }
  }

  // Once they're dated, each mailbox still has all of the other's messages.
  dating.arrival_is_ignored(first, second)
  dating.arrival_is_ignored(second, first)
  if date_copies(first) returns these and date_copies(second) returns those {
    same_orders_give_same_sentences(these, those)
    same_messages_check_same_cases(these, those, number)
  }
}

// If nobody is told to look, then every message is an order that's being served, or that an order
// being served has replaced.
pub proof fn silence_means_no_order_is_lost(messages: [Message]) {
  claim if examine(messages) returns found and not found.needs_review {
    every message in messages {
      message.content is :order(order)
        and (is_served(found.cases, order) or is_replaced(orders_in(messages), order.id()))
    }
  }

  if examine(messages) returns found and not found.needs_review {
    orders = orders_in(messages)
    prove every term in found.accounts.terms { is_served(found.cases, term.order) }
    prove every order in orders { stands(orders, order) or is_replaced(orders, order.id()) } by {
      nothing_goes_unnoticed(messages, orders, order)
    }
  }
}

spec fn is_served(cases: [Case], order: Order) -> Bool {
  any case in cases {
    any term in case.terms { term.order == order }
  }
}

spec fn is_noticed(messages: [Message], orders: [Order], order: Order) -> Bool {
  stands(orders, order)
    or (is_replaced(orders, order.id()) and any other in orders {
      stands(orders, other) and other.case_number == order.case_number
    })
    or any doubt: Doubt {
      doubt.case_number == order.case_number and is_warranted(messages, orders, doubt)
    }
}

proof fn nothing_goes_unnoticed(messages: [Message], orders: [Order], order: Order) {
  require orders.has(order), any message in messages { message.content == :order(order) }
  claim is_noticed(messages, orders, order)

  doubts.replacement_is_in_same_case(orders, order.id())
  if messages.find_where(message => message.content == :order(order)) is some(index)
      and Size.of(index) is some(at) {
    disputed = Doubt { case_number: order.case_number, reason: :unreadable(at) }
    unreplaced = Doubt { case_number: order.case_number, reason: :unreplaced(order.number) }
    prove stands(orders, order)
      or is_replaced(orders, order.id())
      or is_warranted(messages, orders, disputed)
      or is_warranted(messages, orders, unreplaced)
  }
}
