// Finds the doubts that come from a message, or a part of one, that wasn't read or applied.
part of doubts

spec fn is_true_of_message(messages: [Message], orders: [Order], doubt: Doubt) -> Bool {
  match doubt.reason {
    :unreadable(at) => at < messages.size
      and (is_unreadable_about(messages[at], orders, doubt.case_number)
        or is_disputed_in(messages[at], orders, doubt.case_number))
    :attachment(at) =>
      at < messages.size and has_attachment_about(messages[at], orders, doubt.case_number)
    else => false
  }
}

// Whether a message holds no order, and its subject or a Case line names the case.
spec fn is_unreadable_about(message: Message, orders: [Order], case_number: Text) -> Bool {
  message.content is :unreadable(_)
    and ((has_case(orders, case_number) and known_cases.names(message.subject, case_number))
      or is_named_by_case_lines(message, orders, case_number))
}

// Whether a message holds an order of the case, whose number a different order has too. A
// correction of that number settles it.
spec fn is_disputed_in(message: Message, orders: [Order], case_number: Text) -> Bool {
  message.content is :order(order)
    and order.case_number == case_number
    and is_disputed(orders, order.id())
    and not is_voided(orders, order.id())
}

// Whether a message is attached to one of the case's orders, or is attached to any order and names
// the case.
spec fn has_attachment_about(message: Message, orders: [Order], case_number: Text) -> Bool {
  message.content is :order(order)
    and ((message.has_attached_message and order.case_number == case_number)
      or is_named_by_case_lines(message, orders, case_number))
}

// A case that has an order may be anywhere on the line. Any other has to look like a case number.
spec fn is_named_by_case_lines(message: Message, orders: [Order], case_number: Text) -> Bool {
  (has_case(orders, case_number) and is_on_case_line(message, case_number))
    or is_guessed_from(message, case_number)
}

spec fn has_case(orders: [Order], case_number: Text) -> Bool {
  any order in orders { order.case_number == case_number }
}

pub spec fn is_on_case_line(message: Message, case_number: Text) -> Bool {
  any value in message.case_values { known_cases.names(value, case_number) }
}

// The guessing is only tested, and the proofs needn't look into it.
spec fn is_guessed_from(message: Message, case_number: Text) -> Bool {
  opaque

  mentions.case_numbers(message.case_values).has(case_number)
}

// One loop finds all three kinds, since the report lists them by the messages' positions.
fn check_messages(messages: [Message], accounts: Ledger) -> List<Doubt> {
  proved require is_ledger_of(accounts, messages, orders_in(messages))
  claim every doubt: Doubt {
    result.has(doubt) == is_true_of_message(messages, orders_in(messages), doubt)
  }

  known = KnownCases(cases_with_orders(messages))
  var doubts = List<Doubt>()
  for at, message in messages {
    invariant every doubt in doubts { is_true_of_message(messages, orders_in(messages), doubt) }
    invariant every doubt: Doubt {
      if doubt.reason is :unreadable(i) | :attachment(i)
          and i < at
          and is_true_of_message(messages, orders_in(messages), doubt) {
        doubts.has(doubt)
      }
    }

    if accounts.outcomes[at] is :disputed(order) {
      doubts.push(doubt_about(order.id(), :unreadable(at)))
    }

    unread = cases_of_unreadable(message, known)
    attached = cases_of_attachments(message, known)
    prove every number: Text {
      unread.has(number) == is_unreadable_about(message, orders_in(messages), number)
        and attached.has(number) == has_attachment_about(message, orders_in(messages), number)
    }

    doubts.append(doubts_about_cases(unread, :unreadable(at)))
    doubts.append(doubts_about_cases(attached, :attachment(at)))
  }

  doubts
}

fn cases_of_unreadable(message: Message, known: KnownCases) -> Set<Text> {
  if message.content is :order(_) { return Set() }

  var named = named_by_case_lines(message, known)
  named.add_all(known.named_in(message.subject))
  named
}

// An attached message may hold a correction of the order, whatever it seems to say.
fn cases_of_attachments(message: Message, known: KnownCases) -> Set<Text> {
  :order(order) = message.content else return Set()

  var named = named_by_case_lines(message, known)
  if message.has_attached_message { named.add(order.case_number) }
  named
}

fn named_by_case_lines(message: Message, known: KnownCases) -> Set<Text> {
  claim every number: Text {
    result.has(number)
      == ((known.numbers.has(number) and is_on_case_line(message, number))
        or is_guessed_from(message, number))
  }

  var named = known.named_in_any(message.case_values)
  named.extend(mentions.case_numbers(message.case_values))
  named
}

fn doubts_about_cases(case_numbers: Set<Text>, reason: Reason) -> List<Doubt> {
  claim every doubt: Doubt {
    result.has(doubt) == (doubt.reason == reason and case_numbers.has(doubt.case_number))
  }

  case_numbers.keys().map(case_number => Doubt { case_number, reason })
}

fn cases_with_orders(messages: [Message]) -> Set<Text> {
  claim every number: Text { result.has(number) == has_case(orders_in(messages), number) }

  var numbers = Set<Text>()
  for message in messages {
    if message.content is :order(order) { numbers.add(order.case_number) }
  }

  numbers
}

spec fn is_true_of_prose(messages: [Message], orders: [Order], doubt: Doubt) -> Bool {
  doubt.reason is :unlabeled_terms(at)
    and at < messages.size
    and messages[at].has_unlabeled_terms
    and messages[at].content is :order(order)
    and order.case_number == doubt.case_number
    and stands(orders, order)
}

fn unlabeled_terms(messages: [Message], accounts: Ledger) -> List<Doubt> {
  proved require is_ledger_of(accounts, messages, orders_in(messages))
  claim every doubt: Doubt {
    result.has(doubt) == is_true_of_prose(messages, orders_in(messages), doubt)
  }

  var doubts = List<Doubt>()
  for at, message in messages {
    invariant every doubt: Doubt {
      doubts.has(doubt)
        == (doubt.reason is :unlabeled_terms(i)
          and i < at
          and is_true_of_prose(messages, orders_in(messages), doubt))
    }

    prove if message.content is :order(order) {
      stands(orders_in(messages), order) == (accounts.outcomes[at] is :applied | :duplicate(_, _))
    }

    if message.has_unlabeled_terms
        and accounts.outcomes[at] is :applied | :duplicate(_, _)
        and message.content is :order(order) {
      doubts.push(doubt_about(order.id(), :unlabeled_terms(at)))
    }
  }

  doubts
}
