// Decides all that the report says, which leaves only the wording to report.stet.
import ./cases { Case }
import ./doubts { Doubt, is_raised, is_warranted }
import ./ledger { Ledger, is_ledger_of, orders_in }
import ./mail { Message }
import ./order { Order }
import ./replay { Term }
import ./sentence { is_total_of }

// Messages are named by their index, from 0. An applied one is listed as a row of its case's table.
pub data Findings {
  accounts: Ledger,
  cases: List<Case>,
  applied_count: Int,
  superseded: List<Size>,
  unreadable: List<Size>,
  needs_review: Bool,
}

// Whether a message holds no order, or some case deserves a CHECK line.
pub spec fn calls_for_review(messages: [Message], orders: [Order]) -> Bool {
  (any message in messages { message.content is :unreadable(_) })
    or any doubt: Doubt { is_warranted(messages, orders, doubt) }
}

// Whether a row of some case's table names the message.
spec fn Findings.has_row(self, at: Int) -> Bool {
  any case in @cases {
    any term in case.terms { @accounts.first_message.get(term.order.id()) == at }
  }
}

pub fn examine(messages: [Message]) -> Findings {
  claim ledger.account_for(messages) returns _
  claim identical(result.accounts, ledger.account_for(messages))

  // Each case is listed once, with all of its own terms and the sentence that they add up to.
  claim result.cases.strictly_sorted((a, b) => a.number < b.number)
  claim every term in result.accounts.terms {
    any case in result.cases { case.number == term.order.case_number }
  }

  claim every case in result.cases {
    case.terms == result.accounts.terms.filter(term => term.order.case_number == case.number)
      and is_total_of(case.sentence, case.terms)
  }

  // A case's doubts are those that were found for it. They're true, and none is left out.
  claim every case in result.cases {
    case.doubts
      == doubts.find(messages, result.accounts).filter(doubt => doubt.case_number == case.number)
  }

  claim every case in result.cases {
    every doubt in case.doubts {
      doubt.case_number == case.number and is_warranted(messages, orders_in(messages), doubt)
    }
  }

  claim every doubt: Doubt {
    if is_warranted(messages, orders_in(messages), doubt) {
      any case in result.cases { is_raised(case.doubts, doubt) }
    }
  }

  // Each message is in the one section that its outcome calls for, and appears there once.
  claim every at, outcome in result.accounts.outcomes {
    result.has_row(at) == (outcome is :applied)
  }

  claim every at, outcome in result.accounts.outcomes {
    result.superseded.has(at) == (outcome is :voided(_, _) | :duplicate(_, _))
  }

  claim every at, outcome in result.accounts.outcomes {
    result.unreadable.has(at) == (outcome is :disputed(_) | :unreadable(_))
  }

  claim result.superseded.strictly_sorted((a, b) => a < b)
  claim result.unreadable.strictly_sorted((a, b) => a < b)
  claim every case in result.cases { case.terms.strictly_sorted((a, b) => a.order < b.order) }
  claim result.applied_count == result.accounts.outcomes.count(outcome => outcome is :applied)
  claim result.applied_count + result.superseded.size + result.unreadable.size == messages.size

  claim result.needs_review == calls_for_review(messages, orders_in(messages))

  accounts = ledger.account_for(messages)
  doubts_found = doubts.find(messages, accounts)
  listed = cases.gather(accounts.terms, doubts_found)
  prove accounts.terms.strictly_sorted((a, b) => a.order < b.order)
  prove every case in listed { case.terms.strictly_sorted((a, b) => a.order < b.order) } by {
    filtering_keeps_order(accounts.terms, case.number)
  }

  prove every case in listed {
    every term in case.terms { accounts.terms.has(term) }
  }

  prove every term in accounts.terms {
    any case in listed { case.terms.has(term) }
  }

  prove every at, outcome in accounts.outcomes {
    (outcome is :applied)
      == any term in accounts.terms { accounts.first_message.get(term.order.id()) == at }
  }

  var applied_count = 0, superseded = List<Size>(), unreadable = List<Size>()
  for at, outcome in accounts.outcomes {
    match outcome {
      :applied => applied_count += 1
      :voided(_, _) | :duplicate(_, _) => superseded.push(at)
      :disputed(_) | :unreadable(_) => unreadable.push(at)
    }
  }

  needs_review = not unreadable.is_empty() or not doubts_found.is_empty()
  proof review_matches(messages, orders_in(messages), accounts)
  prove (not unreadable.is_empty())
    == any outcome in accounts.outcomes { outcome is :disputed(_) | :unreadable(_) }
  Findings { accounts, cases: listed, applied_count, superseded, unreadable, needs_review }
}

proof fn filtering_keeps_order(terms: [Term], number: Text) {
  require terms.strictly_sorted((a, b) => a.order < b.order)
  claim terms
    .filter(term => term.order.case_number == number)
    .strictly_sorted((a, b) => a.order < b.order)
}

proof fn review_matches(messages: [Message], orders: [Order], accounts: Ledger) {
  require is_ledger_of(accounts, messages, orders)
  claim if any message in messages { message.content is :unreadable(_) } {
    any outcome in accounts.outcomes { outcome is :unreadable(_) }
  }

  claim every at, outcome in accounts.outcomes {
    if outcome is :disputed(_) | :unreadable(_) { calls_for_review(messages, orders) }
  } by {
    if outcome is :disputed(order) and Size.of(at) is some(index) {
      prove is_warranted(messages, orders, Doubt {
        case_number: order.case_number,
        reason: :unreadable(index),
      })
    }
  }
}
