// Gives all copies of an order that says "immediately" one date, so resending never delays it.
import ./calendar { Day }
import ./mail { Message }
import ./members { have_same_members }
import ./order { Order }

spec fn agree_apart_from_date(a: Order, b: Order) -> Bool {
  Order { ..a, effective: b.effective } == b
}

// Whether a message that says "immediately" gives the order this date, and none an earlier one.
spec fn has_first_date(messages: [Message], order: Order) -> Bool {
  (any first in messages { first.is_immediate and first.content == :order(order) })
    and every other in messages {
      if other.is_immediate and other.content is :order(its) and agree_apart_from_date(its, order) {
        order.effective <= its.effective
      }
    }
}

// Whether `dated` is the message with its order's first date if it says "immediately", and with no
// other change.
spec fn is_dated_from(messages: [Message], message: Message, dated: Message) -> Bool {
  if message.is_immediate and message.content is :order(order) {
    dated.content is :order(moved)
      and dated == Message { ..message, content: dated.content }
      and agree_apart_from_date(order, moved)
      and has_first_date(messages, moved)
  } else {
    dated == message
  }
}

// Each such order comes with the day that its own message was sent, and leaves with the earliest
// among its copies. The first in the mailbox wouldn't do, since that depends on how they arrived.
pub fn date_copies(take messages: List<Message>) -> List<Message> {
  claim result.size == (old messages).size
  claim every at, message in old messages { is_dated_from(old messages, message, result[at]) }

  first_days = find_first_days(messages)
  for edit message in messages {
    if message.is_immediate and edit message.content is :order(order) {
      order.effective = first_days[undated(order)]
    }
  }

  messages
}

fn find_first_days(messages: [Message]) -> Map<Order, Day> {
  claim every message in messages {
    if message.is_immediate and message.content is :order(order) {
      result.get(undated(order)) is some(day) and day <= order.effective
    }
  }

  claim every key, day in result {
    any message in messages {
      message.is_immediate and message.content == :order(Order { ..key, effective: day })
    }
  }

  var first_days = Map<Order, Day>()
  for message in messages {
    if message.is_immediate and message.content is :order(order) {
      edit first = first_days.get_or_insert(undated(order), order.effective)
      first = min(first, order.effective)
    }
  }

  first_days
}

// Returns a key that's the same for orders that agree on everything but their dates.
fn undated(order: Order) -> Order { Order { ..order, effective: 0 } }

pub proof fn arrival_is_ignored(first: [Message], second: [Message]) {
  require have_same_members(first, second)
  claim if date_copies(first) returns these and date_copies(second) returns those {
    every message in these { those.has(message) }
  }
}
