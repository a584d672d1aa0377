// Gives all copies of an order that says "immediately" one date, so resending it moves nothing.
import ./calendar { Day }
import ./mail { Message }
import ./order { Order }

// Each such order comes with the day that its own message was sent, and leaves with the earliest
// among its copies. The first in the mailbox wouldn't do, since that depends on how they arrived.
pub fn date_copies(take messages: List<Message>) -> List<Message> {
  first_days = find_first_days(messages)
  for edit message in messages {
    if message.is_immediate and edit message.content is :order(order) {
      order.effective = first_days[undated(order)]
    }
  }

  messages
}

fn find_first_days(messages: [Message]) -> Map<Order, Day> {
  var first_days = Map<Order, Day>()
  for message in messages {
    if message.is_immediate and message.content is :order(order) {
      edit first = first_days.get_or_insert(undated(order), order.effective)
      first = min(first, order.effective)
    }
  }

  first_days
}

// Returns a key that's the same for orders that agree on everything but their dates.
fn undated(order: Order) -> Order { Order { ..order, effective: 0 } }
