const base = Order { case_number: "A", effective: 0, number: "1", days: 30 }

fn immediate(sent: Day, said: Order = base) -> Message {
  Message { is_immediate: true, content: :order(Order { ..said, effective: sent }) }
}

fn written(day: Day) -> Message {
  Message { content: :order(Order { ..base, effective: day }) }
}

test "copies take the earliest sent date, wherever it is in the mailbox" {
  days = each([2, 5, 9], [5, 2, 9], [9, 5, 2], [2, 9, 2])
  expect date_copies(days.map(day => immediate(day))) == List.filled(3, immediate(2))
}

test "a written date neither moves nor moves another" {
  messages: List<Message> = [written(1), immediate(5), written(9)]
  expect date_copies(messages) == messages
}

test "an order that differs in any other value keeps its own date" {
  other = each(
    Order { ..base, case_number: "B" },
    Order { ..base, number: "2" },
    Order { ..base, days: 31 },
    Order { ..base, supersedes: ["2"] },
    Order { ..base, concurrent_with: ["2"] },
    Order { ..base, credit: 1 },
  )
  messages: List<Message> = [immediate(2), immediate(9, other)]
  expect date_copies(messages) == messages
}
