fn order(number: Str, effective: Day, days: u32) -> Order {
  Order { case_number: "A", effective, number, days }
}

// Each applied order's number, start and end.
fn timeline(orders: [Order]) -> List<(Text, Int, Int)> {
  replay(orders).terms.map(term => (copy term.order.number, Int(term.start), Int(term.end)))
}

test "a back-dated order moves the start of one that arrived before it" {
  expect timeline([order("1", 100, 30)]) == [("1", 100, 130)]
  expect timeline([order("1", 100, 30), order("2", 90, 20)]) == [("2", 90, 110), ("1", 110, 140)]
}

test "a term never starts before its order takes effect" {
  expect timeline([order("1", 0, 10), order("2", 50, 10)]) == [("1", 0, 10), ("2", 50, 60)]
}

test "orders with the same date go by number" {
  expect timeline([order("2", 0, 5), order("1", 0, 10)]) == [("1", 0, 10), ("2", 10, 15)]
}

test "one case doesn't delay another" {
  other = Order { ..order("1", 5, 10), case_number: "B" }
  expect timeline([other, order("1", 0, 100)]) == [("1", 0, 100), ("1", 5, 15)]
}

test "an order that's sent twice is served once" {
  expect timeline([order("1", 0, 10), order("1", 0, 10)]) == [("1", 0, 10)]
}

expect timeline([]).is_empty()
