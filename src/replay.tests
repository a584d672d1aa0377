fn order(number: Str, effective: Day, days: u32) -> Order {
  Order { case_number: "A", effective, number, days }
}

fn correction(number: Str, effective: Day, days: u32, supersedes: Str) -> Order {
  Order { ..order(number, effective, days), supersedes: [supersedes] }
}

// Each applied order's number, start and end.
fn timeline(orders: [Order]) -> List<(Text, Int, Int)> {
  replay(orders).terms.map(term => (copy term.order.number, Int(term.start), Int(term.end)))
}

test "a back-dated order moves the start of one that arrived before it" {
  expect timeline([order("1", 100, 30)]) == [("1", 100, 130)]
  expect timeline([order("1", 100, 30), order("2", 90, 20)]) == [("2", 90, 110), ("1", 110, 140)]
}

test "a term never starts before its order takes effect" {
  expect timeline([order("1", 0, 10), order("2", 50, 10)]) == [("1", 0, 10), ("2", 50, 60)]
}

test "orders with the same date go by number" {
  expect timeline([order("2", 0, 5), order("1", 0, 10)]) == [("1", 0, 10), ("2", 10, 15)]
}

test "credit brings a release forward, and what's spare isn't carried over" {
  terms = replay([
    Order { ..order("1", 0, 30), credit: 45 },
    Order { ..order("2", 0, 100), credit: 40 },
    order("3", 0, 10),
  ]).terms
  expect terms.map(term => (Int(term.start), Int(term.end), Int(term.release)))
    == [(0, 30, 0), (0, 100, 60), (60, 70, 70)]
}

test "one case doesn't delay another" {
  other = Order { ..order("1", 5, 10), case_number: "B" }
  expect timeline([other, order("1", 0, 100)]) == [("1", 0, 100), ("1", 5, 15)]
}

test "an order that's sent twice is served once" {
  expect timeline([order("1", 0, 10), order("1", 0, 10)]) == [("1", 0, 10)]
}

test "a correction voids an order, whether it's dated before it or after" {
  for effective in [90, 150] {
    orders = [order("1", 100, 365), order("2", 200, 10), correction("3", effective, 30, "1")]
    expect timeline(orders) == [("3", effective, effective + 30), ("2", 200, 210)]
    expect replay(orders).voided_by == Map.of_pairs([(orders[0].id(), "3")])
  }
}

test "of several corrections, the one that takes effect first is named, and then the lowest" {
  wrong = order("1", 0, 100)
  orders = [correction("2", 9, 1, "1"), correction("4", 5, 1, "1"), correction("3", 5, 1, "1")]
  expect replay([wrong] + orders).voided_by == Map.of_pairs([(wrong.id(), "3")])
}

test "superseding a correction doesn't bring back what it voided" {
  orders = [order("1", 0, 100), correction("2", 0, 50, "1"), correction("3", 0, 20, "2")]
  expect timeline(orders) == [("3", 0, 20)]
}

test "a correction only reaches its own case" {
  other = Order { ..correction("2", 0, 5, "1"), case_number: "B" }
  expect timeline([order("1", 0, 10), other]) == [("1", 0, 10), ("2", 0, 5)]
}

test "neither of two different orders with one number is applied" {
  orders = [order("1", 0, 10), order("2", 5, 1), order("1", 9, 20)]
  expect timeline(orders) == [("2", 5, 6)]
  expect replay(orders).disputed == Set.of([orders[0].id()])
}

expect timeline([]).is_empty()

fn naming(number: Str, names: List<Text>, effective: Day = 0, days: u32 = 10) -> Order {
  Order { ..order(number, effective, days), concurrent_with: names }
}

// The orders that these names mean, if an order X gives them.
fn meant(names: List<Text>, others: [Order]) -> List<Text> {
  terms = replay(others + [naming("X", names)]).terms
  (terms.first_where(term => term.order.number == "X") else panic("X is applied")).concurrent_with
}

test "a superseded number means the one applied order that replaces it" {
  chain: List<Order> = [order("1", 0, 1), correction("2", 0, 1, "1"), correction("3", 0, 1, "2")]
  expect meant([each("1", "2", "3")], chain) == ["3"]
  expect meant(["1"], chain[1..]) == ["3"]

  forked = chain + [correction("4", 0, 1, "1")]
  expect meant(["1"], forked).is_empty()
  expect meant(["2"], forked) == ["3"]
  expect meant(["1"], forked + [correction("3", 0, 2, "2"), correction("5", 0, 1, "4")]) == ["5"]
}

test "a name means nothing if it's unknown, disputed, unreplaced or in another case" {
  others = each<List<Order>>(
    [],
    [order("1", 0, 1), order("1", 0, 2)],
    [correction("1", 0, 1, "2"), correction("2", 0, 1, "1")],
    [Order { ..order("1", 0, 1), case_number: "B" }],
  )
  expect meant(["1"], others).is_empty()
}

test "a term lists the other orders that its names mean once each, sorted as text" {
  others = [order("9", 0, 1), correction("10", 5, 1, "1")]
  expect meant(["1", "10", "9", "X"], others) == ["10", "9"]
  own = Order { ..naming("2", ["1"]), supersedes: ["1"] }
  expect replay([order("1", 0, 1), own]).terms[0].concurrent_with.is_empty()
}
