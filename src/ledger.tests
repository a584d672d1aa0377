fn order(number: Str, days: u32, supersedes: List<Text> = []) -> Order {
  Order { case_number: "A", effective: 0, number, days, supersedes }
}

fn outcomes(orders: [Order]) -> List<Outcome> {
  account_for(orders.map(each_order => Message { content: :order(each_order) })).outcomes
}

test "a message that holds no order keeps its place" {
  messages = [Message { content: :unreadable("why") }, Message { content: :order(order("1", 9)) }]
  expect account_for(messages).outcomes == [:unreadable("why"), :applied]
}

test "the first copy of an order is the one that's applied" {
  twice = order("1", 9)
  expect outcomes([order("2", 5), twice, twice]) == [:applied, :applied, :duplicate(twice, 1)]
}

test "a correction voids every copy, even one that arrives after it" {
  wrong = order("1", 9)
  expect outcomes([wrong, order("2", 5, ["1"]), wrong])
    == [:voided(wrong, "2"), :applied, :voided(wrong, "2")]
}

test "a correction settles a dispute" {
  (short, long) = (order("1", 9), order("1", 90))
  expect outcomes([short, long]) == [:disputed(short), :disputed(long)]
  expect outcomes([short, long, order("2", 9, ["1"])])
    == [:voided(short, "2"), :voided(long, "2"), :applied]
}
