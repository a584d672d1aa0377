import ./order { Order }

fn term(start: Day, days: u32) -> Term {
  order = Order { case_number: "A", effective: start, number: "1", days }
  Term { order, start, end: start + days, release: start + days, concurrent_with: [] }
}

test "terms may overlap, nest and come in any order" {
  terms = [term(50, 10), term(0, 30), term(5, 5), term(20, 20), term(90, 0)]
  expect add_up(terms) == Sentence { days: 50, start: 0, end: 60 }
}

test "each day that's served counts once" (spans: List<(u8, u8)>) {
  var served = Set<Day>()
  for (start, days) in spans {
    for day in Int(start)..Int(start) + days { served.add(day) }
  }

  total = add_up(spans.map(((start, days)) => term(start, days)))
  if served.keys().min() is some(start) and served.keys().max() is some(last) {
    expect total == Sentence { days: served.size, start, end: last + 1 }
  } else {
    expect total is none
  }
}
