// Decides the day on which each applied order starts. Orders are known by their index.
import ./calendar { Day }
import ./concurrency { Links }
import ./order { Order }

// Rather than go day by day, this keeps starting the order that can start soonest.
pub fn find_starts(applied: [Order], links: Links) -> Map<Size, Day> {
  var starts = Map<Size, Day>(), holds = Holds(0)
  for first, order in applied {
    if first == 0 or applied[first - 1].case_number != order.case_number {
      holds = Holds(order.effective)
    }

    while not starts.has(first) {
      next = next_to_start(applied, starts, holds, first)
      start = max(applied[next].effective, holds.end_for(next))
      starts[next] = start
      holds.add(start + applied[next].days_to_serve(), links.partners(next))
    }
  }

  starts
}

// An order can only overtake the first that's waiting if it's held for less than the full time.
fn next_to_start(applied: [Order], starts: Map<Size, Day>, holds: Holds, first: Size) -> Size {
  var next = first, soonest = max(applied[first].effective, holds.end_for(first))
  for at, end in holds.shorter {
    day = max(applied[at].effective, end)
    if not starts.has(at) and (day, at) < (soonest, next) { (soonest, next) = (day, at) }
  }

  next
}

// How long the terms that have started keep each of their case's orders waiting. That's until the
// latest release, except for the orders that run together with that term. Only those are listed,
// so that a long case with few concurrent terms doesn't take quadratic time.
type Holds { longest: Day, shorter: Map<Size, Day> }

fn Holds.new(longest: Day) -> Holds { Holds { longest, shorter: Map() } }

fn Holds.end_for(self, at: Size) -> Day { @shorter.get(at) else @longest }

// Holds every order until this release, apart from those that run together with its term.
fn Holds.add(edit self, release: Day, partners: Set<Size>) {
  listed = if release >= @longest { partners.keys() } else { @shorter.keys() }
  var shorter = Map<Size, Day>()
  for at in listed {
    shorter[at] = if partners.has(at) { @end_for(at) } else { max(@end_for(at), release) }
  }

  self = Holds { longest: max(@longest, release), shorter }
}
