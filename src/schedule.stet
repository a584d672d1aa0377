// Decides the day on which each applied order starts. Orders are known by their index.
part schedule_lemmas

import ./calendar { Day }
import ./concurrency { Links }
import ./order { Order }

// Whether each case's orders come together and by date, and run together with no other case's.
pub spec fn can_be_scheduled(applied: [Order], links: Links) -> Bool {
  (every k in 0..applied.size {
    every i in 0..k {
      if applied[i].case_number == applied[k].case_number {
        applied[i].effective <= applied[k].effective
          and every j in i..k { applied[j].case_number == applied[k].case_number }
      }
    }
  })
    and every a: Size {
      every b: Size {
        if a < applied.size and links.join(a, b) { in_same_case(applied, a, b) }
      }
    }
}

pub spec fn in_same_case(applied: [Order], a: Size, b: Size) -> Bool {
  a < applied.size and b < applied.size and applied[a].case_number == applied[b].case_number
}

// Whether a term that has started is in the way of this order on this day.
pub spec fn must_wait(
  applied: [Order],
  links: Links,
  starts: Map<Size, Day>,
  at: Size,
  day: Int,
) -> Bool {
  any other, start in starts {
    in_same_case(applied, other, at)
      and not links.join(other, at)
      and start <= day < start + applied[other].days_to_serve()
      and (start < day or other < at)
  }
}

pub spec fn is_first_chance(
  applied: [Order],
  links: Links,
  starts: Map<Size, Day>,
  at: Size,
  start: Int,
) -> Bool {
  at < applied.size
    and applied[at].effective <= start
    and not must_wait(applied, links, starts, at, start)
    and every day in applied[at].effective..start { must_wait(applied, links, starts, at, day) }
}

// Rather than go day by day, this keeps starting the order that can start soonest.
pub fn find_starts(applied: [Order], links: Links) -> Map<Size, Day> {
  proved require can_be_scheduled(applied, links)
  claim every at: Size { result.has(at) == (at < applied.size) }
  claim all_on_time(applied, links, result)

  var starts = Map<Size, Day>(), holds = Holds(0)
  for first, order in applied {
    invariant all_on_time(applied, links, starts)
    invariant every at: Size {
      if at < first { starts.has(at) }
    }

    invariant every at, _ in starts {
      first > 0 and (at < first or in_same_case(applied, at, first - 1))
    }

    invariant if first > 0 {
      holds.are_right(applied, links, starts, applied[first - 1].case_number)
    }

    if first == 0 or applied[first - 1].case_number != order.case_number {
      holds = Holds(order.effective)
      proof new_case_is_not_held(applied, links, starts, holds, first)
    }

    while not starts.has(first) {
      invariant all_on_time(applied, links, starts)
      invariant every at: Size {
        if at < first { starts.has(at) }
      }

      invariant every at, _ in starts { at < first or in_same_case(applied, at, first) }
      invariant holds.are_right(applied, links, starts, order.case_number)

      next = next_to_start(applied, starts, holds, first)
      spec starts_before = starts
      spec holds_before = holds
      start = holds.first_day(applied, next)
      starts[next] = start
      holds.add(start + applied[next].days_to_serve(), links.partners(next))
      proof soonest_starts_on_time(applied, links, starts_before, holds_before, starts, holds, next)
    }
  }

  starts
}

pub spec fn all_on_time(applied: [Order], links: Links, starts: Map<Size, Day>) -> Bool {
  every at, start in starts { is_first_chance(applied, links, starts, at, start) }
}

// An order can only overtake the first that's waiting if it's held for less than the full time.
fn next_to_start(applied: [Order], starts: Map<Size, Day>, holds: Holds, first: Size) -> Size {
  proved require first < applied.size and not starts.has(first)
  proved require every at, _ in holds.shorter { in_same_case(applied, at, first) }
  proved require every at: Size {
    if in_same_case(applied, at, first) and not starts.has(at) {
      first <= at and applied[first].effective <= applied[at].effective
    }
  }

  claim in_same_case(applied, result, first) and is_soonest(applied, starts, holds, result)

  var next = first, soonest = holds.first_day(applied, first)
  for at, _ in holds.shorter {
    invariant soonest == holds.first_day(applied, next)
    invariant comes_by(soonest, next, holds.first_day(applied, first), first)
    invariant every done, _ in holds.shorter {
      _rest.has(done)
        or starts.has(done)
        or comes_by(soonest, next, holds.first_day(applied, done), done)
    }

    day = holds.first_day(applied, at)
    if not starts.has(at) and (day, at) < (soonest, next) { (soonest, next) = (day, at) }
  }

  next
}

// How long the terms that have started keep each of their case's orders waiting. That's until the
// latest release, except for the orders that run together with that term. Only those are listed,
// so that a long case with few concurrent terms doesn't take quadratic time.
type Holds { longest: Day, shorter: Map<Size, Day> }
  claim every _, end in @shorter { end <= @longest }

fn Holds.new(longest: Day) -> Holds { Holds { longest, shorter: Map() } }

fn Holds.end_for(self, at: Size) -> Day { @shorter.get(at) else @longest }

fn Holds.first_day(self, applied: [Order], at: Size) -> Day {
  max(applied[at].effective, @end_for(at))
}

// Holds every order until this release, apart from those that run together with its term.
fn Holds.add(edit self, release: Day, partners: Set<Size>) {
  claim every at: Size {
    @end_for(at)
      == if partners.has(at) {
        (old self).end_for(at)
      } else {
        max((old self).end_for(at), release)
      }
  }

  claim every at, _ in @shorter { partners.has(at) or (old @shorter).has(at) }

  listed = if release >= @longest { partners.keys() } else { @shorter.keys() }
  var shorter = Map<Size, Day>()
  for done, at in listed {
    invariant every other: Size { shorter.has(other) == listed[..done].has(other) }
    invariant every other, end in shorter {
      end == if partners.has(other) { @end_for(other) } else { max(@end_for(other), release) }
    }

    shorter[at] = if partners.has(at) { @end_for(at) } else { max(@end_for(at), release) }
  }

  self = Holds { longest: max(@longest, release), shorter }
}
