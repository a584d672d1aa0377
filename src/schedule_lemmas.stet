// Why starting the soonest order each time gives the same dates as going day by day.
part of schedule

// Whether one order's turn comes no later than another's. On one day they go by index.
spec fn comes_by(day: Int, at: Size, other_day: Int, other: Size) -> Bool {
  day < other_day or (day == other_day and at <= other)
}

spec fn is_soonest(applied: [Order], starts: Map<Size, Day>, holds: Holds, next: Size) -> Bool {
  next < applied.size and not starts.has(next) and every at: Size {
    if in_same_case(applied, at, next) and not starts.has(at) {
      comes_by(holds.first_day(applied, next), next, holds.first_day(applied, at), at)
    }
  }
}

// Whether a waiting order would start on this day if no other started first.
spec fn is_due(applied: [Order], links: Links, starts: Map<Size, Day>, at: Size, due: Int) -> Bool {
  at < applied.size
    and (every day in applied[at].effective..due { must_wait(applied, links, starts, at, day) })
    and every other, start in starts {
      if in_same_case(applied, other, at) {
        comes_by(start, other, due, at)
          and (links.join(other, at) or start + applied[other].days_to_serve() <= due)
      }
    }
}

spec fn Holds.are_right(
  self,
  applied: [Order],
  links: Links,
  starts: Map<Size, Day>,
  case_number: Text,
) -> Bool {
  (every at, _ in @shorter { at < applied.size and applied[at].case_number == case_number })
    and every at: Size {
      if at < applied.size and applied[at].case_number == case_number and not starts.has(at) {
        is_due(applied, links, starts, at, @first_day(applied, at))
      }
    }
}

proof fn new_case_is_not_held(
  applied: [Order],
  links: Links,
  starts: Map<Size, Day>,
  holds: Holds,
  first: Size,
) {
  require can_be_scheduled(applied, links), first < applied.size
  require first == 0 or applied[first - 1].case_number != applied[first].case_number
  require every at, _ in starts {
    first > 0 and (at < first or in_same_case(applied, at, first - 1))
  }

  require holds.longest == applied[first].effective, holds.shorter.is_empty()
  claim holds.are_right(applied, links, starts, applied[first].case_number)
  claim every at, _ in starts { at < first }
}

proof fn soonest_starts_on_time(
  applied: [Order],
  links: Links,
  before: Map<Size, Day>,
  held: Holds,
  after: Map<Size, Day>,
  holds: Holds,
  next: Size,
) {
  require can_be_scheduled(applied, links), all_on_time(applied, links, before)
  require is_soonest(applied, before, held, next)
  require held.are_right(applied, links, before, applied[next].case_number)
  require adds_start(before, after, next, held.first_day(applied, next))
  require every at, _ in holds.shorter { links.join(next, at) or held.shorter.has(at) }
  require every at: Size {
    holds.end_for(at)
      == if links.join(next, at) {
        held.end_for(at)
      } else {
        max(held.end_for(at), held.first_day(applied, next) + applied[next].days_to_serve())
      }
  }

  claim all_on_time(applied, links, after)
  claim holds.are_right(applied, links, after, applied[next].case_number)

  start = held.first_day(applied, next)
  prove every at, day in after { is_first_chance(applied, links, after, at, day) } by {
    start_stays_on_time(applied, links, before, after, next, start, at, day)
  }

  prove every at: Size {
    if in_same_case(applied, at, next) and not after.has(at) {
      is_due(applied, links, after, at, holds.first_day(applied, at))
    }
  } by {
    due_day_moves(
      applied,
      links,
      before,
      after,
      next,
      start,
      at,
      held.first_day(applied, at),
      holds.first_day(applied, at),
    )
  }
}

spec fn adds_start(before: Map<Size, Day>, after: Map<Size, Day>, next: Size, start: Day) -> Bool {
  not before.has(next)
    and after.get(next) == start
    and every at: Size { at == next or after.get(at) == before.get(at) }
}

proof fn waits_for_one_more(
  applied: [Order],
  links: Links,
  before: Map<Size, Day>,
  after: Map<Size, Day>,
  next: Size,
  start: Day,
  at: Size,
) {
  require adds_start(before, after, next, start)
  claim every day: Int {
    must_wait(applied, links, after, at, day)
      == (must_wait(applied, links, before, at, day)
        or (in_same_case(applied, next, at)
          and not links.join(next, at)
          and start <= day < start + applied[next].days_to_serve()
          and (start < day or next < at)))
  }
}

proof fn start_stays_on_time(
  applied: [Order],
  links: Links,
  before: Map<Size, Day>,
  after: Map<Size, Day>,
  next: Size,
  start: Day,
  at: Size,
  day: Day,
) {
  require adds_start(before, after, next, start), all_on_time(applied, links, before)
  require is_due(applied, links, before, next, start), applied[next].effective <= start
  require after.get(at) == day
  claim is_first_chance(applied, links, after, at, day)

  waits_for_one_more(applied, links, before, after, next, start, at)
}

proof fn due_day_moves(
  applied: [Order],
  links: Links,
  before: Map<Size, Day>,
  after: Map<Size, Day>,
  next: Size,
  start: Day,
  at: Size,
  was_due: Day,
  due: Day,
) {
  require adds_start(before, after, next, start), in_same_case(applied, at, next), at != next
  require is_due(applied, links, before, at, was_due), comes_by(start, next, was_due, at)
  require due
    == if links.join(next, at) {
      was_due
    } else {
      max(was_due, start + applied[next].days_to_serve())
    }

  claim is_due(applied, links, after, at, due)

  // The order's turn came no sooner than this start, so the new term fills all of the added wait.
  waits_for_one_more(applied, links, before, after, next, start, at)
}
