// Why the search misses no drive. It ends only when it has stepped back from the goal, and from
// each arrival that it has noted, unless that would take too much battery.
part of approach

spec fn cost_at(least: [Cost?], arrival: Arrival) -> Cost? {
  node = 2 * arrival.span + Int(arrival.poles)
  if node < least.size { least[node] } else { none }
}

spec fn needs_at_most(least: [Cost?], arrival: Arrival, battery_m: Int) -> Bool {
  cost_at(least, arrival) is some(cost) and cost.battery_m <= battery_m
}

spec fn has_offered(
  spans: [Span],
  least: [Cost?],
  entrance: Entrance,
  poles: Poles,
  later: Arrival,
  with_leg: Int,
) -> Bool {
  if reach.may_take(spans, entrance.turn, poles, later.poles) {
    needs_at_most(least, Arrival { span: entrance.from, poles }, with_leg)
  }
}

spec fn has_stepped_back(spans: [Span], least: [Cost?], later: Arrival, with_leg: Int) -> Bool {
  every earlier: Arrival {
    if reach.is_move(spans, earlier, later) { needs_at_most(least, earlier, with_leg) }
  }
}

spec fn Search.awaits(self, arrival: Arrival, with_leg: Int) -> Bool {
  any entry in @waiting.items() { entry.1 == arrival and entry.0.battery_m <= with_leg }
}

// It has stepped back from this arrival, which needs this much battery onward, or is going to.
spec fn is_in_hand(spans: [Span], search: Search, later: Arrival, onward_m: Int) -> Bool {
  with_leg = onward_m + reach.used(spans, later)
  search.awaits(later, with_leg) or has_stepped_back(spans, search.least, later, with_leg)
}

spec fn is_under_way(spans: [Span], search: Search, goal: Arrival, battery_m: Int) -> Bool {
  (reach.used(spans, goal) > battery_m or is_in_hand(spans, search, goal, 0))
    and every arrival: Arrival {
      if cost_at(search.least, arrival) is some(cost) {
        cost.battery_m + reach.used(spans, arrival) > battery_m
          or is_in_hand(spans, search, arrival, cost.battery_m)
      }
    }
}

spec fn keeps_waiting(before: Search, after: Search) -> Bool {
  every entry in before.waiting.items() { after.awaits(entry.1, entry.0.battery_m) }
}

// Costs only go down, and any that does is in hand.
spec fn only_improves(spans: [Span], before: Search, after: Search) -> Bool {
  keeps_waiting(before, after)
    and (every arrival: Arrival {
      if cost_at(before.least, arrival) is some(cost) {
        needs_at_most(after.least, arrival, cost.battery_m)
      }
    })
    and every arrival: Arrival {
      if cost_at(after.least, arrival) is some(cost) {
        cost_at(before.least, arrival) == some(cost)
          or is_in_hand(spans, after, arrival, cost.battery_m)
      }
    }
}

spec fn is_done(
  spans: [Span],
  least: [Cost?],
  later: Arrival,
  onward_m: Int,
  battery_m: Int,
) -> Bool {
  with_leg = onward_m + reach.used(spans, later)
  with_leg > battery_m or has_stepped_back(spans, least, later, with_leg)
}

spec fn is_finished(spans: [Span], least: [Cost?], goal: Arrival, battery_m: Int) -> Bool {
  is_done(spans, least, goal, 0, battery_m) and every arrival: Arrival {
    if cost_at(least, arrival) is some(cost) {
      is_done(spans, least, arrival, cost.battery_m, battery_m)
    }
  }
}

proof fn drive_is_found(spans: [Span], least: [Cost?], battery_m: Int, drive: Drive, at: Int) {
  require drive.keeps_the_rules(spans) and 0 <= at < drive.legs.size - 1
  require is_finished(spans, least, Arrival.of(drive.legs[drive.legs.size - 1]), battery_m)
  require drive.legs[at].battery_m - drive.legs[drive.legs.size - 1].battery_m <= battery_m
  decreases drive.legs.size - at
  claim needs_at_most(
    least,
    Arrival.of(drive.legs[at]),
    drive.legs[at].battery_m - drive.legs[drive.legs.size - 1].battery_m,
  )

  if at + 2 < drive.legs.size { drive_is_found(spans, least, battery_m, drive, at + 1) }
}

proof fn finished_search_misses_none(spans: [Span], least: [Cost?], goal: Arrival, battery_m: Int) {
  require is_finished(spans, least, goal, battery_m)
  claim every start: Arrival {
    misses_none(spans, start, goal, battery_m, cost_at(least, start))
  }

  prove every drive: Drive {
    if drive.legs.size > 1
        and goes_between(spans, drive, Arrival.of(drive.legs[0]), goal)
        and drain(drive) <= battery_m {
      needs_at_most(least, Arrival.of(drive.legs[0]), drain(drive))
    }
  } by {
    drive_is_found(spans, least, battery_m, drive, 0)
  }
}
