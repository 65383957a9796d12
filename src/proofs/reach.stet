// Why the backward search is exact. Each amount that it notes is enough, since it's one leg more
// than another that is. And none is more than it needs to be, since it ends only when it has
// stepped back from all of them.
part of reach

spec fn need(least: [Int?], arrival: Arrival) -> Int? {
  node = 2 * arrival.span + Int(arrival.poles)
  if node < least.size { least[node] } else { none }
}

spec fn needs_at_most(least: [Int?], arrival: Arrival, battery_m: Int) -> Bool {
  need(least, arrival) is some(needed) and needed <= battery_m
}

spec fn suffices(least: [Int?], leg: Leg, spare_m: Int) -> Bool {
  needs_at_most(least, Arrival { span: leg.span, poles: leg.poles }, leg.battery_m - spare_m)
}

// A bus may drive from one arrival to the other, if its battery lasts.
pub spec fn is_move(spans: [Span], earlier: Arrival, later: Arrival) -> Bool {
  earlier.span < spans.size and any turn in spans[earlier.span].turns {
    turn.to == later.span and may_take(spans, turn, earlier.poles, later.poles)
  }
}

pub spec fn may_take(spans: [Span], turn: Turn, before: Poles, after: Poles) -> Bool {
  turn.to < spans.size
    and not spans[turn.to].is_closed
    and (after == :down
      or (spans[turn.to].is_live
        and if before == :up { turn.is_wired } else { spans[turn.to].can_raise_poles }))
}

pub spec fn used(spans: [Span], later: Arrival) -> Int {
  if later.poles == :down and later.span < spans.size { spans[later.span].length_m } else { 0 }
}

// ## Entrances

pub spec fn are_entrances_to(spans: [Span], to: Int, entrances: [Entrance]) -> Bool {
  (every entrance in entrances { is_entrance_to(spans, to, entrance) })
    and every from in 0..spans.size {
      every turn in spans[from].turns {
        if turn.to == to {
          any entrance in entrances { entrance.from == from and entrance.turn == turn }
        }
      }
    }
}

spec fn is_entrance_to(spans: [Span], to: Int, entrance: Entrance) -> Bool {
  entrance.turn.to == to
    and entrance.from < spans.size
    and spans[entrance.from].turns.has(entrance.turn)
}

spec fn are_real(spans: [Span], entrances: [List<Entrance>]) -> Bool {
  every to, into in entrances {
    every entrance in into { is_entrance_to(spans, to, entrance) }
  }
}

spec fn has_turns(entrances: [List<Entrance>], from: Int, turns: [Turn]) -> Bool {
  every turn in turns {
    turn.to < entrances.size
      and any entrance in entrances[turn.to] { entrance.from == from and entrance.turn == turn }
  }
}

// ## Each amount is enough

spec fn is_enough(spans: [Span], goals: [Arrival], arrival: Arrival, battery_m: Int) -> Bool {
  battery_m >= 0 and every leg: Leg {
    if leg.span == arrival.span and leg.poles == arrival.poles and leg.battery_m >= battery_m {
      can_reach(spans, goals, leg, leg.battery_m - battery_m)
    }
  }
}

spec fn is_sound(spans: [Span], goals: [Arrival], least: [Int?]) -> Bool {
  every arrival: Arrival {
    if need(least, arrival) is some(needed) { is_enough(spans, goals, arrival, needed) }
  }
}

pub proof fn drive_shows_reach(spans: [Span], goals: [Arrival], drive: Drive, spare_m: Int) {
  require drive.keeps_the_rules(spans) and ends_at(drive, goals, spare_m)
  claim can_reach(spans, goals, drive.legs[0], spare_m)
}

proof fn goal_is_reached(spans: [Span], goals: [Arrival], goal: Arrival) {
  require goals.has(goal)
  claim is_enough(spans, goals, goal, 0)

  prove every leg: Leg {
    if leg.span == goal.span and leg.poles == goal.poles {
      can_reach(spans, goals, leg, leg.battery_m)
    }
  } by {
    drive_shows_reach(spans, goals, Drive { legs: [leg] }, leg.battery_m)
  }
}

proof fn reach_goes_back(spans: [Span], goals: [Arrival], leg: Leg, next: Leg, spare_m: Int) {
  require safety.follows(spans, leg, next) and can_reach(spans, goals, next, spare_m)
  claim can_reach(spans, goals, leg, spare_m)

  prove every drive: Drive {
    if drive.keeps_the_rules(spans) and drive.legs[0] == next and ends_at(drive, goals, spare_m) {
      can_reach(spans, goals, leg, spare_m)
    }
  } by {
    drive_shows_reach(spans, goals, Drive { legs: [leg] + drive.legs }, spare_m)
  }
}

proof fn one_leg_earlier(
  spans: [Span],
  goals: [Arrival],
  earlier: Arrival,
  later: Arrival,
  needed: Int,
) {
  require is_move(spans, earlier, later) and is_enough(spans, goals, later, needed)
  claim is_enough(spans, goals, earlier, needed + used(spans, later))

  prove every leg: Leg {
    if leg.span == earlier.span
        and leg.poles == earlier.poles
        and leg.battery_m >= needed + used(spans, later) {
      can_reach(spans, goals, leg, leg.battery_m - needed - used(spans, later))
    }
  } by {
    next = Leg {
      span: later.span,
      poles: later.poles,
      battery_m: leg.battery_m - used(spans, later),
    }

    reach_goes_back(spans, goals, leg, next, next.battery_m - needed)
  }
}

// ## No amount is more than it needs to be

spec fn has_goals(least: [Int?], goals: [Arrival]) -> Bool {
  every goal in goals { needs_at_most(least, goal, 0) }
}

spec fn has_offered(
  spans: [Span],
  least: [Int?],
  entrance: Entrance,
  poles: Poles,
  later: Arrival,
  with_leg: Int,
) -> Bool {
  if may_take(spans, entrance.turn, poles, later.poles) {
    needs_at_most(least, Arrival { span: entrance.from, poles }, with_leg)
  }
}

spec fn has_stepped_back(spans: [Span], least: [Int?], later: Arrival, needed: Int) -> Bool {
  every earlier: Arrival {
    if is_move(spans, earlier, later) { needs_at_most(least, earlier, needed + used(spans, later)) }
  }
}

spec fn Search.awaits(self, arrival: Arrival, needed: Int) -> Bool {
  any entry in @waiting.items() { entry.0 == needed and entry.1 == arrival }
}

spec fn is_under_way(spans: [Span], search: Search) -> Bool {
  every arrival: Arrival {
    if need(search.least, arrival) is some(needed) {
      search.awaits(arrival, needed) or has_stepped_back(spans, search.least, arrival, needed)
    }
  }
}

// Amounts only go down, and any that does is waiting.
spec fn only_improves(before: Search, after: Search) -> Bool {
  (every entry in before.waiting.items() { after.awaits(entry.1, entry.0) })
    and (every arrival: Arrival {
      if need(before.least, arrival) is some(needed) { needs_at_most(after.least, arrival, needed) }
    })
    and every arrival: Arrival {
      if need(after.least, arrival) is some(needed) {
        need(before.least, arrival) == some(needed) or after.awaits(arrival, needed)
      }
    }
}

spec fn is_finished(spans: [Span], least: [Int?]) -> Bool {
  every arrival: Arrival {
    if need(least, arrival) is some(needed) { has_stepped_back(spans, least, arrival, needed) }
  }
}

proof fn drive_is_found(spans: [Span], goals: [Arrival], least: [Int?], drive: Drive, at: Int) {
  require has_goals(least, goals) and is_finished(spans, least)
  require drive.keeps_the_rules(spans) and ends_at(drive, goals, 0) and 0 <= at < drive.legs.size
  decreases drive.legs.size - at
  claim suffices(least, drive.legs[at], drive.legs[drive.legs.size - 1].battery_m)

  if at + 1 < drive.legs.size { drive_is_found(spans, goals, least, drive, at + 1) }
}

proof fn finished_search_is_exact(spans: [Span], goals: [Arrival], least: [Int?]) {
  require is_sound(spans, goals, least) and has_goals(least, goals) and is_finished(spans, least)
  claim every leg: Leg {
    every spare_m: Range {
      suffices(least, leg, spare_m) == can_reach(spans, goals, leg, spare_m)
    }
  }

  prove every drive: Drive {
    if drive.keeps_the_rules(spans) and ends_at(drive, goals, 0) {
      suffices(least, drive.legs[0], drive.legs[drive.legs.size - 1].battery_m)
    }
  } by {
    drive_is_found(spans, goals, least, drive, 0)
  }
}
