// Small random networks, and a plain model of driving to compare the searches with. The model is
// written from the rules, and calls nothing of the program's.
import random { Rng }
import ./diversion { Stretch }
import ./driving { Leg, Poles, Span, Turn }

// Spans are 1 to 4 m long, so that batteries often run out exactly and costs often tie.
pub fn random_spans(edit rng: Rng) -> List<Span> {
  count = rng.between(1, 10)
  List.filled_by(count, _ => {
    var turns = List<Turn>()
    for to in 0..count {
      if rng.below(count) < 2 { turns.push(Turn { to, is_wired: rng.chance(0.8) }) }
    }

    Span {
      length_m: rng.between(1, 4),
      is_closed: rng.chance(0.12),
      is_live: rng.chance(0.75),
      can_raise_poles: rng.chance(0.4),
      ends_at_depot: rng.chance(0.1),
      turns,
    }
  })
}

// Every leg that a bus may drive after this one.
pub fn legs_after(spans: [Span], last: Leg) -> List<Leg> {
  var legs = List<Leg>()
  for turn in spans[last.span].turns {
    span = spans[turn.to]
    if span.is_closed { continue }
    if last.battery_m >= span.length_m {
      legs.push(Leg { span: turn.to, poles: :down, battery_m: last.battery_m - span.length_m })
    }

    gets_on_wire = if last.poles == :up { turn.is_wired } else { span.can_raise_poles }
    if span.is_live and gets_on_wire {
      legs.push(Leg { span: turn.to, poles: :up, battery_m: last.battery_m })
    }
  }

  legs
}

// This leg, and every one that can come any time after it.
pub fn legs_from(spans: [Span], first: Leg) -> List<Leg> {
  var legs: List<Leg> = [first], done = 0
  while done < legs.size {
    for leg in legs_after(spans, legs[done]) { legs.push_unique(leg) }
    done += 1
  }

  legs
}

// Every leg that can come any time after this one, and the shortest drive that ends with it.
pub fn lengths_after(spans: [Span], first: Leg) -> Map<Leg, Int> {
  var lengths = Map<Leg, Int>(), changed: List<(Leg, Int)> = [(first, 0)], done = 0
  while changed.get(done) is some((last, so_far)) {
    done += 1
    for leg in legs_after(spans, last) {
      length_m = so_far + spans[leg.span].length_m
      if lengths.get(leg) is some(known) and known <= length_m { continue }
      lengths[leg] = length_m
      changed.push((leg, length_m))
    }
  }

  lengths
}

pub fn is_safe(spans: [Span], leg: Leg) -> Bool {
  leg.poles == :up or spans[leg.span].ends_at_depot
}

// The most battery that a bus can have left once it's safe, or none if it's stranded.
pub fn battery_once_safe(spans: [Span], last: Leg) -> Int? {
  legs_from(spans, last).filter(leg => is_safe(spans, leg)).map(leg => Int(leg.battery_m)).max()
}

// A route that follows the turns, and may use a span more than once.
pub fn random_route(edit rng: Rng, spans: [Span]) -> List<Stretch> {
  var route = List<Stretch>(), span = rng.below(spans.size)
  for at in 0..rng.between(1, 8) {
    route.push(Stretch { span, stops: List.filled_by(rng.below(3), stop => "{at}.{stop}") })
    span = (rng.choice(spans[span].turns) else break).to
  }

  route
}

// Every way to drive the span that a bus is on. It's taken to have come by a wired turn from
// outside the network, so that this span has the same rules as any other, except that poles can't
// be raised.
pub fn legs_at_start(spans: [Span], span: Int, poles: Poles, battery_m: Int) -> List<Leg> {
  outside = Span { length_m: 1, is_live: true, turns: [Turn { to: span, is_wired: true }] }
  legs_after(spans + [outside], Leg { span: spans.size, poles, battery_m })
    .filter(leg => poles == :up or leg.poles == :down)
}

// A bus partway through a trip, and the last stretch of the route that it served.
data Progress { leg: Leg, served: Int, is_on_route: Bool }

// The least cost of any trip, and the most battery that a trip of that cost has left. It lowers the
// cost of each state that a bus can be in until none changes.
pub fn best_score(spans: [Span], route: [Stretch], range_m: Int, stop_worth: Int) -> (Int, Int)? {
  var changed = legs_at_start(spans, route[0].span, :up, range_m)
    .map(leg => Progress { leg, served: 0, is_on_route: true })
  var costs = Map.of(changed, start => (start, 0)), done = 0
  while changed.get(done) is some(state) {
    done += 1
    var options = List<(Progress, Int)>()
    for leg in legs_after(spans, state.leg) {
      detour = Progress { leg, served: state.served, is_on_route: false }
      options.push((detour, spans[leg.span].length_m))
      for at in state.served + 1..route.size {
        if route[at].span != leg.span { continue }
        missed = route[state.served + 1..at].sum(stretch => stretch.stops.size)
        options.push((Progress { leg, served: at, is_on_route: true }, missed * stop_worth))
      }
    }

    so_far = costs[state]
    for (after, extra) in options {
      if costs.get(after) is some(known) and known <= so_far + extra { continue }
      costs[after] = so_far + extra
      changed.push(after)
    }
  }

  scores = costs.filter_map((state, cost) => {
    is_at_end = state.is_on_route and state.served == route.size - 1
    is_ready = state.leg.poles == :up or not spans[state.leg.span].is_live
    if not is_at_end or not is_ready or battery_once_safe(spans, state.leg) is none { return none }
    some((cost, Int(state.leg.battery_m)))
  })

  scores.min_by(((cost, battery_m)) => (cost, -battery_m))
}

// A short turn's stops, negated, and its battery, length and meters of detour. The least is best.
pub type Rank = (Int, Int, Int, Int)

// Whether a bus that has driven this leg can take that span with its poles up.
pub fn can_begin(spans: [Span], last: Leg, span: Int) -> Bool {
  legs_after(spans, last).any(leg => leg.span == span and leg.poles == :up)
}

// A bus partway through a round, and the last stretch that it served. On its way back, that's one
// past the last that it may serve.
data Lap { leg: Leg, served: Int }

// The rank of the best short turn within `first..until`. From each start, it improves the rank of
// each state that a bus can be in until none changes.
pub fn best_rank(
  spans: [Span],
  route: [Stretch],
  first: Int,
  until: Int,
  range_m: Int,
  min_rounds: Int,
) -> Rank? {
  var rounds = List<Rank>()
  for from in first..until {
    start = route[from]
    if start.stops.is_empty() { continue }
    var changed = legs_at_start(spans, start.span, :up, range_m)
      .filter(leg => leg.poles == :up)
      .map(leg => Lap { leg, served: from })
    opening: Rank = (-start.stops.size, 0, spans[start.span].length_m, 0)
    var ranks = Map.of(changed, state => (state, opening)), done = 0
    while changed.get(done) is some(state) {
      done += 1
      for (after, rank) in moves_of_round(spans, route[..until], state, ranks[state], range_m) {
        if rank.1 * min_rounds > range_m { continue }
        if ranks.get(after) is some(known) and known <= rank { continue }
        ranks[after] = rank
        changed.push(after)
      }
    }

    for state, rank in ranks {
      if state.served == until and can_begin(spans, state.leg, start.span) { rounds.push(rank) }
    }
  }

  rounds.min()
}

fn moves_of_round(
  spans: [Span],
  route: [Stretch],
  state: Lap,
  rank: Rank,
  range_m: Int,
) -> List<(Lap, Rank)> {
  (stops, _, so_far_m, detour_m) = rank
  var moves = List<(Lap, Rank)>()
  for leg in legs_after(spans, state.leg) {
    (used_m, length_m) = (range_m - leg.battery_m, spans[leg.span].length_m)
    added_m = if state.served == route.size { 0 } else { length_m }
    off_route = Lap { leg, served: state.served }
    moves.push((off_route, (stops, used_m, so_far_m + length_m, detour_m + added_m)))
    for at, stretch in route {
      if at <= state.served or stretch.span != leg.span { continue }
      serving = (stops - stretch.stops.size, used_m, so_far_m + length_m, detour_m)
      moves.push((Lap { leg, served: at }, serving))
      if stretch.stops.is_empty() { continue }
      moves.push((Lap { leg, served: route.size }, serving))
    }
  }

  moves
}
