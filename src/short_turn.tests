import random { Rng }
import ./diversion { Stretch }
import ./driving { Span, Turn }
import ./model { Rank }

// Checks a short turn against the model's rules, and returns its rank.
fn checked_rank(spans: [Span], route: [Stretch], range_m: Int, turn: Round) -> Rank {
  legs = turn.steps.map(step => step.leg) + turn.way_back
  expect legs[0].poles == :up
    and model.legs_at_start(spans, legs[0].span, :up, range_m).has(legs[0])
  for at in 1..legs.size { expect model.legs_after(spans, legs[at - 1]).has(legs[at]) }
  expect model.can_begin(spans, legs[legs.size - 1], legs[0].span)

  expect turn.steps[0].stretch == turn.from and turn.steps[turn.steps.size - 1].stretch == turn.to
  expect turn.from < turn.to and [turn.from, turn.to].all(at => not route[at].stops.is_empty())
  var stops = 0, detour_m = 0, next = 0
  for step in turn.steps {
    if step.stretch is some(at) {
      expect at >= next and route[at].span == step.leg.span
      stops += route[at].stops.size
      next = at + 1
    } else {
      detour_m += spans[step.leg.span].length_m
    }
  }

  used_m = range_m - legs[legs.size - 1].battery_m
  (-stops, used_m, legs.sum(leg => spans[leg.span].length_m), detour_m)
}

// Compares all of a type's short turns with the model's, and returns them.
fn checked(
  spans: [Span],
  route: [Stretch],
  range_m: Range,
  min_rounds: MinRounds,
  patience: Size,
) -> List<Round> {
  // The table is made for the type with the longest range, which may be another.
  streets = Streets.of(spans)
  hops = Hops.of(streets, route, range_m / min_rounds + range_m % 3)
  found = find_all(streets, hops, range_m, min_rounds, patience)
  whole = Bounds { first: 0, until: route.size, battery_m: range_m / min_rounds }
  main = find(streets, hops, whole, range_m, patience / 6 * 4)
  parts: List<(Int, Int)> = match main {
    some(turn) => [(0, turn.from), (0, route.size), (turn.to + 1, route.size)]
    none => [(0, route.size)]
  }

  var shown = 0
  for (first, until) in parts {
    best = model.best_rank(spans, route, first, until, range_m, min_rounds) else continue
    turn = found[shown]
    rank = checked_rank(spans, route, range_m, turn)
    expect first <= turn.from and turn.to < until and rank.1 * min_rounds <= range_m
    expect rank == best or not turn.is_best
    shown += 1
  }

  expect shown == found.size and found.all(turn => turn.is_best or patience < 1_000_000)
  found
}

test "short turns are ones that the model allows, and as good as the model's best if they say so" {
  patience = each(0, 1_000_000)
  var rng = random.new(7), counts = Map<Int, Int>(), detours = 0
  for _ in 0..20_000 {
    spans = model.random_spans(edit rng)
    route = model.random_route(edit rng, spans)
    found = checked(spans, route, rng.below(16), rng.between(1, 3), patience)
    counts.increment(min(found.size, 2))
    if found.any(turn => turn.steps.any(step => step.stretch is none)) { detours += 1 }
  }

  expect counts[0] > 5_000 and counts[1] > 5_000 and counts[2] > 10 and detours > 500
}

// A street of two-way blocks, where a bus can turn round or skip a block here and there. The route
// goes out along it and partway back, so it's often cut in several places.
fn random_street(edit rng: Rng) -> (List<Span>, List<Stretch>) {
  count = 2 * rng.between(4, 12)
  spans = List.filled_by(count, span => {
    var turns: List<Turn> = [Turn { to: (span + 1) % count, is_wired: rng.chance(0.9) }]
    for to in [count - 1 - span, (span + 2) % count] {
      if rng.chance(0.5) { turns.push(Turn { to, is_wired: rng.chance(0.7) }) }
    }

    Span {
      length_m: rng.between(1, 4),
      is_closed: rng.chance(0.08),
      is_live: rng.chance(0.7),
      can_raise_poles: rng.chance(0.6),
      turns,
    }
  })

  route = List.filled_by(rng.between(count / 2, 2 * count), at => {
    Stretch { span: at % count, stops: List.filled(rng.below(4), Text("stop")) }
  })

  (spans, route)
}

test "so are those on a long route that's cut in several places, where there are many ways" {
  set_time_limit(120s)
  patience = each(0, 300, 1_000_000)
  var rng = random.new(8), counts = Map<Int, Int>(), hurried = 0
  for _ in 0..500 {
    (spans, route) = random_street(edit rng)
    found = checked(spans, route, rng.below(30), rng.between(1, 2), patience)
    counts.increment(found.size)
    if found.any(turn => not turn.is_best) { hurried += 1 }
  }

  expect [0, 1, 2, 3].all(size => counts[size] > 5) and (hurried > 100 or patience == 1_000_000)
}

// A ring of dead spans, each with this many meters and stops, and with a wired way round it.
fn ring_of_choices(choices: [(Int, Int)]) -> (List<Span>, List<Stretch>) {
  var spans = List<Span>(), route = List<Stretch>()
  for (length_m, stops) in choices {
    at = spans.size
    wire = Span { length_m: 10, is_live: true, can_raise_poles: true }
    onward = [Turn { to: at + 3, is_wired: true }]
    spans.push(Span { ..wire, turns: [at + 1, at + 2].map(to => Turn { to, is_wired: true }) })
    spans.push(Span { length_m, is_live: false, turns: onward })
    spans.push(Span { ..wire, turns: onward })
    route.push(Stretch { span: at, stops: if at == 0 { ["first"] } else { [] } })
    route.push(Stretch { span: at + 1, stops: List.filled(stops, Text("stop")) })
  }

  route.push(Stretch { span: spans.size, stops: ["last"] })
  spans.push(Span {
    length_m: 10,
    is_live: true,
    can_raise_poles: true,
    turns: [Turn { to: 0, is_wired: true }],
  })

  (spans, route)
}

test "a battery is shared among a hundred dead spans so as to serve the most stops" {
  var rng = random.new(9)
  choices = List.filled_by(100, _ => (rng.between(100, 400), rng.between(1, 9)))
  (spans, route) = ring_of_choices(choices)

  // The least battery that serves each number of their stops.
  var least = Map.of_pairs([(0, 0)])
  for (length_m, stops) in choices {
    for served, used_m in copy least {
      least[served + stops] = min(least.get(served + stops) else Int.max_value(), used_m + length_m)
    }
  }

  streets = Streets.of(spans)
  hops = Hops.of(streets, route, 30_000)
  for range_m in [0, 1_000, 12_000, 30_000] {
    most = least.keys().filter(served => least[served] <= range_m).max() else panic("none is free")
    [turn] = find_all(streets, hops, range_m, 1, patience: 15_000_000) else panic("there's one")
    (stops, used_m, _, _) = checked_rank(spans, route, range_m, turn)
    expect turn.is_best and -stops == most + 2 and used_m == least[most]
  }

  [hurried] = find_all(streets, hops, 12_000, 1, patience: 10_000) else panic("there's one")
  _ = checked_rank(spans, route, 12_000, hurried)
  expect not hurried.is_best
}
