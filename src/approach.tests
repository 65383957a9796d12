import random
import ./model

test "the cheapest drive is one that the model allows, with the least battery and then length" {
  var rng = random.new(6), sizes = Map<Int, Int>(), loops = 0
  for _ in 0..10_000 {
    spans = model.random_spans(edit rng)
    streets = Streets.of(spans)
    arrived = Leg {
      span: rng.below(spans.size),
      poles: Poles.all[rng.below(2)],
      battery_m: rng.below(12),
    }

    goal = Arrival { span: rng.below(spans.size), poles: Poles.all[rng.below(2)] }
    best = model.lengths_after(spans, arrived)
      .filter_map((leg, length_m) => {
        if leg.span != goal.span or leg.poles != goal.poles { return none }
        some((arrived.battery_m - leg.battery_m, length_m))
      })
      .min()

    cost = streets.approaches(goal, arrived.battery_m).cost_from(Arrival.of(arrived)) else {
      expect best is none
      sizes.increment(0)
      continue
    }

    legs = streets.drive(arrived, goal, cost)
    var last = arrived
    for leg in legs {
      expect model.legs_after(spans, last).has(leg)
      last = leg
    }

    expect Arrival.of(last) == goal and best == (cost.battery_m, cost.length_m)
    expect best == (arrived.battery_m - last.battery_m, legs.sum(leg => spans[leg.span].length_m))
    sizes.increment(min(legs.size, 4))
    if Arrival.of(arrived) == goal { loops += 1 }
  }

  expect loops > 100 and [0, 1, 2, 3, 4].all(size => sizes[size] > 50)
}
