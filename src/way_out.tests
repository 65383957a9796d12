import random
import ./model

test "a way out is a drive that the model allows, stops once the bus is safe, and uses the least" {
  var rng = random.new(5), sizes = Map<Int, Int>(), stranded = 0
  for _ in 0..5_000 {
    spans = model.random_spans(edit rng)
    ways_out = WaysOut.of(spans)
    arrived = Leg { span: rng.below(spans.size), poles: :down, battery_m: rng.below(12) }
    reserve_m = ways_out.reserve_at(Arrival { span: arrived.span, poles: :down }, proof_only(spans))
    best = model.battery_once_safe(spans, arrived) else {
      expect reserve_m is none or reserve_m is some(needed) and needed > arrived.battery_m
      stranded += 1
      continue
    }

    legs = ways_out.after(spans, arrived)
    var last = arrived
    for leg in legs {
      expect not model.is_safe(spans, last) and model.legs_after(spans, last).has(leg)
      last = leg
    }

    expect model.is_safe(spans, last) and last.battery_m == best
    expect reserve_m == arrived.battery_m - best
    sizes.increment(min(legs.size, 3))
  }

  expect stranded > 500 and [0, 1, 2, 3].all(size => sizes[size] > 50)
}
