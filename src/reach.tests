import random
import ./driving { Turn }
import ./model

test "a bus crosses two dead spans only if one charge lasts for both" {
  spans = [0, 1, 2, 3].map(at => Span {
    length_m: 100,
    is_live: at % 2 == 0,
    can_raise_poles: true,
    turns: if at < 3 { [Turn { to: at + 1, is_wired: true }] } else { [] },
  })

  reach = Reach.of(spans, [Arrival { span: 3, poles: :down }])
  expect reach.is_within(Leg { span: 0, poles: :up, battery_m: 200 })
  expect not reach.is_within(Leg { span: 0, poles: :up, battery_m: 199 })
}

test "a goal is within reach just when trying every move gets there" {
  var rng = random.new(1), answers = Map<Bool, Int>()
  for _ in 0..1_000 {
    spans = model.random_spans(edit rng)
    goals = List.filled_by(rng.below(4), _ => {
      Arrival { span: rng.below(spans.size), poles: Poles.all[rng.below(2)] }
    })

    reach = Reach.of(spans, goals)
    for span in 0..spans.size {
      start = Leg { span, poles: Poles.all[rng.below(2)], battery_m: rng.below(8) }
      at_goals = model.legs_from(spans, start)
        .filter(leg => { goals.has(Arrival { span: leg.span, poles: leg.poles }) })
      for spare_m in 0..8 {
        expect reach.is_within(start, spare_m) == at_goals.any(leg => leg.battery_m >= spare_m)
      }

      answers.increment(not at_goals.is_empty())
    }
  }

  expect answers[true] > 1_000 and answers[false] > 1_000
}
