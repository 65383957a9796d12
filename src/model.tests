// Small random networks, and a plain model of driving to compare the searches with. The model is
// written from the rules, and calls nothing of the program's.
import random { Rng }
import ./driving { Leg, Poles, Span, Turn }

// Spans are 1 to 4 m long, so that batteries often run out exactly and costs often tie.
pub fn random_spans(edit rng: Rng) -> List<Span> {
  count = rng.between(1, 10)
  List.filled_by(count, _ => {
    var turns = List<Turn>()
    for to in 0..count {
      if rng.below(count) < 2 { turns.push(Turn { to, is_wired: rng.chance(0.8) }) }
    }

    Span {
      length_m: rng.between(1, 4),
      is_closed: rng.chance(0.12),
      is_live: rng.chance(0.75),
      can_raise_poles: rng.chance(0.4),
      turns,
    }
  })
}

// Every leg that a bus may drive after this one.
pub fn legs_after(spans: [Span], last: Leg) -> List<Leg> {
  var legs = List<Leg>()
  for turn in spans[last.span].turns {
    span = spans[turn.to]
    if span.is_closed { continue }
    if last.battery_m >= span.length_m {
      legs.push(Leg { span: turn.to, poles: :down, battery_m: last.battery_m - span.length_m })
    }

    gets_on_wire = if last.poles == :up { turn.is_wired } else { span.can_raise_poles }
    if span.is_live and gets_on_wire {
      legs.push(Leg { span: turn.to, poles: :up, battery_m: last.battery_m })
    }
  }

  legs
}

// This leg, and every one that can come any time after it.
pub fn legs_from(spans: [Span], first: Leg) -> List<Leg> {
  var legs: List<Leg> = [first], done = 0
  while done < legs.size {
    for leg in legs_after(spans, legs[done]) { legs.push_unique(leg) }
    done += 1
  }

  legs
}
